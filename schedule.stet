// Which of a rollout's windows have ended, which of those polls have taken up, and which are final.
import ./policy { Positive }

internal type Wait = Int where it >= 0

// A count of windows, or a window's place counting from 0. Every Int can be a window, so an Int
// couldn't count them.
internal type Position = i128 where 0 <= it <= 1 << 64

// The windows are first, first + step, and so on.
internal type Schedule {
  internal readonly first: Int,
  internal readonly step: Positive,
  // How many later windows have to end before a window is final.
  internal readonly wait: Wait,
  internal readonly ended_count: Position,
  // Polls take up the oldest windows first. The rest of those that have ended are left.
  internal readonly taken_count: Position,
}
  // These aren't claims, because a caller's `must not panic` needs them for the guard in `window`.
  where taken_count <= ended_count and first + (ended_count - 1) * step <= Int.max_value()

internal fn Schedule.new(first: Int, step: Positive, wait: Wait) -> Schedule {
  claim result.first == first and result.step == step and result.wait == wait
  claim every window: Int { not result.has_ended(window) }

  Schedule { first, step, wait, ended_count: 0, taken_count: 0 }
}

// The schedule once every window up to `now` has ended, and a poll has taken up as many new ones as
// its limit allows. It never goes back.
internal fn Schedule.advanced_to(self, now: Int, limit: Positive? = none) -> Schedule {
  claim result.first == @first and result.step == @step and result.wait == @wait
  claim result.ended_count >= @ended_count
  claim every window: Int {
    result.has_ended(window) == (@has_ended(window) or (@is_window(window) and window <= now))
  }

  // It keeps to its limit, and leaves windows only if it has used all of that.
  claim @taken_count <= result.taken_count
  claim if limit is some(most) { result.taken_count - @taken_count <= most }
  claim if result.has_windows_left() {
    limit is some(most) and result.taken_count - @taken_count == most
  }

  ended_count = max(@ended_count, @count_up_to(now))
  taken_count = if limit is some(most) {
    min(@taken_count + most, ended_count)
  } else {
    ended_count
  }

  Schedule { ..self, ended_count, taken_count }
}

fn Schedule.count_up_to(self, now: Int) -> Position {
  if now < @first { 0 } else { (i128(now) - @first) / @step + 1 }
}

internal fn Schedule.has_windows_left(self) -> Bool {
  claim result == any window: Int { @has_ended(window) and not @is_taken(window) }

  prove if @taken_count < @ended_count { @has_ended(@window(@taken_count)) }
  @taken_count < @ended_count
}

// The final windows are the oldest ones.
internal fn Schedule.final_count(self) -> Position {
  claim every window: Int {
    @is_final(window) == (@is_window(window) and @position_of(window) < result)
  }

  min(max(@ended_count - @wait, 0), @taken_count)
}

// The number of a window that has ended.
internal fn Schedule.window(self, position: Position) -> Int {
  require position < @ended_count
  claim @is_window(result) and @position_of(result) == position

  Int(@first + position * @step)
}

// The windows that have been taken up and aren't final, oldest first.
internal fn Schedule.pending(self) -> List<Int> {
  claim every window: Int {
    result.has(window) == (@is_taken(window) and not @is_final(window))
  }

  claim is_rising(result)

  var windows = List<Int>()
  for position in @final_count()..@taken_count {
    // The list has just the pending windows that come before this one.
    invariant every window: Int {
      windows.has(window)
        == (@is_window(window) and @final_count() <= @position_of(window) < position)
    }

    windows.push(@window(position))
  }

  windows
}

// The claims are written in terms of these definitions.

internal spec fn Schedule.is_window(self, window: Int) -> Bool {
  window >= @first and (window - @first) % @step == 0
}

internal spec fn Schedule.position_of(self, window: Int) -> Int { (window - @first) / @step }

internal spec fn Schedule.has_ended(self, window: Int) -> Bool {
  @is_window(window) and @position_of(window) < @ended_count
}

internal spec fn Schedule.is_taken(self, window: Int) -> Bool {
  @is_window(window) and @position_of(window) < @taken_count
}

// It has been taken up, and at least the wait's count of later windows have ended.
internal spec fn Schedule.is_final(self, window: Int) -> Bool {
  @is_taken(window) and @ended_count - (@position_of(window) + 1) >= @wait
}

// Oldest first, with no repeats.
internal spec fn is_rising(windows: [Int]) -> Bool {
  every j in 0..windows.size {
    every i in 0..j { windows[i] < windows[j] }
  }
}
