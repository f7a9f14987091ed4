// Which of a rollout's windows have ended, and which of those are final.
import ./window_gate { Positive }

internal type Wait = Int where it >= 0

// A count of windows, or a window's place counting from 0. Every Int can be a window, so an Int
// couldn't count them.
internal type Position = i128 where 0 <= it <= 1 << 64

// The windows are first, first + step, and so on.
internal type Schedule {
  internal readonly first: Int,
  internal readonly step: Positive,
  // How many later windows have to end before a window is final.
  internal readonly wait: Wait,
  internal readonly ended_count: Position,
}
  claim @first + (@ended_count - 1) * @step <= Int.max_value()

internal fn Schedule.new(first: Int, step: Positive, wait: Wait) -> Schedule {
  claim result.first == first and result.step == step and result.wait == wait
  claim every window: Int { not result.has_ended(window) }

  Schedule { first, step, wait, ended_count: 0 }
}

// The schedule once every window up to `now` has ended. It never goes back.
internal fn Schedule.advanced_to(self, now: Int) -> Schedule {
  claim result.first == @first and result.step == @step and result.wait == @wait
  claim result.ended_count >= @ended_count
  claim every window: Int {
    result.has_ended(window) == (@has_ended(window) or (@is_window(window) and window <= now))
  }

  if now < @first { return self }
  Schedule { ..self, ended_count: max(@ended_count, (i128(now) - @first) / @step + 1) }
}

// The final windows are the oldest ones.
internal fn Schedule.final_count(self) -> Position {
  claim every window: Int {
    @is_final(window) == (@is_window(window) and @position_of(window) < result)
  }

  max(@ended_count - @wait, 0)
}

// The number of a window that has ended.
internal fn Schedule.window(self, position: Position) -> Int {
  proved require position < @ended_count
  claim @is_window(result) and @position_of(result) == position

  Int(@first + position * @step)
}

// The windows that have ended and aren't final, oldest first.
internal fn Schedule.pending(self) -> List<Int> {
  claim every window: Int {
    result.has(window) == (@has_ended(window) and not @is_final(window))
  }

  claim is_rising(result)

  var windows = List<Int>()
  for position in @final_count()..@ended_count {
    invariant every window: Int {
      windows.has(window)
        == (@is_window(window) and @final_count() <= @position_of(window) < position)
    }

    windows.push(@window(position))
  }

  windows
}

// The claims are written in terms of these definitions.

internal spec fn Schedule.is_window(self, window: Int) -> Bool {
  window >= @first and (window - @first) % @step == 0
}

internal spec fn Schedule.position_of(self, window: Int) -> Int { (window - @first) / @step }

internal spec fn Schedule.has_ended(self, window: Int) -> Bool {
  @is_window(window) and @position_of(window) < @ended_count
}

// At least the wait's count of later windows have ended.
internal spec fn Schedule.is_final(self, window: Int) -> Bool {
  @has_ended(window) and @ended_count - (@position_of(window) + 1) >= @wait
}

// Oldest first, with no repeats.
internal spec fn is_rising(windows: [Int]) -> Bool {
  every j in 0..windows.size {
    every i in 0..j { windows[i] < windows[j] }
  }
}
