// Which of a rollout's windows have ended, and which of those are final.
import ./window_gate { Positive }

internal type Wait = Int where it >= 0

// A count of windows, or a window's place counting from 0. Every Int can be a window, so an Int
// couldn't count them.
internal type Position = i128 where 0 <= it <= 1 << 64

// The windows are first, first + step, and so on.
internal type Schedule {
  internal readonly first: Int,
  internal readonly step: Positive,
  // How many later windows have to end before a window is final.
  internal readonly wait: Wait,
  internal readonly ended_count: Position,
}
  claim @first + (@ended_count - 1) * @step <= Int.max_value()

internal fn Schedule.new(first: Int, step: Positive, wait: Wait) -> Schedule {
  Schedule { first, step, wait, ended_count: 0 }
}

// The schedule once every window up to `now` has ended. It never goes back.
internal fn Schedule.advanced_to(self, now: Int) -> Schedule {
  if now < @first { return self }
  Schedule { ..self, ended_count: max(@ended_count, (i128(now) - @first) / @step + 1) }
}

// The final windows are the oldest ones.
internal fn Schedule.final_count(self) -> Position { max(@ended_count - @wait, 0) }

// The number of a window that has ended.
internal fn Schedule.window(self, position: Position) -> Int {
  proved require position < @ended_count

  Int(@first + position * @step)
}

// The windows that have ended and aren't final, oldest first.
internal fn Schedule.pending(self) -> List<Int> {
  var windows = List<Int>()
  for position in @final_count()..@ended_count { windows.push(@window(position)) }
  windows
}
