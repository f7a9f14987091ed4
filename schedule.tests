const smallest = Int.min_value()
const largest = Int.max_value()

fn pending_at(now: Int, first: Int, step: Positive, wait: Wait) -> List<Int> {
  Schedule.new(first, step, wait).advanced_to(now).pending()
}

test pending_at {
  0, 1, 1, 2                          => []
  1, 1, 1, 2                          => [1]
  4, 1, 1, 2                          => [3, 4]
  4, 1, 1, 0                          => []
  599, 600, 300, 5                    => []
  1199, 600, 300, 5                   => [600, 900]
  1200, 600, 300, 5                   => [600, 900, 1200]
  -2, -7, 3, 5                        => [-7, -4]
  smallest, largest, 1, 2             => []
  largest, smallest, 1, 2             => [largest - 1, largest]
  largest, smallest, largest, largest => [smallest, -1, largest - 1]
}

test "a window is final once the wait's count of later windows have ended" {
  schedule = Schedule.new(10, 10, 2)
  expect schedule.advanced_to(29).final_count() == 0
  expect schedule.advanced_to(30).final_count() == 1
}

test "a lower number counts as the earlier one" {
  schedule = Schedule.new(1, 1, 2).advanced_to(5)
  expect schedule.advanced_to(each(smallest, 0, 4, 5)) == schedule
}

test "a limit leaves the newest windows for later polls, whatever their numbers" {
  first = Schedule.new(1, 1, 9).advanced_to(5, limit: 2)
  expect first.pending() == [1, 2] and first.has_windows_left()
  second = first.advanced_to(each(smallest, 0, 5), limit: 2)
  expect second.pending() == [1, 2, 3, 4] and second.has_windows_left()
  third = second.advanced_to(0, limit: each(none, 1, largest))
  expect third.pending() == [1, 2, 3, 4, 5] and not third.has_windows_left()
}

test "a window that's left isn't final, but counts toward the wait of earlier ones" {
  schedule = Schedule.new(1, 1, 2)
  expect schedule.advanced_to(7, limit: 3).final_count() == 3
  expect schedule.advanced_to(7, limit: 6).final_count() == 5
}

test "limits can add up to more than an Int holds" {
  var schedule = Schedule.new(smallest, 1, 2)
  for _ in 0..2 { schedule = schedule.advanced_to(largest, limit: largest) }
  schedule = schedule.advanced_to(largest, limit: 1)
  expect schedule.pending() == [largest - 1] and schedule.has_windows_left()
  expect not schedule.advanced_to(largest, limit: largest).has_windows_left()
}
