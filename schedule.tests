const smallest = Int.min_value()
const largest = Int.max_value()

fn pending_at(now: Int, first: Int, step: Positive, wait: Wait) -> List<Int> {
  Schedule.new(first, step, wait).advanced_to(now).pending()
}

test pending_at {
  0, 1, 1, 2                          => []
  1, 1, 1, 2                          => [1]
  4, 1, 1, 2                          => [3, 4]
  4, 1, 1, 0                          => []
  599, 600, 300, 5                    => []
  1199, 600, 300, 5                   => [600, 900]
  1200, 600, 300, 5                   => [600, 900, 1200]
  -2, -7, 3, 5                        => [-7, -4]
  smallest, largest, 1, 2             => []
  largest, smallest, 1, 2             => [largest - 1, largest]
  largest, smallest, largest, largest => [smallest, -1, largest - 1]
}

test "a window is final once the wait's count of later windows have ended" {
  schedule = Schedule.new(10, 10, 2)
  expect schedule.advanced_to(29).final_count() == 0
  expect schedule.advanced_to(30).final_count() == 1
}

test "a lower number counts as the earlier one" {
  schedule = Schedule.new(1, 1, 2).advanced_to(5)
  expect schedule.advanced_to(each(smallest, 0, 4, 5)) == schedule
}
