const nan = 0.0 / 0.0

const errors = Policy {
  metric: "error_rate",
  threshold: :at_most(0.01),
  min_samples: 100,
  required_run: 3,
}

test Threshold.is_met_by {
  :at_most(0.01), 0.009           => true
  :at_most(0.01), 0.01            => true
  :at_most(0.01), 0.011           => false
  :at_most(0.01), F64.infinity()  => false
  :at_most(0.01), nan             => false
  :at_most(-0.0), 0.0             => true
  :at_least(99.9), 99.8           => false
  :at_least(99.9), 99.9           => true
  :at_least(99.9), 100.0          => true
  :at_least(99.9), F64.infinity() => true
  :at_least(99.9), nan            => false
}

test "exactly the minimum number of samples is enough" {
  expect errors.has_enough_samples(Reading { value: 0.0, samples: 100 })
  expect not errors.has_enough_samples(Reading { value: 0.0, samples: 99 })
}

test "numbers that make no sense in a policy or a reading are refused" {
  expect Positive.of(0) is none and Positive.of(1) == 1
  expect SampleCount.of(-1) is none and SampleCount.of(0) == 0
  expect Limit.of(nan) is none and Limit.of(-1.5) == -1.5
}

expect "{Threshold.at_least(99.9)}" == "at least 99.9"
