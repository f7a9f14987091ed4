// What a gate asks of a window, and what a window can show.

// A required run of 0 would open a gate without evidence, and a minimum of 0 samples would let an
// empty window count.
pub type Positive = Int where it >= 1

pub type SampleCount = Int where it >= 0

// No value could meet a limit of NaN, so its gate would never open.
pub type Limit = F64 where not it.is_nan()

// A value that equals the limit meets the threshold, and NaN never does.
pub type Threshold = at_most(Limit) | at_least(Limit)

pub data Policy {
  metric: Text,
  threshold: Threshold,
  min_samples: Positive,
  required_run: Positive,
}

// What a metric showed in one window.
pub data Reading { value: F64, samples: SampleCount }

internal fn Threshold.is_met_by(self, value: F64) -> Bool {
  match self {
    :at_most(limit) => value <= limit
    :at_least(limit) => value >= limit
  }
}

internal fn Policy.has_enough_samples(self, reading: Reading) -> Bool {
  reading.samples >= @min_samples
}

pub Threshold is Shown {
  fn text(self) -> Text {
    match self {
      :at_most(limit) => "at most {limit}"
      :at_least(limit) => "at least {limit}"
    }
  }
}

// The claims are written in terms of these definitions. They repeat the code's tests on purpose, so
// that a slip in one doesn't change the other.

internal spec fn is_sampled(policy: Policy, reading: Reading?) -> Bool {
  reading is some(found) and policy.min_samples <= found.samples
}

internal spec fn is_good(policy: Policy, reading: Reading?) -> Bool {
  is_sampled(policy, reading) and reading is some(found) and match policy.threshold {
    :at_most(limit) => limit >= found.value
    :at_least(limit) => limit <= found.value
  }
}

internal spec fn is_breach(policy: Policy, reading: Reading?) -> Bool {
  is_sampled(policy, reading) and not is_good(policy, reading)
}
