// Release gates that open only after a metric has been healthy for a run of consecutive windows.

pub module

must be proved
must not panic

// A required run of 0 would open a gate without evidence, and a minimum of 0 samples would let an
// empty window count.
pub type Positive = Int where it >= 1

pub type SampleCount = Int where it >= 0

// No value could meet a limit of NaN, so its gate would never open.
pub type Limit = F64 where not it.is_nan()

// A value that equals the limit meets the threshold, and NaN never does.
pub type Threshold = at_most(Limit) | at_least(Limit)

pub data Policy {
  metric: Text,
  threshold: Threshold,
  min_samples: Positive,
  required_run: Positive,
}

// What a metric showed in one window.
pub data Reading { value: F64, samples: SampleCount }

fn Threshold.is_met_by(self, value: F64) -> Bool {
  match self {
    :at_most(limit) => value <= limit
    :at_least(limit) => value >= limit
  }
}

fn Policy.has_enough_samples(self, reading: Reading) -> Bool { reading.samples >= @min_samples }
