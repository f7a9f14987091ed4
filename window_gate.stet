// Release gates that open only after a metric has been healthy for a run of consecutive windows.

pub module

must be proved
must not panic

// A required run of 0 would open a gate without evidence, and a minimum of 0 samples would let an
// empty window count.
pub type Positive = Int where it >= 1

pub type SampleCount = Int where it >= 0

// No value could meet a limit of NaN, so its gate would never open.
pub type Limit = F64 where not it.is_nan()

// A value that equals the limit meets the threshold, and NaN never does.
pub type Threshold = at_most(Limit) | at_least(Limit)

pub data Policy {
  metric: Text,
  threshold: Threshold,
  min_samples: Positive,
  required_run: Positive,
}

// What a metric showed in one window.
pub data Reading { value: F64, samples: SampleCount }

// Why a window did what it did to the streak.
pub type Reason =
  | no_data
  | too_few_samples(Reading)
  | advanced(Reading)
  // The window is good, but it was in the streak already.
  | already_counted(Reading)
  // The window is good, but it or a later one has broken the threshold.
  | superseded(Reading)
  | broke_threshold(Reading)

// Where a gate stands once it has been told of a window.
pub data Report { policy: Policy, window: Int, is_open: Bool, streak: Int, reason: Reason }

// The streak of one policy. Windows are numbered by the caller, and a later one has a larger
// number.
pub type Gate {
  pub readonly policy: Policy,
  // The latest window that had enough samples and broke the threshold.
  pub readonly last_breach: Int?,
  // The good windows since then. A count wouldn't do: it couldn't tell a late window from a repeat,
  // or say how much of the streak came after a late breach.
  counted: Set<Int>,
}

pub fn Gate.new(take policy: Policy) -> Gate { Gate { policy, last_breach: none, counted: Set() } }

pub fn Gate.streak(self) -> Int { @counted.size }

pub fn Gate.is_open(self) -> Bool { @streak() >= @policy.required_run }

// Looks up the policy's metric for a window, and records the answer. The lookup returns none if the
// window has no data. If it fails, so does this call, and the gate stays as it was.
pub fn Gate.evaluate<E>(
  edit self,
  window: Int,
  lookup: readonly fn(metric: Str, window: Int) -> Reading? fails E,
) -> Report fails E {
  reading = lookup(@policy.metric, window)
  @record(window, reading)
}

// Tells the gate what a window showed, or none if it has no data. Windows may come in any order,
// and any number of times.
pub fn Gate.record(edit self, window: Int, reading: Reading?) -> Report {
  reason = @reason_for(window, reading)
  match reason {
    :advanced(_) => @counted.add(window)
    :broke_threshold(_) => @reset_at(window)
    :no_data | :too_few_samples(_) | :already_counted(_) | :superseded(_) => {}
  }

  Report { policy: @policy, window, is_open: @is_open(), streak: @streak(), reason }
}

fn Gate.reason_for(self, window: Int, reading: Reading?) -> Reason {
  found = reading else return :no_data
  if not @policy.has_enough_samples(found) { return :too_few_samples(found) }
  if not @policy.threshold.is_met_by(found.value) { return :broke_threshold(found) }
  if not @is_after_last_breach(window) { return :superseded(found) }
  if @counted.has(window) { :already_counted(found) } else { :advanced(found) }
}

// Starts the streak again from just after this window. If the window is late, those that followed
// it stay counted.
fn Gate.reset_at(edit self, window: Int) {
  if not @is_after_last_breach(window) { return }
  @counted.retain(other => other > window)
  @last_breach = window
}

fn Gate.is_after_last_breach(self, window: Int) -> Bool {
  breach = @last_breach else return true
  window > breach
}

fn Threshold.is_met_by(self, value: F64) -> Bool {
  match self {
    :at_most(limit) => value <= limit
    :at_least(limit) => value >= limit
  }
}

fn Policy.has_enough_samples(self, reading: Reading) -> Bool { reading.samples >= @min_samples }

pub Threshold is Shown {
  fn text(self) -> Text {
    match self {
      :at_most(limit) => "at most {limit}"
      :at_least(limit) => "at least {limit}"
    }
  }
}

// One line, such as "error_rate, window 7: closed, streak 2 of 3 (no data)".
pub Report is Shown {
  fn text(self) -> Text {
    state = if @is_open { "open" } else { "closed" }
    progress = "streak {@streak} of {@policy.required_run}"
    "{@policy.metric}, window {@window}: {state}, {progress} ({explain(@reason, @policy)})"
  }
}

fn explain(reason: Reason, policy: Policy) -> Text {
  threshold = policy.threshold
  match reason {
    :no_data => "no data"
    :too_few_samples(reading) => "only {reading.samples} of {policy.min_samples} samples"
    :advanced(reading) => "{reading.value} is {threshold}"
    :already_counted(reading) => "{reading.value} is {threshold}, and was already counted"
    :superseded(reading) => "{reading.value} is {threshold}, but this or a later window wasn't"
    :broke_threshold(reading) => "{reading.value} isn't {threshold}"
  }
}
