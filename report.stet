// What a gate says of a window, and how that's printed.
import printf
import ./policy { Policy, Reading }

// Why a window did what it did to the streak.
pub type Reason =
  | no_data
  | too_few_samples(Reading)
  | advanced(Reading)
  // The window is good, but it was in the streak already.
  | already_counted(Reading)
  // The window is good, but it or a later one has broken the threshold.
  | superseded(Reading)
  | broke_threshold(Reading)

// Where a gate stands once it has been told of a window.
pub data Report { policy: Policy, window: Int, is_open: Bool, streak: Int, reason: Reason }

// One line, such as "error_rate, window 7: closed, streak 2 of 3 (no data)".
pub Report is Shown {
  fn text(self) -> Text {
    metric = printf.replace_control_chars(@policy.metric)
    state = if @is_open { "open" } else { "closed" }
    progress = "streak {@streak} of {@policy.required_run}"
    "{metric}, window {@window}: {state}, {progress} ({explain(@reason, @policy)})"
  }
}

fn explain(reason: Reason, policy: Policy) -> Text {
  threshold = policy.threshold
  match reason {
    :no_data => "no data"
    :too_few_samples(reading) => "only {reading.samples} of {policy.min_samples} samples"
    :advanced(reading) => "{reading.value} is {threshold}"
    :already_counted(reading) => "{reading.value} is {threshold}, and was already counted"
    :superseded(reading) => "{reading.value} is {threshold}, but this or a later window wasn't"
    :broke_threshold(reading) => "{reading.value} isn't {threshold}"
  }
}
