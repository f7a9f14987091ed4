// What a rollout says of a release, and how that's printed.
import printf
import ./policy { Policy }

pub type Standing =
  | closed
  // The gate is open, but only across a window whose data may still come.
  | waiting
  | clear

// `awaited` is the windows since the latest breach whose data may still come, oldest first.
pub data GateVerdict { policy: Policy, standing: Standing, streak: Int, awaited: List<Int> }

// It's ready when every gate is clear, no windows are left and the last poll didn't fail. The gates
// are in the order of their policies.
pub data Verdict {
  is_ready: Bool,
  // A lookup has failed since the last poll that succeeded. A refused limit doesn't count.
  last_poll_failed: Bool,
  has_windows_left: Bool,
  gates: List<GateVerdict>,
}

// "ready" or "hold", with any reason that the gates don't show, and then a line for each gate.
pub Verdict is Shown {
  fn text(self) -> Text {
    var text: Text = first_line(@is_ready, @last_poll_failed, @has_windows_left)
    for gate in @gates { text.add("\n{gate}") }
    text
  }
}

table first_line(is_ready: Bool, last_poll_failed: Bool, has_windows_left: Bool) -> Str {
  _     | true  | true  => "hold (the last poll failed, windows are left)"
  _     | true  | false => "hold (the last poll failed)"
  _     | false | true  => "hold (windows are left)"
  false | false | false => "hold"
  true  | false | false => "ready"
}

// One line, such as "error_rate: waiting, streak 3 of 3 (awaiting 3, 5)".
pub GateVerdict is Shown {
  fn text(self) -> Text {
    metric = printf.replace_control_chars(@policy.metric)
    line = "{metric}: {@standing.name}, streak {@streak} of {@policy.required_run}"
    if @awaited.is_empty() { return line }
    windows = @awaited.map(window => "{window}").join(", ")
    "{line} (awaiting {windows})"
  }
}
