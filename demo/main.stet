// A deployment tool that promotes a release once its rollout of two gates is ready. Its metrics are
// made up, and one of them arrives late.
import window_gate { Policy, Reading, Rollout }

// A row of the metric store, which can't be seen until the end of the window `stored_at`.
data Row { metric: Text, window: Int, stored_at: Int, reading: Reading }

fn row(metric: Str, window: Int, value: F64, samples: Size, delay: Int = 0) -> Row {
  Row { metric, window, stored_at: window + delay, reading: Reading { value, samples } }
}

const store: List<Row> = [
  row("error_rate", 1, 0.002, 480),
  row("error_rate", 2, 0.031, 510),
  row("error_rate", 3, 0.004, 495),
  row("error_rate", 4, 0.003, 502, delay: 2),
  row("error_rate", 5, 0.5, 2),
  row("error_rate", 6, 0.001, 530),
  row("uptime", 1, 100.0, 60),
  row("uptime", 2, 99.95, 60),
  row("uptime", 4, 100.0, 60),
  row("uptime", 5, 99.9, 60),
  row("uptime", 6, 100.0, 60),
]

fn query(metric: Str, window: Int, now: Int) -> Reading? {
  store.first_where(
    row => row.metric == metric and row.window == window and row.stored_at <= now
  )?.reading
}

const policies: List<Policy> = [
  Policy { metric: "error_rate", threshold: :at_most(0.01), min_samples: 100, required_run: 3 },
  Policy { metric: "uptime", threshold: :at_least(99.9), min_samples: 30, required_run: 2 },
]

fn main() -> u8 {
  var rollout = Rollout.new(policies, first: 1, step: 1, wait: 2)
  for now in 1..=8 {
    poll = rollout.poll(now, (metric, window) => query(metric, window, now))

    // A poll asks again about the last few windows, so show only the newest and any late data.
    for report in poll.reports {
      if report.window == now or report.reason is :advanced(_) { Console.print("{report}") }
    }

    Console.print("{poll.verdict}\n")
    if poll.verdict.is_ready {
      Console.print("Promoted after window {now}.")
      return 0
    }
  }

  Console.print("Not promoted.")
  1
}
