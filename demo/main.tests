import system { FakeLog, FakeStdout }

test "the release is promoted once the late window completes the run, and its gap's wait is over" {
  var stdout = FakeStdout.new()
  code = with Console = edit stdout, Log = FakeLog.new() { main() }
  expect code == 0
  expect stdout.out.utf8_lossy().lines() == [
    "error_rate, window 1: closed, streak 1 of 3 (0.002 is at most 0.01)",
    "uptime, window 1: closed, streak 1 of 2 (100 is at least 99.9)",
    "hold",
    "error_rate: closed, streak 1 of 3",
    "uptime: closed, streak 1 of 2",
    "",
    "error_rate, window 2: closed, streak 0 of 3 (0.031 isn't at most 0.01)",
    "uptime, window 2: open, streak 2 of 2 (99.95 is at least 99.9)",
    "hold",
    "error_rate: closed, streak 0 of 3",
    "uptime: clear, streak 2 of 2",
    "",
    "error_rate, window 3: closed, streak 1 of 3 (0.004 is at most 0.01)",
    "uptime, window 3: open, streak 2 of 2 (no data)",
    "hold",
    "error_rate: closed, streak 1 of 3",
    "uptime: clear, streak 2 of 2 (awaiting 3)",
    "",
    "error_rate, window 4: closed, streak 1 of 3 (no data)",
    "uptime, window 4: open, streak 3 of 2 (100 is at least 99.9)",
    "hold",
    "error_rate: closed, streak 1 of 3 (awaiting 4)",
    "uptime: clear, streak 3 of 2 (awaiting 3)",
    "",
    "error_rate, window 5: closed, streak 1 of 3 (only 2 of 100 samples)",
    "uptime, window 5: open, streak 4 of 2 (99.9 is at least 99.9)",
    "hold",
    "error_rate: closed, streak 1 of 3 (awaiting 4, 5)",
    "uptime: clear, streak 4 of 2",
    "",
    "error_rate, window 4: closed, streak 2 of 3 (0.003 is at most 0.01)",
    "error_rate, window 6: open, streak 3 of 3 (0.001 is at most 0.01)",
    "uptime, window 6: open, streak 5 of 2 (100 is at least 99.9)",
    "hold",
    "error_rate: waiting, streak 3 of 3 (awaiting 5)",
    "uptime: clear, streak 5 of 2",
    "",
    "error_rate, window 7: open, streak 3 of 3 (no data)",
    "uptime, window 7: open, streak 5 of 2 (no data)",
    "ready",
    "error_rate: clear, streak 3 of 3 (awaiting 7)",
    "uptime: clear, streak 5 of 2 (awaiting 7)",
    "",
    "Promoted after window 7.",
  ]
}
