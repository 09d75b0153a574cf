import system { FakeLog, FakeStdout }

test "the demo shows each decision, and a change that stays within capacity" {
  set_time_limit(120s)
  var stdout = FakeStdout.new()
  code = with Console = edit stdout, Log = FakeLog.new() { main() }
  output = stdout.out.utf8_lossy()
  expect code == 0
  expect output.starts_with("Verify from 40 points, and review from 75 points.\n")
  for part in ["\naccept, score -5: ", "\nverify, score 60: ", "\nreview, score 115: "] {
    expect output.contains(part)
  }

  expect output.contains("\nall reviews         1,390   1,342     -48\n")
}
