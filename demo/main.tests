import system { FakeLog, FakeStdin, FakeStdout }

const sample: [u8] = embed "sample.txt"

test "the sample's sound series are printed, and then its problem" {
  var stdout = FakeStdout.new()
  code = with Console = edit stdout, Stdin = FakeStdin.new(sample), Log = FakeLog.new() { main() }
  expect code == 1
  expect stdout.out.utf8_lossy().lines() == [
    `counter requests_total{path="/a"}: 17`,
    `histogram latency_seconds{path="/a"}: 12 up to 0.1, 17 up to Infinity, sum 2.5`,
    `summary pause_seconds{}: 0.002 at 0.5, count 300, sum 0.75`,
    `untyped requests_total_count{}: 4`,
    `problem on line 18: reply_bytes: this bucket counts fewer than the lower one on line 17`,
  ]
}
