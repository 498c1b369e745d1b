// The other tests' texts were made for this parser. This one follows the example in Prometheus's
// description of its format.

import metriclines

const exposition: [u8] = embed "exposition.txt"

test "a text as Prometheus describes it is read in full" {
  report = metriclines.parse(exposition)
  expect report.problems.is_empty()
  [requests, file, plain, weird, duration, rpc] = report.families else panic("not six families")

  expect requests.help == "The total number of HTTP requests."
  :counter([ok, bad]) = requests.metrics else panic("not two counters")
  expect "{ok.labels}" == `{code="200",method="post"}` and ok.value == 1027.0
  expect bad.value == 3.0 and bad.timestamp_ms == 1395066363000

  :untyped([access]) = file.metrics else panic("not one series")
  expect access.labels.get("path") == `C:\DIR\FILE.TXT` and access.value == 1458255915.0
  expect access.labels.get("error") == "Cannot find file:\n\"FILE.TXT\""

  expect plain.metrics is :untyped([one]) and one.value == 12.47
  expect weird.metrics is :untyped([one])
    and one.value == F64.infinity()
    and one.timestamp_ms == -3982045

  :histogram([timed]) = duration.metrics else panic("not one histogram")
  expect timed.value.buckets.map(bucket => (bucket.bound, bucket.count))
    == [(0.05, 24054.0), (0.5, 129389.0), (1.0, 133988.0), (F64.infinity(), 144320.0)]
  expect timed.value.sum == 53423.0 and timed.value.count == 144320.0

  :summary([calls]) = rpc.metrics else panic("not one summary")
  expect calls.value.quantiles.map(quantile => (quantile.rank, quantile.value))
    == [(0.01, 3102.0), (0.99, 76656.0)]
  expect calls.value.sum == 17560473.0 and calls.value.count == 2693.0
}
