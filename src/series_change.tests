import ./histograms { Bucket }
import ./labels { Labels }
import ./series { Quantile }

fn at(timestamp_ms: Int?, value: F64) -> Series<F64> {
  Series { labels: Labels.of([]) else panic("no labels clash"), value, timestamp_ms, line: 1 }
}

fn histogram(bound: F64, below: F64, count: F64, sum: F64) -> Histogram {
  buckets = [Bucket { bound, count: below }, Bucket { bound: F64.infinity(), count }]
  Histogram.of(buckets, sum, count)
}

test "a counter gives what it gained, unless it fell" {
  expect of_counter(100.0, 130.0) == :continued(30.0)
  expect of_counter(5.0, 5.0) == :continued(0.0)
  expect of_counter(50.0, 4.0) == :restarted
  expect of_counter(none, 2.0) == :new
}

test "a counter that isn't finite is left out, even if it's new or fell" {
  odd = each(F64.nan(), F64.infinity())
  expect of_counter(odd, 1.0) == :left_out(:not_finite)
  expect of_counter(1.0, odd) == :left_out(:not_finite)
  expect of_counter(none, odd) == :left_out(:not_finite)
}

test "a gauge gives its later value, whatever the earlier one was" {
  expect of_gauge(each(9.0, F64.nan()), 3.0) == :continued(3.0)
  expect of_gauge(none, F64.infinity()) == :new
}

test "a histogram has restarted if its differences are negative or fall" {
  earlier = histogram(1.0, 2.0, 10.0, 40.0)
  expect of_histogram(earlier, histogram(1.0, 9.0, 12.0, 45.0)) == :restarted
  expect of_histogram(earlier, histogram(1.0, 1.0, 12.0, 45.0)) == :restarted
  expect of_histogram(earlier, histogram(1.0, 5.0, 13.0, 34.0))
    == :continued(histogram(1.0, 3.0, 3.0, -6.0))

  expect of_histogram(earlier, histogram(2.0, 0.0, 0.0, 0.0)) == :left_out(:other_bounds)
  expect of_histogram(none, earlier) == :new
}

test "a fall that only comes from rounding is a restart too" {
  expect of_histogram(histogram(1.0, 0.1, 1.1, 0.0), histogram(1.0, 0.3, 1.3, 0.0)) == :restarted
}

test "a summary has only restarted if its count fell" {
  earlier = Summary { quantiles: [Quantile { rank: 0.5, value: 7.0 }], sum: 100.0, count: 10.0 }
  later = Summary { quantiles: [Quantile { rank: 0.9, value: 3.0 }], sum: 90.0, count: 10.0 }
  expect of_summary(earlier, later) == :continued(Summary { ..later, sum: -10.0, count: 0.0 })
  expect of_summary(earlier, Summary { ..later, count: 9.0 }) == :restarted
  expect of_summary(none, later) == :new
}

test "a timestamp that went back outranks the rule for the type" {
  later = at(1000, each(2.0, 8.0, F64.nan()))
  expect outcome_of(at(2000, 5.0), later, of_counter) == :left_out(:earlier_timestamp)
  expect outcome_of(at(2000, 5.0), later, of_gauge) == :left_out(:earlier_timestamp)
}

test "a series whose timestamp is missing, the same or later is still compared" {
  expect outcome_of(at(none, 5.0), at(-1, 6.0), of_counter) == :continued(1.0)
  expect outcome_of(at(2000, 5.0), at(each(none, some(2000), some(2001)), 6.0), of_counter)
    == :continued(1.0)
}
