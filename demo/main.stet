// Reads metrics from standard input, and prints each sound series and each problem.

import io
import metriclines { Family }

fn print_family(family: Family) {
  name = family.name
  match family.metrics {
    :counter(all) => for one in all { Console.print("counter {name}{one.labels}: {one.value}") }
    :gauge(all) => for one in all { Console.print("gauge {name}{one.labels}: {one.value}") }
    :untyped(all) => for one in all { Console.print("untyped {name}{one.labels}: {one.value}") }
    :histogram(all) => for one in all {
      buckets = one.value.buckets.map(bucket => "{bucket.count} up to {bucket.bound}")
      Console.print("histogram {name}{one.labels}: {buckets.join(", ")}, sum {one.value.sum}")
    }
    :summary(all) => for one in all {
      quantiles = one.value.quantiles.map(quantile => "{quantile.value} at {quantile.rank}, ")
      totals = "count {one.value.count}, sum {one.value.sum}"
      Console.print("summary {name}{one.labels}: {quantiles.join("")}{totals}")
    }
  }
}

fn main() -> u8 {
  report = metriclines.parse(io.read_stdin())
  for family in report.families { print_family(family) }
  for problem in report.problems { Console.print("problem on {problem}") }
  if report.problems.is_empty() { 0 } else { 1 }
}
