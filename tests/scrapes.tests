// Writes small reports for the tests of changes, totals and estimates.

import metriclines { Histogram, Report }

// The lines of one series of a histogram. Its buckets are written as in "1: 5, +Inf: 8".
pub fn histogram_lines(name: Str, labels: Str, buckets: Str, sum: F64) -> Text {
  var text = "# TYPE {name} histogram\n{name}_sum\{{labels}} {sum}\n"
  for bucket in buckets.split(',') {
    (bound, some(count)) = bucket.trim().cut(':') else panic("a bucket has no count")
    text += "{name}_bucket\{le='{bound}',{labels}}{count}\n"
    if bound == "+Inf" { text += "{name}_count\{{labels}}{count}\n" }
  }

  text
}

pub fn sound_report(lines: [Str]) -> Report {
  report = metriclines.parse(lines.join("\n"))
  expect report.problems == []
  report
}

pub fn histogram_of(buckets: Str) -> Histogram {
  report = sound_report([histogram_lines("h", "", buckets, 0.0)])
  :histogram([one]) = report.families[0].metrics else panic("not one histogram")
  one.value
}
