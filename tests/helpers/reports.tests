// Writes small reports for the tests, and describes reports and changes as text.

import metriclines { Change, Family, Histogram, Report, SeriesId, Summary, parse }

// The lines of one series of a histogram. Its buckets are written as in "1: 5, +Inf: 8".
pub fn histogram_lines(name: Str, labels: Str, buckets: Str, sum: F64) -> Text {
  var text = "# TYPE {name} histogram\n{name}_sum\{{labels}} {sum}\n"
  for bucket in buckets.split(',') {
    (bound, some(count)) = bucket.trim().cut(':') else panic("a bucket has no count")
    text += "{name}_bucket\{le='{bound}',{labels}}{count}\n"
    if bound == "+Inf" { text += "{name}_count\{{labels}}{count}\n" }
  }

  text
}

pub fn sound_report(lines: [Str]) -> Report {
  report = parse(lines.join("\n"))
  expect report.problems == []
  report
}

// Each line is a sample, and each name is declared as a counter.
pub fn counters(lines: [Str]) -> Report {
  names = lines.map(line => line[..line.find_in_or_end(name_ends)])
  sound_report([names.map(name => "# TYPE {name} counter").join("\n"), lines.join("\n")])
}

const name_ends = ascii_set(" \{")

pub fn histogram_of(buckets: Str) -> Histogram {
  report = sound_report([histogram_lines("h", "", buckets, 0.0)])
  :histogram([one]) = report.families[0].metrics else panic("not one histogram")
  one.value
}

pub fn names_in(text: [u8]) -> List<Text> { parse(text).families.map(family => family.name) }

pub fn problems_in(text: [u8]) -> List<Text> { parse(text).problems.map(problem => "{problem}") }

// Each series as its labels and its numbers, as in `{path="/a"} 1: 5, +Inf: 8, sum 20`.
pub fn listed(family: Family) -> List<Text> {
  match family.metrics {
    :counter(all) | :gauge(all) | :untyped(all) => all.map(one => "{one.labels} {one.value}")
    :histogram(all) => all.map(one => "{one.labels} {histogram_text(one.value)}")
    :summary(all) => all.map(one => "{one.labels} {summary_text(one.value)}")
  }
}

fn histogram_text(histogram: Histogram) -> Text {
  expect histogram.buckets.last()?.count == histogram.count
  buckets = histogram.buckets.map(bucket => "{bucket.bound}: {bucket.count}, ")
  "{buckets.join("").replace("Infinity:", "+Inf:")}sum {histogram.sum}"
}

fn summary_text(summary: Summary) -> Text {
  quantiles = summary.quantiles.map(quantile => "{quantile.rank} at {quantile.value}, ")
  "{quantiles.join("")}sum {summary.sum}, count {summary.count}"
}

pub fn named(series: Set<SeriesId>) -> List<Text> { series.map(one => "{one.family}{one.labels}") }

pub fn omitted(change: Change) -> List<Text> {
  change.left_out.map(one => {
    labels = if one.labels is some(all) { "{all}" } else { "" }
    "{one.family}{labels} {one.cause.name}"
  })
}

// What's new, then what has restarted, and then what's left out.
pub fn remarks(change: Change) -> List<Text> {
  named(change.new).map(one => "{one} new")
    + named(change.restarted).map(one => "{one} restarted")
    + omitted(change)
}

// All that a change says: the series that it gives, and then its remarks.
pub fn told(change: Change) -> List<Text> {
  change.families.flat_map(family => listed(family).map(one => "{family.name}{one}"))
    + remarks(change)
}
