// The totals of a family's series.

import metriclines { BadTotal, Family, Label, Labels, Series, totals }
import ./helpers/reports { histogram_lines, listed, sound_report }

fn family_of(lines: [Str]) -> Family { sound_report(lines).families[0] }

fn failure_of(family: Family, kept: [Str]) -> Text {
  _ = totals(family, kept) catch error { return "{error}" }
  "no failure"
}

test "a missing label, an empty one and any other value each have their own total" {
  family = family_of([
    "# TYPE g gauge",
    `g{z="x",i="1"} 1`,
    `g{i="2"} 2`,
    `g{z="",i="3"} 4`,
    `g{i="4",z="x"} -8`,
  ])

  expect listed(totals(family, ["z"])) == [`{z="x"} -7`, `{} 2`, `{z=""} 4`]
  expect listed(totals(family, [])) == ["\{} -1"]
  expect totals(family, ["z", "absent", "i", "z"]) == family
}

test "a total keeps the name, the help, the type and the first line, but no timestamp" {
  kind = each("counter", "gauge", "untyped")
  family = family_of(["# TYPE a {kind}", "# HELP a Help.", "a\{b='1'} 1 50", "a\{b='2'} 2 50"])
  total = Series { labels: try Labels.of([]), value: 3.0, timestamp_ms: none, line: 3 }
  expect totals(family, []) == Family {
    name: "a",
    help: "Help.",
    metrics: match kind {
      "counter" => :counter([total])
      "gauge" => :gauge([total])
      else => :untyped([total])
    },
  }
}

test "a family with no series has no totals" {
  family = family_of(["# TYPE a {each("counter", "gauge", "histogram", "summary", "untyped")}"])
  expect totals(family, []) == family
}

test "histograms add each bucket, however its bound is spelled" {
  family = family_of([
    histogram_lines("h", "z='x'", "0: 1, 1: 1, +Inf: 2", 3.0),
    histogram_lines("h", "z='y'", "-0: 0, 1.0: 4, +Inf: 8", -1.0),
  ])

  expect listed(totals(family, [])) == ["\{} 0: 1, 1: 5, +Inf: 10, sum 2"]
}

test "bounds only have to agree within a total" {
  other = each("2: 1, +Inf: 2", "+Inf: 2", "1: 1, 2: 1, +Inf: 2")
  family = family_of([
    histogram_lines("h", "y='1',z='x'", "1: 1, +Inf: 2", 3.0),
    histogram_lines("h", "y='1',z='y'", other, 3.0),
  ])

  expect listed(totals(family, ["z"]))
    == [`{z="x"} 1: 1, +Inf: 2, sum 3`, `{z="y"} ` + "{other}, sum 3"]
  expect failure_of(family, []) == "h\{}: these histograms have different bounds"

  labels = try Labels.of([Label { name: "y", value: "1" }])
  expect totals(family, ["y"]) fails error
    and error == BadTotal { family: "h", labels, obstacle: :other_bounds }
}

test "the count of a histogram or a summary can't overflow" {
  histograms = family_of([
    histogram_lines("a", "z='x'", "+Inf: 1e308", 0.0),
    histogram_lines("a", "z='y'", "+Inf: 1e308", 0.0),
  ])

  summaries = family_of([
    "# TYPE a summary",
    "a_sum\{z='x'} 0\na_count\{z='x'} 1e308",
    "a_sum\{z='y'} 0\na_count\{z='y'} 1e308",
  ])

  expect failure_of(each(histograms, summaries), []) == "a\{}: the count would be infinite"
}

test "a total of counters or of sums may be infinite or NaN" {
  counters = family_of(["# TYPE a counter", "a\{z='x'} 1e308", "a\{z='y'} 1e308"])
  expect listed(totals(counters, [])) == ["\{} Infinity"]

  histograms = family_of([
    histogram_lines("h", "z='x'", "+Inf: 1", F64.infinity()),
    histogram_lines("h", "z='y'", "+Inf: 1", -F64.infinity()),
  ])

  expect listed(totals(histograms, [])) == ["\{} +Inf: 2, sum NaN"]
}

test "a summary loses its quantiles, even if it's alone in its total" {
  family = family_of([
    "# TYPE s summary",
    "s\{z='x',quantile='0.5'} 7\ns_sum\{z='x'} 100\ns_count\{z='x'} 10",
    "s\{z='y',quantile='0.5'} 3\ns_sum\{z='y'} 80\ns_count\{z='y'} 8",
  ])

  expect listed(totals(family, ["quantile"])) == ["\{} sum 180, count 18"]
  expect listed(totals(family, ["z"])) == [`{z="x"} sum 100, count 10`, `{z="y"} sum 80, count 8`]
}

test "the names to keep can be Texts that the caller worked out" {
  names: List<Text> = ["z"]
  expect listed(totals(family_of(["a\{y='1',z='2'} 3"]), names)) == [`{z="2"} 3`]
}
