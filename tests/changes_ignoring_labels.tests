// Changes that ignore some labels.

import metriclines { Report, change_between, estimate }
import ./helpers/reports { counters, histogram_lines, named, sound_report, told }

test "a series whose label changes is matched just if that label is ignored" {
  earlier = counters([`req{path="/a",replica="a"} 1000000`])
  later = counters([`req{replica="b",path="/a"} 1000030`])
  expect told(change_between(earlier, later, ["replica"])) == [`req{path="/a",replica="b"} 30`]
  expect change_between(earlier, later, []) == change_between(earlier, later)
  expect told(change_between(earlier, later)) == [
    `req{path="/a",replica="b"} 1000030`,
    `req{path="/a",replica="b"} new`,
    `req{path="/a",replica="a"} gone`,
  ]
}

test "a series is matched if an ignored label comes or goes" {
  earlier = counters([`n{k="1"} 5`, `n{k="2",replica="a"} 7`])
  later = counters([`n{k="1",replica="b"} 9`, `n{k="2"} 3`])
  expect told(change_between(earlier, later, ["replica"]))
    == [`n{k="1",replica="b"} 4`, `n{k="2"} 3`, `n{k="2"} restarted`]
}

test "series that differ in a label that isn't ignored aren't matched" {
  earlier = counters([`req{path="/a",replica="a"} 5`])
  later = counters([`req{path="/b",replica="b"} 9`])
  expect told(change_between(earlier, later, ["replica"])) == [
    `req{path="/b",replica="b"} 9`,
    `req{path="/b",replica="b"} new`,
    `req{path="/a",replica="a"} gone`,
  ]
}

test "a label is only ignored by its whole name, and an empty one still counts" {
  label = each(`Replica="b"`, `replicas="b"`, `rep="b"`, `k="replica"`, `k=""`)
  change = change_between(counters([`n{replica="a"} 5`]), counters(["n\{{label}} 9"]), ["replica"])
  expect told(change) == ["n\{{label}} 9", "n\{{label}} new", `n{replica="a"} gone`]
}

test "several labels can be ignored, and repeated or unused names do no harm" {
  earlier =
    sound_report([histogram_lines("lat", "replica='a',zone='x'", "1: 10, 2: 20, +Inf: 20", 25.0)])
  later =
    sound_report([histogram_lines("lat", "replica='b',zone='y'", "1: 14, 2: 28, +Inf: 28", 35.0)])

  change = change_between(earlier, later, ["zone", "le", "replica", "zone", "other"])
  expect told(change) == [`lat{replica="b",zone="y"} 1: 4, 2: 8, +Inf: 8, sum 10`]
  expect change.families[0].metrics is :histogram([one]) and estimate(one.value, 0.75)?.value == 1.5
  expect told(change_between(earlier, later, ["replica"])) == [
    `lat{replica="b",zone="y"} 1: 14, 2: 28, +Inf: 28, sum 35`,
    `lat{replica="b",zone="y"} new`,
    `lat{replica="a",zone="x"} gone`,
  ]
}

test "a matched pair that's left out is listed once, by its later labels" {
  earlier = sound_report([
    "# TYPE n counter\nn\{replica='a'} 5 2000",
    histogram_lines("h", "replica='a'", "1: 1, +Inf: 2", 3.0),
  ])

  later = sound_report([
    "# TYPE n counter\nn\{replica='b'} 6 1000",
    histogram_lines("h", "replica='b'", "2: 3, +Inf: 4", 5.0),
  ])

  change = change_between(earlier, later, ["replica"])
  expect change.families.map(family => family.name) == ["n", "h"]
  expect told(change) == [`n{replica="b"} earlier_timestamp`, `h{replica="b"} other_bounds`]
}

fn gauge_and_summary(replica: Str, workers: Int, median: Int, sum: Int, count: Int) -> Report {
  label = "replica='{replica}'"
  sound_report([
    "# TYPE workers gauge\nworkers\{{label}} {workers}",
    "# TYPE rpc summary\nrpc\{{label},quantile='0.5'} {median}",
    "rpc_sum\{{label}} {sum}\nrpc_count\{{label}} {count}",
  ])
}

test "gauges and summaries are matched too, and ignoring quantile keeps a summary's quantiles" {
  earlier = gauge_and_summary("a", 9, 7, 100, 10)
  later = gauge_and_summary("b", 3, 3, 130, 16)
  expect told(change_between(earlier, later, ["replica", "quantile"]))
    == [`workers{replica="b"} 3`, `rpc{replica="b"} 0.5 at 3, sum 30, count 6`]
}

test "le and quantile can be ignored where they're ordinary labels" {
  name = each("le", "quantile")
  change = change_between(counters(["n\{{name}='1'} 5"]), counters(["n\{{name}='2'} 9"]), [name])
  expect told(change) == ["n\{{name}=\"2\"} 4"]
}

// Each of the replicas has a series, beside one that can always be matched.
fn replicas(names: Str, value: Int) -> Report {
  lines = names.words().map(name => "n\{replica='{name}'} {value}")
  counters(lines + ["n\{k='1'} {value}"])
}

test "if there's more than one way to match, each series is listed once, and none is picked" {
  (earlier, later, left_out) = each(
    ("a b", "c", "c a b"),
    ("a", "c b", "c b a"),
    ("a b", "b", "b a"),
    ("a", "a b", "a b"),
    ("a b", "b a", "b a"),
    ("a b c", "d b", "d b a c"),
  )

  expect told(change_between(replicas(earlier, 5), replicas(later, 9), ["replica"]))
    == [`n{k="1"} 4`] + left_out.words().map(name => "n\{replica=\"{name}\"} ambiguous")
}

test "series with nothing to match aren't ambiguous" {
  expect told(change_between(replicas("a b", 5), replicas("", 9), ["replica"]))
    == [`n{k="1"} 4`, `n{replica="a"} gone`, `n{replica="b"} gone`]

  change = change_between(replicas("", 5), replicas("a b", 9), ["replica"])
  expect named(change.new) == [`n{replica="a"}`, `n{replica="b"}`] and change.left_out == []
}
