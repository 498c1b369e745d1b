// The change between two reports.

import metriclines { Change, Omission, Report, SeriesId, change_between, estimate, parse, totals }
import ./helpers/reports { counters, histogram_lines, listed, named, omitted, sound_report, told }

test "counters are subtracted, restarted, new or gone, and a gauge gives its later value" {
  earlier = sound_report([
    "# TYPE req counter",
    `req{path="/a",code="200"} 100`,
    `req{path="/b",code="200"} 50`,
    `req{path="/c",code="200"} 7`,
    "# TYPE workers gauge\nworkers 9",
  ])

  later = sound_report([
    "# TYPE req counter",
    `req{code="200",path="/a"} 130`,
    `req{path="/b",code="200"} 4`,
    `req{path="/a",code="500"} 2`,
    "# TYPE workers gauge\nworkers 3",
  ])

  change = change_between(earlier, later)
  [requests, workers] = change.families else panic("not two families")
  expect listed(requests)
    == [`{code="200",path="/a"} 30`, `{code="200",path="/b"} 4`, `{code="500",path="/a"} 2`]

  expect listed(workers) == ["\{} 3"]
  expect named(change.restarted) == [`req{code="200",path="/b"}`]
  expect named(change.new) == [`req{code="500",path="/a"}`]
  expect omitted(change) == [`req{code="200",path="/c"} gone`]
  expect listed(totals(requests, ["path"])) == [`{path="/a"} 32`, `{path="/b"} 4`]
  expect listed(totals(requests, [])) == ["\{} 36"]

  :counter(all) = requests.metrics else panic("not a counter")
  expect all.map(one => change.restarted.has(SeriesId { family: "req", labels: one.labels }))
    == [false, true, false]
}

test "the change between two histograms can be totaled, and gives a percentile" {
  earlier = sound_report([
    histogram_lines("lat", "path='/a'", "1: 10, 2: 20, 4: 30, +Inf: 30", 50.0),
    histogram_lines("lat", "path='/b'", "1: 5, 2: 5, 4: 5, +Inf: 5", 2.0),
  ])

  later = sound_report([
    histogram_lines("lat", "path='/a'", "1.0: 14, 2: 28, 4: 40, +Inf: 40", 66.0),
    histogram_lines("lat", "path='/b'", "1.0: 5, 2: 9, 4: 10, +Inf: 11", 22.0),
  ])

  [latency] = change_between(earlier, later).families else panic("not one family")
  expect listed(latency) == [
    `{path="/a"} 1: 4, 2: 8, 4: 10, +Inf: 10, sum 16`,
    `{path="/b"} 1: 0, 2: 4, 4: 5, +Inf: 6, sum 20`,
  ]

  total = totals(latency, [])
  expect listed(total) == ["\{} 1: 4, 2: 12, 4: 15, +Inf: 16, sum 36"]
  expect total.metrics is :histogram([one])
    and estimate(one.value, 0.99) == metriclines.Estimate { value: 4.0, is_lower_limit: true }
}

test "a histogram has restarted if its differences fall, but not if only its sum does" {
  earlier = sound_report([histogram_lines("h", "", "1: 2, +Inf: 10", 40.0)])
  jumped = change_between(earlier, sound_report([histogram_lines("h", "", "1: 9, +Inf: 12", 45.0)]))
  expect jumped.families.map(listed) == [["\{} 1: 9, +Inf: 12, sum 45"]]
  expect named(jumped.restarted) == ["h\{}"]

  steady = change_between(earlier, sound_report([histogram_lines("h", "", "1: 5, +Inf: 13", 34.0)]))
  expect steady.families.map(listed) == [["\{} 1: 3, +Inf: 3, sum -6"]]
  expect steady.restarted.is_empty()
}

fn summaries(quantile: Int, first: (Int, Int), second: (Int, Int)) -> Report {
  sound_report([
    "# TYPE rpc summary\nrpc\{a='1',quantile='0.5'} {quantile}",
    "rpc_sum\{a='1'} {first.0}\nrpc_count\{a='1'} {first.1}",
    "rpc_sum\{a='2'} {second.0}\nrpc_count\{a='2'} {second.1}",
  ])
}

test "a summary's sum and count are subtracted unless its count fell, and its quantiles aren't" {
  change = change_between(summaries(7, (100, 10), (80, 8)), summaries(3, (130, 16), (90, 5)))
  [rpc] = change.families else panic("not one family")
  expect listed(rpc) == [`{a="1"} 0.5 at 3, sum 30, count 6`, `{a="2"} sum 90, count 5`]
  expect named(change.restarted) == [`rpc{a="2"}`]
  expect listed(totals(rpc, [])) == ["\{} sum 120, count 11"]
}

test "a family is left out if either report rejected it, or its type differs" {
  declared = ["a", "c", "d"].map(name => "# TYPE {name} counter\n").join("")
  earlier = declared + "# TYPE b gauge\n# TYPE e counter\na 5\na 5\nb 1\nc 1\nd 1\ne 1"
  later = declared + "# TYPE b counter\na 9\nb 2\nc -1\nd 4"
  change = change_between(parse(earlier), parse(later))
  expect change.families is [only] and only.name == "d" and listed(only) == ["\{} 3"]
  expect omitted(change) == ["a rejected", "c rejected", "b other_type", "e\{} gone"]
  expect change.new.is_empty() and change.restarted.is_empty()
}

test "a rejected family is listed once, and a line with no name rejects none" {
  broken = "a x\na y\n? 1"
  (earlier, later) = each((broken, broken), (broken, ""), ("", broken))
  expect change_between(parse(earlier), parse(later)).left_out
    == [Omission { family: "a", labels: none, cause: :rejected }]
}

test "a series is left out for an earlier timestamp, other bounds or a counter that isn't finite" {
  earlier = sound_report([
    "# TYPE n counter\nn\{k='1'} 5 2000\nn\{k='2'} NaN\nn\{k='3'} 5 2000",
    histogram_lines("h", "", "1: 1, +Inf: 2", 3.0),
  ])

  later = sound_report([
    "# TYPE n counter\nn\{k='1'} 2 1000\nn\{k='2'} 8\nn\{k='3'} 6\nn\{k='4'} +Inf",
    histogram_lines("h", "", "2: 3, +Inf: 4", 5.0),
  ])

  change = change_between(earlier, later)
  expect change.families.map(family => (family.name, listed(family)))
    == [("n", [`{k="3"} 1`]), ("h", [])]

  expect change.new.is_empty() and change.restarted.is_empty()
  expect change.left_out.map(one => "{one}") == [
    `n{k="1"}: this series' timestamp went back`,
    `n{k="2"}: this counter is NaN or infinite in one of the reports`,
    `n{k="4"}: this counter is NaN or infinite in one of the reports`,
    `h{}: this histogram's bounds differ between the reports`,
  ]
}

test "the order, the help, the lines and the timestamps are the later report's" {
  earlier = "# HELP a Old.\n# TYPE a counter\na\{k='1'} 0 5\na\{k='2'} 0 5\nb 1\n# TYPE c gauge"
  later =
    parse("b 2 7\n# HELP b New.\n# TYPE d summary\na\{k='2'} 3 9\na\{k='1'} 4\n# TYPE a counter")
  expect change_between(parse(earlier), later)
    == Change { families: later.families, new: Set(), restarted: Set(), left_out: [] }
}

fn totaled(report: Report) -> Report {
  Report { ..report, families: [totals(report.families[0], [])] }
}

// README.md gives these numbers.
test "totals hide a restart, so the change has to come first" {
  earlier = counters([`n{p="a"} 1000000`, `n{p="b"} 50`])
  later = counters([`n{p="a"} 1000030`, `n{p="b"} 2`])
  expect listed(totals(change_between(earlier, later).families[0], [])) == [`{} 32`]
  expect told(change_between(totaled(earlier), totaled(later))) == [`n{} 1000032`, `n{} restarted`]
}

test "a restart that has passed the earlier number isn't seen" {
  expect told(change_between(counters(["n 5"]), counters(["n 8"]))) == [`n{} 3`]
}

test "a series that loses an empty label is new, and the earlier one is gone" {
  earlier = counters([`n{p=""} 1000000`])
  later = counters(["n 1000030"])
  expect told(change_between(earlier, later)) == [`n{} 1000030`, `n{} new`, `n{p=""} gone`]
}

test "a counter that's declared without its _total isn't subtracted" {
  earlier = sound_report(["# TYPE r counter", "r_total 100"])
  later = sound_report(["# TYPE r counter", "r_total 130"])
  change = change_between(earlier, later)
  expect change.families is [declared, total]
    and declared.name == "r"
    and declared.metrics is :counter([])
    and total.metrics is :untyped(_)
  expect told(change) == [`r_total{} 130`]
}

test "a histogram's lines are new untyped families if its later TYPE is misspelled" {
  earlier = sound_report([histogram_lines("h", "", "+Inf: 2", 3.0)])
  later = parse(histogram_lines("h", "", "+Inf: 6", 9.0).replace("histogram", "histogramm"))
  change = change_between(earlier, later)
  expect change.families.all(family => family.metrics is :untyped(_))
  expect told(change) == [
    `h_sum{} 9`,
    `h_bucket{le="+Inf"} 6`,
    `h_count{} 6`,
    `h_sum{} new`,
    `h_bucket{le="+Inf"} new`,
    `h_count{} new`,
    "h rejected",
  ]
}

test "what's left out is in order: rejected families, the later report's, the earlier report's" {
  earlier = parse("""
    # TYPE a counter
    a\{k="1"} 1
    a\{k="2"} 1
    o 1
    # TYPE b counter
    b\{k="1"} 5 9
    b\{k="2"} 1
    x 1
    x 1
    # TYPE t gauge
    """)

  later = parse("""
    # TYPE b counter
    b\{k="1"} 6 8
    # TYPE t counter
    # TYPE a counter
    a\{k="2"} NaN
    y ?
    """)

  change = change_between(earlier, later)
  expect change.families.map(family => (family.name, listed(family))) == [("b", []), ("a", [])]
  expect omitted(change) == [
    "x rejected",
    "y rejected",
    `b{k="1"} earlier_timestamp`,
    `b{k="2"} gone`,
    "t other_type",
    `a{k="2"} not_finite`,
    `a{k="1"} gone`,
    `o{} gone`,
  ]
}
