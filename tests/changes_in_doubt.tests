// Changes from an earlier report that may have lost series.

import metriclines { change_between, parse, totals }
import ./helpers/reports { counters, histogram_lines, listed, sound_report, told }

test "after a failed fetch, only gauges and untyped series are new" {
  later = sound_report([
    "# TYPE n counter\nn 1000030",
    "# TYPE g gauge\ng 3",
    "u 4",
    histogram_lines("h", "", "1: 1, +Inf: 2", 3.0),
    "# TYPE s summary\ns_sum 5\ns_count 2",
  ])

  earlier = each("", "<html>Bad Gateway</html>", "Service Unavailable")
  rejected: List<Text> = if earlier == "Service Unavailable" { ["Service rejected"] } else { [] }
  change = change_between(parse(earlier), later)
  expect change.families.map(family => family.name) == ["n", "g", "u", "h", "s"]
  expect told(change)
    == [`g{} 3`, `u{} 4`, `g{} new`, `u{} new`]
      + rejected
      + [`n{} in_doubt`, `h{} in_doubt`, `s{} in_doubt`]
}

test "a damaged line doesn't make its series new, and the others are still compared" {
  earlier = parse(["# TYPE n counter", `n{p="a"} 1000000`, `n,{p="b"} 1000000`].join("\n"))
  later = counters([`n{p="a"} 1000030`, `n{p="b"} 1000030`])

  // Ignoring any label, even one that no series has, makes the package match series another way.
  change = each(change_between(earlier, later), change_between(earlier, later, ["other"]))
  expect told(change) == [`n{p="a"} 30`, `n{p="b"} in_doubt`]
  expect listed(totals(change.families[0], [])) == [`{} 30`]
  expect "{change.left_out[0]}"
    == `n{p="b"}: the earlier report may have lost this series, so its change isn't known`
}

test "a report with one sound family isn't in doubt, and doubt in the later one doesn't count" {
  later = parse("# TYPE n counter\nn 5\n" + each("", "?"))
  expect told(change_between(parse("# TYPE n counter"), later)) == [`n{} 5`, `n{} new`]
  expect told(change_between(parse("u 1\nx 1\nx 2"), later))
    == [`n{} 5`, `n{} new`, "x rejected", `u{} gone`]
}

test "a series in doubt that has another cause is listed once, with that cause" {
  expect told(change_between(parse(""), parse("# TYPE n counter\nn NaN"))) == [`n{} not_finite`]
}

// README.md gives this limit.
test "an earlier text that looks sound isn't in doubt, whatever it lost" {
  change = change_between(parse("Error 502"), parse("# TYPE n counter\nn 1000030"))
  expect told(change) == [`n{} 1000030`, `n{} new`, `Error{} gone`]
}

test "with a label ignored, a pair is compared, and the rest are ambiguous or in doubt" {
  earlier = parse("""
    # TYPE n counter
    n\{k="1",r="a"} 5
    n\{k="2",r="a"} 1
    n\{k="2",r="b"} 1
    ?
    """)

  later = parse("""
    # TYPE n counter
    n\{k="1",r="b"} 9
    n\{k="2",r="a"} 2
    n\{k="3",r="a"} 7
    n\{k="3",r="b"} 7
    """)

  expect told(change_between(earlier, later, ["r"])) == [
    `n{k="1",r="b"} 4`,
    `n{k="2",r="a"} ambiguous`,
    `n{k="3",r="a"} in_doubt`,
    `n{k="3",r="b"} in_doubt`,
    `n{k="2",r="b"} ambiguous`,
  ]
}
