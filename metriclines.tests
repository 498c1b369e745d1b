import ./tests/helpers/reports { names_in, problems_in }

const scattered = """
  latency_sum\{path="/a"} 7.5 1000
  # HELP requests_total Requests\\nserved.
  latency_bucket\{le="+Inf",path="/a"} 5 1000
  requests_total\{path='/a',code="200"} 17
  pause\{quantile="0.9"} NaN
  # TYPE requests_total counter

  # Any other comment is skipped.
  latency_count\{path="/a"} 5 1000
  pause_count 2
  temperature -Inf
  requests_total\{path="/b",code="200"} 3 -5
  # TYPE latency histogram
  # TYPE pause summary
  # TYPE temperature gauge
  latency_bucket\{path="/a",le="0.5"} 4 1000
  pause_sum 0.25
  requests_total_count 1
  """

test "scattered lines are reassembled into typed families" {
  report = parse(scattered)
  expect report.problems.is_empty()
  [latency, requests, pause, temperature, stray] = report.families else panic("not five families")

  expect latency.name == "latency" and latency.help is none
  :histogram([timed]) = latency.metrics else panic("not one histogram")
  expect "{timed.labels}" == `{path="/a"}` and timed.timestamp_ms == 1000 and timed.line == 1
  expect timed.value.buckets.map(b => (b.bound, b.count)) == [(0.5, 4.0), (F64.infinity(), 5.0)]
  expect timed.value.sum == 7.5 and timed.value.count == 5.0

  expect requests.name == "requests_total" and requests.help == "Requests\nserved."
  :counter([a, b]) = requests.metrics else panic("not two counters")
  expect a.labels.get("path") == "/a" and a.value == 17.0 and a.timestamp_ms is none
  expect b.labels.get("path") == "/b" and b.value == 3.0 and b.timestamp_ms == -5

  :summary([paused]) = pause.metrics else panic("not one summary")
  expect paused.value.quantiles is [only] and only.rank == 0.9 and only.value.is_nan()
  expect paused.value.sum == 0.25 and paused.value.count == 2.0

  expect temperature.metrics is :gauge([cold]) and cold.value == -F64.infinity()
  expect stray.name == "requests_total_count" and stray.metrics is :untyped([_])
}

test "CR LF and a byte order mark change nothing" {
  expect parse("\u{feff}# TYPE a gauge\r\na 1\r\n") == parse("# TYPE a gauge\na 1")
}

test "a family may have no series, and a text no families" {
  expect parse("") == Report { families: [], problems: [] }
  expect parse("# TYPE a summary").families
    == [Family { name: "a", help: none, metrics: :summary([]) }]
}

test "a duplicate is found whatever the order of its labels" {
  text = "a\{x='1',y='2'} 1\nb 1\na\{y=\"2\",x=\"1\"} 1 99\na\{x='2',y='1'} 1"
  expect problems_in(text) == ["line 3: a: this series is a duplicate of line 1"]
  expect names_in(text) == ["b"]
}

test "a bound is the same however it's spelled" {
  text = "# TYPE a histogram\na_bucket\{le='1'} 1\na_bucket\{le='1.0'} 1"
  expect problems_in(text) == ["line 3: a: this series is a duplicate of line 2"]
}

test "one bad line rejects its own family and no other, with just one problem" {
  (sound, broken, problem) = each(
    (
      `"0.5"} 4`,
      `"0.5"} 6`,
      "line 3: latency: this bucket counts fewer than the lower one on line 16",
    ),
    (
      `count{path="/a"} 5`,
      `count{path="/a"} 6`,
      "line 9: latency: this count differs from the +Inf bucket on line 3",
    ),
    (`le="+Inf"`, `le="9"`, "line 1: latency: this series has no bucket for +Inf"),
    (`le="+Inf"`, `le="many"`, "line 3: latency: le has to be a number or +Inf"),
    (`le="+Inf"`, `le=+Inf`, "line 3, column 19: latency: expected a quoted label value"),
    (`latency_sum`, `# latency_sum`, "line 3: latency: this series has no sum"),
    (
      `latency_sum`,
      `latency`,
      "line 1: latency: a histogram's samples have to end in _bucket, _sum or _count",
    ),
    (`4 1000`, `4`, "line 16: latency: this timestamp differs from line 1, in the same series"),
  )

  text = scattered.replace(sound, broken)
  expect problems_in(text) == [problem]
  expect names_in(text) == ["requests_total", "pause", "temperature", "requests_total_count"]
}

test "a declaration may be repeated, but not contradicted" {
  declared = "# TYPE a gauge\n# HELP a One.\na 1\n"
  expect names_in(declared + "# HELP a One.\n# TYPE a gauge") == ["a"]

  (line, problem) = each(
    ("# TYPE a counter", "line 4: a: line 1 declares another type"),
    ("# HELP a Two.", "line 4: a: line 2 has other help"),
    ("# TYPE a gauge x", "line 4, column 16: a: expected the end of the line"),
  )

  expect problems_in(declared + line) == [problem] and names_in(declared + line).is_empty()
}

test "a sample that two families could own rejects both" {
  text = "# TYPE a summary\n# TYPE a_count gauge\na_sum 1\na_count 1\nb 1"
  expect names_in(text) == ["b"]
  expect problems_in(text) == [
    "line 4: a: this sample could also belong to a_count",
    "line 4: a_count: this sample could also belong to a",
  ]
}

test "looking a family up tells a rejected one from an absent one" {
  report = parse("a 1\nb 1\nb 2")
  expect report.family("a")?.name == "a" and report.family("c") is none
  expect report.family("b") fails Problem { line: 3, .. }
}

test "a rejected family is looked up as its first problem" {
  expect parse("a ?\nb 1\nb 2\nb ?").family("b") fails Problem { line: 3, .. }
}

test "a sample is kept whatever its value, and so is its duplicate noticed" {
  kind = each("counter", "gauge", "untyped")
  (written, value) = each(("NaN", F64.nan()), ("+Inf", F64.infinity()), ("0", 0.0))
  text = "# TYPE a {kind}\na {written}\n"
  family = try parse(text).families.first()
  expect family.metrics is :counter([one]) | :gauge([one]) | :untyped([one])
    and "{one.value}" == "{value}"

  expect problems_in(text + "a {each(written, "1")}")
    == ["line 3: a: this series is a duplicate of line 2"]
}

test "a quantile that isn't finite is kept, after the rest of its series" {
  report = parse("""
    # TYPE a summary
    a_sum NaN
    a_count 0
    a\{quantile="0.1"} -Inf
    a\{quantile="0.5"} NaN
    a\{quantile="0.9"} +Inf
    """)
  :summary([one]) = (try report.families.first()).metrics else panic("not one summary")
  expect one.value.quantiles.map(quantile => "{quantile.rank} {quantile.value}")
    == ["0.1 -Infinity", "0.5 NaN", "0.9 Infinity"]
}

test "a bad line hides its family's missing parts, but none of its other problems" {
  text = """
    # TYPE a summary
    a_sum\{x="missing"} 1
    a_count\{x="missing"} many
    a_sum\{x="twice"} 1
    a_sum\{x="twice"} 2
    a_sum\{x="mixed"} 1 1000
    a_count\{x="mixed"} 1 2000
    """
  expect parse(text).problems.map(problem => (problem.line, problem.reason)) == [
    (3, :malformed(SyntaxError { column: 22, mistake: :bad_value })),
    (5, :duplicate(4)),
    (7, :mixed_timestamps(6)),
  ]
}

test "problems are in order of line, whenever they were found" {
  expect parse("a 1\nb 1\nb 2\na 2\nc ?").problems.map(problem => problem.line) == [3, 4, 5]
}

test "the first valid TYPE decides which suffixes join" {
  expect names_in("# TYPE a gauge\n# TYPE a summary\na_count 1") == ["a_count"]
  expect names_in("# TYPE a summary\n# TYPE a gauge\na_count 1").is_empty()
  expect names_in("# TYPE a meter\n# TYPE a summary\na_count 1").is_empty()
  expect names_in("# TYPE a summary x\na_count 1") == ["a_count"]
}

test "an indented TYPE line declares its family" {
  text = "# TYPE a summary\na_sum 1\na_count 2"
  expect parse(each(" ", "\t", " \t ") + text) == parse(text) and names_in(text) == ["a"]
}

test "a sample that its family's type doesn't allow is reported with the reason" {
  (kind, sample, message) = each(
    ("histogram", "a_bucket 1", "this sample needs the label le"),
    ("summary", "a_sum\{quantile='1'} 1", "a sum or a count can't have the label quantile"),
    ("summary", "a\{quantile='2'} 1", "quantile has to be a number from 0 to 1"),
    ("summary", "a_count NaN", "a count has to be finite, and can't be negative"),
  )

  expect problems_in("# TYPE a {kind}\n{sample}") == ["line 2: a: {message}"]
}

test "help for a suffix starts a family of its own, and the samples still join the summary" {
  report = parse("# TYPE s summary\n# HELP s_count Calls.\ns_sum 5\ns_count 2")
  expect report.problems.is_empty()
  [summary, suffixed] = report.families else panic("not two families")
  expect summary.name == "s" and summary.help is none
  expect summary.metrics is :summary([one]) and one.value.sum == 5.0 and one.value.count == 2.0
  expect suffixed == Family { name: "s_count", help: "Calls.", metrics: :untyped([]) }
}

test "numbers are rounded before they're compared" {
  expect parse("a 1e-999").families[0].metrics is :untyped([one]) and one.value == 0.0

  report = parse("""
    # TYPE h histogram
    h_bucket\{le="1"} 9007199254740993
    h_bucket\{le="+Inf"} 9007199254740992
    h_count 9007199254740992
    h_sum 1
    """)
  :histogram([rounded]) = (try report.family("h")).metrics else panic("not one histogram")
  expect rounded.value.buckets.map(bucket => bucket.count)
    == [9007199254740992.0, 9007199254740992.0]
}

test "a column doesn't count a byte order mark" {
  expect problems_in("\u{feff}a\{b=x} 1") == ["line 1, column 5: a: expected a quoted label value"]
}

test "help that differs only by a blank at its end rejects the family" {
  text = "# HELP a text\n# HELP a text \na 1"
  expect problems_in(text) == ["line 2: a: line 1 has other help"] and names_in(text).is_empty()
}

test "a CR alone doesn't end a line" {
  report = parse("# HELP a One.\ra 1")
  expect report.problems.is_empty()
  expect report.families == [Family { name: "a", help: "One.\ra 1", metrics: :untyped([]) }]
}
