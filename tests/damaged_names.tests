// Lines whose names can't be read.

import metriclines { parse }
import ./helpers/bytes { damaged_copies, digits, letters }
import ./helpers/reports { names_in, problems_in }

fn with_second_line(line: [u8]) -> List<u8> {
  rest = [
    `h_bucket{le="100"} 10`,
    `h_bucket{le="+Inf"} 10`,
    "h_sum 15",
    "h_count 10",
    "# TYPE h histogram",
    "u 1",
  ]

  concat([`h_bucket{le="1"} 0`, "\n", line, "\n", rest.join("\n")])
}

test "a line with no name, or with broken UTF-8, costs no other family" {
  text = concat(["a 1\na.b 2\nc\{d='", [0xc3], "'} 3\ne 4"])
  expect names_in(text) == ["a", "e"]
  expect problems_in(text) == [
    "line 2, column 1: expected a metric name",
    "line 3, column 5: c: this text isn't valid UTF-8",
  ]
}

test "a HELP line whose name has labels is reported, and isn't its family's help" {
  text = "# HELP a\{x='1'} One.\na\{x='1'} 1\na\{x='2'} 2\n"
  expect parse(text).family("a") is some(family) and family.help is none
  expect problems_in(text) == ["line 1, column 8: expected a metric name"]
  expect names_in(text + "# HELP a\{x='2'} Two.") == ["a"]
}

test "a bucket's line that's damaged just after its name rejects the histogram" {
  text = with_second_line(each("", " \t") + `h_bucket,{le="2"} 10`)
  report = parse(text)
  expect names_in(text) == ["u"]
  expect report.problems is [only] and only.line == 2 and only.family == "h"
  expect report.family("h") fails
}

test "a bucket's line with a damaged name is reported like any other malformed bucket line" {
  declared = "# TYPE h histogram\nh_sum 1\nh_count 1\nh_bucket,\{le='+Inf'} 1\n"
  expect problems_in(declared) == ["line 4, column 1: h: expected a metric name"]
  expect problems_in(declared + "# TYPE h_bucket gauge") == [
    "line 4: h: this sample could also belong to h_bucket",
    "line 4: h_bucket: this sample could also belong to h",
  ]
}

test "an unreadable name that isn't a sample's whole x_bucket leaves the histogram as it is" {
  text = with_second_line(
    each(
      `h.bucket{le="2"} 10`,
      `h_bucketle="2"} 10`,
      `h_bucket:,{le="2"} 10`,
      `,h_bucket{le="2"} 10`,
      `h,{le="2"} 10`,
      "h_sum, 15",
      "h_count, 10",
      "# TYPE h_bucket, gauge",
      `# HELP h_bucket{le="2"} Text.`,
    )
  )

  report = parse(text)
  expect report.family("h")?.metrics is some(:histogram([one])) and one.value.buckets.size == 3
  expect report.problems is [only] and only.line == 2 and only.family is none
}

test "a damaged x_bucket line rejects nothing unless x is a histogram" {
  report = parse(["# TYPE g gauge", "g 1", `g_bucket,{le="2"} 10`, "g.max 2"].join("\n"))
  expect report.families is [g]
    and g.name == "g"
    and g.metrics is :gauge([one])
    and one.value == 1.0
  expect report.problems.map(problem => problem.line) == [3, 4]
  expect report.problems.all(problem => problem.family is none)

  (name, kind) = each(("g", "summary"), ("g_bucket", "histogram"), ("g_bucket", "gauge"))
  expect names_in("# TYPE {name} {kind}\ng_bucket, 1") == [name]
}

test "no damage that leaves a bucket's name whole gives a histogram with a bucket missing" {
  name_bytes = letters + digits + ":"
  for tail in damaged_copies(each(`{le="2"} 10`, ` { le = '2' , } 10`)) {
    if tail is [next, ..] and name_bytes.bytes.has(next) { continue }
    text = with_second_line(concat(["h_bucket", tail]))
    report = parse(text)
    is_whole = report.families[0].metrics is :histogram([one]) and one.value.buckets.size == 4
    is_rejected = names_in(text) == ["u"] and report.problems.any(one => one.family == "h")
    expect (tail.utf8_lossy(), is_whole or is_rejected) == (tail.utf8_lossy(), true)
  }
}
