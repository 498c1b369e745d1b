// Samples whose names can't be read.

import metriclines { Report, parse }

fn with_second_line(line: [u8]) -> Report {
  rest = [
    `h_bucket{le="100"} 10`,
    `h_bucket{le="+Inf"} 10`,
    "h_sum 15",
    "h_count 10",
    "# TYPE h histogram",
    "u 1",
  ]

  parse(concat([`h_bucket{le="1"} 0`, "\n", line, "\n", rest.join("\n")]))
}

fn names_in(report: Report) -> List<Text> { report.families.map(family => family.name) }

fn problems_in(report: Report) -> List<Text> { report.problems.map(problem => "{problem}") }

test "a bucket's line that's damaged just after its name rejects the histogram" {
  report = with_second_line(each("", " \t") + `h_bucket,{le="2"} 10`)
  expect names_in(report) == ["u"]
  expect report.problems is [only] and only.line == 2 and only.family == "h"
  expect report.family("h") fails
}

test "it's reported like any other malformed bucket line" {
  declared = "# TYPE h histogram\nh_sum 1\nh_count 1\nh_bucket,\{le='+Inf'} 1\n"
  expect problems_in(parse(declared)) == ["line 4, column 1: h: expected a metric name"]
  expect problems_in(parse(declared + "# TYPE h_bucket gauge")) == [
    "line 4: h: this sample could also belong to h_bucket",
    "line 4: h_bucket: this sample could also belong to h",
  ]
}

test "any other unreadable name leaves the histogram as it is" {
  report = with_second_line(
    each(
      `h.bucket{le="2"} 10`,
      `h_bucketle="2"} 10`,
      `h_bucket:,{le="2"} 10`,
      `,h_bucket{le="2"} 10`,
      `h,{le="2"} 10`,
      "h_sum, 15",
      "h_count, 10",
      "# TYPE h_bucket, gauge",
      `# HELP h_bucket{le="2"} Text.`,
    )
  )

  expect report.family("h")?.metrics is some(:histogram([one])) and one.value.buckets.size == 3
  expect report.problems is [only] and only.line == 2 and only.family is none
}

test "only a histogram has buckets" {
  report = parse(["# TYPE g gauge", "g 1", `g_bucket,{le="2"} 10`, "g.max 2"].join("\n"))
  expect report.families is [g]
    and g.name == "g"
    and g.metrics is :gauge([one])
    and one.value == 1.0
  expect report.problems.map(problem => problem.line) == [3, 4]
  expect report.problems.all(problem => problem.family is none)

  (name, kind) = each(("g", "summary"), ("g_bucket", "histogram"), ("g_bucket", "gauge"))
  expect names_in(parse("# TYPE {name} {kind}\ng_bucket, 1")) == [name]
}

// Spelled out, so that it shares nothing with the parser's sets.
const name_bytes = "abcdefghijklmnopqrstuvwxyzABCDEFGHIJKLMNOPQRSTUVWXYZ0123456789_:"

test "no damage that leaves a bucket's name whole gives a histogram with a bucket missing" {
  name = "h_bucket"
  rest = each(`{le="2"} 10`, ` { le = '2' , } 10`).bytes
  for at in 0..=rest.size {
    (before, after, past) = (rest[..at], rest[at..], rest[min(at + 1, rest.size)..])
    var damaged: List<List<u8>> = [copy before, concat([before, past])]
    for code in 0..256 {
      damaged.push(concat([before, [u8(code)], after]))
      damaged.push(concat([before, [u8(code)], past]))
    }

    for tail in damaged {
      if tail is [next, ..] and name_bytes.bytes.has(next) { continue }
      report = with_second_line(concat([name, tail]))
      is_whole = report.families[0].metrics is :histogram([one]) and one.value.buckets.size == 4
      is_rejected = names_in(report) == ["u"] and report.problems.any(one => one.family == "h")
      expect (tail.utf8_lossy(), is_whole or is_rejected) == (tail.utf8_lossy(), true)
    }
  }
}
