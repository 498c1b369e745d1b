// Each text is large in one way, so that a step that took quadratic time would run out of it.

import metriclines
import random

const size = 100_000

// Joins the parts for 0 to size, in a random order.
fn shuffled(separator: Str, part: fn(Int) -> Text) -> Text {
  var parts = List.filled_by(size, i => part(i)), rng = random.new(1)
  rng.shuffle(edit parts)
  parts.join(separator)
}

test "many families" {
  expect metriclines.parse(shuffled("\n", i => "a{i} 1")).families.size == size
}

test "many series" {
  family = try metriclines.parse(shuffled("\n", i => "a\{b='{i}'} 1")).families.first()
  expect family.metrics is :untyped(all) and all.size == size
}

test "many labels" {
  family = try metriclines.parse("a\{{shuffled(",", i => "b{i}='c'")}} 1").families.first()
  expect family.metrics is :untyped([one]) and one.labels.items.size == size
}

test "many buckets" {
  totals = "# TYPE a histogram\na_sum 1\na_count {size}\na_bucket\{le='+Inf'} {size}\n"
  report = metriclines.parse(totals + shuffled("\n", i => "a_bucket\{le='{i}'} {i}"))
  expect report.family("a")?.metrics is some(:histogram([one]))
    and one.value.buckets.size == size + 1
}

test "many duplicates" {
  problems = metriclines.parse("a 1\n".repeat(size)).problems
  expect problems.size == size - 1 and problems.all(problem => problem.reason == :duplicate(1))
}
