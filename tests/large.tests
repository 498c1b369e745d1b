// Each text is large in one way, so that a step that took quadratic time would run out of it.

import metriclines
import random

const size = 100_000

// Joins the parts for 0 to size, in a random order.
fn shuffled(separator: Str, part: fn(Int) -> Text) -> Text {
  var parts = List.filled_by(size, i => part(i)), rng = random.new(1)
  rng.shuffle(edit parts)
  parts.join(separator)
}

test "parsing many families gives them all in time" {
  expect metriclines.parse(shuffled("\n", i => "a{i} 1")).families.size == size
}

test "parsing many series gives them all in time" {
  family = try metriclines.parse(shuffled("\n", i => "a\{b='{i}'} 1")).families.first()
  expect family.metrics is :untyped(all) and all.size == size
}

test "parsing many labels gives them all in time" {
  family = try metriclines.parse("a\{{shuffled(",", i => "b{i}='c'")}} 1").families.first()
  expect family.metrics is :untyped([one]) and one.labels.items.size == size
}

test "parsing many buckets gives them all in time" {
  totals = "# TYPE a histogram\na_sum 1\na_count {size}\na_bucket\{le='+Inf'} {size}\n"
  report = metriclines.parse(totals + shuffled("\n", i => "a_bucket\{le='{i}'} {i}"))
  expect report.family("a")?.metrics is some(:histogram([one]))
    and one.value.buckets.size == size + 1
}

test "many duplicates are all reported in time" {
  problems = metriclines.parse("a 1\n".repeat(size)).problems
  expect problems.size == size - 1 and problems.all(problem => problem.reason == :duplicate(1))
}

// A quarter of the families are rejected, and another quarter are renamed.
test "a change between many families accounts for them all in time" {
  earlier = metriclines.parse(shuffled("\n", i => "a{i} {if i % 4 == 0 { "?" } else { "1" }}"))
  later = metriclines.parse(shuffled("\n", i => "{if i % 4 == 1 { "b" } else { "a" }}{i} 2"))
  change = metriclines.change_between(earlier, later)
  expect change.families.size == size / 4 * 3
  expect change.new.size == size / 4 and change.left_out.size == size / 2
}

test "a change between many series, and its totals, are found in time" {
  earlier = metriclines.parse("# TYPE a counter\n" + shuffled("\n", i => "a\{b='{i}'} {i % 2 * 9}"))
  later = metriclines.parse("# TYPE a counter\n" + shuffled("\n", i => "a\{b='{i + size / 2}'} 1"))
  change = metriclines.change_between(earlier, later)
  expect change.new.size == size / 2 and change.restarted.size == size / 4
  expect change.left_out.size == size / 2

  family = try change.families.first()
  expect metriclines.totals(family, ["b"]) == family
  expect metriclines.totals(family, []).metrics is :counter([one]) and one.value == F64(size)
}

test "totals that keep many labels are found in time" {
  family = try metriclines.parse("a\{{shuffled(",", i => "b{i}='c'")}} 1").families.first()
  names = List.filled_by(size, i => "b{i}")
  expect metriclines.totals(family, names) == family
}

fn stamped(replica: Str, value: Int) -> metriclines.Report {
  lines = shuffled("\n", i => "a\{b='{i}',replica='{replica}'} {i + value}")
  metriclines.parse("# TYPE a counter\n" + lines)
}

test "many series are matched in time when a label is ignored" {
  change = metriclines.change_between(stamped("x", 5), stamped("y", 8), ["replica"])
  expect change.new.is_empty() and change.restarted.is_empty() and change.left_out.is_empty()
  expect change.families[0].metrics is :counter(all)
    and all.size == size
    and all.all(one => one.value == 3.0 and one.labels.get("replica") == "y")
}

test "many series that differ only in an ignored label are listed as ambiguous in time" {
  earlier = metriclines.parse(shuffled("\n", i => "a\{b='{i}'} 1"))
  later = metriclines.parse(shuffled("\n", i => "a\{b='{i + size / 2}'} 1"))
  left_out = metriclines.change_between(earlier, later, ["b"]).left_out
  expect left_out.size == size / 2 * 3 and left_out.all(one => one.cause == :ambiguous)
}

test "a series is matched in time when many labels are ignored" {
  earlier = metriclines.parse("a\{{shuffled(",", i => "b{i}='c'")}} 1")
  later = metriclines.parse("a\{{shuffled(",", i => "b{i}='d'")}} 1")
  names = List.filled_by(size, i => "b{i}")
  change = metriclines.change_between(earlier, later, names)
  expect change.families == later.families and change.new.is_empty() and change.left_out.is_empty()
}
