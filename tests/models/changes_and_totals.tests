// Compares changes and totals with a slow model. The model works on what each report was meant to
// say, and calls none of the package's code.

import metriclines { Family, Report, change_between, totals }
import random
import ../helpers/reports { histogram_lines, listed, remarks }

// The counts are a plain series' value, a summary's count, or a histogram's buckets.
data Row {
  tags: List<Text>,
  timestamp_ms: Int?,
  bounds: List<Text>,
  counts: List<F64>,
  sum: F64,
  median: Int?,
}

data Plain { name: Text, kind: Text, rows: List<Row>, is_rejected: Bool = false }

data Scrape { families: List<Plain>, has_nameless_line: Bool }

const kinds: List<Text> = ["counter", "histogram", "summary", "gauge", "untyped"]
const tag_sets: List<List<Text>> = [[], [`x=""`], [`x="1"`], [`x="1"`, `y="1"`], [`y="1"`]]
const steps: List<F64> = [0.0, 0.0, 0.1, 1.0, 1.0, 2.0, 5.0, 8e307, 8e307]
const odd_values: List<F64> = [F64.nan(), F64.infinity(), 0.0, 1.0, 3.0, 1e308]

fn draw_row(kind: Str, tags: [Text], edit rng: random.Rng) -> Row {
  var bounds = List<Text>(), counts = List<F64>()
  if kind == "histogram" {
    bounds = [if rng.below(5) == 0 { "2" } else { "1" }, "+Inf"]
  }

  if kind == "histogram" and rng.below(8) == 0 { bounds.remove(0) }
  for _ in 0..max(bounds.size, 1) {
    counts.push((counts.last() else 0.0) + steps[rng.below(steps.size)])
  }

  odd = odd_values[rng.below(odd_values.size)]
  if rng.below(4) == 0 and kind != "histogram" and (kind != "summary" or odd.is_finite()) {
    counts = [if kind == "gauge" { -odd } else { odd }]
  }

  timestamp_ms = if rng.below(2) == 0 { none } else { some(rng.below(3)) }
  median = if rng.below(2) == 0 { none } else { some(rng.below(9)) }
  Row { tags, timestamp_ms, bounds, counts, sum: odd, median }
}

// A name mostly has the same type in every report.
fn draw_families(edit rng: random.Rng) -> List<Plain> {
  var families = List<Plain>()
  for at, usual in kinds {
    if rng.below(6) == 0 { continue }
    kind = if rng.below(8) == 0 { kinds[rng.below(kinds.size)] } else { usual }
    var rows = List<Row>()
    for tags in tag_sets {
      if rng.below(3) > 0 { rows.push(draw_row(kind, tags, edit rng)) }
    }

    rng.shuffle(edit rows)
    families.push(Plain { name: "f{at}", kind, rows, is_rejected: rng.below(10) == 0 })
  }

  rng.shuffle(edit families)
  families
}

fn lines_of(family: Plain, row: Row) -> Text {
  name = family.name
  tags = row.tags.join(",")
  match family.kind {
    "histogram" => histogram_lines(name, tags, buckets_of(row), row.sum)
    "summary" => "{name}_sum\{{tags}} {row.sum}\n{name}_count\{{tags}} {row.counts[0]}\n"
      + if row.median is some(value) { "{name}\{quantile='0.5',{tags}} {value}\n" } else { "" }
    else => "{name}\{{tags}} {row.counts[0]}\n"
  }
}

fn buckets_of(row: Row) -> Text {
  List.filled_by(row.bounds.size, i => "{row.bounds[i]}: {row.counts[i]}").join(", ")
}

// Some fetches fail, and some texts have a line whose name can't be read.
fn draw_scrape(edit rng: random.Rng) -> Scrape {
  var families = draw_families(edit rng)
  if rng.below(10) == 0 { families.retain(family => family.is_rejected) }
  Scrape { families, has_nameless_line: rng.below(6) == 0 }
}

fn report_of(scrape: Scrape) -> Report {
  var text = ""
  if scrape.has_nameless_line { text += "f0,\{x='2'} 1\n" }
  for family in scrape.families {
    text += "# TYPE {family.name} {family.kind}\n"
    if family.is_rejected { text += "{family.name} ?\n" }
    for row in family.rows {
      stamp = if row.timestamp_ms is some(ms) { " {ms}" } else { "" }
      for line in lines_of(family, row).lines() {
        if not line.starts_with("#") { text += "{line}{stamp}\n" }
      }
    }
  }

  metriclines.parse(text)
}

fn braced(tags: [Text]) -> Text { "\{{tags.join(",")}}" }

// What `listed` should give.
fn shown(family: Plain) -> List<Text> {
  family.rows.map(row => {
    median = if row.median is some(value) { "0.5 at {value}, " } else { "" }
    braced(row.tags) + match family.kind {
      "histogram" => " {buckets_of(row)}, sum {row.sum}"
      "summary" => " {median}sum {row.sum}, count {row.counts[0]}"
      else => " {row.counts[0]}"
    }
  })
}

fn minus(now: Row, was: Row) -> Row {
  counts = List.filled_by(now.counts.size, i => now.counts[i] - was.counts[i])
  Row { ..now, counts, sum: now.sum - was.sum }
}

fn verdict(kind: Str, earlier: Row?, later: Row?, is_in_doubt: Bool) -> Str {
  now = later else return "gone"
  was = earlier else now
  if was.timestamp_ms is some(a) and now.timestamp_ms is some(b) and b < a {
    return "earlier_timestamp"
  }

  if was.bounds != now.bounds { return "other_bounds" }
  if kind == "counter" and not (was.counts + now.counts).all(x => x.is_finite()) {
    return "not_finite"
  }

  if earlier is none {
    return if is_in_doubt and kind is "counter" | "histogram" | "summary" {
      "in_doubt"
    } else {
      "new"
    }
  }

  if kind == "gauge" or kind == "untyped" { return "as it is" }
  gains = minus(now, was).counts
  if gains[0] < 0.0 or gains != gains.sorted_by(x => x) { "restarted" } else { "subtracted" }
}

fn agreeing(rows: [Row], tags: [Text], ignored: [Text]) -> List<Row> {
  rows.filter(row => (row.tags + tags).all(tag => {
    ignored.has(tag[..1]) or row.tags.has(tag) == tags.has(tag)
  }))
}

// Returns the families, and a note for all that's new, restarted or left out.
fn expected_change(first: Scrape, second: Scrape, ignored: [Text]) -> (List<Plain>, List<Text>) {
  (earlier, later) = (first.families, second.families)
  is_in_doubt = first.has_nameless_line or earlier.all(family => family.is_rejected)
  var families = List<Plain>(), notes = List<Text>()
  for name in Set.of((later + earlier).map(family => family.name)) {
    was = earlier.filter(family => family.name == name)
    now = later.filter(family => family.name == name)
    both = was + now
    kind = both[0].kind
    if both.any(family => family.is_rejected) {
      notes.push("{name} rejected")
    } else if both.any(family => family.kind != kind) {
      notes.push("{name} other_type")
    } else {
      old_rows = was.flat_map(family => family.rows)
      new_rows = now.flat_map(family => family.rows)
      var rows = List<Row>()
      for tags in Set.of((new_rows + old_rows).map(row => row.tags)) {
        a = agreeing(old_rows, tags, ignored)
        rivals = agreeing(new_rows, tags, ignored)
        b = new_rows.filter(row => row.tags == tags)
        pairs = a.size * rivals.size
        if pairs == 1 and b.is_empty() { continue }  // The pair goes by its later labels.
        word = if pairs > 1 {
          "ambiguous"
        } else {
          verdict(kind, a.first(), b.first(), is_in_doubt)
        }

        if word == "subtracted" { rows.push(minus(b[0], a[0])) }
        if word is "as it is" | "new" | "restarted" { rows.push(b[0]) }
        if word is not "as it is" | "subtracted" { notes.push("{name}{braced(tags)} {word}") }
      }

      if not now.is_empty() { families.push(Plain { name, kind, rows }) }
    }
  }

  (families, notes)
}

// Returns the totals, and a note for each one that can't be made.
fn expected_totals(family: Plain, kept: [Text]) -> (Plain, List<Text>) {
  cut = family.rows.map(row => Row { ..row, tags: row.tags.filter(tag => kept.has(tag[..1])) })
  var rows = List<Row>(), notes = List<Text>()
  for tags in Set.of(cut.map(row => row.tags)) {
    group = cut.filter(row => row.tags == tags)
    var total = Row { ..group[0], median: none }
    for row in group[1..] {
      if row.bounds != total.bounds {
        notes.push("{braced(tags)} other_bounds")
        continue
      }

      total.sum += row.sum
      for i, count in row.counts { total.counts[i] += count }
    }

    if family.kind is "histogram" | "summary" and total.counts.has(F64.infinity()) {
      notes.push("{braced(tags)} infinite_count")
    }

    rows.push(total)
  }

  (Plain { ..family, rows }, notes)
}

// Returns the last word of each note, so that a test can see what came up.
fn check_steps(ignored: [Text], edit rng: random.Rng) -> List<Text> {
  earlier = draw_scrape(edit rng)
  later = draw_scrape(edit rng)
  change = change_between(report_of(earlier), report_of(later), ignored)
  (families, notes) = expected_change(earlier, later, ignored)
  expect change.families.map(one => (one.name, listed(one)))
    == families.map(one => (one.name, shown(one)))

  var found = remarks(change)
  expect found.sorted() == notes.sorted()

  for at, family in change.families { found.append(check_totals(family, families[at], edit rng)) }
  for at, family in report_of(later).families {
    found.append(
      check_totals(family, later.families.filter(one => not one.is_rejected)[at], edit rng)
    )
  }

  found.map(note => copy (note.cut_last(' ').1 else note))
}

fn check_totals(family: Family, plain: Plain, edit rng: random.Rng) -> List<Text> {
  names: List<Text> = ["y", "x", "le"]
  kept = names.filter(_ => rng.below(2) == 0)
  (expected, notes) = expected_totals(plain, kept)
  total = totals(family, kept) catch error {
    expect notes.has("{error.labels} {error.obstacle.name}")
    return ["failed with total_{error.obstacle.name}"]
  }

  expect notes == [] and listed(total) == shown(expected)
  []
}

// Each of these has to come up often, or the reports would show little.
const outcomes: List<Text> = [
  "new",
  "restarted",
  "rejected",
  "other_type",
  "gone",
  "earlier_timestamp",
  "other_bounds",
  "not_finite",
  "in_doubt",
  "total_other_bounds",
  "total_infinite_count",
]

test "changes and totals are the model's" {
  var rng = random.new(1), seen = Map<Text, Int>()
  for _ in 0..1000 {
    for word in check_steps([], edit rng) { seen.increment(word) }
  }

  expect seen.keys().sorted() == outcomes.sorted()
  expect seen.all((_, times) => times >= 10)
}

fn draw_ignored(edit rng: random.Rng) -> List<Text> {
  names: List<Text> = ["x", "y", "le", "quantile", "other"]
  List.filled_by(1 + rng.below(3), _ => names[rng.below(names.size)])
}

test "changes and totals are the model's when labels are ignored" {
  var rng = random.new(2), seen = Map<Text, Int>()
  for _ in 0..1000 {
    for word in check_steps(draw_ignored(edit rng), edit rng) { seen.increment(word) }
  }

  expect seen.keys().sorted() == (outcomes + ["ambiguous"]).sorted()
  expect seen.all((_, times) => times >= 10)
}

// This gives `stet test --for` new reports.
test "changes and totals are the model's, for any seed" (seed: u64) {
  var rng = random.new(seed)
  _ = check_steps([], edit rng)
  _ = check_steps(draw_ignored(edit rng), edit rng)
}
