// Compares the package with a slow model, on texts that are made sound and then damaged. The model
// reads the rows that a text was printed from, and calls none of the package's code.

import metriclines { Family, Series }
import random

// A sample. Its tags are its labels other than le and quantile, in order, each as name="value".
data Row {
  name: Text,
  tags: List<Text>,
  level: F64? = none,
  value: F64,
  timestamp_ms: Int?,
  is_garbled: Bool = false,
}

data World { types: Map<Text, Text>, rows: List<Row> }

const kinds: List<Text> = ["counter", "gauge", "untyped", "histogram", "summary"]
const tag_sets: List<List<Text>> = [[], [`x="1"`], [`x="1"`, `y="2"`], [`x="2"`, `y="1"`]]
const infinity = F64.infinity()

fn draw_world(edit rng: random.Rng) -> World {
  var world = World { types: Map(), rows: [] }
  for name in ["a", "b", "a_count", "b_bucket"] {
    if rng.below(3) == 0 { continue }
    kind = kinds[rng.below(kinds.size)]
    if kind != "untyped" or rng.below(2) == 0 { world.types[name] = kind }
    for tags in tag_sets {
      if rng.below(2) == 0 { world.rows.append(sound_series(name, kind, tags, edit rng)) }
    }
  }

  for _ in 0..rng.below(3) { damage(edit world.rows, edit rng) }
  world
}

fn sound_series(name: Str, kind: Str, tags: [Text], edit rng: random.Rng) -> List<Row> {
  timestamp_ms = if rng.below(2) == 0 { none } else { some(rng.below(3)) }
  row = Row { name, tags, value: F64(rng.below(4)), timestamp_ms }
  if kind != "histogram" and kind != "summary" { return [row] }

  var rows = List<Row>(), count = 0.0
  for level in if kind == "histogram" {
    [-1.0, 2.0, 10.0, infinity]
  } else {
    [0.0, 0.5, 0.9, 1.0]
  } {
    if level != infinity and rng.below(3) == 0 { continue }
    count += F64(rng.below(3))
    rows.push(Row {
      ..row,
      name: if kind == "histogram" { "{name}_bucket" } else { "{name}" },
      level,
      value: count,
    })
  }

  rows + [Row { ..row, name: "{name}_sum" }, Row { ..row, name: "{name}_count", value: count }]
}

fn damage(edit rows: List<Row>, edit rng: random.Rng) {
  if rows.is_empty() { return }
  at = rng.below(rows.size)
  match rng.below(7) {
    0 => _ = rows.remove(at)
    1 => rows.push(copy rows[at])
    2 => rows[at].tags = tag_sets[rng.below(tag_sets.size)]
    3 => rows[at].timestamp_ms = 1
    4 => rows[at].is_garbled = true
    else => rows[at].value = F64(rng.below(8) - 1)
  }
}

// Prints the lines, and each one's labels, in a random order.
fn print_world(world: World, edit rng: random.Rng) -> Text {
  var lines = world.types.map((name, kind) => "# TYPE {name} {kind}")
  for row in world.rows {
    var labels = copy row.tags
    if row.level is some(level) {
      labels.push(
        if row.name.ends_with("_bucket") and is_bucket(world, row) {
          "le='{level}'"
        } else {
          "quantile='{level}'"
        }
      )
    }

    rng.shuffle(edit labels)
    timestamp = if row.timestamp_ms is some(ms) { " {ms}" } else { "" }
    lines.push(
      "{row.name}\{{labels.join(",")}} {row.value}{if row.is_garbled { "?" } else { "" }}{timestamp}"
    )
  }

  rng.shuffle(edit lines)
  lines.join("\n")
}

fn is_bucket(world: World, row: Row) -> Bool {
  world.types.any((name, kind) => kind == "histogram" and row.name == "{name}_bucket")
}

// The model.

fn sample_names(family: Str, kind: Str) -> List<Text> {
  match kind {
    "histogram" => ["{family}_bucket", "{family}_sum", "{family}_count"]
    "summary" => ["{family}", "{family}_sum", "{family}_count"]
    else => ["{family}"]
  }
}

fn owners(world: World, row: Row) -> List<Text> {
  declared = world.types.filter((name, kind) => sample_names(name, kind).has(row.name)).keys()
  if declared.is_empty() { [row.name] } else { declared }
}

fn is_sound(world: World, family: Str, kind: Str, rows: [Row]) -> Bool {
  rows.all(row => {
    series = rows.filter(other => other.tags == row.tags)
    is_count = row.name != family and row.name != "{family}_sum"
    not row.is_garbled
      and owners(world, row).size == 1
      and sample_names(family, kind).has(row.name)
      and (row.level is not none)
        == (is_bucket(world, row) or (kind == "summary" and row.name == family))
      and series.count(other => other.name == row.name and other.level == row.level) == 1
      and series.all(other => other.timestamp_ms == row.timestamp_ms)
      and (row.value >= 0.0 or not (is_count or kind == "counter"))
      and (kind != "histogram" and kind != "summary" or has_totals(family, series))
      and (kind != "histogram" or is_cumulative(family, series))
  })
}

fn has_totals(family: Str, series: [Row]) -> Bool {
  series.any(row => row.name == "{family}_sum") and series.any(row => row.name == "{family}_count")
}

fn is_cumulative(family: Str, series: [Row]) -> Bool {
  never_falls = series.all(a => series.all(b => {
    not (a.level is some(low) and b.level is some(high) and low < high and a.value > b.value)
  }))

  never_falls
    and series.any(
      last => last.level == infinity
        and series.any(total => total.name == "{family}_count" and total.value == last.value)
    )
}

// Returns a description of each sound family, and the names of the others.
fn expected(world: World) -> (Map<Text, List<Text>>, Set<Text>) {
  var sound = Map<Text, List<Text>>(), rejected = Set<Text>()
  for family in world.types.keys() + world.rows.flat_map(row => owners(world, row)) {
    kind = world.types.get(family) else "untyped"
    rows = world.rows.filter(row => owners(world, row).has(family))
    if is_sound(world, family, kind, rows) {
      sound[family] = describe(kind, rows)
    } else {
      rejected.add(family)
    }
  }

  (sound, rejected)
}

fn describe(kind: Str, rows: [Row]) -> List<Text> {
  ["{kind}"]
    + rows
      .map(row => "{row.name} {row.tags} {[row.level]} {row.value} {[row.timestamp_ms]}")
      .sorted()
}

// Turns what the package made back into rows.
fn describe_family(family: Family) -> List<Text> {
  name = family.name
  match family.metrics {
    :counter(all) => describe("counter", all.map(one => row_of(name, one, one.value)))
    :gauge(all) => describe("gauge", all.map(one => row_of(name, one, one.value)))
    :untyped(all) => describe("untyped", all.map(one => row_of(name, one, one.value)))
    :histogram(all) => describe("histogram", all.flat_map(one => {
      one.value.buckets.map(bucket => row_of("{name}_bucket", one, bucket.count, bucket.bound))
        + [row_of("{name}_sum", one, one.value.sum), row_of("{name}_count", one, one.value.count)]
    }))
    :summary(all) => describe("summary", all.flat_map(one => {
      one.value.quantiles.map(quantile => row_of(name, one, quantile.value, quantile.rank))
        + [row_of("{name}_sum", one, one.value.sum), row_of("{name}_count", one, one.value.count)]
    }))
  }
}

fn row_of<T: Owned>(name: Str, series: Series<T>, value: F64, level: F64? = none) -> Row {
  tags = series.labels.items.map(label => "{label.name}=\"{label.value}\"")
  Row { name, tags, level, value, timestamp_ms: series.timestamp_ms }
}

test "the families that are kept and rejected are the model's, in any order of lines and labels" {
  var rng = random.new(1), histograms = 0, rejections = 0
  for _ in 0..2000 {
    world = draw_world(edit rng)
    text = print_world(world, edit rng)
    report = metriclines.parse(text)
    (sound, rejected) = expected(world)
    expect (text, Map.of(report.families, family => (family.name, describe_family(family))))
      == (text, sound)
    expect report.families.size == sound.size
    expect (text, Set.of(report.problems.filter_map(problem => problem.family))) == (text, rejected)

    // Each problem points at a line of its family, or of the one that contests it.
    for problem in report.problems {
      expect text.lines()[problem.line - 1].starts_with(try problem.family)
    }

    histograms += report.families.count(family => family.metrics is :histogram([_, ..]))
    rejections += rejected.size
  }

  // Otherwise the texts would be too easy, or too broken, to show much.
  expect histograms > 300 and rejections > 300
}
