// Draws texts that are made sound and then damaged, as a list of what each line is meant to say.

import random

pub data Tag { name: Text, value: Text }

// A sample. Its tags are all of its labels, with le and quantile, in no particular order.
pub data Row {
  name: Text,
  tags: List<Tag>,
  value: F64,
  timestamp_ms: Int?,
  is_garbled: Bool = false,
}

pub type Line = sample(Row) | kind(name: Text, kind: Text)

const names: List<Text> = ["a", "b", "a_count", "b_bucket"]
const kinds: List<Text> = ["counter", "gauge", "untyped", "histogram", "summary"]

const tag_sets: List<List<Tag>> = [
  [],
  [tag("x", "1")],
  [tag("x", "1"), tag("y", "2")],
  [tag("x", "2"), tag("y", "1")],
]

fn tag(name: Str, value: Str) -> Tag { Tag { name, value } }

fn pick<T: Copy + Owned>(choices: [T], edit rng: random.Rng) -> T {
  choices[rng.below(choices.size)]
}

// Returns the lines in a random order.
pub fn draw_lines(edit rng: random.Rng) -> List<Line> {
  var lines = List<Line>(), rows = List<Row>()
  for name in names {
    if rng.below(3) == 0 { continue }
    kind = pick(kinds, edit rng)
    if kind != "untyped" or rng.below(2) == 0 { lines.push(:kind(name, kind)) }
    for tags in tag_sets {
      if rng.below(2) == 0 { rows.append(sound_series(name, kind, tags, edit rng)) }
    }
  }

  for _ in 0..rng.below(3) { damage(edit rows, edit rng) }
  for row in rows { lines.push(:sample(row)) }
  rng.shuffle(edit lines)
  lines
}

fn sound_series(name: Str, kind: Str, tags: [Tag], edit rng: random.Rng) -> List<Row> {
  timestamp_ms = if rng.below(2) == 0 { none } else { some(rng.below(3)) }
  row = Row { name, tags, value: F64(rng.below(4)), timestamp_ms }
  if kind != "histogram" and kind != "summary" { return [row] }

  var rows = List<Row>(), count = 0.0
  for level in if kind == "histogram" {
    ["-1", "2", "10", "+Inf"]
  } else {
    ["0", "0.5", "0.9", "1"]
  } {
    if level != "+Inf" and rng.below(3) == 0 { continue }
    count += F64(rng.below(3))
    rows.push(
      if kind == "histogram" {
        Row { ..row, name: "{name}_bucket", tags: row.tags + [tag("le", level)], value: count }
      } else {
        Row { ..row, tags: row.tags + [tag("quantile", level)], value: count }
      }
    )
  }

  rows + [Row { ..row, name: "{name}_sum" }, Row { ..row, name: "{name}_count", value: count }]
}

fn damage(edit rows: List<Row>, edit rng: random.Rng) {
  if rows.is_empty() { return }
  at = rng.below(rows.size)
  match rng.below(7) {
    0 => _ = rows.remove(at)
    1 => rows.push(copy rows[at])
    2 => {
      rows[at].tags.retain(one => one.name == "le" or one.name == "quantile")
      rows[at].tags.append(pick(tag_sets, edit rng))
    }
    3 => rows[at].timestamp_ms = 1
    4 => rows[at].is_garbled = true
    else => rows[at].value = F64(rng.below(8) - 1)
  }
}

// Prints each sample's labels in a random order.
pub fn print_lines(lines: [Line], edit rng: random.Rng) -> Text {
  lines.map(line => print_line(line, edit rng)).join("\n")
}

fn print_line(line: Line, edit rng: random.Rng) -> Text {
  match line {
    :sample(row) => print_row(row, edit rng)
    :kind(name, kind) => "# TYPE {name} {kind}"
  }
}

fn print_row(row: Row, edit rng: random.Rng) -> Text {
  var labels = row.tags.map(one => "{one.name}='{one.value}'")
  rng.shuffle(edit labels)
  value = if row.is_garbled { "?{row.value}" } else { "{row.value}" }
  timestamp = if row.timestamp_ms is some(ms) { " {ms}" } else { "" }
  "{row.name}\{{labels.join(",")}} {value}{timestamp}"
}
