// Draws texts that are made sound and then damaged, as a list of what each line is meant to say.

import random

pub data Tag { name: Text, value: Text }

// A sample. Its tags are all of its labels, with le and quantile, in no particular order.
pub data Row {
  name: Text,
  tags: List<Tag>,
  value: F64,
  timestamp_ms: Int?,
  is_garbled: Bool = false,
  after_name: Text = "",  // Anything here makes the name unreadable.
}

pub type Line =
  | sample(Row)
  | kind(name: Text, kind: Text)
  | help(name: Text, text: Text)
  | unknown_kind(name: Text)
  | nameless(Text)
  | ignored(Text)

const names: List<Text> = ["a", "b", "a_count", "a_sum", "b_bucket"]
const kinds: List<Text> = ["counter", "gauge", "untyped", "histogram", "summary"]

const tag_sets: List<List<Tag>> = [
  [],
  [tag("x", "1")],
  [tag("x", "1"), tag("y", "2")],
  [tag("x", "2"), tag("y", "1")],
  [tag("x", "")],
  [tag("x", `1",y="2`)],
  [tag("x", "é\n'} #")],
  [tag("x", `é\n'} #`)],
]

const helps: List<Text> = ["", "One.", "Two\nlines, 'é'", `Two\nlines, 'é'`]
const odd_levels: List<Text> = ["-Inf", "-0", "0", "1.0", "2e0", "inf", "NaN", "many", ""]
const odd_values: List<F64> = [F64.nan(), F64.infinity(), -F64.infinity(), -0.0, -1.0, 0.5, 1e300]

fn tag(name: Str, value: Str) -> Tag { Tag { name, value } }

fn pick<T: Copy + Owned>(choices: [T], edit rng: random.Rng) -> T {
  choices[rng.below(choices.size)]
}

// Returns the lines in a random order.
pub fn draw_lines(edit rng: random.Rng) -> List<Line> {
  var lines = List<Line>(), rows = List<Row>()
  for name in names {
    if rng.below(3) == 0 { continue }
    kind = pick(kinds, edit rng)
    if kind != "untyped" or rng.below(2) == 0 { lines.push(:kind(name, kind)) }
    if rng.below(2) == 0 { lines.push(:help(name, pick(helps, edit rng))) }
    for tags in tag_sets {
      if rng.below(4) == 0 { rows.append(sound_series(name, kind, tags, edit rng)) }
    }
  }

  for _ in 0..rng.below(5) { damage(edit rows, edit rng) }
  for _ in 0..rng.below(3) { lines.push(stray_line(edit rng)) }
  for row in rows { lines.push(:sample(row)) }
  rng.shuffle(edit lines)
  lines
}

// It may repeat a declaration or contradict one, or start a family of its own.
fn stray_line(edit rng: random.Rng) -> Line {
  name = pick(names, edit rng)
  match rng.below(7) {
    0 | 1 => :kind(name, pick(kinds, edit rng))
    2 => :help(name, pick(helps, edit rng))
    3 => :unknown_kind(name)
    4 => pick<Line>(
      [
        :sample(Row { name, tags: [], value: 1.0, timestamp_ms: none, after_name: ".x" }),
        :nameless("# TYPE {name}-x gauge"),
        :nameless("# HELP"),
      ],
      edit rng,
    )
    5 => :ignored(pick<Text>(["", "# {name} 1", "# type {name} summary"], edit rng))
    else => :sample(Row { name, tags: [], value: draw_value(edit rng), timestamp_ms: none })
  }
}

fn draw_value(edit rng: random.Rng) -> F64 {
  if rng.below(3) == 0 { pick(odd_values, edit rng) } else { F64(rng.below(7)) }
}

fn sound_series(name: Str, kind: Str, tags: [Tag], edit rng: random.Rng) -> List<Row> {
  timestamp_ms = if rng.below(2) == 0 { none } else { some(rng.below(3) - 1) }
  value = draw_value(edit rng)
  row = Row { name, tags, value: if kind == "counter" { value.abs() } else { value }, timestamp_ms }
  if kind != "histogram" and kind != "summary" { return [row] }

  var rows = List<Row>(), count = 0.0
  if kind == "histogram" {
    for bound in ["-1", "2", "10", "+Inf"] {
      if bound != "+Inf" and rng.below(3) == 0 { continue }
      count += F64(rng.below(3))
      rows.push(Row { ..row, name: "{name}_bucket", tags: tags + [tag("le", bound)], value: count })
    }
  } else {
    count = F64(rng.below(7))
    for rank in ["0", "0.5", "0.9", "1"] {
      if rng.below(3) == 0 { continue }
      rows.push(Row { ..row, tags: tags + [tag("quantile", rank)], value: draw_value(edit rng) })
    }
  }

  rows + [Row { ..row, name: "{name}_sum" }, Row { ..row, name: "{name}_count", value: count }]
}

fn damage(edit rows: List<Row>, edit rng: random.Rng) {
  if rows.is_empty() { return }
  at = rng.below(rows.size)
  level_label = pick<Text>(["le", "quantile"], edit rng)
  match rng.below(13) {
    0 => _ = rows.remove(at)
    1 => rows.push(copy rows[at])
    2 => rows.push(Row { ..rows[at], value: draw_value(edit rng) })
    3 => {
      rows[at].tags.retain(one => one.name == "le" or one.name == "quantile")
      rows[at].tags.append(pick(tag_sets, edit rng))
    }
    4 => rows[at].tags.retain(one => one.name != level_label)
    5 | 6 => {
      rows[at].tags.retain(one => one.name != level_label)
      rows[at].tags.push(tag(level_label, pick(odd_levels, edit rng)))
    }
    7 => rows[at].timestamp_ms = 1
    8 => rows[at].is_garbled = true
    9 | 10 => rows[at].after_name = pick<Text>([",", ".x", "é", "\r"], edit rng)
    else => rows[at].value = draw_value(edit rng)
  }
}

// The order of labels, the quotes, the blanks and the line endings are all chosen at random.
pub fn print_lines(lines: [Line], edit rng: random.Rng) -> Text {
  var text = ""
  for line in lines {
    text += blanks(edit rng) + print_line(line, edit rng)
    text += if rng.below(4) == 0 { "\r\n" } else { "\n" }
  }

  text
}

fn print_line(line: Line, edit rng: random.Rng) -> Text {
  match line {
    :sample(row) => print_row(row, edit rng)
    :kind(name, kind) => "#{blanks(edit rng)}TYPE {name} {kind}{blanks(edit rng)}"
    :help(name, text) => "#{blanks(edit rng)}HELP {name} {escaped(text)}"
    :unknown_kind(name) => "# TYPE {name} meter"
    :nameless(text) | :ignored(text) => text
  }
}

fn print_row(row: Row, edit rng: random.Rng) -> Text {
  var labels = row.tags.map(one => {
    quote = if rng.below(2) == 0 { `"` } else { "'" }
    value = escaped(one.value).replace(quote, `\` + quote)
    "{one.name}{blanks(edit rng)}={quote}{value}{quote}"
  })

  rng.shuffle(edit labels)
  braces = if labels.is_empty() and rng.below(2) == 0 { "" } else { "\{{labels.join(",")}}" }
  value = if row.is_garbled { "?{row.value}" } else { "{row.value}" }
  timestamp = if row.timestamp_ms is some(ms) { " {ms}" } else { "" }
  "{row.name}{row.after_name}{braces} {value}{timestamp}{blanks(edit rng)}"
}

fn escaped(text: Str) -> Text { text.replace(`\`, `\\`).replace("\n", `\n`) }

fn blanks(edit rng: random.Rng) -> Text { pick<Text>(["", "", " ", "\t "], edit rng) }
