// Compares the line parser with a slow grammar, on lines that are sound or nearly so. The grammar
// is written from README.md and NOTES.md, and calls none of the parser's code.

import /src/lines { parse_line }
import ../helpers/bytes { damaged_copies, digits, letters }

// Between them, they have every part of the format.
const sound_lines: List<Text> = [
  `a 1`,
  `a_b:c{x="1\n\"",y='é\'',} -1.5e+3 -12`,
  ` a { x = "" , y = '\\' } .5 9223372036854775807 `,
  `a{}+Inf`,
  `a -0`,
  `# HELP a One\n\\ \é`,
  `#HELP a`,
  ` # TYPE a Gauge `,
  `# Other`,
]

// Removes the bytes at the front that are in the alphabet, and returns them.
fn take_run(edit rest: List<u8>, alphabet: Str) -> List<u8> {
  var run = List<u8>()
  while rest is [first, ..] and alphabet.bytes.has(first) { run.push(rest.remove(0)) }
  run
}

fn take_one(edit rest: List<u8>, alphabet: Str) -> Bool {
  is_there = rest is [first, ..] and alphabet.bytes.has(first)
  if is_there { _ = rest.remove(0) }
  is_there
}

// Returns whether there were any.
fn take_blanks(edit rest: List<u8>) -> Bool { not take_run(edit rest, " \t").is_empty() }

fn take_word(edit rest: List<u8>) -> Text {
  var word = List<u8>()
  while rest is [first, ..] and first != ' ' and first != '\t' { word.push(rest.remove(0)) }
  _ = take_blanks(edit rest)
  word.utf8_lossy()
}

fn take_name(edit rest: List<u8>, starts: Str) -> Text? {
  name = take_run(edit rest, starts + digits)
  if name is [first, ..] and starts.bytes.has(first) { name.into_text() } else { none }
}

fn take_metric_name(edit rest: List<u8>, may_meet_brace: Bool) -> Text? {
  name = try take_name(edit rest, letters + ":")
  is_whole = take_blanks(edit rest) or rest.is_empty() or (may_meet_brace and rest[0] == '{')
  if is_whole { name } else { none }
}

fn take_escape(edit rest: List<u8>) -> u8? {
  for (written, meant) in [(`\\`, `\`), (`\"`, `"`), (`\'`, `'`), (`\n`, "\n")] {
    if rest.starts_with(written) {
      rest.remove_range(0, 2)
      return meant[0]
    }
  }

  none
}

fn take_label(edit rest: List<u8>) -> (Text, Text)? {
  name = try take_name(edit rest, letters)
  _ = take_blanks(edit rest)
  if not take_one(edit rest, "=") { return none }
  _ = take_blanks(edit rest)
  quote = if take_one(edit rest, `"`) {
    `"`
  } else if take_one(edit rest, "'") {
    "'"
  } else {
    return none
  }

  var value = List<u8>()
  while not take_one(edit rest, quote) {
    value.push(if (try rest.first()) == '\\' { try take_escape(edit rest) } else { rest.remove(0) })
  }

  _ = take_blanks(edit rest)
  (name, try value.into_text())
}

fn take_labels(edit rest: List<u8>) -> List<(Text, Text)>? {
  var labels = List<(Text, Text)>(), may_go_on = true
  if not take_one(edit rest, "\{") { return labels }
  _ = take_blanks(edit rest)
  while not take_one(edit rest, "}") {
    if not may_go_on { return none }
    label = try take_label(edit rest)
    if labels.any(other => other.0 == label.0) { return none }
    labels.push(label)
    may_go_on = take_one(edit rest, ",")
    _ = take_blanks(edit rest)
  }

  _ = take_blanks(edit rest)
  labels.sorted()
}

// The grammar decides what's a number, and std only works out its value.
fn number_in(word: Str) -> F64? {
  var rest = word.lower_ascii().into_bytes()
  _ = take_one(edit rest, "+-")
  if ["inf", "infinity", "nan"].any(name => name.bytes == rest) { return word.to_inf_or_nan() }

  whole = take_run(edit rest, digits)
  fraction: List<u8> = if take_one(edit rest, ".") { take_run(edit rest, digits) } else { [] }
  if whole.is_empty() and fraction.is_empty() { return none }
  if take_one(edit rest, "e") {
    _ = take_one(edit rest, "+-")
    if take_run(edit rest, digits).is_empty() { return none }
  }

  if rest.is_empty() { word.to_float() } else { none }
}

fn read_sample(name: Str, take rest: List<u8>) -> Text? {
  labels = try take_labels(edit rest)
  value = try number_in(take_word(edit rest))
  timestamp_ms = if rest.is_empty() { none } else { some(try take_word(edit rest).to_int()) }
  if rest.is_empty() { describe_sample(name, labels, value, timestamp_ms) } else { none }
}

fn read_help(name: Str, take rest: List<u8>) -> Text? {
  var help = List<u8>()
  while not rest.is_empty() { help.push(take_escape(edit rest) else rest.remove(0)) }
  "help {name} {try help.into_text()}"
}

fn read_kind(name: Str, take rest: List<u8>) -> Text? {
  kind = take_word(edit rest).lower_ascii()
  is_known = ["counter", "gauge", "histogram", "summary", "untyped"].has(kind)
  if is_known and rest.is_empty() { "kind {name} {kind}" } else { none }
}

// Says what a line means, or whose bad line it is.
fn expected(line: [u8]) -> Text {
  var rest = copy line
  _ = take_blanks(edit rest)
  if rest.is_empty() { return "ignored" }
  if not take_one(edit rest, "#") {
    var ahead = copy rest
    start = take_run(edit ahead, letters + digits + ":").utf8_lossy()
    name = take_metric_name(edit rest, may_meet_brace: true) else return "bad name from {start}"
    return read_sample(name, rest) else "bad sample {name}"
  }

  _ = take_blanks(edit rest)
  keyword = take_word(edit rest)
  if keyword != "HELP" and keyword != "TYPE" { return "ignored" }
  name = take_metric_name(edit rest, may_meet_brace: keyword == "TYPE") else return "nameless"
  declared = if keyword == "HELP" { read_help(name, rest) } else { read_kind(name, rest) }
  declared else "bad declaration {name}"
}

// Says what the parser made of it, in the same words.
fn found(line: [u8]) -> Text {
  match parse_line(line) {
    :ignored => "ignored"
    :help(name, help) => "help {name} {help}"
    :kind(name, kind) => "kind {name} {kind.name}"
    :sample(sample) => {
      labels = sample.labels.items.map(label => (label.name, label.value))
      describe_sample(sample.name, labels, sample.value, sample.timestamp_ms)
    }
    :malformed(:bad_declaration_name, _) => "nameless"
    :malformed(:bad_sample_name(start), _) => "bad name from {start}"
    :malformed(:family(name), _) => "bad declaration {name}"
    :malformed(:sample(name), _) => "bad sample {name}"
  }
}

// Values are compared by their bits, so that NaN equals itself and -0 isn't 0.
fn describe_sample(name: Str, labels: [(Text, Text)], value: F64, timestamp_ms: Int?) -> Text {
  "sample {name} {labels} {value.bits()} {[timestamp_ms]}"
}

fn expect_agreement(line: [u8]) {
  expect (line.utf8_lossy(), found(line)) == (line.utf8_lossy(), expected(line))
}

test "a line with any one byte added, changed or lost is read as the grammar says" {
  line = each(sound_lines).bytes
  expect not expected(line).starts_with("bad") and expected(line) != "nameless"
  for damaged in damaged_copies(line) { expect_agreement(damaged) }
}

test "a line that's spliced from sound ones is read as the grammar says" (
  pieces: List<(u8, u8, u8)>,
) {
  var line = copy each(sound_lines).bytes
  for (choice, from, to) in pieces {
    other = sound_lines[Int(choice) % sound_lines.size].bytes
    line = concat([line[..Int(to) % (line.size + 1)], other[Int(from) % other.size..]])
    expect_agreement(line)
  }
}
