// Reads one line at a time. Which lines belong together is decided elsewhere.

import ./kinds { Kind }
import ./labels { Label, Labels }

pub type Line =
  | ignored
  | help(name: Str, text: Text)
  | kind(name: Str, kind: Kind)
  | sample(Sample)
  | malformed(Subject, SyntaxError)

pub data Sample { name: Str, labels: Labels, value: F64, timestamp_ms: Int? }

// What a malformed line was about. A bad name is one that's damaged or missing.
pub type Subject =
  | family(name: Str)  // A TYPE or HELP line.
  | sample(name: Str)
  | bad_declaration_name         // A TYPE or HELP line.
  | bad_sample_name(start: Str)  // The start, which may be empty, is all that could be in a name.

// The column counts bytes, from 1.
pub data SyntaxError { column: Int, mistake: Mistake }

pub table Mistake     | message: Str {
  bad_metric_name     | "expected a metric name"
  bad_label_name      | "expected a label name"
  missing_equals      | "expected = after the label's name"
  missing_quote       | "expected a quoted label value"
  unclosed_quote      | "this quote is never closed"
  bad_escape          | "unknown escape"
  not_utf8            | "this text isn't valid UTF-8"
  unclosed_labels     | "expected a comma or a closing brace"
  repeated_label_name | "two of these labels have the same name"
  bad_value           | "expected a number that fits in 64 bits, +Inf, -Inf or NaN"
  bad_timestamp       | "expected a timestamp in whole milliseconds"
  unknown_kind        | "expected counter, gauge, histogram, summary or untyped"
  trailing_text       | "expected the end of the line"
}

const blanks = ascii_set(" \t")
const blanks_or_brace = ascii_set(" \t\{")
const label_name_bytes = ascii_set_where(c => c.is_letter() or c.is_digit() or c == '_')
const metric_name_bytes = ascii_set_where(c => label_name_bytes.has(c) or c == ':')
const double_quoted_stops = ascii_set(`"\`)
const single_quoted_stops = ascii_set(`'\`)

// Reads a line that has no line ending.
pub fn parse_line(line: [u8]) -> Line {
  // A line that could be a sample is never passed over.
  claim if is_meant_as_sample(line) { result is :sample(_) | :malformed(_, _) }

  // So the search for TYPE lines can skip the others unread.
  claim if result is :kind(_, _) { is_comment(line) }

  var cursor = Cursor { line, at: 0 }
  cursor.skip_blanks()
  if cursor.peek() is none { return :ignored }
  if cursor.eat('#') { return parse_comment(cursor) }

  start = cursor.at
  name = cursor.metric_name(blanks_or_brace) catch error {
    return :malformed(:bad_sample_name(line[start..].span(metric_name_bytes).as_str()), error)
  }

  :sample(cursor.sample(name) catch error { return :malformed(:sample(name), error) })
}

fn parse_comment(take cursor: Cursor) -> Line {
  keyword = cursor.word()
  if keyword != "HELP" and keyword != "TYPE" { return :ignored }

  // Labels after the name would pass for help. In a TYPE line they're refused as its kind, which
  // rejects the family, so that it doesn't pass for an untyped one.
  ends = if keyword == "HELP" { blanks } else { blanks_or_brace }
  name = cursor.metric_name(ends) catch error { return :malformed(:bad_declaration_name, error) }
  {
    if keyword == "HELP" { Line.help(name, cursor.help()) } else { Line.kind(name, cursor.kind()) }
  } catch error {
    :malformed(:family(name), error)
  }
}

pub fn is_comment(line: [u8]) -> Bool { line.get(line.skip(0, blanks)) == '#' }

// Reads a decimal number, an infinity or NaN.
pub fn parse_number(text: [u8]) -> F64? { text.to_float() else text.to_inf_or_nan() }

// Each method that reads a token also skips the blanks after it.
type Cursor { line: [u8], at: Size } where at <= line.size

// Help is only prose, so a backslash that starts no escape is kept as it is.
fn Cursor.help(edit self) -> Text {
  start = @at
  var text = List<u8>()
  while @peek() is some(byte) {
    if byte == '\\' and @line.get(@at + 1) is some(code) and unescaped(code) is some(meant) {
      text.push(meant)
      @at += 2
    } else {
      text.push(byte)
      @at += 1
    }
  }

  text.into_text() else fail error_at(start, :not_utf8)
}

fn Cursor.kind(edit self) -> Kind {
  start = @at
  kind = Kind.from_name(@word().utf8_lossy().lower_ascii()) else fail error_at(start, :unknown_kind)
  @expect_end()
  kind
}

fn Cursor.sample(edit self, name: Str) -> Sample {
  labels = @labels()
  value_at = @at
  value = parse_number(@word()) else fail error_at(value_at, :bad_value)
  timestamp_ms = @timestamp()
  @expect_end()
  Sample { name, labels, value, timestamp_ms }
}

fn Cursor.timestamp(edit self) -> Int? {
  if @peek() is none { return none }
  start = @at
  @word().to_int() else fail error_at(start, :bad_timestamp)
}

// The name has to end its line, or be followed by one of `ends`.
fn Cursor.metric_name(edit self, ends: AsciiSet) -> Str {
  start = @at
  name = @name(metric_name_bytes) else fail error_at(start, :bad_metric_name)

  // Otherwise "a-1" would be a sample of a, and "a.b 1" would be blamed on a.
  if @line.get(start + name.size) is some(next) and not ends.has(next) {
    fail error_at(start, :bad_metric_name)
  }

  name
}

fn Cursor.labels(edit self) -> Labels {
  start = @at
  var items = List<Label>()
  if @eat('{') {
    while not @eat('}') {
      items.push(@label())
      if not @eat(',') and @peek() != '}' { fail error_at(@at, :unclosed_labels) }
    }
  }

  Labels.of(items) else fail error_at(start, :repeated_label_name)
}

fn Cursor.label(edit self) -> Label {
  name = @name(label_name_bytes) else fail error_at(@at, :bad_label_name)
  if not @eat('=') { fail error_at(@at, :missing_equals) }
  Label { name, value: @quoted() }
}

fn Cursor.quoted(edit self) -> Text {
  start = @at
  stops = match @peek() {
    some('"') => double_quoted_stops
    some('\'') => single_quoted_stops
    else => fail error_at(start, :missing_quote)
  }

  var value = List<u8>()
  @at += 1
  loop {
    value.extend(@until(stops))
    stop = @peek() else fail error_at(start, :unclosed_quote)
    if stop != '\\' { break }

    // A guess at what the writer meant could merge two series, or split one.
    code = @line.get(@at + 1) else fail error_at(start, :unclosed_quote)
    value.push(unescaped(code) else fail error_at(@at, :bad_escape))
    @at += 2
  }

  @at += 1
  @skip_blanks()
  value.into_text() else fail error_at(start, :not_utf8)
}

// Returns the byte that a backslash and this code stand for.
fn unescaped(code: u8) -> u8? {
  match code {
    'n' => '\n'
    '\\' | '"' | '\'' => code
    else => none
  }
}

fn Cursor.name(edit self, allowed: AsciiSet) -> Str? {
  name = @line[@at..].span(allowed)
  if name.is_empty() or name[0].is_digit() { return none }
  @at += name.size
  @skip_blanks()
  name.as_str()
}

fn Cursor.word(edit self) -> [u8] {
  word = @until(blanks)
  @skip_blanks()
  word
}

fn Cursor.eat(edit self, byte: u8) -> Bool {
  if @peek() != byte { return false }
  @at += 1
  @skip_blanks()
  true
}

fn Cursor.expect_end(self) {
  if @peek() is not none { fail error_at(@at, :trailing_text) }
}

fn Cursor.until(edit self, stops: AsciiSet) -> [u8] {
  start = @at
  @at += @line[start..].find_in_or_end(stops)
  @line[start..@at]
}

fn Cursor.skip_blanks(edit self) { @at = @line.skip(@at, blanks) }

fn Cursor.peek(self) -> u8? { @line.get(@at) }

fn error_at(offset: Size, mistake: Mistake) -> SyntaxError {
  SyntaxError { column: offset + 1, mistake }
}

// The line is neither blank nor a comment.
spec fn is_meant_as_sample(line: [u8]) -> Bool {
  line.first_where(byte => byte != ' ' and byte != '\t') is some(first) and first != '#'
}
