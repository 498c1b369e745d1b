import /tests/helpers/bytes { digits, letters }

fn sample_in(line: Str) -> Sample {
  :sample(sample) = parse_line(line) else panic("not a sample: {line}")
  sample
}

fn error_in(line: [u8]) -> (Int, Mistake)? {
  :malformed(_, error) = parse_line(line) else return none
  (error.column, error.mistake)
}

test "a sample has a name, labels, a value and perhaps a timestamp" {
  sample = sample_in(`requests_total{path='/a'} 17`)
  expect sample.name == "requests_total" and sample.labels.get("path") == "/a"
  expect sample.value == 17.0 and sample.timestamp_ms is none
  expect sample_in("job:up_5m 1 1395066363000").timestamp_ms == 1395066363000
  expect sample_in("up 1 -3982045").timestamp_ms == -3982045
}

test "blanks, quotes and a last comma don't change a sample" {
  line = each(`a{b="1",c="2",}3 4`, `a{c='2',b="1"} 3 4`, " \ta \{ b = '1' ,\tc = '2' }  3\t4 ")
  expect sample_in(line) == sample_in(`a{b="1",c="2"} 3 4`)
  expect sample_in(`a{} 3`) == sample_in("a 3")
}

test "a label's value can hold escapes, punctuation and the other quote" {
  expect sample_in(`a{b="C:\\new\n\"x\""} 1`).labels.get("b") == "C:\\new\n\"x\""
  expect sample_in(`a{b='it\'s "so"'} 1`).labels.get("b") == `it's "so"`
  expect sample_in(`a{b=" },c='#é' "} 1`).labels.get("b") == ` },c='#é' `
  expect sample_in(`a{b=""} 1`).labels.get("b") == ""
}

test "printed labels read back the same" (first: Text, second: Text) {
  labels = try Labels.of([Label { name: "b", value: first }, Label { name: "a", value: second }])
  expect sample_in("x{labels} 1").labels == labels
}

test "special values are read in any case" {
  expect sample_in("a {each("+Inf", "Inf", "infinity")}").value == F64.infinity()
  expect sample_in("a -Inf").value == -F64.infinity()
  expect sample_in("a {each("NaN", "nan")}").value.is_nan()
  expect sample_in("a -1.5e+3").value == -1500.0
}

test "a printed value and timestamp read back the same" (value: F64, timestamp_ms: Int) {
  sample = sample_in("a {value} {timestamp_ms}")
  expect sample.value == value or (sample.value.is_nan() and value.is_nan())
  expect sample.timestamp_ms == timestamp_ms
}

test "blank lines and other comments are ignored" {
  expect parse_line(each("", " \t", "#", " # a 1", "# HELPER a b", "# help a b", "# type a gauge"))
    is :ignored
  expect parse_line(concat(["# ", [0xff]])) is :ignored
}

test "a TYPE comment declares a kind" {
  kind = each(Kind.all)
  expect parse_line("# TYPE a {kind.name}") == :kind("a", kind)
  expect parse_line("#TYPE\ta  {kind.name.upper_ascii()} ") == :kind("a", kind)
}

test "a HELP comment's text runs to the end of the line" {
  expect parse_line(`# HELP a Two\nlines, "#1" \\n`) == :help("a", "Two\nlines, \"#1\" \\n")
  expect parse_line(`# HELP a Files in C:\temp\`) == :help("a", `Files in C:\temp\`)
  expect parse_line("# HELP a") == :help("a", "")
}

test "a mistake in a declaration is reported at its column" {
  expect error_in(each("# TYPE ", "# HELP 1a text")) == (8, :bad_metric_name)
  expect error_in(each("# TYPE a ", "# TYPE a meter")) == (10, :unknown_kind)
  expect error_in("# TYPE a gauge x") == (16, :trailing_text)
  expect error_in(concat(["# HELP a ", [0xff]])) == (10, :not_utf8)
}

test "a mistake in a sample is reported at its column" {
  expect error_in(each("1a 1", "a-1", "a.b 1", "é 1", `{a="b"} 1`)) == (1, :bad_metric_name)
  expect error_in(each(`a{1="x"} 1`, `a{,} 1`, `a{`)) == (3, :bad_label_name)
  expect error_in(each(`a{b} 1`, `a{b:c="x"} 1`)) == (4, :missing_equals)
  expect error_in(`a{b=x} 1`) == (5, :missing_quote)
  expect error_in(each(`a{b="x} 1`, `a{b="x'} 1`, `a{b="x\`)) == (5, :unclosed_quote)
  expect error_in(`a{b="C:\temp"} 1`) == (8, :bad_escape)
  expect error_in(concat([`a{b="`, [0xff], `"} 1`])) == (5, :not_utf8)
  expect error_in(each(`a{b="x"c="y"} 1`, `a{b="x"`)) == (8, :unclosed_labels)
  expect error_in(`a{b="x",b="y"} 1`) == (2, :repeated_label_name)
  expect error_in("a {each("", "one", "1,5", "0x10", "1_000", "1e999")}") == (3, :bad_value)
  expect error_in("a 1 {each("1.5", "now", "9223372036854775808")}") == (5, :bad_timestamp)
  expect error_in("a 1 2 3") == (7, :trailing_text)
}

test "a malformed line keeps its name, if that could be read" {
  expect parse_line("a one") is :malformed(:sample("a"), _)
  expect parse_line("# TYPE a meter") is :malformed(:family("a"), _)
  expect parse_line(" a.b 1") is :malformed(:bad_sample_name("a"), _)
  expect parse_line("# TYPE a.b gauge") is :malformed(:bad_declaration_name, _)
}

fn name_in(line: [u8]) -> Text? {
  :sample(sample) = parse_line(line) else return none
  sample.name
}

fn label_in(line: [u8]) -> Label? {
  :sample(sample) = parse_line(line) else return none
  if sample.labels.items is [only] { only } else { none }
}

test "a name can have just the bytes that NOTES.md allows, and is kept as it was written" {
  for code in 0..256 {
    byte = u8(code)
    for (name, alphabet) in [
      (concat([[byte], "x"]), letters.bytes + []),
      (concat(["x", [byte], "x"]), letters.bytes + digits.bytes),
    ] {
      is_metric_name = name_in(concat([name, " 1"])) is some(found) and found.bytes == name
      expect (name, is_metric_name) == (name, alphabet.has(byte) or byte == ':')

      is_label_name =
        label_in(concat(["a\{", name, "=''} 1"])) is some(found) and found.name.bytes == name
      expect (name, is_label_name) == (name, alphabet.has(byte))
    }
  }
}

test "only four escapes are known, and only help may have others" {
  known = Map.of_pairs([(`\\`, `\`), (`\"`, `"`), (`\'`, `'`), (`\n`, "\n")])
  for code in 0..128 {
    escape = `\` + "{Char(u8(code))}"
    expect (escape, label_in("a\{b='{escape}'} 1")?.value) == (escape, known.get(escape))
    expect parse_line("# HELP a {escape}") == :help("a", known.get(escape) else escape)
  }
}

test "only a space or a tab is a blank" {
  for code in 0..256 {
    byte = u8(code)
    expect (byte, name_in(concat([[byte], "a 1"])) == "a") == (byte, byte is ' ' | '\t')
  }
}

test "every label that's written is read, however many there are" (values: List<Text>) {
  prefix = each("a", "A", "_", "__")
  items = List.filled_by(values.size + 12, i => Label {
    name: "{prefix}{i}",
    value: values.get(i) else "",
  })

  labels = try Labels.of(items)
  expect sample_in("x{labels} 1").labels == labels
}

test "help is kept as it was written, to the end of its line" (text: Text) {
  help = "x{text}{each("", " ", "\t")}"
  written = help.replace(`\`, `\\`).replace("\n", `\n`)
  expect parse_line("# HELP a {written}") == :help("a", help)
}
