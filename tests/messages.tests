// The messages that a caller prints, and what a service can put in them.

import metriclines { BadTotal, Label, Labels, Omission, change_between, parse, totals }
import ./helpers/reports { counters, histogram_lines, sound_report }

const written = "p='\u{1b}[2J\r\u{0}\u{9b}é\\n\\\\'"
const shown = `{p="\x1b[2J\x0d\x00\x9bé\n\\"}`

test "an omission says that a family was rejected or changed type, or that a series is gone" {
  change = change_between(parse("a x\nb 1\n# TYPE c counter\nc NaN"), parse("# TYPE b gauge"))
  expect change.left_out.map(one => "{one}") == [
    "a: one of the reports rejected this family",
    "b: this family's type differs between the reports",
    "c\{}: the later report doesn't have this series",
  ]
}

test "an ambiguous series prints why it's left out" {
  change = change_between(parse("n 1"), parse("n 2\nn\{replica='a'} 3"), ["replica"])
  expect "{change.left_out[0]}"
    == "n\{}: ignoring labels leaves more than one way to match this series"
}

test "an omission shows a label's control characters as escapes, and the label keeps them" {
  earlier = counters(["n\{{written}} 1"])
  [gone] = change_between(earlier, parse("")).left_out else panic("not one omission")
  expect "{gone}" == "n{shown}: the later report doesn't have this series"

  labels = try gone.labels
  expect labels.get("p") == "\u{1b}[2J\r\u{0}\u{9b}é\n\\"
  expect parse("n{labels} 1").families[0].metrics is :untyped([one]) and one.labels == labels
}

test "a failed total shows a label's control characters as escapes" {
  report = sound_report([
    histogram_lines("h", "q='1',{written}", "1: 1, +Inf: 2", 3.0),
    histogram_lines("h", "q='2',{written}", "2: 1, +Inf: 2", 3.0),
  ])

  expect totals(report.families[0], ["p"]) fails error
    and "{error}" == "h{shown}: these histograms have different bounds"
}

test "a label that looks like an escape isn't shown as the character that it names" {
  earlier = sound_report(["n\{p='\u{1b}'} 1", `n{p="\\x1b"} 1`])
  [real, lookalike] = change_between(earlier, parse("")).left_out else panic("not two omissions")
  expect "{real}".starts_with(`n{p="\x1b"}: `)
  expect "{lookalike}".starts_with(`n{p="\\x1b"}: `)
}

fn is_control(char: Char) -> Bool { Int(char) <= 0x1f or 0x7f <= Int(char) <= 0x9f }

test "just the control characters are escaped, wherever in a message they are" {
  for code in List.filled_by(0x300, i => i) + [0x2028, 0x809b, 0xfeff, 0x10ffff] {
    char = try Char.of(u32(code))
    if char is '"' | '\\' { continue }
    raw = "a{char}{char}b"
    one = if char == '\n' { `\n` } else if is_control(char) { `\x` + code.hex(2) } else { "{char}" }
    safe = "a{one}{one}b"
    labels = try Labels.of([Label { name: raw, value: raw }])
    start = "{safe}\{{safe}=\"{safe}\"}: "
    expect "{Omission { family: raw, labels, cause: :gone }}".starts_with(start)
    expect "{Omission { family: raw, labels: none, cause: :rejected }}".starts_with("{safe}: ")
    expect "{BadTotal { family: raw, labels, obstacle: :other_bounds }}".starts_with(start)
  }
}

// It leads to problems, omissions and a failed total, and a ~ stands in each part of a line.
const template = """
  # HELP h~ ~
  # TYPE h histogram~
  h_bucket~\{le='+Inf',p='~',q='1'} 1
  h_sum\{p='~',q='1'} 1
  h_count\{p='~',q='1'} 1
  # TYPE s summary
  s_sum\{p='~',q='1'} 1
  s_count\{p='~',q='1'} 1e308
  s_sum\{p='~',q='2'} 1
  s_count\{p='~',q='2'} 1e308
  ~a~\{~p~='~'}~ 1~ 2~
  b\{p='~'} 1
  b\{p='~'} 1
  """

fn messages_for(text: Str) -> List<Text> {
  report = parse(text)
  var messages = report.problems.map(problem => "{problem}")
  for change in [change_between(report, parse("")), change_between(parse(""), report)] {
    messages.append(change.left_out.map(omission => "{omission}"))
  }

  for family in report.families {
    _ = totals(family, ["p"]) catch error { messages.push("{error}") }
  }

  messages
}

test "no message has a control character, wherever the text has one" (around: Text) {
  stray = "{each("", around)}{each("\u{0}", "\t", "\r", "\u{1b}", "\u{7f}", "\u{85}", "\u{9f}")}"
  parts = template.split('~').list()
  var texts: List<Text> = [template.replace("'~'", "'{stray}'").replace("~", "")]
  for at in 1..parts.size {
    texts.push(parts[..at].join("") + stray + parts[at..].join(""))
  }

  for text in texts {
    expect messages_for(text).filter(message => message.char_list().any(is_control)) == []
  }
}
