// What a service can put in the messages that a caller prints.

import metriclines { change_between, parse, totals }
import ./scrapes { histogram_lines, sound_report }

const written = "p='\u{1b}[2J\r\u{0}\u{9b}é\\n\\\\'"
const shown = `{p="\x1b[2J\x0d\x00\x9bé\n\\"}`

test "an omission shows a label's control characters as escapes, and the label keeps them" {
  earlier = sound_report(["# TYPE n counter", "n\{{written}} 1"])
  [gone] = change_between(earlier, parse("")).left_out else panic("not one omission")
  expect "{gone}" == "n{shown}: the later report doesn't have this series"

  labels = try gone.labels
  expect labels.get("p") == "\u{1b}[2J\r\u{0}\u{9b}é\n\\"
  expect parse("n{labels} 1").families[0].metrics is :untyped([one]) and one.labels == labels
}

test "so does a failed total" {
  report = sound_report([
    histogram_lines("h", "q='1',{written}", "1: 1, +Inf: 2", 3.0),
    histogram_lines("h", "q='2',{written}", "2: 1, +Inf: 2", 3.0),
  ])

  expect totals(report.families[0], ["p"]) fails error
    and "{error}" == "h{shown}: these histograms have different bounds"
}
