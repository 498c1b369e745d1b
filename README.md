# metriclines
A Stet package that parses monitoring lines such as `requests_total{path='/a'} 17`, and reassembles them into typed counters, gauges, histograms and summaries. It reads Prometheus's text format, with the lines in any order. A family that's inconsistent is left out and reported by line, and the others stay usable. It does no input or output.

Add it to your project with `stet add path/to/this/folder acme/metriclines`, and then:

```stet
import acme/metriclines

fn main() {
  report = metriclines.parse([
    `# TYPE latency histogram`,
    `latency_count{path='/a'} 17`,
    `latency_bucket{le='+Inf',path='/a'} 17`,
    `workers 3`,
    `latency_bucket{path='/a',le='0.1'} 12`,
    `latency_sum{path='/a'} 2.5`,
    `workers 4`,
  ].join("\n"))

  for problem in report.problems { Console.print("{problem}") }

  // This would fail with the family's first problem if it had been rejected.
  if report.family("latency")?.metrics is some(:histogram(all)) {
    for series in all {
      Console.print("{series.labels} took {series.value.sum} s for {series.value.count} requests")
    }
  }
}
```
```text
line 7: workers: this series is a duplicate of line 4
{path="/a"} took 2.5 s for 17 requests
```

demo/main.stet handles every type of family. To try it:

    stet build demo/main.stet -o tmp/demo && tmp/demo < demo/sample.txt

## What you get
`parse` takes text or bytes, and always returns a `Report`.

| Type | What it has |
|-|-|
| `Report` | `families`, the sound ones in order of appearance, and `problems`, in order of line. `family(name)` searches both: it returns none if the family is absent, and fails if it was rejected. |
| `Family` | `name`, an optional `help`, and `metrics`, which is `:counter`, `:gauge`, `:histogram`, `:summary` or `:untyped` with a list of series |
| `Series<T>` | `labels`, `value` (an `F64`, a `Histogram` or a `Summary`), an optional `timestamp_ms`, and its first `line` |
| `Labels` | `get(name)`, and `items` in order of name. They can be compared, printed and used as a Map's key. `Labels.of` makes your own. |
| `Histogram` | `buckets` in rising order, each with a `bound` and a cumulative `count`, and `sum` and `count` |
| `Summary` | `quantiles` in rising order, each with a `rank` and a `value`, and `sum` and `count` |
| `Problem` | `line`, the `family` if its name could be read, and a `reason` to match on (see src/problems.stet). A syntax error also has a column, in bytes. It prints as a message. |

## What it accepts
- A sample is a name, optional labels in braces, a value, and an optional timestamp in milliseconds. A value is a decimal number, `+Inf`, `-Inf` or `NaN`.
- A label's value is in double or single quotes, and its escapes are `\\`, `\"`, `\'` and `\n`.
- `# TYPE name type` and `# HELP name text` can stand anywhere, and other comments are skipped. A family with no TYPE is untyped.
- Each series of a histogram `x` needs `x_sum`, `x_count`, and `x_bucket` lines with an `le` label, one of which is `+Inf`.
- Each series of a summary `x` needs `x_sum` and `x_count`, and may have `x` lines with a `quantile` label from 0 to 1.
- No other suffix joins a family. Beside a gauge `x`, `x_count` is a family of its own.

NOTES.md has the finer rules. There's no limit on size, and the whole text is held in memory: a million lines take about a second and 100 to 400 MB, or 800 MB with five labels each. Very short lines take some 60 times their size, so limit what you read from a service that you don't trust. Each call of `family(name)` searches the whole report, so to visit every family, loop over `families`.

## What's proved, and what's tested
Proved of `parse`, for every text:
- It always ends, and never panics, given enough memory.
- You get exactly the sound families, once each. A family is sound if none of its own lines is bad and each of its series is consistent, so a problem elsewhere never costs you one. A line that two families could own counts as bad for both.
- A family has the type and the help of its first valid TYPE and HELP lines. Each valid sample is in the series that its name and labels lead to, with its value and its timestamp, and a series has no other numbers.
- No sample goes missing. Each line that isn't blank or a comment is in a family that you get, or has a problem of its own, or belongs to a family that a problem names.
- The order of a line's labels doesn't change its series, and no two series of a family have equal `Labels`.
- If two valid samples are for the same part of a series (its value, sum or count, or one bound or quantile), the later is reported as a duplicate and the family is left out.
- Every `Histogram` has bounds that rise to +Inf, and counts that never fall and end at its total.
- A name ending in `_bucket`, `_sum` or `_count` joins the family before that suffix only if that family's type allows it. Then it always does, unless another declared family could own the line too.
- The problems name exactly the families that aren't sound, each on a line of that family. Every bad line has one, and they're in order of line.

It's also proved that `Report.family` fails just when a problem names the family, with the first such problem, and otherwise finds it if it's there, and that `Labels.get` finds just the label with that name. proved.stet states the rules from a caller's side, and src/meaning.stet defines their terms.

**The proofs start from what the line parser makes of each line.** Reading a line's name, labels, numbers and help is only tested, and so is telling a malformed line from a good one. These are only tested too:
- a problem's reason, its column, its message, and any other line that it mentions. Every duplicate is proved to be called one, but that nothing else is called one is only tested.
- which of a family's lines gets the problem when a series is incomplete or inconsistent, and which such problems are listed
- the order of families and of series
- printing `Labels`, and speed

Besides examples, the tests try every byte in a name, every ASCII escape, and generated labels, numbers and help. They compare the line parser with a slow grammar, on lines with any one byte added, changed or lost. They also compare 2,000 shuffled and damaged texts with a slow model, which gives the families and each problem's line and reason. No other Prometheus parser has been compared.
