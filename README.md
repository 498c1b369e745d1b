# metriclines
A Stet package that parses monitoring lines such as `requests_total{path='/a'} 17`, and reassembles them into typed counters, gauges, histograms and summaries. It reads Prometheus's text format, with the lines in any order. A family that's inconsistent is left out and reported by line, and the others stay usable. It can then say what happened between two scrapes, add up series, and estimate percentiles. It does no input or output.

Add it to your project with `stet add path/to/this/folder acme/metriclines`, and then:

```stet
import acme/metriclines

fn main() {
  report = metriclines.parse([
    `# TYPE latency histogram`,
    `latency_count{path='/a'} 17`,
    `latency_bucket{le='+Inf',path='/a'} 17`,
    `workers 3`,
    `latency_bucket{path='/a',le='0.1'} 12`,
    `latency_sum{path='/a'} 2.5`,
    `workers 4`,
  ].join("\n"))

  for problem in report.problems { Console.print("{problem}") }

  // This would fail with the family's first problem if it had been rejected.
  if report.family("latency")?.metrics is some(:histogram(all)) {
    for series in all {
      Console.print("{series.labels} took {series.value.sum} s for {series.value.count} requests")
    }
  }
}
```
```text
line 7: workers: this series is a duplicate of line 4
{path="/a"} took 2.5 s for 17 requests
```

demo/main.stet handles every type of family. To try it:

    stet build demo/main.stet -o tmp/demo && tmp/demo < demo/sample.txt

## What you get
`parse` takes text or bytes, and always returns a `Report`.

| Type | What it has |
|-|-|
| `Report` | `families`, the sound ones in order of appearance, and `problems`, in order of line. `family(name)` searches both: it returns none if the family is absent, and fails if it was rejected. |
| `Family` | `name`, an optional `help`, and `metrics`, which is `:counter`, `:gauge`, `:histogram`, `:summary` or `:untyped` with a list of series |
| `Series<T>` | `labels`, `value` (an `F64`, a `Histogram` or a `Summary`), an optional `timestamp_ms`, and its first `line` |
| `Labels` | `get(name)`, and `items` in order of name. They can be compared, printed and used as a Map's key. `Labels.of` makes your own. |
| `Histogram` | `buckets` in rising order, each with a `bound` and a cumulative `count`, and `sum` and `count` |
| `Summary` | `quantiles` in rising order, each with a `rank` and a `value`, and `sum` and `count` |
| `Problem` | `line`, the `family` if enough of its name could be read, and a `reason` to match on (see src/problems.stet). A syntax error also has a column, in bytes. It prints as a message. |

## What it accepts
- A sample is a name, optional labels in braces, a value, and an optional timestamp in milliseconds. A value is a decimal number, `+Inf`, `-Inf` or `NaN`.
- A label's value is in double or single quotes, and its escapes are `\\`, `\"`, `\'` and `\n`.
- `# TYPE name type` and `# HELP name text` can stand anywhere, and other comments are skipped. A family with no TYPE is untyped.
- Each series of a histogram `x` needs `x_sum`, `x_count`, and `x_bucket` lines with an `le` label, one of which is `+Inf`.
- Each series of a summary `x` needs `x_sum` and `x_count`, and may have `x` lines with a `quantile` label from 0 to 1.
- No other suffix joins a family. Beside a gauge `x`, `x_count` is a family of its own.
- A line whose name can't be read is reported, and rejects no family. The exception is a sample that starts with a histogram's `x_bucket`, and then a character that can't be in a name, as in `x_bucket,{le="2"} 10`. That's a malformed bucket line, and rejects `x`.

## Between two scrapes
Counters and histograms count from a service's start, so one report says little. Each of these three steps works alone, but to combine them, **take the change first**, then its totals, and then an estimate. Here they give each path's requests since the last scrape, and their 99th percentile.

```stet
import acme/metriclines

fn print_latency(earlier: metriclines.Report, later: metriclines.Report) {
  change = metriclines.change_between(earlier, later)
  for omission in change.left_out { Console.print("left out {omission}") }
  for one in change.restarted { Console.print("restarted: {one.family}{one.labels}") }

  latency = change.families.first_where(family => family.name == "latency") else return
  :histogram(by_path) = metriclines.totals(latency, ["path"]).metrics else return
  for series in by_path {
    Console.print("{series.labels} had {series.value.count} requests")
    if metriclines.estimate(series.value, 0.99) is some(slow) {
      how = if slow.is_lower_limit { "over" } else { "about" }
      Console.print("  and the 99th percentile is {how} {slow.value} s")
    }
  }
}
```

| Step | What it gives |
|-|-|
| `change_between(earlier, later, ignored = [])` | A `Change`. Its `families` have the later report's order, help, lines and timestamps. Counters, buckets, sums and counts are later minus earlier, and gauges, untyped series and quantiles are the later ones. A series that's in the Set `new` or `restarted` gives its later numbers, as in `change.new.has(SeriesId { family: "latency", labels })`. All that couldn't be compared is in `left_out`. |
| `totals(family, names)` | A `Family` with a series for each combination of the labels that are named, in order of appearance, with no timestamps or quantiles. It fails with a `BadTotal`, which has the `family`, the total's `labels` and an `obstacle`: `:other_bounds` if its histograms' bounds differ, or `:infinite_count`. |
| `estimate(histogram, rank)` | An `Estimate`, whose `value` supposes that a bucket's observations are evenly spread. A bucket with no finite bound below starts at 0, or gives its own bound if that isn't positive. The +Inf bucket gives the highest finite bound, with `is_lower_limit` set. It's none if there are no observations or no finite bound, and fails with `BadRank` unless the rank is from 0 to 1. |

Each `Omission` in `left_out` has a `family`, a series' `labels` (none for a whole family), and the first `cause` below that applies. It prints as a message.

| Cause | What's left out |
|-|-|
| `:rejected` | a family that either report rejected |
| `:other_type` | a family whose type differs |
| `:gone` | a series that the later report lacks |
| `:ambiguous` | a series that could be matched in more than one way, once labels are ignored |
| `:earlier_timestamp` | a series whose timestamp went back |
| `:other_bounds` | a histogram's series whose bounds differ |
| `:not_finite` | a counter's series that's NaN or infinite in either report |
| `:in_doubt` | a series of a counter, a histogram or a summary that would have been new, if the earlier report is in doubt |

The earlier report is in doubt if it has a problem that names no family, or has no sound family, as after a failed fetch. A series that it lacks may then have been counting for a long time, so its change isn't known. Its family is still given, and so are matched series, gauges and untyped series.

In the message of an `Omission` or a `BadTotal`, each character from U+0000 to U+001F and from U+007F to U+009F is shown as `\x` and two hexadecimal digits, as in `\x1b`, but a newline is `\n`.

### Ignoring a label
A proxy may stamp each series with a label whose value changes between scrapes, so that every series looks gone and new. Name such labels, and a later series is matched with the earlier one of its family that agrees with it on all the others.

```stet
import acme/metriclines

fn main() {
  earlier = metriclines.parse("# TYPE req counter\n" + `req{path="/a",replica="a"} 1000000`)
  later = metriclines.parse("# TYPE req counter\n" + `req{path="/a",replica="b"} 1000030`)
  change = metriclines.change_between(earlier, later, ["replica"])
  if change.families is [requests] and requests.metrics is :counter(all) {
    for series in all { Console.print("{series.labels} {series.value}") }
  }
}
```
```text
{path="/a",replica="b"} 30
```

- An ignored label may have another value, or be missing from either series.
- Series keep all their labels. A matched pair goes by its later ones, in `restarted` and `left_out` too.
- A histogram's bounds and a summary's quantiles aren't labels, so ignoring `le` or `quantile` does nothing to them.
- **Only ignore a label that doesn't tell a report's series apart.** If one report has both `req{replica="a"}` and `req{replica="b"}`, and the other has any series that agrees with them, all of them are left out as `:ambiguous`. That's so even if both reports have the same two.

## Limits
- **The change between two scrapes' totals can be wrong,** since a total can't show which of its series restarted or went. If one series rises from 1000000 to 1000030, and another restarts from 50 and reaches 2, the total of the change is 32. But the change between the totals is 1000032, marked as restarted. If the others rise by more than was lost, it's too low instead, and isn't marked.
- **A restart that has already passed the earlier numbers isn't seen.** If a counter was 5, and has restarted and reached 8, the change is 3.
- **An earlier text that lost whole lines, and looks sound, still makes their series new.** Nothing puts it in doubt, so they give their lifetime counts. That goes for an error page that reads as a sample too, such as `Error 502`.
- **A fall that only comes from rounding is a restart too.** Counts are subtracted as 64-bit floats, with no tolerance. If buckets go from 0.1 and 1.1 to 0.3 and 1.3, the second difference is just under the first, so the histogram is marked as restarted and gives its later numbers. Whole counts up to 2^53 are exact.
- **A text that's cut short may look sound.** The last line needs no newline, so `a 1234` cut to `a 12` gives 12 and no problem, and a change may take that for a restart. Check that a download is whole before you parse it.
- **Damage inside a name can still cost a bucket.** `h.bucket{le="2"} 10` and `h_bucketle="2"} 10` are reported with no family, and `h` is given without that bucket, so its estimates may be far off.
- **A CR alone doesn't end a line.** A text with only CRs is one line, and if that starts with a comment or HELP, its samples are missed with no problem.
- **Labels' values, help, and `Labels` printed by themselves aren't made safe to print.** They keep a service's control characters, so that printed labels read back the same. The examples and the demo print them as they are, so escape them yourself if you don't trust the service.
- The steps expect what `parse` or an earlier step gave. They don't check a `Report` or a `Family` that you built for repeated series or negative counters.

NOTES.md has the finer rules. There's no limit on size, and the whole text is held in memory: a million lines take about a second and 100 to 400 MB, or 800 MB with five labels each. Very short lines take some 60 times their size, so limit what you read from a service that you don't trust. Each call of `family(name)` searches the whole report, so to visit every family, loop over `families`. A change takes up to about twice as long as parsing both reports, and ignoring labels adds up to about a third. Totals and estimates take about as long as parsing one, or less.

## What's proved, and what's tested
Proved of `parse`, for every text:
- It always ends, and never panics, given enough memory.
- You get exactly the sound families, once each. A family is sound if none of its own lines is bad and each of its series is consistent, so a problem elsewhere never costs you one. A line that two families could own counts as bad for both. A line whose name can't be read belongs to none, unless the part before the damage is a histogram's `x_bucket`, and then `x` is rejected. So a sound family may lack a series or a bucket that was on such a line.
- A family has the type and the help of its first valid TYPE and HELP lines. Each valid sample is in the series that its name and labels lead to, with its value and its timestamp, and a series has no other numbers.
- No sample goes missing. Each line that isn't blank or a comment is in a family that you get, or has a problem of its own, or belongs to a family that a problem names.
- The order of a line's labels doesn't change its series, and no two series of a family have equal `Labels`.
- If two valid samples are for the same part of a series (its value, sum or count, or one bound or quantile), the later is reported as a duplicate and the family is left out.
- Every `Histogram` has bounds that rise to +Inf, and counts that are finite, aren't negative, never fall and end at its total. No counter is negative.
- A name ending in `_bucket`, `_sum` or `_count` joins the family before that suffix only if that family's type allows it. Then it always does, unless another declared family could own the line too.
- The problems name exactly the families that aren't sound, each on a line of that family. Every bad line has one, and they're in order of line.

It's also proved that `Report.family` fails just when a problem names the family, with the first such problem, and otherwise finds it if it's there, and that `Labels.get` finds just the label with that name. proved.stet states the rules from a caller's side, and src/meaning/ defines their terms.

**The proofs start from what the line parser makes of each line.** Reading a line's name or the start of a damaged one, its labels, numbers and help is only tested, and so is telling a malformed line from a good one. These are only tested too:
- a problem's reason, its column, its message, and any other line that it mentions. A valid sample that repeats another is proved to be called a duplicate, and it's only tested that nothing else is.
- which of a family's lines gets the problem when a series is incomplete or inconsistent, and which such problems are listed
- the order of families and of series
- printing `Labels`, and speed

Besides examples, the tests try every byte in a name, every ASCII escape, and generated labels, numbers and help. They compare the line parser with a slow grammar, on lines with any one byte added, changed or lost. They also compare 2,000 shuffled and damaged texts with a slow model, which gives the families and each problem's line and reason. No other Prometheus parser has been compared.

Proved of the three steps, for the reports of any two texts, and any names to ignore:
- They always end, and never panic, given enough memory.
- Each series of either report is in the change, or `left_out` lists it or its family, and never both. If two series differ only in ignored labels, and each is the other's only match, the later one stands for both.
- A rejected family is always listed, and none of its series is given. But most lines whose names can't be read reject no family, so check both reports' `problems` too.
- Each series in a change has a later series' labels. Its numbers are that one's own, or come from comparing it with an earlier series of its family that agrees on every label that you didn't ignore.
- If the earlier report is in doubt, no series of a counter, a histogram or a summary is marked as new, and each one that's given has an earlier series that agrees with it.
- No counter in a change or a total is negative. Their histograms' counts are finite, aren't negative, never fall and end at the total, which is checked as each one is made.
- An estimate never falls as the rank rises. It's within the bucket that holds its rank, which is the lowest whose count is above zero, and whose count divided by the total, as a 64-bit float, is at least the rank. If that share equals the rank, and the bound is finite, the estimate is exactly the bound.
- An estimate is marked as a lower limit just for the +Inf bucket. It's none just if there are no observations or no finite bound, and fails just if the rank isn't from 0 to 1.
- The message of an omission or a failed total has no control character.

**Which series are left out, whether the rest are subtracted, and the arithmetic are only tested.** So are these:
- each omission's cause, and that it's listed once
- which series have restarted, and which others are new
- how totals are grouped, and when they fail
- the order, help, lines and timestamps of a change or a total
- where in its bucket any other estimate lies
- what a message says, and that a problem's has no control character

The tests compare the changes and totals of 1,000 pairs of reports with a slow model, and of 1,000 more with labels ignored, and try 100,000 families, series and labels.
