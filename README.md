# metriclines
Services publish their measurements as lines of text in Prometheus's format, such as `requests_total{path='/a'} 17`. This Stet package parses those lines, in any order, into typed counters, gauges, histograms and summaries. It reports a family of lines that's inconsistent, and still gives you the others. It can then say what happened between two scrapes, add up series and estimate percentiles. It does no input or output.

Add it to your project with `stet add path/to/this/folder acme/metriclines`.

## Parsing a scrape
```stet
import acme/metriclines

fn main() {
  report = metriclines.parse([
    `# TYPE latency histogram`,
    `latency_count{path='/a'} 17`,
    `latency_bucket{le='+Inf',path='/a'} 17`,
    `workers 3`,
    `latency_bucket{path='/a',le='0.1'} 12`,
    `latency_sum{path='/a'} 2.5`,
    `workers 4`,
  ].join("\n"))

  for problem in report.problems { Console.print("{problem}") }

  if report.family("latency")?.metrics is some(:histogram(all)) {
    for series in all {
      Console.print("{series.labels} took {series.value.sum} s for {series.value.count} requests")
    }
  }
}
```
```text
line 7: workers: this series is a duplicate of line 4
{path="/a"} took 2.5 s for 17 requests
```

`parse` takes text or bytes, and always returns a `Report` of the sound `families` and the `problems`. `report.family(name)` returns none if the family is absent, and fails with its first problem if it was rejected.

A family's `metrics` are a `:counter`, `:gauge`, `:histogram`, `:summary` or `:untyped` list of series, and each series has `labels` and a `value`. A histogram's value has cumulative `buckets`, a summary's has `quantiles`, and both have a `sum` and a `count`. You can compare and print `Labels`, and use them as a Map's key. `Labels.get` reads one label, `Labels.remove` takes one out and returns its value, and `Labels.of` makes your own.

A `# TYPE name type` line can stand anywhere, and a family without one is untyped. Each series of a histogram `x` needs `x_sum`, `x_count`, and `x_bucket` lines with an `le` label, one of which is `+Inf`. Each series of a summary `x` needs `x_sum` and `x_count`, and may have `x` lines with a `quantile` label from 0 to 1. No other suffix joins a family, so beside a gauge `x`, `x_count` is a family of its own.

In this folder, `stet doc metriclines.stet` lists every type and field, and NOTES.md has the finer rules. The demo handles every type of family:

    stet build demo/main.stet -o tmp/demo && tmp/demo < demo/sample.txt

## From two scrapes to a percentile
Counters and histograms count from a service's start, so one report says little. **Take the change first**, then its totals, and then an estimate. Each step also works alone.

```stet
import acme/metriclines

fn main() {
  earlier = metriclines.parse([
    `# TYPE latency histogram`,
    `latency_bucket{path='/a',code='200',le='1'} 10`,
    `latency_bucket{path='/a',code='200',le='2'} 20`,
    `latency_bucket{path='/a',code='200',le='+Inf'} 20`,
    `latency_sum{path='/a',code='200'} 20`,
    `latency_count{path='/a',code='200'} 20`,
    `workers 3`,
  ].join("\n"))

  later = metriclines.parse([
    `# TYPE latency histogram`,
    `latency_bucket{path='/a',code='200',le='1'} 90`,
    `latency_bucket{path='/a',code='200',le='2'} 120`,
    `latency_bucket{path='/a',code='200',le='+Inf'} 120`,
    `latency_sum{path='/a',code='200'} 90`,
    `latency_count{path='/a',code='200'} 120`,
  ].join("\n"))

  for problem in earlier.problems + later.problems { Console.print("{problem}") }

  change = metriclines.change_between(earlier, later)
  for omission in change.left_out { Console.print("left out {omission}") }
  for one in change.restarted { Console.print("restarted: {one.family}{one.labels}") }

  latency = change.families.first_where(family => family.name == "latency") else return
  :histogram(by_path) = metriclines.totals(latency, ["path"]).metrics else return
  for series in by_path {
    Console.print("{series.labels} had {series.value.count} requests")
    if metriclines.estimate(series.value, 0.99) is some(slow) {
      how = if slow.is_lower_limit { "over" } else { "about" }
      Console.print("and the 99th percentile is {how} {slow.value.to_fixed(2)} s")
    }
  }
}
```
```text
left out workers{}: the later report doesn't have this series
{path="/a"} had 100 requests
and the 99th percentile is about 1.95 s
```

**`change_between`** subtracts the earlier counters, buckets, sums and counts from the later ones. Gauges, untyped series and quantiles keep their later values, and so does a series whose `SeriesId` is in the Set `new` or `restarted`. Whatever can't be compared is in `left_out`, with its cause.

The earlier report is *in doubt* if it has no sound family, as after a failed fetch, or has a problem that names no family. A counter, histogram or summary series that it lacks may have been counting for a long time, so that's left out instead of being new.

If a proxy adds a label whose value changes between scrapes, every series looks gone and new. To match series on their other labels, name it, as in `change_between(earlier, later, ["replica"])`. **Only ignore a label that doesn't tell a report's series apart,** since series that could be matched in more than one way are all left out as `:ambiguous`.

**`totals`** adds up the series that agree on the labels that you name, and drops their other labels. It fails with a `BadTotal` if the bounds of a total's histograms differ, or the count of a histogram or a summary would be infinite.

**`estimate`** supposes that each bucket's observations are evenly spread. If the rank falls in the +Inf bucket, it gives the highest finite bound and sets `is_lower_limit`. It returns none if there are no observations or no finite bound, and fails with `BadRank` unless the rank is from 0 to 1.

## Limits
When you parse:
- **A text that's cut short may look sound.** `a 1234` cut to `a 12` gives 12 and no problem, and a change may take that for a restart. Check that a download is whole.
- **A family may lack a line whose name can't be read.** Such a line is reported in `problems` but rejects no family, so a change doesn't list it. After `h.bucket{le="2"} 10` or `h_bucketle="2"} 10`, the histogram `h` is given without that bucket, and its estimates may be far off. The one exception is a sample that's damaged just after a whole `h_bucket`, as in `h_bucket,{le="2"} 10`, which rejects `h`.
- **A CR alone doesn't end a line.** A text with only CRs is one line, and if that starts with a comment or HELP, its samples are missed with no problem.
- **Only messages are safe to print.** Labels' values, help, and `Labels` printed by themselves keep a service's control characters. The examples and the demo print them as they are, so escape them if you don't trust the service.
- **There's no limit on size,** and the whole text is held in memory. A million lines take about a second and 100 to 400 MB, or 800 MB with five labels each. Very short lines take 60 to 80 times their size, so limit what you read from a service that you don't trust.
- **Each call of `family(name)` searches the whole report.** To visit every family, loop over `families`.

When you compare:
- **The change between two scrapes' totals can be wrong,** since a total can't show which series restarted or went. If one series rises from 1000000 to 1000030, and another restarts from 50 and reaches 2, the total of the change is 32, but the change between the totals is 1000032, marked as restarted. If the others rise by more than was lost, it's too low instead, and isn't marked.
- **A restart that has already passed the earlier numbers isn't seen.** If a counter was 5, and has restarted and reached 8, the change is 3.
- **A fall that only comes from rounding is a restart too.** Counts are subtracted as 64-bit floats, with no tolerance, so buckets that go from 0.1 and 1.1 to 0.3 and 1.3 are marked as restarted. Whole counts up to 2^53 are exact.
- **An earlier text that lost whole lines, and looks sound, isn't in doubt.** The lost series are new, and give their lifetime counts. That goes for an error page that reads as a sample too, such as `Error 502`.
- **An empty label counts.** If `n{p=""}` becomes `n`, the first is gone, and the second is new and gives its lifetime count.
- **Untyped series are never subtracted.** That includes `r_total` under OpenMetrics' `# TYPE r counter`. It also includes the lines of a histogram whose later TYPE is misspelled, which come out as new untyped families.
- **Values that you build yourself aren't checked** for repeated families or series, or for negative counters. The steps expect what `parse` or an earlier step gave.
- **A change takes up to about twice as long as parsing both reports,** and ignoring labels adds up to about a third. Totals and estimates take about as long as parsing one, or less.

## What's proved, and what's only tested
proved.stet states the promises. `parse` and the three steps are proved always to end and never to panic, given enough memory.

### Parsing
These are proved for every text:
- You get exactly the sound families, once each. A family is sound if none of its own lines is bad and each of its series is consistent, so a problem elsewhere never costs you one. A malformed line that's read as a bucket's always rejects its histogram.
- A family has the type and the help of its first valid TYPE and HELP lines. Its series have just the numbers and timestamps of their samples.
- Each line that isn't blank or a comment is in a family that you get, or has a problem of its own, or belongs to a family that a problem names.
- The problems name exactly the families that aren't sound, each on a line of that family. Every bad line has one, and they're in order of line.
- The order of a line's labels doesn't change its series, and no two series of a family have equal labels. A valid sample that repeats another is reported as a duplicate, and its family is left out, though it's only tested that nothing else is called one.
- A histogram's bounds rise to +Inf, and its counts are finite, aren't negative, never fall and end at its total. No counter is negative.
- A suffix joins a family only if that family's type allows it. Then it always does, unless another declared family could own the line too, which rejects both.
- `Report.family` and `Labels.get` find just what has that name, and `Report.family` fails just when a problem names the family. `Labels.remove` takes out just the label with that name.

**Reading a single line is only tested,** since the proofs start from what the line parser makes of it. That covers its name, labels, numbers and help, and whether it's malformed. The order of families and series, a problem's reason, column and message, and which problems are listed for an inconsistent series, and on which lines, are only tested too. So are printing `Labels`, the value that `Labels.remove` returns, and speed.

### Changes, totals and estimates
These are proved for the reports of any two texts, whichever labels you ignore:
- Each series of either report is in the change, or `left_out` lists it or its family, and never both. If two series differ only in ignored labels, and each is the other's only match, the later one stands for both. A rejected family is always listed.
- Each series in a change has a later series' labels. Its numbers are that one's own, or come from comparing it with an earlier series of its family that agrees on every label that you didn't ignore.
- If the earlier report is in doubt, no series of a counter, a histogram or a summary is new, and each one that's given has such an earlier series.
- No counter in a change or a total is negative. Their histograms keep the rules above, which are checked as each one is made.
- An estimate never falls as the rank rises. It's within the bucket that holds its rank, and is exactly a finite bound if the rank is at that bucket's upper edge. It's a lower limit, is none or fails just when this page says so.
- The message of an omission or a failed total has no control character.

**The arithmetic is only tested, and so is which series are left out, subtracted, new or restarted.** So are an omission's cause and that it's listed once, how totals are grouped and when they fail, and where in its bucket any other estimate lies. The order, help, lines and timestamps of a result, and the wording of messages, are only tested too.

### The tests
Besides examples and generated input, the tests in tests/models/ compare the package with slow models. They try lines with any one byte added, changed or lost, 2,000 shuffled and damaged texts, and 2,000 pairs of reports, half of them with labels ignored. Other tests try 100,000 families, series and labels. No real exporter's output has been tried, and no other Prometheus parser has been compared.
