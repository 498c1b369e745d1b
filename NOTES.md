# Notes

## Rules that always hold
1. The order in which I write a line's labels never changes which series it belongs to.
2. If I publish the same series twice, I'm told, and neither value is picked for me.
3. Parsing, changes and totals never give me a negative counter. A histogram that they give me has finite counts that aren't negative, never fall as its bounds rise to +Inf, and end at its total.
4. A name that ends in `_bucket`, `_sum` or `_count` joins a family only if that family's declared type allows it.
5. No sample goes missing silently: it's in a family that I'm given, or a problem with a line number says why not.
6. A broken family never costs me a sound one.
7. No input crashes or hangs my program.
8. Every series of either report is in the change, or I'm told why not, and never both. A matched pair goes by its later labels.
9. An estimate stays within the bucket that holds its rank, and never falls as the rank rises.
10. Two series that differ in a label that I didn't ignore are never matched. If I ignore none, series are matched just when their labels are equal, and none is ambiguous.
11. If the earlier report is in doubt, no series of a counter, a histogram or a summary is given as new. It's in doubt if it has a problem that names no family, or has no sound family.
12. A malformed sample that starts with a histogram's name and `_bucket`, and then a character that can't be in a name, rejects that histogram.
13. No message has a control character from the text.

## Other rules
### Parsing
- The format is Prometheus's text format (0.0.4), with single quotes too, and not OpenMetrics. So `_total` and `_created` are parts of a name: `requests_total` doesn't join a counter that's declared as `requests`.
- One bad line costs its whole family.
- If `x` is a histogram and `x_count` has a TYPE too, a line named `x_count` rejects both. It goes to `x` if `x_count` is a histogram, or has only a HELP line or a TYPE line that can't be read.
- `a{b=""}` isn't the same series as `a`, and the label is kept as it was written.
- Values are 64-bit floats, and are rounded before they're compared. So buckets of 9007199254740993 and then 9007199254740992 are accepted, as equal.
- Names are ASCII letters, digits and `_`, and don't start with a digit. A metric's may have `:` too. Prometheus 3's quoted names are refused.
- A damaged name in a TYPE or HELP line is reported, and rejects no family, even in `# TYPE h_bucket, gauge` beside the histogram `h`. That goes for `# HELP a{x="1"} text` too, but labels after a TYPE line's name reject the family.
- Rule 12's line is a bucket line like any other, so if `h` is a histogram and `h_bucket` is a gauge, `h_bucket, 1` rejects both.
- A label's name can't be repeated in a line, and an unknown escape in its value is refused. In help, an unknown escape is kept as it was written.
- Label values and help have to be UTF-8. CR LF, a byte order mark, blanks around tokens, a comma after the last label and a missing last newline are all accepted. Columns don't count a byte order mark.
- A number that's too large for a 64-bit float is refused, and so is hexadecimal. One that's too small is 0.
- Type names, `Inf` and `NaN` can be in any case. `HELP` and `TYPE` have to be in capitals.
- A TYPE or HELP line may be repeated, but one that disagrees with the first rejects the family. The first valid TYPE decides which suffixes join it. If that's a histogram, `x_bucket`, `x_sum` and `x_count` are rejected with `x`, and if it's a gauge, or there's none, they're untyped families of their own.
- A family that has a TYPE or HELP line and no samples is returned with no series.
- A repeated sample is a duplicate even if its value is the same or its timestamp is different. Bounds and quantiles are compared as numbers, so `le="1"` repeats `le="1.0"`.
- All the lines of a histogram's or a summary's series have the same timestamp, or none.
- A counter can't be negative, but may be NaN or +Inf. A bucket's or a series' count has to be finite and not negative, but may have a fraction. Sums and quantiles' values can be anything.
- A histogram's sum and count can't have `le`, nor a summary's `quantile`. In other types those are ordinary labels.
- Only valid samples are compared for duplicates. If one of a pair is bad, that's what is reported. A line that two families could own is reported as just that, whatever else is wrong with it.
- `Labels.of` takes any names, so labels that I make myself may not print as a valid line.
- Every bad line and every duplicate is reported. A series with no duplicates reports just its first inconsistency, and missing parts aren't reported in a family that has a bad line.

### Changes
- A counter gives later minus earlier, and so do a histogram's buckets, sum and count, and a summary's sum and count. Quantiles, gauges and untyped series give their later values.
- A counter that fell, a summary whose count fell, and a histogram whose subtracted counts would be negative or fall have restarted. They give their later numbers, as a new series does. There's no tolerance for a fall that only comes from rounding.
- A later series matches the earlier one of its family that agrees with it on all the labels that aren't ignored. The order of the names to ignore doesn't matter, nor does repeating one, or giving one that no series has.
- Ignoring `le` or `quantile` does nothing to bounds and quantiles, but does apply where those are ordinary labels.
- Series that differ only in ignored labels are ambiguous even if both reports have the same two, since those may have swapped values. They aren't ambiguous if the other report has none that agrees with them, and each is then unmatched, or gone. An ambiguous series that's in both reports is listed once.
- A family is left out if either report rejected it, or else if its type differs. A series is left out if it's gone, it's ambiguous, its timestamp went back, its bounds differ, it's a counter that isn't finite, or rule 11 keeps it from being new. The first reason that applies is given, even for a series that's new or has restarted.
- A rejected family is listed even if the other report doesn't mention it. A family that's only in the earlier report isn't given, and each of its series is listed as gone, so with no series it leaves no trace.
- Untyped is a type like any other, and types are compared even if a family has no series.
- A timestamp that went back leaves out a gauge or an untyped series too. One that stayed the same doesn't.
- Rejected families are listed first. Then come the later report's families in order, each ending with its series that only the earlier report has, and then the families that only the earlier report has.

### Totals
- Series that agree on the kept labels are added up, in their order. A total has its first series' line, no timestamp and no quantiles.
- The call fails at the first series whose bounds differ from its total's, or that makes the count of a histogram or a summary infinite. Any other number may add up to NaN or an infinity.
- The order of the names to keep doesn't matter, and nor does repeating one.

### Estimates
- The bucket that holds a rank is the lowest whose count is above zero, and whose count divided by the total, as a 64-bit float, is at least the rank. If that share equals the rank, and the bound is finite, the estimate is exactly the bound.
- A bound of -Inf isn't a finite bound below. If its own bucket is the one that's found, the estimate is -Inf.
- A rank that's out of range fails even if the histogram is empty.
