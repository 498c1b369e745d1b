# Notes

## Rules that always hold
1. The order in which I write a line's labels never changes which series it belongs to.
2. If I publish the same series twice, I'm told, and neither value is picked for me.
3. Parsing, changes and totals never give me a negative counter. A histogram that they give me has finite counts that aren't negative, never fall as its bounds rise to +Inf, and end at its total.
4. A name that ends in `_bucket`, `_sum` or `_count` joins a family only if that family's declared type allows it.
5. No sample goes missing silently: it's in a family that I'm given, or a problem with a line number says why not.
6. A broken family never costs me a sound one.
7. No input crashes or hangs my program.
8. Every series of either report is in the change, or I'm told why not, and never both. A matched pair goes by its later labels.
9. An estimate stays within the bucket that holds its rank, and never falls as the rank rises.
10. Two series that differ in a label that I didn't ignore are never matched. If I ignore none, series are matched just when their labels are equal, and none is ambiguous.
11. If the earlier report is in doubt, no series of a counter, a histogram or a summary is given as new. It's in doubt if it has a problem that names no family, or has no sound family.
12. A malformed sample that starts with a histogram's name and `_bucket`, and then a character that can't be in a name, rejects that histogram.
13. No message has a control character from the text.

## Other rules
### Lines
- The format is Prometheus's text format (0.0.4), and not OpenMetrics, so `_total` and `_created` are parts of a name.
- A sample is a name, optional labels in braces, a value, and an optional timestamp in milliseconds. Comments other than `# TYPE name type` and `# HELP name text` are skipped.
- Names are ASCII letters, digits and `_`, and don't start with a digit. A metric's may have `:` too. Prometheus 3's quoted names are refused.
- A label's value is in double or single quotes, and is kept even if it's empty. A label's name can't be repeated in a line.
- The escapes are `\\`, `\"`, `\'` and `\n`. Any other is refused in a label's value, and kept as it was written in help. Both have to be UTF-8.
- A value is a decimal number, `+Inf`, `-Inf` or `NaN`. Hexadecimal is refused, and so is a number that's too large for a 64-bit float. One that's too small is 0.
- Values are rounded to 64-bit floats before they're compared. So buckets of 9007199254740993 and then 9007199254740992 are accepted, as equal.
- Type names, `Inf` and `NaN` can be in any case. `HELP` and `TYPE` have to be in capitals.
- CR LF, a byte order mark, blanks around tokens, a comma after the last label and a missing last newline are all accepted.

### Families
- Families and series are in the order that they first appear, and a series has its first line's number. Labels are in order of name, and buckets and quantiles are in rising order.
- A family that has a TYPE or HELP line and no samples is returned with no series.
- A TYPE or HELP line may stand anywhere and be repeated. One that disagrees with the first rejects the family, even if the help only differs by a blank at its end.
- The first valid TYPE decides which suffixes join a family, even one that's rejected. If that's a histogram, `x_bucket`, `x_sum` and `x_count` are rejected with `x`, and if it's a gauge, or there's none, they're untyped families of their own.
- If `x` is a histogram and `x_count` has a TYPE too, a line named `x_count` rejects both. It goes to `x` if `x_count` is a histogram, or has only a HELP line or a TYPE line that can't be read.
- Rule 12's line is a bucket line like any other, so if `h` is a histogram and `h_bucket` is a gauge, `h_bucket, 1` rejects both.
- A damaged name in a TYPE or HELP line rejects no family, even in `# TYPE h_bucket, gauge` beside the histogram `h`. That goes for `# HELP a{x="1"} text` too, but labels after a TYPE line's name reject the family.
- A repeated sample is a duplicate even if its value is the same or its timestamp is different. Bounds and quantiles are compared as numbers, so `le="1"` repeats `le="1.0"`.
- All the lines of a histogram's or a summary's series have the same timestamp, or none.
- A counter may be NaN or +Inf. A bucket's or a series' count has to be finite and not negative, but may have a fraction. Sums and quantiles' values can be anything.
- A histogram's sum and count can't have `le`, nor a summary's `quantile`. In other types those are ordinary labels.

### Problems and messages
- A problem names its family if enough of the name could be read. A syntax error has a column, which counts bytes, but not a byte order mark.
- Only valid samples are compared for duplicates. If one of a pair is bad, that's what is reported. A line that two families could own is reported as just that, whatever else is wrong with it.
- A series with no duplicates reports just its first inconsistency, and missing parts aren't reported in a family that has a bad line.
- In the message of an `Omission` or a `BadTotal`, each character from U+0000 to U+001F and from U+007F to U+009F is shown as `\x` and two hexadecimal digits, as in `\x1b`, but a newline is `\n`. A backslash in a label's value is doubled, so it can't pass for such an escape.
- A series' printed `Labels` read back the same. But `Labels.of` takes any names, so labels that I make myself may not print as a valid line.

### Changes
- A change has the later report's order, help, lines and timestamps.
- A counter that fell, a summary whose count fell, and a histogram whose subtracted counts would be negative or fall have restarted.
- A later series matches the earlier one of its family that agrees with it on all the labels that aren't ignored. An ignored label may have another value, or be missing from either. Series keep all their labels, and a pair goes by its later ones in `restarted` and `left_out` too.
- The order of the names to ignore, or to keep in a total, doesn't matter. Nor does repeating one, or giving one that no series has.
- Ignoring `le` or `quantile` does nothing to bounds and quantiles, but does apply where those are ordinary labels.
- If one report has several series that differ only in ignored labels, and the other has any that agrees with them, all are ambiguous. That's so even if both reports have the same two, since those may have swapped values, and each is then listed once. If the other report has none, each is unmatched, or gone.
- A whole family is left out as `:rejected` if either report rejected it, even if the other doesn't mention it, or else as `:other_type` if its type differs. Untyped is a type like any other, and types are compared even if a family has no series.
- A series is left out for the first of these causes that applies, even if it's new or has restarted:
  - `:gone`: the later report lacks it.
  - `:ambiguous`: it could be matched in more than one way.
  - `:earlier_timestamp`: its timestamp went back, even if it's a gauge or untyped. One that stayed the same is fine.
  - `:other_bounds`: it's a histogram whose bounds differ.
  - `:not_finite`: it's a counter that's NaN or infinite in either report.
  - `:in_doubt`: rule 11 keeps it from being new.
- A family is still given if all its series are left out. But one that's only in the earlier report isn't given, and each of its series is listed as gone, so with no series it leaves no trace.
- Rejected families are listed first. Then come the later report's families in order, each ending with its series that only the earlier report has, and then the families that only the earlier report has.

### Totals
- Series are added in their order, and totals are in the order that they first appear. A total has its first series' line, no timestamp and no quantiles.
- The call fails at the first series that can't be added, and the `BadTotal` has the total's labels. Apart from the count of a histogram or a summary, any number may add up to NaN or an infinity.

### Estimates
- The bucket that holds a rank is the lowest whose count is above zero, and whose count divided by the total, as a 64-bit float, is at least the rank. If it equals the rank, the rank is at that bucket's upper edge.
- A bucket with no finite bound below it starts at 0, or gives its own bound if that isn't positive. A bound of -Inf isn't finite, and if its own bucket holds the rank, the estimate is -Inf.
- A rank that's out of range fails even if the histogram is empty.
