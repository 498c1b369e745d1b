# Notes

## Open questions
- **Which format?** SPEC.md names none. The package reads Prometheus's text format (0.0.4), and also takes single quotes around a label's value, as SPEC.md's example has them. It doesn't read OpenMetrics, so `_total` and `_created` are parts of a name and not suffixes: `requests_total` doesn't join a counter that's declared as `requests`.
- **How much does one bad line cost?** Its whole family, since SPEC.md promises complete families. The other choice is to drop just its series.
- **Who owns `x_count` when `x` is a histogram and `x_count` has a TYPE too?** Nothing says which the line was meant for, so both families are rejected. The other choice is to give it to `x_count`. It goes to `x` if `x_count` is a histogram, or has only a HELP line or a TYPE line that can't be read.
- **What becomes of `x_bucket`, `x_sum` and `x_count` when `x`'s TYPE is misspelled or contradicted?** `x` is rejected, and its first valid TYPE decides, so here the order of lines matters. If that's a histogram, they're rejected with it, even if they were meant as families of their own. If it's a gauge, or there's none, they're returned as untyped families, even if their counts fall. The other choice is always to reject them with `x`.
- **Is `a{b=""}` the same series as `a`?** Here it isn't, and the label is kept as it was written. Prometheus's database would merge the two.
- **May the last line lack its newline?** Here it may, as SPEC.md's example does. So a download that's cut from `a 1234` to `a 12` gives 12 and no problem. Prometheus's format requires the newline, and the other choice is to report such a line.
- **Does a CR alone end a line?** Here it doesn't, since help and label values may hold one. So a text with only CRs is one line, and if that starts with a comment or HELP, its samples are missed with no problem. The other choice is to report a CR in a comment.
- **Do counts have to be exact above 2^53?** Here values are 64-bit floats, as in Prometheus, and are rounded before they're compared. So buckets of 9007199254740993 and then 9007199254740992 are accepted, as equal. The other choice is to refuse a count that's so large.
- **Is a histogram or a summary with no `_sum` usable?** Here it's rejected, since SPEC.md promises complete families. The other choice is to make `sum` optional, for services that leave it out.

## Rules that always hold
1. The order in which I write a line's labels never changes which series it belongs to.
2. If I publish the same series twice, I'm told, and neither value is picked for me.
3. A histogram that I'm given has counts that never fall as its bounds rise, and they end at its total.
4. A name that ends in `_bucket`, `_sum` or `_count` joins a family only if that family's declared type allows it.
5. No sample goes missing silently: it's in a family that I'm given, or a problem with a line number says why not.
6. A broken family never costs me a sound one.
7. No input crashes or hangs my program.

## Other rules
- Names are ASCII letters, digits and `_`, and don't start with a digit. A metric's may have `:` too. Prometheus 3's quoted names are refused.
- A line whose name can't be read is reported, and rejects no family. So is `# HELP a{x="1"} text`, but labels after a TYPE line's name reject the family.
- A label's name can't be repeated in a line, and an unknown escape in its value is refused. In help, an unknown escape is kept as it was written.
- Label values and help have to be UTF-8. CR LF, a byte order mark, blanks around tokens, a comma after the last label and a missing last newline are all accepted. Columns don't count a byte order mark.
- A number that's too large for a 64-bit float is refused, and so is hexadecimal. One that's too small is 0.
- Type names, `Inf` and `NaN` can be in any case. `HELP` and `TYPE` have to be in capitals.
- A TYPE or HELP line may be repeated, but one that disagrees with the first rejects the family. The first valid TYPE decides which suffixes join it, so with none they're untyped families of their own.
- A family that has a TYPE or HELP line and no samples is returned with no series.
- A repeated sample is a duplicate even if its value is the same or its timestamp is different. Bounds and quantiles are compared as numbers, so `le="1"` repeats `le="1.0"`.
- All the lines of a histogram's or a summary's series have the same timestamp, or none.
- A counter can't be negative, but may be NaN or +Inf. A bucket's or a series' count has to be finite and not negative, but may have a fraction. Sums and quantiles' values can be anything.
- A histogram's sum and count can't have `le`, nor a summary's `quantile`. In other types those are ordinary labels.
- Only valid samples are compared for duplicates. If one of a pair is bad, that's what is reported. A line that two families could own is reported as just that, whatever else is wrong with it.
- `Labels.of` takes any names, so labels that I make myself may not print as a valid line.
- Every bad line and every duplicate is reported. A series with no duplicates reports just its first inconsistency, and missing parts aren't reported in a family that has a bad line.
