# Reviews

## 2027-01-09, at 269a5d5
**No bug was found.**

### What was tried
- 30,000 pairs of reports, built from known answers and compared with a separate model: series, changes with and without ignored labels, causes, totals and estimates. They had all five types, shuffled lines and labels, both quotes, escapes, CR LF, timestamps, NaN, infinities and rejected families. All agreed.
- 179,880 numbers, including subnormals and those at or just past halfway between two floats. All were read as Python reads them.
- Comments that resemble declarations, contested suffixes, `le="-0"` beside `le="0"`, a text given twice, byte order marks, bad UTF-8, and the limits of values and timestamps.
- 100,000 families, series, labels, buckets, duplicates, ambiguous series and ignored names, and labels that are nearly alike. Each step took under a second. Parsing a million lines took 270 to 770 MB, and a change between two such reports took about a second.
- README.md's three examples, from a project that adds the package.

### For the owner to decide
Each of these follows from README.md or NOTES.md, and was seen. The likeliest to hurt is first.

1. **A change doesn't mention a line whose name couldn't be read.** Earlier, the counter `n` has `n{p="a"} 1000000` and the damaged line `n,{p="b"} 1000000`. Later both are 1000030. The change gives `{p="b"}` 1000030 as new, so the total is 1000060 and not 60, and `left_out` is empty. Only the earlier report's `problems` shows the damage. An error page in place of the earlier scrape makes every series new in the same way. Should a change list such lines?
2. **Such a line can cost a histogram a bucket, and it's still accepted.** With 1: 0, 2: 10, 100: 10, +Inf: 10, and the second written as `h_bucket,{le="2"} 10`, the median is 50.5 and not 1.5. The line has a problem, but that names no family. Should a line that starts with a family's name reject it?
3. **Ignoring a label leaves out series that match exactly.** If `n{replica="a"}` goes from 5 to 6 and `n{replica="b"}` from 7 to 9, ignoring `replica` lists both as ambiguous and gives neither. The names apply to every family, so this also hits one that has a `replica` label of its own. It's the open question in NOTES.md.
4. **An OpenMetrics counter isn't subtracted.** With `# TYPE r counter`, and `r_total` going from 100 to 130, the change has an empty `r` and an untyped `r_total` of 130. Nothing is reported. Should it be?
5. **Rounding can move an estimate to a much higher bucket.** For 1: 55, 100: 55, 200: 100, +Inf: 100, rank 0.55 gives just over 100 and not 1, since 0.55 times 100 is just over 55 as a float. Ranks 0.5, 0.75, 0.9, 0.95, 0.99 and 0.999 never overshoot like this, for totals up to 200,000.
6. **Joining two reports' families by hand gives wrong changes.** Take a `Report` with the counter `n` twice, once with `{r="a"}` 100 and once with `{r="b"}` 200. Its change from itself has `{r="a"}` 100 as new, and has `{r="b"}` both as 0 and as gone. Should a repeated family be refused?
7. **An empty label that's dropped makes a series new.** A counter that goes from `n{p=""} 1000000` to `n 1000030` gives 1000030 as new, and the earlier one as gone. Prometheus takes them for one series.

The limits that the owner has already settled behave as README.md says: an unseen restart, a fall from rounding, a text that's cut short, and a CR alone.
