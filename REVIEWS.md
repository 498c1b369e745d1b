# Reviews

## 2027-01-09, at 269a5d5
**No bug was found.**

### What was tried
- 30,000 pairs of reports, built from known answers and compared with a separate model: series, changes with and without ignored labels, causes, totals and estimates. They had all five types, shuffled lines and labels, both quotes, escapes, CR LF, timestamps, NaN, infinities and rejected families. All agreed.
- 179,880 numbers, including subnormals and those at or just past halfway between two floats. All were read as Python reads them.
- Comments that resemble declarations, contested suffixes, `le="-0"` beside `le="0"`, a text given twice, byte order marks, bad UTF-8, and the limits of values and timestamps.
- 100,000 families, series, labels, buckets, duplicates, ambiguous series and ignored names, and labels that are nearly alike. Each step took under a second. Parsing a million lines took 270 to 770 MB, and a change between two such reports took about a second.
- README.md's three examples, from a project that adds the package.

### For the owner to decide
Each of these follows from README.md or NOTES.md, and was seen. The likeliest to hurt is first.

1. **A change doesn't mention a line whose name couldn't be read.** Earlier, the counter `n` has `n{p="a"} 1000000` and the damaged line `n,{p="b"} 1000000`. Later both are 1000030. The change gives `{p="b"}` 1000030 as new, so the total is 1000060 and not 60, and `left_out` is empty. Only the earlier report's `problems` shows the damage. An error page in place of the earlier scrape makes every series new in the same way. Should a change list such lines?
2. **Such a line can cost a histogram a bucket, and it's still accepted.** With 1: 0, 2: 10, 100: 10, +Inf: 10, and the second written as `h_bucket,{le="2"} 10`, the median is 50.5 and not 1.5. The line has a problem, but that names no family. Should a line that starts with a family's name reject it?
3. **Ignoring a label leaves out series that match exactly.** If `n{replica="a"}` goes from 5 to 6 and `n{replica="b"}` from 7 to 9, ignoring `replica` lists both as ambiguous and gives neither. The names apply to every family, so this also hits one that has a `replica` label of its own. It's the open question in NOTES.md.
4. **An OpenMetrics counter isn't subtracted.** With `# TYPE r counter`, and `r_total` going from 100 to 130, the change has an empty `r` and an untyped `r_total` of 130. Nothing is reported. Should it be?
5. **Rounding can move an estimate to a much higher bucket.** For 1: 55, 100: 55, 200: 100, +Inf: 100, rank 0.55 gives just over 100 and not 1, since 0.55 times 100 is just over 55 as a float. Ranks 0.5, 0.75, 0.9, 0.95, 0.99 and 0.999 never overshoot like this, for totals up to 200,000.
6. **Joining two reports' families by hand gives wrong changes.** Take a `Report` with the counter `n` twice, once with `{r="a"}` 100 and once with `{r="b"}` 200. Its change from itself has `{r="a"}` 100 as new, and has `{r="b"}` both as 0 and as gone. Should a repeated family be refused?
7. **An empty label that's dropped makes a series new.** A counter that goes from `n{p=""} 1000000` to `n 1000030` gives 1000030 as new, and the earlier one as gone. Prometheus takes them for one series.

The limits that the owner has already settled behave as README.md says: an unseen restart, a fall from rounding, a text that's cut short, and a CR alone.

## 2027-01-09, at b348be4
**No bug was found.** This review looked where the one above didn't, from a project that adds the package.

### What was tried
- Plain, development and JavaScript builds, on 100 pairs of damaged texts of 300 families each, with timestamps beyond 2^53 and broken UTF-8. Their problems, changes, totals and estimates were all the same.
- Numbers, exponents, timestamps, escapes and runs of blanks of ten million characters, and exponents that overflow 32 and 64 bits. Each was read or refused correctly, at once.
- Twelve shapes of about 100,000 series, some made to collide in a weak hash: permuted values, subsets of empty labels, long shared prefixes, and one text split among three labels in every way. No change took longer than about parsing both reports, and ignoring a label added at most 41%. A million short bad lines took up to 77 times their size in memory.
- A sound text cut at each of its 1,215 bytes, as the later scrape. The only restarts that came with no problem were from a cut inside a value, which README.md gives as a limit.
- Texts in the style of the Go, Python, Micrometer and Dropwizard clients and of federation. They were written from memory, so no real exporter has been tried yet.
- The steps in the other order, estimates at the ends of the float range, UTF-16, raw newlines in labels and help, `Labels` as a caller's key, and the demo.

### For the owner to decide
Each of these was seen, and none goes against README.md or NOTES.md. The likeliest to hurt is first. The seven above are still open.

1. **Taking totals before the change gives a wrong number.** The counter `n` has `{p="a"}` going from 1000000 to 1000030, and `{p="b"}` restarting from 50 to 2. The change's total is 32. But put each scrape's totals in a `Report`, and their change is 1000032, marked as restarted. If `{p="b"}` is gone instead, it's 1000030, and nothing is listed as gone. README.md says that the steps "work alone or in a row". Should it say that the change has to come first?
2. **A missing sum costs a whole family.** The summary `t` with two quantiles and `t_count 7.0` is rejected, and so is a histogram with just its buckets and count, though estimates don't use the sum. As far as I recall, Dropwizard's timers come like that, and so do the Python client's histograms with a negative bound. Should the sum be optional?
3. **An empty earlier scrape gives lifetime counts, and no problem anywhere.** From an empty text to the counter `n 1000000`, the change is 1000000, marked as new. Checking both reports' `problems`, as README.md advises, doesn't catch a failed fetch that gave no body.
4. **A damaged TYPE line gives its histogram's lifetime counts under other names.** If the later scrape has `# TYPE h histogramm`, `h` is listed as rejected, but the change also has `h_bucket`, `h_sum` and `h_count` as new untyped families. A count that went from 5 to 6 comes out as `h_count` 6. Should they be rejected with `h`?
5. **Help that differs only by a blank costs the family.** `# HELP a text`, and the same line with a space at its end, reject `a`, and the two look alike in an editor. So do `# HELP b` and `# HELP b real`. Should a difference in help cost any numbers?
6. **Printed labels keep a service's control characters.** A label's ESC, CR and NUL come out raw when an `Omission` is printed, as README.md's example does. So a service that isn't trusted can clear a terminal, or overwrite a line of a log on the screen. Should messages escape them?
