# Notes

## Open questions
- **Which format?** SPEC.md names none. The package reads Prometheus's text format (0.0.4), and also takes single quotes around a label's value, as SPEC.md's example has them. It doesn't read OpenMetrics, so `_total` and `_created` are parts of a name and not suffixes: `requests_total` doesn't join a counter that's declared as `requests`.
- **How much does one bad line cost?** Its whole family, since SPEC.md promises complete families. The other choice is to drop just its series.
- **Who owns `x_count` when `x` is a histogram and `x_count` is declared too?** Nothing says which the line was meant for, so both families are rejected.
- **Is `a{b=""}` the same series as `a`?** Here it isn't, and the label is kept as it was written. Prometheus's database would merge the two.

## Rules that always hold
1. The order in which I write a line's labels never changes which series it belongs to.
2. If I publish the same series twice, I'm told, and neither value is picked for me.
3. A histogram that I'm given has counts that never fall as its bounds rise, and they end at its total.
4. A name that ends in `_bucket`, `_sum` or `_count` joins a family only if that family's declared type allows it.
5. No sample goes missing silently: it's in a family that I'm given, or a problem with a line number says why not.
6. A broken family never costs me a sound one.
7. No input crashes or hangs my program.
