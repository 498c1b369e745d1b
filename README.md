# metriclines
A Stet package that parses monitoring lines, and reassembles them into typed families. SPEC.md describes it.
