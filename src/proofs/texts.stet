// What follows from a text's meaning, for the claims in proved.stet and metriclines.stet.

import ../families { Family, Metrics, has_no_negative_counter, has_series }
import ../kinds { Kind }
import ../labels { Labels }
import ../lines { Sample }
import ../meaning/parsing {
  Source, are_alike, holds, is_from_its_own_name, parsed, place, sample_at, says,
}
import ../problems { Problem }
import ../readings { Reading }

pub proof fn sample_reaches_its_series(source: Source, index: Int, count: Int) {
  claim if index < count <= source.lines.size and sample_at(source, index) is some(one) {
    any reading in source.readings(one.family, one.labels, count) {
      identical(reading, one.reading)
    }
  }

  if count > 0 { sample_reaches_its_series(source, index, count - 1) }
}

pub proof fn series_holds_its_readings(metrics: Metrics, labels: Labels, readings: [Reading]) {
  claim if has_series(metrics, labels, readings) {
    every reading in readings { holds(metrics, labels, reading) }
  }
}

proof fn values_have_their_family_name(source: Source, family: Str, labels: Labels, count: Int) {
  claim every reading in source.readings(family, labels, count) {
    if reading.role == :value {
      source.lines.get(reading.line - 1) is some(text) and says(text, family, reading.value)
    }
  }

  if source.lines.get(count - 1) is some(text) {
    values_have_their_family_name(source, family, labels, count - 1)
  }
}

pub proof fn described_family_is_from_its_own_name(family: Family, source: Source) {
  claim if source.describes(family) { is_from_its_own_name(family, source) }

  if source.describes(family) and family.metrics is :counter(all) | :gauge(all) | :untyped(all) {
    prove every one in all {
      source.lines.get(one.line - 1) is some(text) and says(text, family.name, one.value)
    } by {
      values_have_their_family_name(source, family.name, one.labels, source.lines.size)
    }
  }
}

proof fn same_labels_lead_to_one_series(
  a: Sample,
  b: Sample,
  a_line: Int,
  b_line: Int,
  kinds: Map<Text, Kind>,
) {
  claim if a.name == b.name and is_permutation(a.labels.items, b.labels.items) {
    if place(a, a_line, kinds) is some(x) and place(b, b_line, kinds) is some(y) {
      x.family == y.family
        and x.labels == y.labels
        and x.reading.role == y.reading.role
        and x.reading.level == y.reading.level
    }
  }

  if is_permutation(a.labels.items, b.labels.items) {
    permutation_sorted(a.labels.items, b.labels.items, (x, y) => x.name < y.name)
  }
}

pub proof fn repeated_line_is_reported(
  source: Source,
  problems: [Problem],
  earlier: Size,
  later: Size,
) {
  claim if source.has_problems(problems)
      and earlier < later
      and source.lines.get(earlier) is some(first)
      and source.lines.get(later) is some(second)
      and are_alike(first, second) {
    any problem in problems { problem.line == earlier + 1 or problem.line == later + 1 }
  }

  sample_reaches_its_series(source, earlier, source.lines.size)
  sample_reaches_its_series(source, later, source.lines.size)
  if earlier < later < source.lines.size
      and parsed(source.lines[earlier]) is :sample(a)
      and parsed(source.lines[later]) is :sample(b) {
    same_labels_lead_to_one_series(a, b, earlier + 1, later + 1, source.kinds)
  }
}

pub proof fn described_counter_is_not_negative(family: Family, source: Source) {
  claim if source.describes(family) { has_no_negative_counter(family.metrics) }

  if source.describes(family) and family.metrics is :counter(all) {
    prove every one in all { not (one.value < 0.0) }
  }
}

pub proof fn bucket_name_leads_to_its_histogram(source: Source, index: Size, name: Str) {
  claim if source.kinds.get(name) == :histogram
      and source.lines.get(index) is some(line)
      and parsed(line) is :malformed(:sample(start) | :bad_sample_name(start), _)
      and start.bytes == name.bytes + "_bucket".bytes {
    source.is_bad(index) and source.is_about(index, name)
  }
}
