// Typed families, and how one is made from the readings that were gathered for it.

import ./histograms { Histogram }
import ./kinds { Kind }
import ./labels { Label, Labels, key_of }
import ./readings { Reading }
import ./series {
  Fault, Inconsistent, Parts, Summary, all_suit, is_consistent, is_histogram_of, is_summary_of,
  is_value_of, reports_duplicates,
}

pub data Family { name: Text, help: Text?, metrics: Metrics }

// A family's series, in the order that they first appear.
pub type Metrics =
  | counter(List<Series<F64>>)
  | gauge(List<Series<F64>>)
  | histogram(List<Series<Histogram>>)
  | summary(List<Series<Summary>>)
  | untyped(List<Series<F64>>)

// The line is the first that mentions the series.
pub data Series<T: Owned> { labels: Labels, value: T, timestamp_ms: Int?, line: Int }

type Readings = List<Reading> where not it.is_empty()

// A family's readings so far, grouped by series.
pub type Gathered { by_labels: Map<Labels, Readings> }

pub spec fn Gathered.readings_of(self, labels: Labels) -> [Reading] {
  if @by_labels.get(labels) is some(readings) { readings } else { [] }
}

pub fn Gathered.new() -> Gathered {
  claim every labels: Labels { result.readings_of(labels).is_empty() }

  Gathered { by_labels: Map() }
}

pub fn Gathered.add(edit self, take labels: Labels, reading: Reading) {
  claim identical(@readings_of(old labels), (old self).readings_of(old labels) + [reading])
  claim every other: Labels {
    other == old labels or identical(@readings_of(other), (old self).readings_of(other))
  }

  if edit @by_labels.get(labels) is some(readings) {
    readings.push(reading)
  } else {
    @by_labels.put(labels, [reading])
  }
}

// Fails with the faults of all the series that are inconsistent.
pub fn Gathered.into_metrics(take self, kind: Kind) -> Metrics fails Inconsistent {
  spec gathered = old self

  claim if gathered.suits(kind) { succeeds == gathered.is_consistent(kind) }

  claim if succeeds { kind_of(result) == kind and has_distinct_series(result) }
  claim if succeeds and gathered.suits(kind) {
    every labels: Labels { has_series(result, labels, gathered.readings_of(labels)) }
  }

  claim if fails error { gathered.is_explained_by(error.faults) }

  match kind {
    :counter => :counter(@into_series(parts => parts.value()))
    :gauge => :gauge(@into_series(parts => parts.value()))
    :histogram => :histogram(@into_series(parts => parts.histogram()))
    :summary => :summary(@into_series(parts => parts.summary()))
    :untyped => :untyped(@into_series(parts => parts.value()))
  }
}

fn Gathered.into_series<T: Owned>(
  take self,
  value_of: fn(Parts) -> T fails Inconsistent,
) -> List<Series<T>> fails Inconsistent {
  spec entries = (old self).by_labels.entry_list()

  claim if succeeds { are_distinct(result) }
  claim if succeeds {
    result.size == entries.size and every i, one in result {
      one.labels == entries[i].key
        and Parts.of(entries[i].value) returns parts
        and value_of(parts) returns value
        and identical(one.value, value)
        and one.timestamp_ms == parts.timestamp_ms
        and one.line == parts.line
    }
  }

  claim if fails {
    any entry in entries {
      Parts.of(entry.value) fails or (Parts.of(entry.value) returns parts and value_of(parts) fails)
    }
  }

  claim if fails error { (old self).is_explained_by(error.faults) }

  var series = List<Series<T>>(), faults = List<Fault>()
  groups = @by_labels.into_list()
  spec all = groups

  for at, (labels, readings) in take groups {
    invariant if faults.is_empty() {
      series.size == at and every i, one in series {
        one.labels == all[i].0
          and Parts.of(all[i].1) returns parts
          and value_of(parts) returns value
          and identical(one.value, value)
          and one.timestamp_ms == parts.timestamp_ms
          and one.line == parts.line
      }
    }

    invariant faults.is_empty() or any i in 0..at {
      Parts.of(all[i].1) fails or (Parts.of(all[i].1) returns parts and value_of(parts) fails)
    }

    invariant every i in 0..at { reports_duplicates(faults, all[i].1) }
    invariant every fault in faults {
      any i in 0..at {
        any reading in all[i].1 { reading.line == fault.line }
      }
    }

    {
      parts = Parts.of(readings)
      value = value_of(parts)
      series.push(Series { labels, value, timestamp_ms: parts.timestamp_ms, line: parts.line })
    } catch inconsistent {
      faults.append(inconsistent.faults)
    }
  }

  if not faults.is_empty() { fail Inconsistent { faults } }
  series
}

pub spec fn has_distinct_series(metrics: Metrics) -> Bool {
  opaque

  match metrics {
    :counter(all) | :gauge(all) | :untyped(all) => are_distinct(all)
    :histogram(all) => are_distinct(all)
    :summary(all) => are_distinct(all)
  }
}

pub spec fn are_distinct<T: Owned>(series: [Series<T>]) -> Bool {
  every i, later in series {
    every j in 0..i { series[j].labels != later.labels }
  }
}

pub spec fn Gathered.suits(self, kind: Kind) -> Bool {
  every labels: Labels { all_suit(@readings_of(labels), kind) }
}

pub spec fn Gathered.is_consistent(self, kind: Kind) -> Bool {
  every labels: Labels {
    @readings_of(labels).is_empty() or is_consistent(@readings_of(labels), kind)
  }
}

pub spec fn Gathered.has_line(self, line: Int) -> Bool {
  any labels: Labels {
    any reading in @readings_of(labels) { reading.line == line }
  }
}

// Each duplicate is reported, and each fault is on the line of one of the readings.
pub spec fn Gathered.is_explained_by(self, faults: [Fault]) -> Bool {
  every labels: Labels { reports_duplicates(faults, @readings_of(labels)) }
    and every fault in faults { @has_line(fault.line) }
}

// One of these families has this name, and a series with these labels.
pub spec fn includes(families: [Family], name: Str, labels: Labels) -> Bool {
  any family in families { family.name == name and has_labels(family.metrics, labels) }
}

pub spec fn has_labels(metrics: Metrics, labels: Labels) -> Bool {
  match metrics {
    :counter(all) | :gauge(all) | :untyped(all) => is_among(labels, all)
    :histogram(all) => is_among(labels, all)
    :summary(all) => is_among(labels, all)
  }
}

pub spec fn is_among<T: Owned>(labels: Labels, series: [Series<T>]) -> Bool {
  any one in series { one.labels == labels }
}

// The first list has a series with these labels, and the second doesn't.
pub spec fn is_only_in<T: Owned>(labels: Labels, first: [Series<T>], second: [Series<T>]) -> Bool {
  is_among(labels, first) and not is_among(labels, second)
}

// How many of the series have this key.
pub spec fn count_with<T: Owned>(series: [Series<T>], key: [Label], ignored: Set<Str>) -> Int {
  series.count(one => key_of(one.labels, ignored) == key)
}

// No family and no series is there twice. That's so of every report that comes from parsing.
pub spec fn have_no_repeats(families: [Family]) -> Bool {
  families.all_distinct(family => family.name)
    and every family in families { has_distinct_series(family.metrics) }
}

pub spec fn have_no_negative_counter(families: [Family]) -> Bool {
  every family in families { has_no_negative_counter(family.metrics) }
}

pub spec fn has_no_negative_counter(metrics: Metrics) -> Bool {
  if metrics is :counter(all) {
    every one in all { not (one.value < 0.0) }
  }
}

pub spec fn kind_of(metrics: Metrics) -> Kind {
  match metrics {
    :counter(_) => :counter
    :gauge(_) => :gauge
    :histogram(_) => :histogram
    :summary(_) => :summary
    :untyped(_) => :untyped
  }
}

// The series with these labels is made of just these readings, and with no readings there's none.
pub spec fn has_series(metrics: Metrics, labels: Labels, readings: [Reading]) -> Bool {
  opaque

  match metrics {
    :counter(all) | :gauge(all) | :untyped(all) => lists(all, labels, readings)
      and every one in all { one.labels != labels or is_value_of(one.value, readings) }
    :histogram(all) => lists(all, labels, readings)
      and every one in all { one.labels != labels or is_histogram_of(one.value, readings) }
    :summary(all) => lists(all, labels, readings)
      and every one in all { one.labels != labels or is_summary_of(one.value, readings) }
  }
}

spec fn lists<T: Owned>(series: [Series<T>], labels: Labels, readings: [Reading]) -> Bool {
  first = readings.first() else return every one in series { one.labels != labels }
  any one in series {
    one.labels == labels
      and one.line == first.line
      and every reading in readings { reading.timestamp_ms == one.timestamp_ms }
  }
}
