// Typed families, and how one is made from the readings that were gathered for it.

import ./histograms { Histogram }
import ./kinds { Kind }
import ./labels { Labels }
import ./readings { Reading }
import ./series { Fault, Inconsistent, Parts, Summary }

pub data Family { name: Text, help: Text?, metrics: Metrics }

// A family's series, in the order that they first appear.
pub type Metrics =
  | counter(List<Series<F64>>)
  | gauge(List<Series<F64>>)
  | histogram(List<Series<Histogram>>)
  | summary(List<Series<Summary>>)
  | untyped(List<Series<F64>>)

// The line is the first that mentions the series.
pub data Series<T: Owned> { labels: Labels, value: T, timestamp_ms: Int?, line: Int }

type Readings = List<Reading> where not it.is_empty()

// A family's readings so far, grouped by series.
pub type Gathered { by_labels: Map<Labels, Readings> }

pub fn Gathered.new() -> Gathered { Gathered { by_labels: Map() } }

pub fn Gathered.add(edit self, take labels: Labels, reading: Reading) {
  if edit @by_labels.get(labels) is some(readings) {
    readings.push(reading)
  } else {
    @by_labels.put(labels, [reading])
  }
}

// Fails with the faults of all the series that are inconsistent.
pub fn Gathered.into_metrics(take self, kind: Kind) -> Metrics fails Inconsistent {
  claim if succeeds {
    match result {
      :counter(all) | :gauge(all) | :untyped(all) => are_distinct(all)
      :histogram(all) => are_distinct(all)
      :summary(all) => are_distinct(all)
    }
  }

  match kind {
    :counter => :counter(@into_series(parts => parts.value()))
    :gauge => :gauge(@into_series(parts => parts.value()))
    :histogram => :histogram(@into_series(parts => parts.histogram()))
    :summary => :summary(@into_series(parts => parts.summary()))
    :untyped => :untyped(@into_series(parts => parts.value()))
  }
}

fn Gathered.into_series<T: Owned>(
  take self,
  value_of: fn(Parts) -> T fails Inconsistent,
) -> List<Series<T>> fails Inconsistent {
  claim if succeeds { are_distinct(result) }

  var series = List<Series<T>>(), faults = List<Fault>()
  groups = @by_labels.into_list()
  spec all = groups

  for at, (labels, readings) in take groups {
    invariant if faults.is_empty() {
      series.size == at and every i, one in series { one.labels == all[i].0 }
    }

    {
      parts = Parts.of(readings)
      value = value_of(parts)
      series.push(Series { labels, value, timestamp_ms: parts.timestamp_ms, line: parts.line })
    } catch inconsistent {
      faults.append(inconsistent.faults)
    }
  }

  if not faults.is_empty() { fail Inconsistent { faults } }
  series
}

spec fn are_distinct<T: Owned>(series: [Series<T>]) -> Bool {
  every i, later in series {
    every j in 0..i { series[j].labels != later.labels }
  }
}
