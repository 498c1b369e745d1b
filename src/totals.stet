// Adds up the series of a family that agree on some of their labels.

part proofs/totals

import ./families { Family, Metrics, Series, has_no_negative_counter, kind_of }
import ./histograms { Histogram, no_range_is_negative }
import ./labels { Labels }
import ./messages { has_no_control, printable }
import ./series { Summary }

// The labels are the total's, and not those of a series that went into it.
pub data BadTotal { family: Text, labels: Labels, obstacle: Obstacle }

pub table Obstacle | message: Str {
  other_bounds     | "these histograms have different bounds"
  infinite_count   | "the count would be infinite"
}

BadTotal is Shown {
  fn text(self) -> Text {
    claim has_no_control(result)

    printable("{@family}{@labels}: {@obstacle.message}")
  }
}

pub fn totals(family: Family, kept: Set<Str>) -> Family fails BadTotal {
  claim succeeds or family.metrics is :histogram(_) | :summary(_)
  claim if succeeds { kind_of(result.metrics) == kind_of(family.metrics) }
  claim if succeeds and has_no_negative_counter(family.metrics) {
    has_no_negative_counter(result.metrics)
  }

  proof if family.metrics is :counter(all) { no_total_is_negative(all, kept) }

  name = family.name
  metrics: Metrics = match family.metrics {
    :counter(all) => :counter(add_up(name, all, kept, add_values))
    :gauge(all) => :gauge(add_up(name, all, kept, add_values))
    :histogram(all) => :histogram(add_up(name, all, kept, add_histograms))
    :summary(all) => :summary(add_up(name, all.map(without_quantiles), kept, add_summaries))
    :untyped(all) => :untyped(add_up(name, all, kept, add_values))
  }

  Family { name, help: family.help, metrics }
}

fn add_up<T: Owned + Copy>(
  family: Str,
  series: [Series<T>],
  kept: Set<Str>,
  add: fn(T, T) -> T fails Obstacle,
) -> List<Series<T>> fails BadTotal {
  claim if succeeds {
    every total in result { is_total(total.value, series, kept, total.labels, add) }
  }

  var by_labels = Map<Labels, Series<T>>()
  for at, one in series {
    invariant every labels: Labels {
      if by_labels.get(labels) is some(total) {
        total.labels == labels and is_total(total.value, series[..at], kept, labels, add)
      } else {
        total_of(series[..at], kept, labels, add) is none
      }
    }

    labels = one.labels.only(kept)
    if edit by_labels.get(labels) is some(total) {
      total.value = add(total.value, one.value) catch obstacle {
        fail BadTotal { family, labels, obstacle }
      }
    } else {
      by_labels[labels] = Series { labels, value: one.value, timestamp_ms: none, line: one.line }
    }
  }

  by_labels.values()
}

fn add_values(a: F64, b: F64) -> F64 { a + b }

fn add_histograms(a: Histogram, b: Histogram) -> Histogram fails Obstacle {
  claim succeeds == (a.has_bounds_of(b) and (a.count + b.count).is_finite())

  if not a.has_bounds_of(b) { fail :other_bounds }
  proof counts_add_up(a, b)
  a.combine(b, (x, y) => x + y) else fail :infinite_count
}

// Quantiles can't be added, and a total of just one series loses them too, so that all are alike.
fn without_quantiles(one: Series<Summary>) -> Series<Summary> {
  Series { ..one, value: Summary { ..one.value, quantiles: [] } }
}

fn add_summaries(a: Summary, b: Summary) -> Summary fails Obstacle {
  count = a.count + b.count
  if not count.is_finite() { fail :infinite_count }
  Summary { quantiles: [], sum: a.sum + b.sum, count }
}
