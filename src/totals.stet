// Adds up the series of a family that agree on some of their labels.

import ./families { Family, Metrics, Series }
import ./histograms { Histogram }
import ./labels { Labels }
import ./series { Summary }

// The labels are the total's, and not those of a series that went into it.
pub data BadTotal { family: Text, labels: Labels, obstacle: Obstacle }

pub table Obstacle | message: Str {
  other_bounds     | "these histograms have different bounds"
  infinite_count   | "the count would be infinite"
}

BadTotal is Shown {
  fn text(self) -> Text { "{@family}{@labels}: {@obstacle.message}" }
}

pub fn totals(family: Family, kept: Set<Str>) -> Family fails BadTotal {
  name = family.name
  metrics: Metrics = match family.metrics {
    :counter(all) => :counter(add_up(name, all, kept, (a, b) => a + b))
    :gauge(all) => :gauge(add_up(name, all, kept, (a, b) => a + b))
    :histogram(all) => :histogram(add_up(name, all, kept, add_histograms))
    :summary(all) => :summary(add_up(name, all.map(without_quantiles), kept, add_summaries))
    :untyped(all) => :untyped(add_up(name, all, kept, (a, b) => a + b))
  }

  Family { name, help: family.help, metrics }
}

fn add_up<T: Owned + Copy>(
  family: Str,
  series: [Series<T>],
  kept: Set<Str>,
  add: fn(T, T) -> T fails Obstacle,
) -> List<Series<T>> fails BadTotal {
  var by_labels = Map<Labels, Series<T>>()
  for one in series {
    labels = one.labels.only(kept)
    if edit by_labels.get(labels) is some(total) {
      total.value = add(total.value, one.value) catch obstacle {
        fail BadTotal { family, labels, obstacle }
      }
    } else {
      by_labels[labels] = Series { labels, value: one.value, timestamp_ms: none, line: one.line }
    }
  }

  by_labels.values()
}

fn add_histograms(a: Histogram, b: Histogram) -> Histogram fails Obstacle {
  if not a.has_bounds_of(b) { fail :other_bounds }
  a.combine(b, (x, y) => x + y) else fail :infinite_count
}

// Quantiles can't be added, and a total of just one series loses them too, so that all are alike.
fn without_quantiles(one: Series<Summary>) -> Series<Summary> {
  Series { ..one, value: Summary { ..one.value, quantiles: [] } }
}

fn add_summaries(a: Summary, b: Summary) -> Summary fails Obstacle {
  count = a.count + b.count
  if not count.is_finite() { fail :infinite_count }
  Summary { quantiles: [], sum: a.sum + b.sum, count }
}
