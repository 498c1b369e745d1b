// What adding does, for the claims in totals.stet.

part of totals

// The total of the series whose kept labels are these, added in their order.
spec fn total_of<T: Owned + Copy>(
  series: [Series<T>],
  kept: Set<Str>,
  labels: Labels,
  add: fn(T, T) -> T fails Obstacle,
) -> T? {
  last = series.last() else return none
  before = total_of(series[..series.size - 1], kept, labels, add)
  if last.labels.only(kept) != labels { return before }
  if before is some(total) {
    add(total, last.value) catch _ { none }
  } else {
    last.value
  }
}

spec fn is_total<T: Owned + Copy>(
  value: T,
  series: [Series<T>],
  kept: Set<Str>,
  labels: Labels,
  add: fn(T, T) -> T fails Obstacle,
) -> Bool {
  total_of(series, kept, labels, add) is some(total) and identical(total, value)
}

proof fn no_total_is_negative(series: [Series<F64>], kept: Set<Str>) {
  claim if every one in series { not (one.value < 0.0) } {
    every labels: Labels {
      not (total_of(series, kept, labels, add_values) is some(value) and value < 0.0)
    }
  }

  if series.size > 0 { no_total_is_negative(series[..series.size - 1], kept) }
}

// However the sums are rounded, they never fall, and none is above the sum of the totals.
proof fn counts_add_up(a: Histogram, b: Histogram) {
  require a.buckets.size == b.buckets.size

  claim every i in 1..a.buckets.size {
    a.buckets[i - 1].count + b.buckets[i - 1].count <= a.buckets[i].count + b.buckets[i].count
  } by {
    sum_never_falls(
      a.buckets[i - 1].count,
      a.buckets[i].count,
      b.buckets[i - 1].count,
      b.buckets[i].count,
    )
  }

  claim every i in 0..a.buckets.size {
    0.0 <= a.buckets[i].count + b.buckets[i].count <= a.count + b.count
  }

  no_range_is_negative(a)
  no_range_is_negative(b)
}

proof fn sum_never_falls(a: F64, more_a: F64, b: F64, more_b: F64) {
  require 0.0 <= a <= more_a, 0.0 <= b <= more_b

  claim 0.0 <= a + b <= more_a + more_b

  prove a + b <= more_a + b
}
