// Histograms, which can only be made from consistent counts.

// The count is cumulative: it's of all the observations that were at most the bound.
pub data Bucket { bound: F64, count: F64 }

pub type Histogram {
  pub readonly buckets: List<Bucket>,
  pub readonly sum: F64,
  pub readonly count: F64,
}
  claim bounds_rise(@buckets) and counts_never_fall(@buckets) and ends_at(@buckets, @count)
  claim counts_are_valid(@buckets)

Histogram is Equal

internal type Flaw = falls_at(index: Size) | no_infinite_bucket | wrong_total | bad_count

internal fn Histogram.of(take buckets: List<Bucket>, sum: F64, count: F64) -> Histogram fails Flaw {
  proved require bounds_rise(buckets)

  claim succeeds
    == (counts_never_fall(old buckets)
      and ends_at(old buckets, count)
      and counts_are_valid(old buckets))
  claim if succeeds {
    identical(result.buckets, old buckets)
      and identical(result.sum, sum)
      and identical(result.count, count)
  }

  for i in 1..buckets.size {
    // This is written with `not` so that a NaN is refused too.
    if not (buckets[i - 1].count <= buckets[i].count) { fail :falls_at(i) }
  }

  last = buckets.last() else fail :no_infinite_bucket
  if last.bound != F64.infinity() { fail :no_infinite_bucket }
  if last.count != count { fail :wrong_total }
  if not buckets.all(bucket => 0.0 <= bucket.count < F64.infinity()) { fail :bad_count }
  Histogram { buckets, sum, count }
}

internal fn Histogram.has_bounds_of(self, other: Histogram) -> Bool {
  @buckets.size == other.buckets.size
    and every i, bucket in @buckets { bucket.bound == other.buckets[i].bound }
}

// Applies the operation to each pair of buckets, to the sums and to the counts. Returns none if the
// counts that come out aren't a histogram's.
internal fn Histogram.combine(
  self,
  other: Histogram,
  operation: fn(F64, F64) -> F64,
) -> Histogram? {
  proved require @has_bounds_of(other)

  buckets = List.filled_by(@buckets.size, i => Bucket {
    bound: @buckets[i].bound,
    count: operation(@buckets[i].count, other.buckets[i].count),
  })

  Histogram.of(buckets, operation(@sum, other.sum), operation(@count, other.count)) catch _ { none }
}

spec fn bounds_rise(buckets: [Bucket]) -> Bool {
  every i in 1..buckets.size { buckets[i - 1].bound < buckets[i].bound }
}

spec fn counts_never_fall(buckets: [Bucket]) -> Bool {
  every i in 1..buckets.size { buckets[i - 1].count <= buckets[i].count }
}

spec fn counts_are_valid(buckets: [Bucket]) -> Bool {
  every bucket in buckets { bucket.count.is_finite() and bucket.count >= 0.0 }
}

spec fn ends_at(buckets: [Bucket], total: F64) -> Bool {
  buckets.last() is some(last) and last.bound == F64.infinity() and last.count == total
}

// Whichever two buckets a caller subtracts, no range of values holds fewer than no observations.
// And no bucket holds more than all of them.
pub proof fn no_range_is_negative(histogram: Histogram) {
  claim every low in histogram.buckets {
    every high in histogram.buckets {
      if low.bound < high.bound { low.count <= high.count }
    }
  }

  claim every bucket in histogram.buckets { bucket.count <= histogram.count }
}
