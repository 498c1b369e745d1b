// Rounding never reverses an order, for the claims in estimates.stet. The prover sees that of one
// operation at a time.

part of estimates

spec fn below_of(buckets: [Bucket], at: Int) -> Bucket { buckets.get(at - 1) else floor }

spec fn is_between(target: F64, below: Bucket, bucket: Bucket) -> Bool {
  0.0 <= below.count <= target <= bucket.count < F64.infinity()
    and below.count < bucket.count
    and bucket.bound < F64.infinity()
    and (below.bound < bucket.bound or below.bound == -F64.infinity())
}

spec fn is_interpolated(found: Estimate, histogram: Histogram, at: Int, rank: F64) -> Bool {
  bucket = histogram.buckets.get(at) else return false
  below = below_of(histogram.buckets, at)
  target = rank * histogram.count
  found.is_lower_limit
    or (is_between(target, below, bucket) and found.value == value_at(target, below, bucket))
}

spec fn is_found_at(found: Estimate, histogram: Histogram, at: Int, rank: F64) -> Bool {
  holds_rank(histogram, at, rank)
    and is_within(found, histogram.buckets, at)
    and is_interpolated(found, histogram, at, rank)
}

proof fn product_is_at_most(share: F64, whole: F64) {
  require 0.0 <= share <= 1.0, 0.0 <= whole < F64.infinity()

  claim 0.0 <= share * whole <= whole
}

proof fn product_never_falls(a: F64, b: F64, whole: F64) {
  require 0.0 <= a <= b <= 1.0, 0.0 <= whole < F64.infinity()

  claim a * whole <= b * whole
}

proof fn share_is_a_fraction(target: F64, below: F64, count: F64) {
  require 0.0 <= below <= target <= count < F64.infinity(), below < count

  claim 0.0 <= (target - below) / (count - below) <= 1.0

  prove 0.0 <= target - below <= count - below
  prove 0.0 < count - below < F64.infinity()
}

proof fn interpolation_never_falls(low: F64, high: F64, a: F64, b: F64) {
  require low.is_finite(), high.is_finite(), low < high, 0.0 <= a <= b <= 1.0

  claim interpolate(low, high, a) <= interpolate(low, high, b)

  if low < 0.0 < high {
    prove 0.0 <= 1.0 - b <= 1.0 - a <= 1.0
    prove low <= (1.0 - a) * low <= (1.0 - b) * low <= 0.0
    prove 0.0 <= a * high <= b * high <= high
    prove (1.0 - a) * low + a * high <= (1.0 - b) * low + a * high
    prove (1.0 - b) * low + a * high <= (1.0 - b) * low + b * high
  } else {
    prove 0.0 < high - low < F64.infinity()
    product_is_at_most(a, high - low)
    product_is_at_most(b, high - low)
    product_never_falls(a, b, high - low)
    prove low + a * (high - low) <= low + b * (high - low)
  }
}

proof fn value_never_falls(a: F64, b: F64, below: Bucket, bucket: Bucket) {
  claim if a <= b and is_between(a, below, bucket) and is_between(b, below, bucket) {
    value_at(a, below, bucket) <= value_at(b, below, bucket)
  }

  if a <= b and is_between(a, below, bucket) and is_between(b, below, bucket) {
    share_is_a_fraction(a, below.count, bucket.count)
    share_is_a_fraction(b, below.count, bucket.count)
    if below.bound.is_finite() or bucket.bound > 0.0 {
      interpolation_never_falls(
        if below.bound.is_finite() { below.bound } else { 0.0 },
        bucket.bound,
        (a - below.count) / (bucket.count - below.count),
        (b - below.count) / (bucket.count - below.count),
      )
    }
  }
}

proof fn found_in_order(
  histogram: Histogram,
  a: Estimate,
  b: Estimate,
  i: Int,
  j: Int,
  lower: F64,
  higher: F64,
) {
  require 0.0 <= lower <= higher <= 1.0

  claim if is_found_at(a, histogram, i, lower) and is_found_at(b, histogram, j, higher) {
    a.value <= b.value
  }

  buckets = histogram.buckets
  if is_found_at(a, histogram, i, lower) and is_found_at(b, histogram, j, higher) {
    product_never_falls(lower, higher, histogram.count)
    if i == j {
      value_never_falls(
        lower * histogram.count,
        higher * histogram.count,
        below_of(buckets, i),
        buckets[i],
      )
    } else {
      prove buckets[i].bound <= buckets[j - 1].bound
    }
  }
}
