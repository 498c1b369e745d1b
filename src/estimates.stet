// Estimates a quantile from a histogram's buckets.

import ./histograms { Bucket, Histogram }

// If the rank falls in the +Inf bucket, all that's known is that the quantile is above the value.
pub data Estimate { value: F64, is_lower_limit: Bool }

pub data BadRank { rank: F64 }

BadRank is Shown {
  fn text(self) -> Text { "a rank has to be from 0 to 1, and not {@rank}" }
}

pub fn estimate(histogram: Histogram, rank: F64) -> Estimate? fails BadRank {
  // This is written with `not` so that a NaN is refused too.
  if not (0.0 <= rank <= 1.0) { fail BadRank { rank } }

  buckets = histogram.buckets
  target = rank * histogram.count

  // The last bucket holds the total, so one is found unless that's zero.
  at = try buckets.find_where(bucket => bucket.count > 0.0 and bucket.count >= target)
  highest = try buckets.last_where(bucket => bucket.bound.is_finite())
  if buckets[at].bound == F64.infinity() {
    return Estimate { value: highest.bound, is_lower_limit: true }
  }

  below = if at > 0 { buckets[at - 1] } else { Bucket { bound: -F64.infinity(), count: 0.0 } }
  Estimate { value: value_at(target, below, buckets[at]), is_lower_limit: false }
}

// Where the cumulative count reaches the target, if the bucket's own observations are evenly
// spread.
fn value_at(target: F64, below: Bucket, bucket: Bucket) -> F64 {
  if not below.bound.is_finite() and bucket.bound <= 0.0 { return bucket.bound }
  start = if below.bound.is_finite() { below.bound } else { 0.0 }
  interpolate(start, bucket.bound, (target - below.count) / (bucket.count - below.count))
}

// Neither formula would do alone. The first can fall by a rounding as the share rises, unless the
// ends have opposite signs, and it's just then that the second's width can overflow.
fn interpolate(low: F64, high: F64, share: F64) -> F64 {
  if low < 0.0 < high { return (1.0 - share) * low + share * high }

  // The width is rounded, so adding all of it could miss high, on either side.
  if share == 1.0 { high } else { min(low + share * (high - low), high) }
}
