// Estimates a quantile from a histogram's buckets. Two numbers here run from 0 to 1. A rank is a
// count divided by the total, and a position is how far something lies into one bucket.

part proofs/estimates

import ./histograms { Bucket, Histogram }

// If the rank falls in the +Inf bucket, all that's known is that the quantile is above the value.
pub data Estimate { value: F64, is_lower_limit: Bool }

pub data BadRank { rank: F64 }

BadRank is Shown {
  fn text(self) -> Text { "a rank has to be from 0 to 1, and not {@rank}" }
}

// A bucket's bound, and the rank that its count reaches. Counts are turned into ranks, and never
// the other way, since a rank times the total can round past a bucket: 0.55 * 100 is over 55.
data Edge { bound: F64, rank: F64 }

const below_first_bucket = Edge { bound: -F64.infinity(), rank: 0.0 }

pub fn estimate(histogram: Histogram, rank: F64) -> Estimate? fails BadRank {
  claim fails == (rank < 0.0 or rank > 1.0 or rank.is_nan())
  claim if succeeds {
    (result is none)
      == (histogram.count == 0.0
        or every bucket in histogram.buckets { not bucket.bound.is_finite() })
  }

  claim if succeeds and result is some(found) {
    any at in 0..histogram.buckets.size {
      holds_rank(histogram, at, rank)
        and is_within(found, histogram.buckets, at)
        and is_exact_at_edge(found, histogram, at, rank)
        and is_interpolated(found, histogram, at, rank)
    }
  }

  // This is written with `not` so that a NaN is refused too.
  if not (0.0 <= rank <= 1.0) { fail BadRank { rank } }

  // The last bucket holds the total, so one is found unless that's zero.
  buckets = histogram.buckets
  total = histogram.count
  proof rank_of_total_is_one(total)
  at = try buckets.find_where(bucket => bucket.count > 0.0 and bucket.count / total >= rank)
  highest = try buckets.last_where(bucket => bucket.bound.is_finite())
  if buckets[at].bound == F64.infinity() {
    return Estimate { value: highest.bound, is_lower_limit: true }
  }

  proof edges_surround_rank(histogram, at, rank)
  value = value_at(rank, edge_of(histogram, at - 1), edge_of(histogram, at))
  Estimate { value, is_lower_limit: false }
}

fn edge_of(histogram: Histogram, at: Int) -> Edge {
  bucket = histogram.buckets.get(at) else return below_first_bucket
  Edge { bound: bucket.bound, rank: bucket.count / histogram.count }
}

// Where the rank falls, if the observations between these edges are evenly spread.
fn value_at(rank: F64, below: Edge, top: Edge) -> F64 {
  proved require is_between(rank, below, top)

  claim below.bound <= result <= top.bound
  claim below.bound.is_finite() or result >= min(top.bound, 0.0)
  claim if rank == top.rank { result == top.bound }

  if rank == top.rank or (not below.bound.is_finite() and top.bound <= 0.0) { return top.bound }
  proof position_is_a_fraction(rank, below.rank, top.rank)
  start = if below.bound.is_finite() { below.bound } else { 0.0 }
  interpolate(start, top.bound, (rank - below.rank) / (top.rank - below.rank))
}

// Neither formula would do alone. The first can fall by a rounding as the position rises, unless
// the ends have opposite signs, and it's just then that the second's width can overflow.
fn interpolate(low: F64, high: F64, position: F64) -> F64 {
  proved require low.is_finite() and high.is_finite() and low < high and 0.0 <= position <= 1.0

  claim low <= result <= high

  if low < 0.0 < high { return (1.0 - position) * low + position * high }

  // The width is rounded, so adding all of it could miss high, on either side.
  if position == 1.0 { high } else { min(low + position * (high - low), high) }
}

// This is the lowest bucket that reaches the rank.
pub spec fn holds_rank(histogram: Histogram, at: Int, rank: F64) -> Bool {
  histogram.buckets.get(at) is some(bucket)
    and reaches(bucket, rank, histogram.count)
    and every i in 0..at { not reaches(histogram.buckets[i], rank, histogram.count) }
}

spec fn reaches(bucket: Bucket, rank: F64, total: F64) -> Bool {
  bucket.count > 0.0 and bucket.count / total >= rank
}

// The estimate is between the bucket's bound and the one below, and is marked if there's no top.
pub spec fn is_within(found: Estimate, buckets: [Bucket], at: Int) -> Bool {
  bucket = buckets.get(at) else return false
  low = buckets.get(at - 1)?.bound else -F64.infinity()
  low <= found.value <= bucket.bound
    and found.is_lower_limit == (bucket.bound == F64.infinity())
    and (if found.is_lower_limit { found.value == low })
    and (if not low.is_finite() { found.value >= min(bucket.bound, 0.0) })
}

// If the rank is just the one that the bucket's count reaches, the estimate is its bound.
pub spec fn is_exact_at_edge(found: Estimate, histogram: Histogram, at: Int, rank: F64) -> Bool {
  bucket = histogram.buckets.get(at) else return false
  if bucket.count / histogram.count == rank and bucket.bound.is_finite() {
    found.value == bucket.bound
  }
}

pub proof fn never_falls(histogram: Histogram, lower: F64, higher: F64) {
  require 0.0 <= lower <= higher <= 1.0

  claim if estimate(histogram, lower) is some(a) and estimate(histogram, higher) is some(b) {
    a.value <= b.value
  }

  if estimate(histogram, lower) is some(a) and estimate(histogram, higher) is some(b) {
    prove every i in 0..histogram.buckets.size {
      every j in 0..histogram.buckets.size {
        if is_found_at(a, histogram, i, lower) and is_found_at(b, histogram, j, higher) {
          a.value <= b.value
        }
      }
    } by {
      found_in_order(histogram, a, b, i, j, lower, higher)
    }
  }
}
