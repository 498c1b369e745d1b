// Rounding never reverses an order, for the claims in estimates.stet. The prover sees that of one
// operation at a time.

part of estimates

spec fn is_between(rank: F64, below: Edge, top: Edge) -> Bool {
  0.0 <= below.rank <= rank <= top.rank <= 1.0
    and top.bound < F64.infinity()
    and (below.bound < top.bound or below.bound == -F64.infinity())
}

spec fn is_interpolated(found: Estimate, histogram: Histogram, at: Int, rank: F64) -> Bool {
  if not (0 <= at < histogram.buckets.size) { return false }
  below = edge_of(histogram, at - 1)
  top = edge_of(histogram, at)
  found.is_lower_limit
    or (is_between(rank, below, top) and found.value == value_at(rank, below, top))
}

spec fn is_found_at(found: Estimate, histogram: Histogram, at: Int, rank: F64) -> Bool {
  holds_rank(histogram, at, rank)
    and is_within(found, histogram.buckets, at)
    and is_interpolated(found, histogram, at, rank)
}

proof fn product_is_at_most(position: F64, width: F64) {
  require 0.0 <= position <= 1.0, 0.0 <= width < F64.infinity()

  claim 0.0 <= position * width <= width
}

proof fn product_never_falls(a: F64, b: F64, width: F64) {
  require 0.0 <= a <= b <= 1.0, 0.0 <= width < F64.infinity()

  claim a * width <= b * width
}

proof fn position_is_a_fraction(rank: F64, below: F64, top: F64) {
  require 0.0 <= below <= rank <= top < F64.infinity(), below < top

  claim 0.0 <= (rank - below) / (top - below) <= 1.0

  prove 0.0 <= rank - below <= top - below
  prove 0.0 < top - below < F64.infinity()
}

proof fn position_never_falls(a: F64, b: F64, below: F64, top: F64) {
  require 0.0 <= below <= a <= b < top <= 1.0

  claim (a - below) / (top - below) <= (b - below) / (top - below)

  prove 0.0 <= a - below <= b - below <= 1.0
  prove 0.0 < top - below <= 1.0
}

proof fn rank_of_total_is_one(total: F64) {
  claim if 0.0 < total < F64.infinity() { total / total == 1.0 }
}

proof fn edges_surround_rank(histogram: Histogram, at: Size, rank: F64) {
  require 0.0 <= rank <= 1.0, holds_rank(histogram, at, rank)
  require histogram.buckets[at].bound < F64.infinity()

  claim is_between(rank, edge_of(histogram, at - 1), edge_of(histogram, at))

  rank_is_at_most_one(histogram.buckets[at].count, histogram.count)
  if at > 0 {
    rank_is_at_most_one(histogram.buckets[at - 1].count, histogram.count)
  }
}

proof fn rank_is_at_most_one(count: F64, total: F64) {
  require 0.0 <= count <= total < F64.infinity(), 0.0 < total

  claim 0.0 <= count / total <= 1.0
  claim if count == 0.0 { count / total == 0.0 }
}

proof fn interpolation_never_falls(low: F64, high: F64, a: F64, b: F64) {
  require low.is_finite(), high.is_finite(), low < high, 0.0 <= a <= b <= 1.0

  claim interpolate(low, high, a) <= interpolate(low, high, b)

  if low < 0.0 < high {
    prove 0.0 <= 1.0 - b <= 1.0 - a <= 1.0
    prove low <= (1.0 - a) * low <= (1.0 - b) * low <= 0.0
    prove 0.0 <= a * high <= b * high <= high
    prove (1.0 - a) * low + a * high <= (1.0 - b) * low + a * high
    prove (1.0 - b) * low + a * high <= (1.0 - b) * low + b * high
  } else {
    prove 0.0 < high - low < F64.infinity()
    product_is_at_most(a, high - low)
    product_is_at_most(b, high - low)
    product_never_falls(a, b, high - low)
    prove low + a * (high - low) <= low + b * (high - low)
  }
}

proof fn value_never_falls(a: F64, b: F64, below: Edge, top: Edge) {
  claim if a <= b and is_between(a, below, top) and is_between(b, below, top) {
    value_at(a, below, top) <= value_at(b, below, top)
  }

  if a <= b < top.rank and is_between(a, below, top) and is_between(b, below, top) {
    position_is_a_fraction(b, below.rank, top.rank)
    position_never_falls(a, b, below.rank, top.rank)
    if below.bound.is_finite() or top.bound > 0.0 {
      interpolation_never_falls(
        if below.bound.is_finite() { below.bound } else { 0.0 },
        top.bound,
        (a - below.rank) / (top.rank - below.rank),
        (b - below.rank) / (top.rank - below.rank),
      )
    }
  }
}

proof fn found_in_order(
  histogram: Histogram,
  a: Estimate,
  b: Estimate,
  i: Int,
  j: Int,
  lower: F64,
  higher: F64,
) {
  require 0.0 <= lower <= higher <= 1.0

  claim if is_found_at(a, histogram, i, lower) and is_found_at(b, histogram, j, higher) {
    a.value <= b.value
  }

  buckets = histogram.buckets
  if is_found_at(a, histogram, i, lower) and is_found_at(b, histogram, j, higher) {
    if i == j {
      value_never_falls(lower, higher, edge_of(histogram, i - 1), edge_of(histogram, i))
    } else {
      prove buckets[i].bound <= buckets[j - 1].bound
    }
  }
}
