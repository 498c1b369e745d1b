// Estimates from a histogram's buckets.

import metriclines { BadRank, Estimate, Histogram, estimate }
import random
import ./helpers/reports { histogram_of }

fn about(value: F64) -> Estimate { Estimate { value, is_lower_limit: false } }

fn above(value: F64) -> Estimate { Estimate { value, is_lower_limit: true } }

fn estimated(buckets: Str, rank: F64) -> Estimate? { estimate(histogram_of(buckets), rank) }

test estimated {
  "1: 4, 2: 12, 4: 15, +Inf: 16", 0.0    => about(0.0)
  "1: 4, 2: 12, 4: 15, +Inf: 16", 0.125  => about(0.5)
  "1: 4, 2: 12, 4: 15, +Inf: 16", 0.5    => about(1.5)
  "1: 4, 2: 12, 4: 15, +Inf: 16", 0.75   => about(2.0)
  "1: 4, 2: 12, 4: 15, +Inf: 16", 0.9375 => about(4.0)
  "1: 4, 2: 12, 4: 15, +Inf: 16", 0.99   => above(4.0)
  "1: 0, 2: 0, 4: 8, +Inf: 8", 0.0       => about(2.0)
  "1: 0, 2: 0, 4: 8, +Inf: 8", 0.25      => about(2.5)
  "1: 0, 2: 0, 4: 8, +Inf: 8", 1.0       => about(4.0)
  "-2: 4, 2: 8, +Inf: 8", 0.25           => about(-2.0)
  "-2: 4, 2: 8, +Inf: 8", 0.75           => about(0.0)
  "-1e308: 0, 1e308: 2, +Inf: 2", 0.5    => about(0.0)
  "0: 4, +Inf: 4", 0.5                   => about(0.0)
  "-1: 0, +Inf: 4", 0.0                  => above(-1.0)
  "1: 0, +Inf: 0", 0.5                   => none
  "+Inf: 5", 0.5                         => none
}

test "a bucket holds the rank at its edge, whichever way rank times the total rounds" {
  expect estimated("1: 55, 100: 55, 200: 100, +Inf: 100", 0.55) == about(1.0)
  expect estimated("1: 55, 100: 55, 200: 100, +Inf: 100", 0.775) is some(found)
    and (found.value - 150.0).abs() < 1e-12

  expect estimated("1: 7, 10: 7, +Inf: 100", 0.07) == about(1.0)
  expect estimated("1: 7, 10: 7, +Inf: 100", 0.0701) == above(10.0)
  expect estimated("1: 29, 2: 100, +Inf: 100", 0.29) == about(1.0)
}

test "a bound of -Inf isn't finite" {
  expect estimated("-Inf: 2, 4: 4, +Inf: 4", 0.75) == about(2.0)
  expect estimated("-Inf: 2, -4: 4, +Inf: 4", 0.75) == about(-4.0)
  expect estimated("-Inf: 2, 4: 4, +Inf: 4", 0.5) == about(-F64.infinity())
  expect estimated("-Inf: 2, +Inf: 4", each(0.0, 1.0)) == none
}

test "a rank that's out of range fails, even where there'd be no estimate" {
  buckets = each("1: 4, +Inf: 8", "1: 0, +Inf: 0", "+Inf: 5")
  expect estimated(buckets, each(1.5, -0.1, F64.nan(), F64.infinity())) fails BadRank { .. }
  expect "{BadRank { rank: 1.5 }}" == "a rank has to be from 0 to 1, and not 1.5"
}

const odd_bounds: List<F64> = [
  -F64.infinity(),
  F64.min_value(),
  -1e308,
  -1e16,
  -0.7,
  -0.1,
  -5e-324,
  0.0,
  5e-324,
  1e-323,
  0.1,
  0.3,
  0.30000000000000004,
  0.9,
  1e16,
  1e308,
  F64.max_value(),
]

const odd_steps: List<F64> = [0.0, 0.0, 5e-324, 0.1, 1.0, 3.0, 7.0, 1e16, 1e307]

fn draw_histogram(edit rng: random.Rng) -> Histogram {
  var buckets = "", count = 0.0
  for bound in odd_bounds {
    if rng.below(4) > 0 { continue }
    count += odd_steps[rng.below(odd_steps.size)]
    buckets += "{bound}: {count}, "
  }

  histogram_of("{buckets}+Inf: {count + F64(rng.below(2))}")
}

// Runs of neighboring floats, around each bucket's edge and at random, are where rounding shows.
fn draw_ranks(histogram: Histogram, edit rng: random.Rng) -> List<F64> {
  var ranks = List<F64>()
  edges = histogram.buckets.map(bucket => bucket.count / histogram.count)
  for middle in edges + [0.0, rng.float(), rng.float()] {
    var down = middle, up = middle
    for _ in 0..4 {
      ranks.extend([down, up])
      down = down.nextafter(0.0)
      up = up.nextafter(1.0)
    }
  }

  ranks.filter(rank => not rank.is_nan()).sorted_by(rank => rank)
}

test "an estimate stays within its bucket, and never falls as the rank rises" (seed: u64) {
  var rng = random.new(seed)
  for _ in 0..20 {
    histogram = draw_histogram(edit rng)
    buckets = histogram.buckets
    var previous = -F64.infinity()
    for rank in draw_ranks(histogram, edit rng) {
      found = estimate(histogram, rank) else {
        expect histogram.count == 0.0 or not buckets.any(bucket => bucket.bound.is_finite())
        continue
      }

      at = buckets.count(bucket => bucket.count == 0.0 or bucket.count / histogram.count < rank)
      expect previous <= found.value <= buckets[at].bound
      expect at == 0 or buckets[at - 1].bound <= found.value
      expect found.is_lower_limit == (at == buckets.size - 1)
      if buckets[at].count / histogram.count == rank and buckets[at].bound.is_finite() {
        expect found == about(buckets[at].bound)
      }

      previous = found.value
    }
  }
}

test "a rank at a bucket's edge gives exactly its bound" {
  low = each(odd_bounds)
  high = each(odd_bounds)
  if low.is_finite() and low < high {
    expect estimated("{low}: 0, {high}: 3, +Inf: 3", 0.0) == about(low)
    expect estimated("{low}: 0, {high}: 3, +Inf: 3", 1.0) == about(high)
  }
}

// The expected values come from whole numbers, so they share no rounding with the code.
test "the rank of each observation gives its place, if they're evenly spread" {
  for total in 2..=100 {
    for fast in 1..total {
      histogram = histogram_of("1: {fast}, 100: {fast}, 200: {total}, +Inf: {total}")
      expect estimate(histogram, F64(fast) / F64(total)) == about(1.0)
      for nth in 1..=total {
        found = try estimate(histogram, F64(nth) / F64(total))
        place = if nth <= fast {
          F64(nth) / F64(fast)
        } else {
          100.0 + F64(100 * (nth - fast)) / F64(total - fast)
        }

        expect (found.value - place).abs() <= 1e-13 * place
      }
    }
  }
}
