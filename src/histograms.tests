// The bounds are 0, 1, 2 and so on, and the last is infinite.
fn buckets_of(counts: [F64]) -> List<Bucket> {
  List.filled_by(counts.size, i => Bucket {
    bound: if i == counts.size - 1 { F64.infinity() } else { F64(i) },
    count: counts[i],
  })
}

test "counts may stay level or rise" {
  buckets = buckets_of([0.0, 2.0, 2.0, 5.0])
  histogram = Histogram.of(buckets, -1.5, 5.0)
  expect histogram.buckets == buckets and histogram.sum == -1.5 and histogram.count == 5.0
  expect Histogram.of(buckets_of([0.0]), 0.0, 0.0).count == 0.0
}

test "the first count that falls is refused" {
  expect Histogram.of(buckets_of([1.0, 3.0, 2.0, 1.0]), 0.0, 1.0) fails :falls_at(2)
  expect Histogram.of(buckets_of([1.0, F64.nan(), 2.0]), 0.0, 2.0) fails :falls_at(1)
}

test "the last bucket is infinite, and holds the total" {
  expect Histogram.of([], 0.0, 0.0) fails :no_infinite_bucket
  expect Histogram.of([Bucket { bound: 1.0, count: 2.0 }], 0.0, 2.0) fails :no_infinite_bucket
  expect Histogram.of(buckets_of([1.0, 2.0]), 0.0, each(1.0, 3.0, F64.nan())) fails :wrong_total
}

test "a count can't be negative or infinite" {
  expect Histogram.of(buckets_of([-1.0, 2.0]), 0.0, 2.0) fails :bad_count
  expect Histogram.of(buckets_of([1.0, F64.infinity()]), 0.0, F64.infinity()) fails :bad_count
}
