const infinity = F64.infinity()

// Each row is a role, a level and a value, and the first is on line 1.
fn readings_of(rows: [(Role, F64, F64)]) -> List<Reading> {
  List.filled_by(rows.size, i => {
    (role, level, value) = rows[i]
    Reading { line: i + 1, role, level, value, timestamp_ms: none }
  })
}

fn parts_of(rows: [(Role, F64, F64)]) -> Parts { Parts.of(readings_of(rows)) }

fn faults_in(rows: [(Role, F64, F64)]) -> List<(Int, Reason)> {
  _ = parts_of(rows).histogram() catch e {
    return e.faults.map(fault => (fault.line, fault.reason))
  }

  []
}

test "buckets are put in order of their bounds" {
  histogram = parts_of([
    (:count, 0.0, 5.0),
    (:bucket, infinity, 5.0),
    (:bucket, 10.0, 4.0),
    (:sum, 0.0, 7.5),
    (:bucket, -2.0, 1.0),
  ]).histogram()
  expect histogram.buckets.map(b => (b.bound, b.count))
    == [(-2.0, 1.0), (10.0, 4.0), (infinity, 5.0)]
  expect histogram.sum == 7.5 and histogram.count == 5.0
}

test "quantiles are put in order of rank, and a summary may have none" {
  summary = parts_of([
    (:quantile, 0.9, 3.0),
    (:sum, 0.0, 8.0),
    (:quantile, 0.5, 4.0),
    (:count, 0.0, 2.0),
  ]).summary()
  expect summary.quantiles.map(q => (q.rank, q.value)) == [(0.5, 4.0), (0.9, 3.0)]
  expect summary.sum == 8.0 and summary.count == 2.0
  expect parts_of([(:sum, 0.0, 0.0), (:count, 0.0, 0.0)]).summary().quantiles.is_empty()
}

test "every duplicate is reported against the first, even if their values agree" {
  faults = faults_in([
    (:sum, 0.0, 1.0),
    (:bucket, 0.0, 1.0),
    (:sum, 0.0, 1.0),
    (:bucket, -0.0, 2.0),
    (:sum, 0.0, 3.0),
  ])
  expect faults == [(4, :duplicate(2)), (3, :duplicate(1)), (5, :duplicate(1))]
}

test "a missing part is reported on the series' first line" {
  expect faults_in([(:count, 0.0, 1.0), (:bucket, infinity, 1.0)]) == [(1, :missing(:sum))]
  expect faults_in([(:sum, 0.0, 1.0), (:bucket, infinity, 1.0)]) == [(1, :missing(:count))]
  expect faults_in([(:sum, 0.0, 1.0), (:count, 0.0, 1.0), (:bucket, 9.0, 1.0)])
    == [(1, :missing(:bucket))]
  expect parts_of([(each(Role.sum, Role.count), 0.0, 1.0)]).summary() fails Inconsistent { .. }
}

test "counts that disagree are reported with both lines" {
  totals: List<(Role, F64, F64)> = [(:sum, 0.0, 1.0), (:count, 0.0, 2.0)]
  expect faults_in(totals + [(:bucket, infinity, 2.0), (:bucket, 1.0, 3.0)])
    == [(3, :falling_count(4))]
  expect faults_in(totals + [(:bucket, infinity, 3.0), (:bucket, 1.0, 2.0)])
    == [(2, :wrong_total(3))]
}

test "the lines of a series have one timestamp, or none" {
  var readings = readings_of([(:count, 0.0, 1.0), (:sum, 0.0, 1.0)])
  readings[0].timestamp_ms = 5
  readings[1].timestamp_ms = each(none, some(6))
  expect Parts.of(readings) fails Inconsistent {
    faults: [Fault { line: 2, reason: :mixed_timestamps(1) }],
  }

  readings[1].timestamp_ms = 5
  expect Parts.of(readings).timestamp_ms == 5
}
