// Puts the readings of one series together, and checks them against each other.

part proofs/series

import ./histograms { Bucket, Histogram, no_range_is_negative }
import ./kinds { Kind, Role }
import ./problems { Reason }
import ./readings { Reading, suits }

pub data Quantile { rank: F64, value: F64 }

// The quantiles are in order of rank. Their values aren't compared, since they're only estimates.
pub data Summary { quantiles: List<Quantile>, sum: F64, count: F64 }

// A problem whose family the caller knows.
pub data Fault { line: Int, reason: Reason }

pub data Inconsistent { faults: List<Fault> } where not faults.is_empty()

// The readings of one series, with no duplicates. Its line is the first that mentions it.
pub type Parts { pub readonly line: Int, pub readonly timestamp_ms: Int?, readings: List<Reading> }
  claim any reading in @readings { reading.line == @line }
  claim every i, later in @readings {
    every j in 0..i { precedes(@readings[j], later) }
  }

// Takes the readings in the order of their lines.
pub fn Parts.of(take readings: List<Reading>) -> Parts fails Inconsistent {
  require not readings.is_empty()

  claim succeeds == (not has_duplicates(old readings) and have_one_timestamp(old readings))
  claim if succeeds { is_permutation(result.readings, old readings) }
  claim if succeeds { make_the_same_series(result.readings, old readings) }
  claim if succeeds {
    result.line == (old readings)[0].line and result.timestamp_ms == (old readings)[0].timestamp_ms
  }

  claim if fails error { explains(error.faults, old readings) }

  Reading { line, timestamp_ms, .. } = readings[0]

  // Lines from different times don't describe one distribution.
  stray = readings.first_where(reading => reading.timestamp_ms != timestamp_ms)
  readings.sort_with(precedes)
  faults = duplicates(readings)
  proof repeats_are_found(faults, readings, old readings)
  proof duplicates_are_adjacent(readings, old readings)
  proof order_of_readings_is_ignored(readings, old readings)
  if not faults.is_empty() { fail Inconsistent { faults } }
  if stray is some(reading) { fail fault_at(reading.line, :mixed_timestamps(line)) }
  Parts { line, timestamp_ms, readings }
}

// Reports each reading that repeats an earlier one. The sort has put those next to each other.
fn duplicates(sorted: [Reading]) -> List<Fault> {
  claim result.is_empty() == every i in 1..sorted.size { precedes(sorted[i - 1], sorted[i]) }
  claim are_located(result, sorted)
  claim every i in 1..sorted.size {
    precedes(sorted[i - 1], sorted[i]) or has_duplicate_at(result, sorted[i].line)
  }

  var faults = List<Fault>(), first = 0
  for i in 1..sorted.size {
    if precedes(sorted[i - 1], sorted[i]) {
      first = i
    } else {
      faults.push(Fault { line: sorted[i].line, reason: :duplicate(sorted[first].line) })
    }
  }

  faults
}

fn precedes(a: Reading, b: Reading) -> Bool {
  if a.role == b.role { a.level < b.level } else { Int(a.role) < Int(b.role) }
}

pub fn Parts.value(self) -> F64 fails Inconsistent {
  claim every kind: Kind {
    kind is :histogram | :summary or succeeds == is_complete(@readings, kind)
  }

  claim if succeeds and all_suit(@readings, :untyped) { is_value_of(result, @readings) }
  claim if fails error { are_located(error.faults, @readings) }

  @only(:value).value
}

pub fn Parts.histogram(self) -> Histogram fails Inconsistent {
  claim if all_suit(@readings, :histogram) { succeeds == is_complete(@readings, :histogram) }
  claim if succeeds and all_suit(@readings, :histogram) { is_histogram_of(result, @readings) }
  claim if fails error { are_located(error.faults, @readings) }

  sum = @only(:sum)
  count = @only(:count)
  readings = @readings.filter(reading => reading.role == :bucket)
  buckets = readings.map(reading => Bucket { bound: reading.level, count: reading.value })
  histogram = Histogram.of(buckets, sum.value, count.value) catch flaw {
    fail match flaw {
      :falls_at(i) => fault_at(readings[i].line, :falling_count(readings[i - 1].line))
      :no_infinite_bucket => fault_at(@line, :missing(:bucket))
      :wrong_total => fault_at(count.line, :wrong_total(readings[readings.size - 1].line))
      :bad_count => fault_at(@line, :bad_count)  // interpret has already refused such a line.
    }
  }

  // The proof needs the counts of any two buckets to be in order, and not just of neighbors.
  proof no_range_is_negative(histogram)
  histogram
}

pub fn Parts.summary(self) -> Summary fails Inconsistent {
  claim succeeds == is_complete(@readings, :summary)
  claim if succeeds {
    every i in 1..result.quantiles.size { result.quantiles[i - 1].rank < result.quantiles[i].rank }
  }

  claim if succeeds and all_suit(@readings, :summary) { is_summary_of(result, @readings) }
  claim if fails error { are_located(error.faults, @readings) }

  readings = @readings.filter(reading => reading.role == :quantile)
  quantiles = readings.map(reading => Quantile { rank: reading.level, value: reading.value })
  Summary { quantiles, sum: @only(:sum).value, count: @only(:count).value }
}

fn Parts.only(self, role: Role) -> Reading fails Inconsistent {
  @readings.first_where(reading => reading.role == role) else fail fault_at(@line, :missing(role))
}

fn fault_at(line: Int, take reason: Reason) -> Inconsistent {
  Inconsistent { faults: [Fault { line, reason }] }
}

pub spec fn all_suit(readings: [Reading], kind: Kind) -> Bool {
  every reading in readings { suits(reading, kind) }
}

// The readings of one series make a whole that doesn't contradict itself.
pub spec fn is_consistent(readings: [Reading], kind: Kind) -> Bool {
  not has_duplicates(readings) and have_one_timestamp(readings) and is_complete(readings, kind)
}

spec fn is_complete(readings: [Reading], kind: Kind) -> Bool {
  opaque

  match kind {
    :counter | :gauge | :untyped => has_role(readings, :value)
    :histogram => has_sum_and_count(readings) and is_cumulative(readings)
    :summary => has_sum_and_count(readings)
  }
}

// These three say that a series has the number of each of its readings, and no others.
pub spec fn is_value_of(value: F64, readings: [Reading]) -> Bool {
  readings is [only] and identical(value, only.value)
}

pub spec fn is_histogram_of(histogram: Histogram, readings: [Reading]) -> Bool {
  opaque

  has_sum_and_count(readings)
    and every reading in readings {
      match reading.role {
        :bucket => any bucket in histogram.buckets { is_at(reading, bucket.bound, bucket.count) }
        :sum => identical(histogram.sum, reading.value)
        :count => identical(histogram.count, reading.value)
        :value | :quantile => false
      }
    }
    and every bucket in histogram.buckets {
      any reading in readings {
        reading.role == :bucket and is_at(reading, bucket.bound, bucket.count)
      }
    }
}

pub spec fn is_summary_of(summary: Summary, readings: [Reading]) -> Bool {
  opaque

  has_sum_and_count(readings)
    and every reading in readings {
      match reading.role {
        :quantile => any one in summary.quantiles { is_at(reading, one.rank, one.value) }
        :sum => identical(summary.sum, reading.value)
        :count => identical(summary.count, reading.value)
        :value | :bucket => false
      }
    }
    and every one in summary.quantiles {
      any reading in readings {
        reading.role == :quantile and is_at(reading, one.rank, one.value)
      }
    }
}

spec fn is_at(reading: Reading, level: F64, value: F64) -> Bool {
  identical<F64>(reading.level, level) and identical(reading.value, value)
}

spec fn has_role(readings: [Reading], role: Role) -> Bool {
  any reading in readings { reading.role == role }
}

spec fn has_sum_and_count(readings: [Reading]) -> Bool {
  has_role(readings, :sum) and has_role(readings, :count)
}

spec fn is_cumulative(readings: [Reading]) -> Bool {
  every low in readings {
    every high in readings {
      if low.role == :bucket and high.role == :bucket and low.level < high.level {
        low.value <= high.value
      }
    }
  }
    and any last in readings {
      last.role == :bucket
        and last.level == F64.infinity()
        and any total in readings { total.role == :count and total.value == last.value }
    }
}

spec fn have_one_timestamp(readings: [Reading]) -> Bool {
  every reading in readings { reading.timestamp_ms == readings[0].timestamp_ms }
}

spec fn has_duplicates(readings: [Reading]) -> Bool {
  any i, a in readings {
    any j in 0..i { readings[j].role == a.role and readings[j].level == a.level }
  }
}

// What's reported for a series that's refused.
pub spec fn explains(faults: [Fault], readings: [Reading]) -> Bool {
  are_located(faults, readings) and reports_duplicates(faults, readings)
}

pub spec fn are_located(faults: [Fault], readings: [Reading]) -> Bool {
  every fault in faults {
    any reading in readings { reading.line == fault.line }
  }
}

// Each reading that repeats an earlier one is reported on its own line.
pub spec fn reports_duplicates(faults: [Fault], readings: [Reading]) -> Bool {
  opaque

  if are_in_line_order(readings) {
    every later in readings {
      every earlier in readings {
        if repeats(later, earlier) { has_duplicate_at(faults, later.line) }
      }
    }
  }
}

pub spec fn are_in_line_order(readings: [Reading]) -> Bool {
  every i, later in readings {
    every j in 0..i { readings[j].line < later.line }
  }
}

pub spec fn repeats(later: Reading, earlier: Reading) -> Bool {
  earlier.line < later.line and earlier.role == later.role and earlier.level == later.level
}

pub spec fn has_duplicate_at(faults: [Fault], line: Int) -> Bool {
  any fault in faults { fault.line == line and fault.reason is :duplicate(_) }
}

spec fn make_the_same_series(a: [Reading], b: [Reading]) -> Bool {
  every kind: Kind {
    all_suit(a, kind) == all_suit(b, kind) and is_complete(a, kind) == is_complete(b, kind)
  }
    and every value: F64 { is_value_of(value, a) == is_value_of(value, b) }
    and every histogram: Histogram {
      is_histogram_of(histogram, a) == is_histogram_of(histogram, b)
    }
    and every summary: Summary { is_summary_of(summary, a) == is_summary_of(summary, b) }
}
