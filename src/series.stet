// Puts the readings of one series together, and checks them against each other.

import ./histograms { Bucket, Histogram }
import ./kinds { Role }
import ./problems { Reason }
import ./readings { Reading }

pub data Quantile { rank: F64, value: F64 }

// The quantiles are in order of rank. Their values aren't compared, since they're only estimates.
pub data Summary { quantiles: List<Quantile>, sum: F64, count: F64 }

// A problem whose family the caller knows.
pub data Fault { line: Int, reason: Reason }

pub data Inconsistent { faults: List<Fault> } where not faults.is_empty()

// The readings of one series, with no duplicates. Its line is the first that mentions it.
pub type Parts { pub readonly line: Int, pub readonly timestamp_ms: Int?, readings: List<Reading> }
  claim every i, later in @readings {
    every j in 0..i { precedes(@readings[j], later) }
  }

// Takes the readings in the order of their lines.
pub fn Parts.of(take readings: List<Reading>) -> Parts fails Inconsistent {
  require not readings.is_empty()

  claim succeeds == (not has_duplicates(old readings) and have_one_timestamp(old readings))
  claim if succeeds { is_permutation(result.readings, old readings) }

  Reading { line, timestamp_ms, .. } = readings[0]

  // Lines from different times don't describe one distribution.
  stray = readings.first_where(reading => reading.timestamp_ms != timestamp_ms)
  readings.sort_with(precedes)
  faults = duplicates(readings)
  if not faults.is_empty() { fail Inconsistent { faults } }
  if stray is some(reading) { fail fault_at(reading.line, :mixed_timestamps(line)) }
  Parts { line, timestamp_ms, readings }
}

// Reports each reading that repeats an earlier one. The sort has put those next to each other.
fn duplicates(sorted: [Reading]) -> List<Fault> {
  claim result.is_empty() == every i in 1..sorted.size { precedes(sorted[i - 1], sorted[i]) }

  var faults = List<Fault>(), first = 0
  for i in 1..sorted.size {
    if precedes(sorted[i - 1], sorted[i]) {
      first = i
    } else {
      faults.push(Fault { line: sorted[i].line, reason: :duplicate(sorted[first].line) })
    }
  }

  faults
}

fn precedes(a: Reading, b: Reading) -> Bool {
  if a.role == b.role { a.level < b.level } else { Int(a.role) < Int(b.role) }
}

pub fn Parts.value(self) -> F64 fails Inconsistent { @only(:value).value }

pub fn Parts.histogram(self) -> Histogram fails Inconsistent {
  sum = @only(:sum)
  count = @only(:count)
  readings = @readings.filter(reading => reading.role == :bucket)
  buckets = readings.map(reading => Bucket { bound: reading.level, count: reading.value })
  Histogram.of(buckets, sum.value, count.value) catch flaw {
    fail match flaw {
      :falls_at(i) => fault_at(readings[i].line, :falling_count(readings[i - 1].line))
      :no_infinite_bucket => fault_at(@line, :missing(:bucket))
      :wrong_total => fault_at(count.line, :wrong_total(readings[readings.size - 1].line))
    }
  }
}

pub fn Parts.summary(self) -> Summary fails Inconsistent {
  readings = @readings.filter(reading => reading.role == :quantile)
  quantiles = readings.map(reading => Quantile { rank: reading.level, value: reading.value })
  Summary { quantiles, sum: @only(:sum).value, count: @only(:count).value }
}

fn Parts.only(self, role: Role) -> Reading fails Inconsistent {
  @readings.first_where(reading => reading.role == role) else fail fault_at(@line, :missing(role))
}

fn fault_at(line: Int, take reason: Reason) -> Inconsistent {
  Inconsistent { faults: [Fault { line, reason }] }
}

spec fn have_one_timestamp(readings: [Reading]) -> Bool {
  every reading in readings { reading.timestamp_ms == readings[0].timestamp_ms }
}

spec fn has_duplicates(readings: [Reading]) -> Bool {
  any i, a in readings {
    any j in 0..i { readings[j].role == a.role and readings[j].level == a.level }
  }
}
