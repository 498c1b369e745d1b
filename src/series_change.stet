// What happened to one series between two reports.

import ./families { Series }
import ./histograms { Histogram }
import ./series { Summary }

// Why something is left out of a change. The first two are for a whole family, and the rest for a
// series. If several apply, the first is given.
pub table Cause     | message: Str {
  rejected          | "one of the reports rejected this family"
  other_type        | "this family's type differs between the reports"
  gone              | "the later report doesn't have this series"
  ambiguous         | "ignoring labels leaves more than one way to match this series"
  earlier_timestamp | "this series' timestamp went back"
  other_bounds      | "this histogram's bounds differ between the reports"
  not_finite        | "this counter is NaN or infinite in one of the reports"
  in_doubt          | "the earlier report may have lost this series, so its change isn't known"
}

Cause is Shown {
  fn text(self) -> Text { @message }
}

// A series that's new or has restarted gives its later numbers.
pub type Outcome<T: Owned> = continued(T) | new | restarted | left_out(Cause)

// The rule for the series' type is one of the functions below.
pub fn outcome_of<T: Owned>(
  earlier: read Series<T>?,
  later: Series<T>,
  rule: fn(read T?, T) -> Outcome<T>,
) -> Outcome<T> {
  before = earlier else return rule(none, later.value)
  if before.timestamp_ms is some(was) and later.timestamp_ms is some(now) and now < was {
    return :left_out(:earlier_timestamp)
  }

  rule(before.value, later.value)
}

pub fn of_counter(earlier: read F64?, later: F64) -> Outcome<F64> {
  claim if result is :continued(gain) { gain >= 0.0 }

  if not later.is_finite() { return :left_out(:not_finite) }
  before = earlier else return :new
  if not before.is_finite() { return :left_out(:not_finite) }
  if later < before { :restarted } else { :continued(later - before) }
}

// This is for untyped series too.
pub fn of_gauge(earlier: read F64?, later: F64) -> Outcome<F64> {
  if earlier is none { :new } else { :continued(later) }
}

pub fn of_histogram(earlier: read Histogram?, later: Histogram) -> Outcome<Histogram> {
  before = earlier else return :new
  if not later.has_bounds_of(before) { return :left_out(:other_bounds) }
  :continued(later.combine(before, (now, was) => now - was) else return :restarted)
}

pub fn of_summary(earlier: read Summary?, later: Summary) -> Outcome<Summary> {
  before = earlier else return :new
  if later.count < before.count { return :restarted }
  :continued(Summary { ..later, sum: later.sum - before.sum, count: later.count - before.count })
}
