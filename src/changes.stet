// Matches the families and series of two reports, and collects what happened to each.

import ./differences { Cause, Outcome, of_counter, of_gauge, of_histogram, of_summary, outcome_of }
import ./families { Family, Metrics, Series }
import ./labels { Label, Labels }

// The families have the later report's order, help, lines and timestamps. The series that are new
// or have restarted are among them, with their later numbers.
pub data Change {
  families: List<Family>,
  new: Set<SeriesId>,
  restarted: Set<SeriesId>,
  left_out: List<Omission>,
}

pub data SeriesId { family: Text, labels: Labels }

// The labels are none if the whole family is left out.
pub data Omission { family: Text, labels: Labels?, cause: Cause }

Omission is Shown {
  fn text(self) -> Text {
    if @labels is some(labels) { "{@family}{labels}: {@cause}" } else { "{@family}: {@cause}" }
  }
}

// Takes the sound families of each report, and the names that either one rejected.
pub fn between(earlier: [Family], later: [Family], rejected: Set<Str>) -> Change {
  var change = Change { families: [], new: Set(), restarted: Set(), left_out: [] }
  for name in rejected { change.leave_out(name, none, :rejected) }

  in_earlier = by_name(earlier)
  for family in later {
    name = family.name
    if rejected.has(name) { continue }
    before = if in_earlier.get(name) is some(found) {
      found.metrics
    } else {
      emptied(family.metrics)
    }

    if change.compare(name, before, family.metrics) is some(metrics) {
      change.families.push(Family { name, help: family.help, metrics })
    }
  }

  in_later = by_name(later)
  for family in earlier {
    if rejected.has(family.name) or in_later.has(family.name) { continue }
    _ = change.compare(family.name, family.metrics, emptied(family.metrics))
  }

  change
}

// Stands in for a family that one of the reports doesn't have.
fn emptied(metrics: Metrics) -> Metrics {
  match metrics {
    :counter(_) => :counter([])
    :gauge(_) => :gauge([])
    :histogram(_) => :histogram([])
    :summary(_) => :summary([])
    :untyped(_) => :untyped([])
  }
}

// Returns none if the whole family is left out.
fn Change.compare(edit self, family: Str, earlier: Metrics, later: Metrics) -> Metrics? {
  match (earlier, later) {
    (:counter(a), :counter(b)) => :counter(@compare_series(family, a, b, of_counter))
    (:gauge(a), :gauge(b)) => :gauge(@compare_series(family, a, b, of_gauge))
    (:histogram(a), :histogram(b)) => :histogram(@compare_series(family, a, b, of_histogram))
    (:summary(a), :summary(b)) => :summary(@compare_series(family, a, b, of_summary))
    (:untyped(a), :untyped(b)) => :untyped(@compare_series(family, a, b, of_gauge))
    else => {
      @leave_out(family, none, :other_type)
      none
    }
  }
}

// Returns the series that are given, and records which are new, restarted or left out.
fn Change.compare_series<T: Owned + Copy>(
  edit self,
  family: Str,
  earlier: [Series<T>],
  later: [Series<T>],
  rule: fn(read T?, T) -> Outcome<T>,
) -> List<Series<T>> {
  var given = List<Series<T>>()
  var unmatched = by_labels(earlier)
  for one in later {
    match outcome_of(unmatched.swap_remove(one.labels.items), one, rule) {
      :continued(value) => given.push(Series { ..one, value })
      :new => {
        @new.put(SeriesId { family, labels: one.labels })
        given.push(one)
      }
      :restarted => {
        @restarted.put(SeriesId { family, labels: one.labels })
        given.push(one)
      }
      :left_out(cause) => @leave_out(family, one.labels, cause)
    }
  }

  for one in earlier {
    if unmatched.has(one.labels.items) { @leave_out(family, one.labels, :gone) }
  }

  given
}

fn Change.leave_out(edit self, family: Str, take labels: Labels?, cause: Cause) {
  @left_out.push(Omission { family, labels, cause })
}

fn by_name(families: [Family]) -> Map<Str, read Family> {
  var index = Map<Str, read Family>()
  for family in families { index.put(family.name, family) }
  index
}

// This only borrows, since copying labels takes about as long as parsing them did.
fn by_labels<T: Owned>(series: [Series<T>]) -> Map<[Label], read Series<T>> {
  var index = Map<[Label], read Series<T>>()
  for one in series { index.put(one.labels.items, one) }
  index
}
