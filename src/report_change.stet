// Matches the families and series of two reports, and collects what happened to each.

part meaning/changes, proofs/report_change

import ./families {
  Family, Metrics, Series, are_distinct, count_with, has_distinct_series, has_labels,
  has_no_negative_counter, have_no_negative_counter, have_no_repeats, includes, is_among,
  is_only_in, kind_of,
}
import ./labels { Labels, key_of }
import ./matching { Matcher }
import ./messages { has_no_control, printable }
import ./series_change {
  Cause, Outcome, of_counter, of_gauge, of_histogram, of_summary, outcome_of,
}

// The families have the later report's order, help, lines and timestamps. The series that are new
// or have restarted are among them, with their later numbers.
pub data Change {
  families: List<Family>,
  new: Set<SeriesId>,
  restarted: Set<SeriesId>,
  left_out: List<Omission>,
}

pub data SeriesId { family: Text, labels: Labels }

// The labels are none if the whole family is left out.
pub data Omission { family: Text, labels: Labels?, cause: Cause }

Omission is Shown {
  fn text(self) -> Text {
    claim has_no_control(result)

    printable(
      if @labels is some(labels) { "{@family}{labels}: {@cause}" } else { "{@family}: {@cause}" }
    )
  }
}

// What a change is made from.
pub data Inputs {
  earlier: [Family],  // Each report's sound families.
  later: [Family],
  rejected: Set<Str>,  // The families that either report rejected.
  ignored: Set<Str>,
  is_earlier_in_doubt: Bool,
}

// What stays the same for all the series of one family.
data Comparison { family: Str, ignored: read Set<Str>, allows_new: Bool }

fn Inputs.comparison_for(self, family: Family) -> Comparison {
  from self, family

  // A gauge or an untyped series gives its later value either way, so doubt doesn't matter to it.
  allows_new = not @is_earlier_in_doubt or family.metrics is :gauge(_) | :untyped(_)
  Comparison { family: family.name, ignored: @ignored, allows_new }
}

pub fn between(inputs: Inputs) -> Change {
  // proved.stet says what this means for each of the rules in NOTES.md.
  claim result.has_done(inputs, _ => true)

  Inputs { earlier, later, rejected, .. } = inputs
  var change = Change { families: [], new: Set(), restarted: Set(), left_out: [] }
  for name in rejected {
    invariant change.families.is_empty() and change.new.is_empty()
    invariant every other: Str, labels: Labels {
      is_omitted(change.left_out, other, labels) == (rejected.has(other) and not _rest.has(other))
    }

    change.leave_out(name, none, :rejected)
  }

  in_earlier = by_name(earlier)
  for at, family in later {
    invariant change.has_done(inputs, name => has_name(later[..at], name))

    name = family.name
    if rejected.has(name) { continue }
    before = if in_earlier.get(name) is some(found) {
      found.metrics
    } else {
      emptied(family.metrics)
    }

    if change.compare(inputs.comparison_for(family), before, family.metrics) is some(metrics) {
      change.families.push(Family { name, help: family.help, metrics })
    }
  }

  in_later = by_name(later)
  for at, family in earlier {
    invariant change.has_done(
      inputs,
      name => has_name(later, name) or has_name(earlier[..at], name),
    )

    if rejected.has(family.name) or in_later.has(family.name) { continue }
    _ = change.compare(inputs.comparison_for(family), family.metrics, emptied(family.metrics))
  }

  change
}

// Stands in for a family that one of the reports doesn't have.
fn emptied(metrics: Metrics) -> Metrics {
  claim has_distinct_series(result) and has_no_negative_counter(result)
  claim every labels: Labels { not has_labels(result, labels) }

  match metrics {
    :counter(_) => :counter([])
    :gauge(_) => :gauge([])
    :histogram(_) => :histogram([])
    :summary(_) => :summary([])
    :untyped(_) => :untyped([])
  }
}

// Returns none if the whole family is left out.
fn Change.compare(edit self, comparison: Comparison, earlier: Metrics, later: Metrics) -> Metrics? {
  claim @has_compared(old self, comparison, earlier, later, result)

  match (earlier, later) {
    (:counter(a), :counter(b)) => :counter(@compare_series(comparison, a, b, of_counter))
    (:gauge(a), :gauge(b)) => :gauge(@compare_series(comparison, a, b, of_gauge))
    (:histogram(a), :histogram(b)) => :histogram(@compare_series(comparison, a, b, of_histogram))
    (:summary(a), :summary(b)) => :summary(@compare_series(comparison, a, b, of_summary))
    (:untyped(a), :untyped(b)) => :untyped(@compare_series(comparison, a, b, of_gauge))
    else => {
      @leave_out(comparison.family, none, :other_type)
      none
    }
  }
}

// Returns the series that are given, and records which are new, restarted or left out.
fn Change.compare_series<T: Owned + Copy>(
  edit self,
  comparison: Comparison,
  earlier: [Series<T>],
  later: [Series<T>],
  rule: fn(read T?, T) -> Outcome<T>,
) -> List<Series<T>> {
  claim @has_given(old self, comparison, earlier, later, result, rule)
  claim if are_distinct(later) {
    @has_left_out(
      old @left_out,
      comparison.family,
      labels => is_only_in(labels, later, result)
        or (is_only_in(labels, earlier, result)
          and not is_relabeled(labels, earlier, later, comparison.ignored)),
    )
  }

  Comparison { family, ignored, .. } = comparison
  var matcher = Matcher.new(earlier, later, ignored)
  var given = List<Series<T>>()
  given.reserve(later.size)
  for at, one in later {
    invariant matcher.has_reached(at, earlier, later, ignored)
    invariant @has_given(old self, comparison, earlier, later[..at], given, rule)
    invariant if are_distinct(later) {
      @has_left_out(old @left_out, family, labels => is_only_in(labels, later[..at], given))
    }

    outcome = match matcher.match_later(at, one.labels) {
      :one(before) => outcome_of(earlier[before], one, rule)
      :nothing => outcome_of(none, one, rule)
      :ambiguous => :left_out(:ambiguous)
    }

    @record(comparison, one, outcome, edit given)
  }

  spec compared = @left_out
  for at, one in earlier {
    invariant identical(@families, old @families)
    invariant @has_left_out(
      compared,
      family,
      labels => is_only_in(labels, earlier[..at], later)
        and not is_relabeled(labels, earlier, later, ignored),
    )

    cause = matcher.cause_for_earlier(at, one.labels) else continue
    @leave_out(family, one.labels, cause)
  }

  given
}

// Gives a series of the later report, or leaves it out.
fn Change.record<T: Owned + Copy>(
  edit self,
  comparison: Comparison,
  one: Series<T>,
  take outcome: Outcome<T>,
  edit given: List<Series<T>>,
) {
  family = comparison.family
  match take outcome {
    :continued(value) => given.push(Series { ..one, value })
    :new if comparison.allows_new => {
      @new.put(SeriesId { family, labels: one.labels })
      given.push(one)
    }
    :new => @leave_out(family, one.labels, :in_doubt)
    :restarted => {
      @restarted.put(SeriesId { family, labels: one.labels })
      given.push(one)
    }
    :left_out(cause) => @leave_out(family, one.labels, cause)
  }
}

fn Change.leave_out(edit self, family: Str, take labels: Labels?, cause: Cause) {
  claim identical(@families, old @families)
  claim @has_left_out(old @left_out, family, other => old labels is none or old labels == other)

  @left_out.push(Omission { family, labels, cause })
}

fn by_name(families: [Family]) -> Map<Str, read Family> {
  claim every name: Str {
    if result.get(name) is some(found) {
      any family in families { family.name == name and identical(family, found) }
    } else {
      not has_name(families, name)
    }
  }

  var index = Map<Str, read Family>()
  for family in families { index.put(family.name, family) }
  index
}
