// Matches the families and series of two reports, and collects what happened to each.

part proofs/report_change

import ./families {
  Family, Metrics, Series, are_distinct, has_distinct_series, has_labels, has_no_negative_counter,
  have_no_negative_counter, have_no_repeats, includes, is_among, is_lost, kind_of,
}
import ./labels { Labels, key_of }
import ./matching { Matcher, count_with }
import ./messages { has_no_control, printable }
import ./series_change {
  Cause, Outcome, of_counter, of_gauge, of_histogram, of_summary, outcome_of,
}

// The families have the later report's order, help, lines and timestamps. The series that are new
// or have restarted are among them, with their later numbers.
pub data Change {
  families: List<Family>,
  new: Set<SeriesId>,
  restarted: Set<SeriesId>,
  left_out: List<Omission>,
}

pub data SeriesId { family: Text, labels: Labels }

// The labels are none if the whole family is left out.
pub data Omission { family: Text, labels: Labels?, cause: Cause }

Omission is Shown {
  fn text(self) -> Text {
    claim has_no_control(result)

    printable(
      if @labels is some(labels) { "{@family}{labels}: {@cause}" } else { "{@family}: {@cause}" }
    )
  }
}

// The series is given, or the caller is told why not, and never both.
pub spec fn Change.accounts_for(self, family: Str, labels: Labels) -> Bool {
  includes(@families, family, labels) != is_omitted(@left_out, family, labels)
}

pub spec fn is_omitted(left_out: [Omission], family: Str, labels: Labels) -> Bool {
  any one in left_out {
    one.family == family and (one.labels is none or one.labels == labels)
  }
}

// Only gauges and untyped series are marked as new, and every other series that's given has a
// match.
pub spec fn Change.has_no_new_count(
  self,
  earlier: [Family],
  later: [Family],
  ignored: Set<Str>,
) -> Bool {
  every one in @new {
    any family in later {
      family.name == one.family and not accumulates(family.metrics)
    }
  }
    and every family in @families {
      if accumulates(family.metrics) {
        every labels: Labels {
          if has_labels(family.metrics, labels) {
            any other: Labels {
              includes(earlier, family.name, other)
                and key_of(other, ignored) == key_of(labels, ignored)
            }
          }
        }
      }
    }
}

// Its numbers count from the service's start.
spec fn accumulates(metrics: Metrics) -> Bool { kind_of(metrics) is not :gauge | :untyped }

// Takes the sound families of each report, the names that either one rejected, and whether the
// earlier one is in doubt.
pub fn between(
  earlier: [Family],
  later: [Family],
  rejected: Set<Str>,
  ignored: Set<Str>,
  is_in_doubt: Bool,
) -> Change {
  claim if have_no_repeats(earlier) and have_no_repeats(later) {
    every name: Str, labels: Labels {
      if rejected.has(name) or includes(earlier, name, labels) or includes(later, name, labels) {
        result.accounts_for(name, labels)
          or (not rejected.has(name) and has_successor(name, labels, earlier, later, ignored))
      }
    }
  }

  claim every family in result.families { is_change_of(family, earlier, later, ignored) }
  claim if have_no_negative_counter(later) { have_no_negative_counter(result.families) }
  claim if is_in_doubt { result.has_no_new_count(earlier, later, ignored) }

  var change = Change { families: [], new: Set(), restarted: Set(), left_out: [] }
  for name in rejected {
    invariant change.families.is_empty() and change.new.is_empty()
    invariant every other: Str, labels: Labels {
      is_omitted(change.left_out, other, labels) == (rejected.has(other) and not _rest.has(other))
    }

    change.leave_out(name, none, :rejected)
  }

  in_earlier = by_name(earlier)
  for at, family in later {
    invariant if have_no_negative_counter(later) { have_no_negative_counter(change.families) }
    invariant every made in change.families { is_change_of(made, earlier, later, ignored) }
    invariant if is_in_doubt { change.has_no_new_count(earlier, later, ignored) }
    invariant change.has_done(
      earlier,
      later,
      rejected,
      ignored,
      name => has_name(later[..at], name),
    )

    name = family.name
    if rejected.has(name) { continue }
    before = if in_earlier.get(name) is some(found) {
      found.metrics
    } else {
      emptied(family.metrics)
    }

    if change.compare(name, before, family.metrics, ignored, is_in_doubt) is some(metrics) {
      change.families.push(Family { name, help: family.help, metrics })
    }
  }

  in_later = by_name(later)
  for at, family in earlier {
    invariant if have_no_negative_counter(later) { have_no_negative_counter(change.families) }
    invariant every made in change.families { is_change_of(made, earlier, later, ignored) }
    invariant if is_in_doubt { change.has_no_new_count(earlier, later, ignored) }
    invariant change.has_done(
      earlier,
      later,
      rejected,
      ignored,
      name => has_name(later, name) or has_name(earlier[..at], name),
    )

    if rejected.has(family.name) or in_later.has(family.name) { continue }
    _ = change.compare(family.name, family.metrics, emptied(family.metrics), ignored, is_in_doubt)
  }

  change
}

// Stands in for a family that one of the reports doesn't have.
fn emptied(metrics: Metrics) -> Metrics {
  claim has_distinct_series(result) and has_no_negative_counter(result)
  claim every labels: Labels { not has_labels(result, labels) }

  match metrics {
    :counter(_) => :counter([])
    :gauge(_) => :gauge([])
    :histogram(_) => :histogram([])
    :summary(_) => :summary([])
    :untyped(_) => :untyped([])
  }
}

// Returns none if the whole family is left out.
fn Change.compare(
  edit self,
  family: Str,
  earlier: Metrics,
  later: Metrics,
  ignored: Set<Str>,
  is_in_doubt: Bool,
) -> Metrics? {
  claim identical(@families, old @families)
  claim if result is some(given) { is_made_of(given, earlier, later, ignored) }
  claim @has_marked_new(
    old @new,
    family,
    labels => not (is_in_doubt and accumulates(later)) and has_labels(later, labels),
  )
  claim if is_in_doubt and accumulates(later) and result is some(given) {
    are_matched(given, earlier, ignored)
  }

  claim if result is some(given) { kind_of(given) == kind_of(later) }
  claim if has_no_negative_counter(later) and result is some(given) {
    has_no_negative_counter(given)
  }

  claim if result is some(given) {
    every labels: Labels {
      if has_labels(given, labels) { has_labels(later, labels) }
    }
  }

  claim if has_distinct_series(later) {
    @has_left_out(
      old @left_out,
      family,
      labels => is_dropped(labels, earlier, later, result, ignored),
    )
  }

  // A gauge or an untyped series gives its later value either way, so doubt doesn't matter to it.
  match (earlier, later) {
    (:counter(a), :counter(b)) =>
      :counter(@compare_series(family, a, b, ignored, is_in_doubt, of_counter))
    (:gauge(a), :gauge(b)) => :gauge(@compare_series(family, a, b, ignored, false, of_gauge))
    (:histogram(a), :histogram(b)) =>
      :histogram(@compare_series(family, a, b, ignored, is_in_doubt, of_histogram))
    (:summary(a), :summary(b)) =>
      :summary(@compare_series(family, a, b, ignored, is_in_doubt, of_summary))
    (:untyped(a), :untyped(b)) => :untyped(@compare_series(family, a, b, ignored, false, of_gauge))
    else => {
      @leave_out(family, none, :other_type)
      none
    }
  }
}

// Returns the series that are given, and records which are new, restarted or left out.
fn Change.compare_series<T: Owned + Copy>(
  edit self,
  family: Str,
  earlier: [Series<T>],
  later: [Series<T>],
  ignored: Set<Str>,
  is_in_doubt: Bool,
  rule: fn(read T?, T) -> Outcome<T>,
) -> List<Series<T>> {
  claim identical(@families, old @families)
  claim every one in result { comes_from(one, earlier, later, ignored, rule) }
  claim @has_marked_new(old @new, family, labels => not is_in_doubt and is_among(labels, later))
  claim if is_in_doubt {
    every one in result { has_match(one.labels, earlier, ignored) }
  }

  claim if are_distinct(later) {
    @has_left_out(
      old @left_out,
      family,
      labels => (is_lost(labels, earlier, result)
          and not is_relabeled(labels, earlier, later, ignored))
        or is_lost(labels, later, result),
    )
  }

  var matcher = Matcher.new(earlier, later, ignored)
  var given = List<Series<T>>()
  for at, one in later {
    invariant matcher.has_reached(at, earlier, later, ignored)
    invariant identical(@families, old @families)
    invariant every made in given { comes_from(made, earlier, later[..at], ignored, rule) }
    invariant @has_marked_new(
      old @new,
      family,
      labels => not is_in_doubt and is_among(labels, later),
    )
    invariant if is_in_doubt {
      every made in given { has_match(made.labels, earlier, ignored) }
    }

    invariant if are_distinct(later) {
      @has_left_out(old @left_out, family, labels => is_lost(labels, later[..at], given))
    }

    outcome = match matcher.match_later(at, one.labels) {
      :one(before) => outcome_of(earlier[before], one, rule)
      :nothing => outcome_of(none, one, rule)
      :ambiguous => :left_out(:ambiguous)
    }

    @record(family, one, outcome, is_in_doubt, edit given)
  }

  spec compared = @left_out
  for at, one in earlier {
    invariant identical(@families, old @families)
    invariant @has_left_out(
      compared,
      family,
      labels => is_lost(labels, earlier[..at], later)
        and not is_relabeled(labels, earlier, later, ignored),
    )

    if matcher.cause_for_earlier(at, one.labels) is some(cause) {
      @leave_out(family, one.labels, cause)
    }
  }

  given
}

// Gives a series of the later report, or leaves it out.
fn Change.record<T: Owned + Copy>(
  edit self,
  family: Str,
  one: Series<T>,
  take outcome: Outcome<T>,
  is_in_doubt: Bool,
  edit given: List<Series<T>>,
) {
  match take outcome {
    :continued(value) => given.push(Series { ..one, value })
    :new if is_in_doubt => @leave_out(family, one.labels, :in_doubt)
    :new => {
      @new.put(SeriesId { family, labels: one.labels })
      given.push(one)
    }
    :restarted => {
      @restarted.put(SeriesId { family, labels: one.labels })
      given.push(one)
    }
    :left_out(cause) => @leave_out(family, one.labels, cause)
  }
}

fn Change.leave_out(edit self, family: Str, take labels: Labels?, cause: Cause) {
  claim identical(@families, old @families)
  claim @has_left_out(old @left_out, family, other => old labels is none or old labels == other)

  @left_out.push(Omission { family, labels, cause })
}

fn by_name(families: [Family]) -> Map<Str, read Family> {
  claim every name: Str {
    if result.get(name) is some(found) {
      any family in families { family.name == name and identical(family, found) }
    } else {
      not has_name(families, name)
    }
  }

  var index = Map<Str, read Family>()
  for family in families { index.put(family.name, family) }
  index
}
