// How far a change has got, for the claims in report_change.stet.

part of report_change

spec fn has_name(families: [Family], name: Str) -> Bool {
  any family in families { family.name == name }
}

// Nothing is said of a series until its family is rejected or done, and then it's accounted for.
spec fn Change.has_done(
  self,
  earlier: [Family],
  later: [Family],
  rejected: Set<Str>,
  ignored: Set<Str>,
  is_done: fn(Str) -> Bool,
) -> Bool {
  if have_no_repeats(earlier) and have_no_repeats(later) {
    every name: Str, labels: Labels {
      if rejected.has(name) or is_done(name) {
        if rejected.has(name) or includes(earlier, name, labels) or includes(later, name, labels) {
          @accounts_for(name, labels)
            or (not rejected.has(name) and has_successor(name, labels, earlier, later, ignored))
        }
      } else {
        not includes(@families, name, labels) and not is_omitted(@left_out, name, labels)
      }
    }
  }
}

// All that's left out is what was before, and the chosen series of this family.
spec fn Change.has_left_out(
  self,
  before: [Omission],
  family: Str,
  is_chosen: fn(Labels) -> Bool,
) -> Bool {
  every name: Str, labels: Labels {
    is_omitted(@left_out, name, labels)
      == (is_omitted(before, name, labels) or (name == family and is_chosen(labels)))
  }
}

// All that's marked as new was so before, or is among the chosen series of this family.
spec fn Change.has_marked_new(
  self,
  before: Set<SeriesId>,
  family: Str,
  is_chosen: fn(Labels) -> Bool,
) -> Bool {
  every one in @new {
    before.has(one) or (one.family == family and is_chosen(one.labels))
  }
}

spec fn has_match<T: Owned>(labels: Labels, earlier: [Series<T>], ignored: Set<Str>) -> Bool {
  any before in earlier { key_of(before.labels, ignored) == key_of(labels, ignored) }
}

spec fn are_matched(given: Metrics, earlier: Metrics, ignored: Set<Str>) -> Bool {
  every labels: Labels {
    if has_labels(given, labels) {
      any other: Labels {
        has_labels(earlier, other) and key_of(other, ignored) == key_of(labels, ignored)
      }
    }
  }
}

spec fn is_dropped(
  labels: Labels,
  earlier: Metrics,
  later: Metrics,
  given: Metrics?,
  ignored: Set<Str>,
) -> Bool {
  metrics = given else return true
  ((has_labels(earlier, labels) and not is_relabeled_in(labels, earlier, later, ignored))
      or has_labels(later, labels))
    and not has_labels(metrics, labels)
}

// The earlier series is one of a matched pair, which goes by other labels in the later report.
pub spec fn has_successor(
  name: Str,
  labels: Labels,
  earlier: [Family],
  later: [Family],
  ignored: Set<Str>,
) -> Bool {
  any before in earlier {
    any after in later {
      before.name == name
        and after.name == name
        and is_relabeled_in(labels, before.metrics, after.metrics, ignored)
    }
  }
}

spec fn is_relabeled_in(
  labels: Labels,
  earlier: Metrics,
  later: Metrics,
  ignored: Set<Str>,
) -> Bool {
  claim if result {
    has_labels(earlier, labels) and not has_labels(later, labels)
  }

  claim if result { not ignored.is_empty() }

  match (earlier, later) {
    (:counter(a), :counter(b)) | (:gauge(a), :gauge(b)) | (:untyped(a), :untyped(b)) =>
      is_relabeled(labels, a, b, ignored)
    (:histogram(a), :histogram(b)) => is_relabeled(labels, a, b, ignored)
    (:summary(a), :summary(b)) => is_relabeled(labels, a, b, ignored)
    else => false
  }
}

spec fn is_relabeled<T: Owned>(
  labels: Labels,
  earlier: [Series<T>],
  later: [Series<T>],
  ignored: Set<Str>,
) -> Bool {
  is_lost(labels, earlier, later)
    and count_with(earlier, key_of(labels, ignored), ignored) == 1
    and count_with(later, key_of(labels, ignored), ignored) == 1
}

// Each series comes from a later one and its match, by the rule for its type.
pub spec fn is_made_of(
  given: Metrics,
  earlier: Metrics,
  later: Metrics,
  ignored: Set<Str>,
) -> Bool {
  match (given, earlier, later) {
    (:counter(all), :counter(a), :counter(b)) => every one in all {
      comes_from(one, a, b, ignored, of_counter)
    }
    (:gauge(all), :gauge(a), :gauge(b))
      | (:untyped(all), :untyped(a), :untyped(b)) => every one in all {
        comes_from(one, a, b, ignored, of_gauge)
      }
    (:histogram(all), :histogram(a), :histogram(b)) => every one in all {
      comes_from(one, a, b, ignored, of_histogram)
    }
    (:summary(all), :summary(a), :summary(b)) => every one in all {
      comes_from(one, a, b, ignored, of_summary)
    }
    else => false
  }
}

// The family is made of the later one of its name, and of the earlier one if there is one.
pub spec fn is_change_of(
  family: Family,
  earlier: [Family],
  later: [Family],
  ignored: Set<Str>,
) -> Bool {
  any after in later {
    after.name == family.name
      and (is_made_of(family.metrics, emptied(after.metrics), after.metrics, ignored)
        or any before in earlier {
          before.name == family.name
            and is_made_of(family.metrics, before.metrics, after.metrics, ignored)
        })
  }
}

// The series has a later one's labels. It has that one's value too, or else what the rule made of
// that and an earlier series with the same key.
spec fn comes_from<T: Owned + Copy>(
  made: Series<T>,
  earlier: [Series<T>],
  later: [Series<T>],
  ignored: Set<Str>,
  rule: fn(read T?, T) -> Outcome<T>,
) -> Bool {
  any one in later {
    one.labels == made.labels
      and (identical(made.value, one.value) or any before in earlier {
        key_of(before.labels, ignored) == key_of(one.labels, ignored)
          and rule(before.value, one.value) is :continued(value)
          and identical(made.value, value)
      })
  }
}
