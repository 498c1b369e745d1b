// How far a change has got, for the claims in report_change.stet.

part of report_change

spec fn has_name(families: [Family], name: Str) -> Bool {
  any family in families { family.name == name }
}

// The change keeps each rule as far as it has got. Nothing is said of a series until its family is
// rejected or done, and then it's accounted for.
spec fn Change.has_done(self, inputs: Inputs, is_done: fn(Str) -> Bool) -> Bool {
  Inputs { earlier, later, rejected, ignored, is_earlier_in_doubt } = inputs
  every family in @families { is_change_of(family, earlier, later, ignored) }
    and (if have_no_negative_counter(later) { have_no_negative_counter(@families) })
    and (if is_earlier_in_doubt { @has_no_new_count(earlier, later, ignored) })
    and if have_no_repeats(earlier) and have_no_repeats(later) {
      every name: Str, labels: Labels {
        if rejected.has(name) or is_done(name) {
          if rejected.has(name)
              or includes(earlier, name, labels)
              or includes(later, name, labels) {
            @accounts_for(name, labels)
              or (not rejected.has(name) and has_successor(name, labels, earlier, later, ignored))
          }
        } else {
          not includes(@families, name, labels) and not is_omitted(@left_out, name, labels)
        }
      }
    }
}

// All that has changed is what one family calls for, and these are the metrics to give for it.
spec fn Change.has_compared(
  self,
  was: Change,
  comparison: Comparison,
  earlier: Metrics,
  later: Metrics,
  given: Metrics?,
) -> Bool {
  Comparison { family, ignored, allows_new } = comparison
  identical(@families, was.families)
    and @has_marked_new(was.new, family, labels => allows_new and has_labels(later, labels))
    and (if has_distinct_series(later) {
      @has_left_out(
        was.left_out,
        family,
        labels => is_dropped(labels, earlier, later, given, ignored),
      )
    })
    and if given is some(metrics) {
      is_made_of(metrics, earlier, later, ignored)
        and kind_of(metrics) == kind_of(later)
        and (if has_no_negative_counter(later) { has_no_negative_counter(metrics) })
        and (allows_new or are_matched(metrics, earlier, ignored))
        and every labels: Labels {
          if has_labels(metrics, labels) { has_labels(later, labels) }
        }
    }
}

// The series that are given come from these later ones, and so do any that are marked as new.
spec fn Change.has_given<T: Owned + Copy>(
  self,
  was: Change,
  comparison: Comparison,
  earlier: [Series<T>],
  later: [Series<T>],
  given: [Series<T>],
  rule: fn(read T?, T) -> Outcome<T>,
) -> Bool {
  Comparison { family, ignored, allows_new } = comparison
  identical(@families, was.families)
    and @has_marked_new(was.new, family, labels => allows_new and is_among(labels, later))
    and every one in given { comes_from(one, earlier, later, ignored, rule) }
    and (allows_new or every one in given { has_match(one.labels, earlier, ignored) })
}

// All that's left out is what was before, and the chosen series of this family.
spec fn Change.has_left_out(
  self,
  before: [Omission],
  family: Str,
  is_chosen: fn(Labels) -> Bool,
) -> Bool {
  every name: Str, labels: Labels {
    is_omitted(@left_out, name, labels)
      == (is_omitted(before, name, labels) or (name == family and is_chosen(labels)))
  }
}

// All that's marked as new was so before, or is among the chosen series of this family.
spec fn Change.has_marked_new(
  self,
  before: Set<SeriesId>,
  family: Str,
  is_chosen: fn(Labels) -> Bool,
) -> Bool {
  every one in @new {
    before.has(one) or (one.family == family and is_chosen(one.labels))
  }
}

spec fn has_match<T: Owned>(labels: Labels, earlier: [Series<T>], ignored: Set<Str>) -> Bool {
  any before in earlier { key_of(before.labels, ignored) == key_of(labels, ignored) }
}

spec fn are_matched(given: Metrics, earlier: Metrics, ignored: Set<Str>) -> Bool {
  every labels: Labels {
    if has_labels(given, labels) {
      any other: Labels {
        has_labels(earlier, other) and key_of(other, ignored) == key_of(labels, ignored)
      }
    }
  }
}

spec fn is_dropped(
  labels: Labels,
  earlier: Metrics,
  later: Metrics,
  given: Metrics?,
  ignored: Set<Str>,
) -> Bool {
  metrics = given else return true
  ((has_labels(earlier, labels) and not is_relabeled_in(labels, earlier, later, ignored))
      or has_labels(later, labels))
    and not has_labels(metrics, labels)
}

// The earlier series is one of a matched pair, which goes by other labels in the later report.
pub spec fn has_successor(
  name: Str,
  labels: Labels,
  earlier: [Family],
  later: [Family],
  ignored: Set<Str>,
) -> Bool {
  any before in earlier {
    any after in later {
      before.name == name
        and after.name == name
        and is_relabeled_in(labels, before.metrics, after.metrics, ignored)
    }
  }
}

spec fn is_relabeled_in(
  labels: Labels,
  earlier: Metrics,
  later: Metrics,
  ignored: Set<Str>,
) -> Bool {
  claim if result {
    has_labels(earlier, labels) and not has_labels(later, labels)
  }

  claim if result { not ignored.is_empty() }

  match (earlier, later) {
    (:counter(a), :counter(b)) | (:gauge(a), :gauge(b)) | (:untyped(a), :untyped(b)) =>
      is_relabeled(labels, a, b, ignored)
    (:histogram(a), :histogram(b)) => is_relabeled(labels, a, b, ignored)
    (:summary(a), :summary(b)) => is_relabeled(labels, a, b, ignored)
    else => false
  }
}

spec fn is_relabeled<T: Owned>(
  labels: Labels,
  earlier: [Series<T>],
  later: [Series<T>],
  ignored: Set<Str>,
) -> Bool {
  is_lost(labels, earlier, later)
    and count_with(earlier, key_of(labels, ignored), ignored) == 1
    and count_with(later, key_of(labels, ignored), ignored) == 1
}

// Each series comes from a later one and its match, by the rule for its type.
pub spec fn is_made_of(
  given: Metrics,
  earlier: Metrics,
  later: Metrics,
  ignored: Set<Str>,
) -> Bool {
  match (given, earlier, later) {
    (:counter(all), :counter(a), :counter(b)) => every one in all {
      comes_from(one, a, b, ignored, of_counter)
    }
    (:gauge(all), :gauge(a), :gauge(b))
      | (:untyped(all), :untyped(a), :untyped(b)) => every one in all {
        comes_from(one, a, b, ignored, of_gauge)
      }
    (:histogram(all), :histogram(a), :histogram(b)) => every one in all {
      comes_from(one, a, b, ignored, of_histogram)
    }
    (:summary(all), :summary(a), :summary(b)) => every one in all {
      comes_from(one, a, b, ignored, of_summary)
    }
    else => false
  }
}

// The family is made of the later one of its name, and of the earlier one if there is one.
pub spec fn is_change_of(
  family: Family,
  earlier: [Family],
  later: [Family],
  ignored: Set<Str>,
) -> Bool {
  any after in later {
    after.name == family.name
      and (is_made_of(family.metrics, emptied(after.metrics), after.metrics, ignored)
        or any before in earlier {
          before.name == family.name
            and is_made_of(family.metrics, before.metrics, after.metrics, ignored)
        })
  }
}

// The series has a later one's labels. It has that one's value too, or else what the rule made of
// that and an earlier series with the same key.
spec fn comes_from<T: Owned + Copy>(
  made: Series<T>,
  earlier: [Series<T>],
  later: [Series<T>],
  ignored: Set<Str>,
  rule: fn(read T?, T) -> Outcome<T>,
) -> Bool {
  any one in later {
    one.labels == made.labels
      and (identical(made.value, one.value) or any before in earlier {
        key_of(before.labels, ignored) == key_of(one.labels, ignored)
          and rule(before.value, one.value) is :continued(value)
          and identical(made.value, value)
      })
  }
}
