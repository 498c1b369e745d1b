// How far a change has got, for the claims in report_change.stet.

part of report_change

spec fn has_name(families: [Family], name: Str) -> Bool {
  any family in families { family.name == name }
}

// The change keeps each rule as far as it has got. Nothing is said of a series until its family is
// rejected or done, and then it's accounted for.
spec fn Change.has_done(self, inputs: Inputs, is_done: fn(Str) -> Bool) -> Bool {
  Inputs { earlier, later, rejected, ignored, is_earlier_in_doubt } = inputs
  every family in @families { is_change_of(family, earlier, later, ignored) }
    and (if have_no_negative_counter(later) { have_no_negative_counter(@families) })
    and (if is_earlier_in_doubt { @has_no_new_count(earlier, later, ignored) })
    and if have_no_repeats(earlier) and have_no_repeats(later) {
      every name: Str, labels: Labels {
        if rejected.has(name) or is_done(name) {
          if rejected.has(name)
              or includes(earlier, name, labels)
              or includes(later, name, labels) {
            @accounts_for(name, labels)
              or (not rejected.has(name) and has_successor(name, labels, earlier, later, ignored))
          }
        } else {
          not includes(@families, name, labels) and not is_omitted(@left_out, name, labels)
        }
      }
    }
}

// All that has changed is what one family calls for, and these are the metrics to give for it.
spec fn Change.has_compared(
  self,
  was: Change,
  comparison: Comparison,
  earlier: Metrics,
  later: Metrics,
  given: Metrics?,
) -> Bool {
  Comparison { family, ignored, allows_new } = comparison
  identical(@families, was.families)
    and @has_marked_new(was.new, family, labels => allows_new and has_labels(later, labels))
    and (if has_distinct_series(later) {
      @has_left_out(
        was.left_out,
        family,
        labels => needs_omission(labels, earlier, later, given, ignored),
      )
    })
    and if given is some(metrics) {
      is_made_of(metrics, earlier, later, ignored)
        and kind_of(metrics) == kind_of(later)
        and (if has_no_negative_counter(later) { has_no_negative_counter(metrics) })
        and every labels: Labels {
          if has_labels(metrics, labels) {
            has_labels(later, labels)
              and (allows_new or has_match(labels, ignored, other => has_labels(earlier, other)))
          }
        }
    }
}

// The series that are given come from these later ones, and so do any that are marked as new.
spec fn Change.has_given<T: Owned + Copy>(
  self,
  was: Change,
  comparison: Comparison,
  earlier: [Series<T>],
  later: [Series<T>],
  given: [Series<T>],
  rule: fn(read T?, T) -> Outcome<T>,
) -> Bool {
  Comparison { family, ignored, allows_new } = comparison
  identical(@families, was.families)
    and @has_marked_new(was.new, family, labels => allows_new and is_among(labels, later))
    and every one in given { comes_from(one, earlier, later, ignored, rule) }
    and every one in given {
      allows_new or has_match(one.labels, ignored, other => is_among(other, earlier))
    }
}

// All that's left out is what was before, and the chosen series of this family.
spec fn Change.has_left_out(
  self,
  before: [Omission],
  family: Str,
  is_chosen: fn(Labels) -> Bool,
) -> Bool {
  every name: Str, labels: Labels {
    is_omitted(@left_out, name, labels)
      == (is_omitted(before, name, labels) or (name == family and is_chosen(labels)))
  }
}

// All that's marked as new was so before, or is among the chosen series of this family.
spec fn Change.has_marked_new(
  self,
  before: Set<SeriesId>,
  family: Str,
  is_chosen: fn(Labels) -> Bool,
) -> Bool {
  every one in @new {
    before.has(one) or (one.family == family and is_chosen(one.labels))
  }
}

// The caller has to be told why this series is missing: a report has it, it isn't given, and no
// successor stands for it. So this is what left_out should list, while is_omitted is what it does
// list. is_only_in just compares two lists of series, and says nothing of left_out.
spec fn needs_omission(
  labels: Labels,
  earlier: Metrics,
  later: Metrics,
  given: Metrics?,
  ignored: Set<Str>,
) -> Bool {
  metrics = given else return true
  ((has_labels(earlier, labels) and not is_relabeled_in(labels, earlier, later, ignored))
      or has_labels(later, labels))
    and not has_labels(metrics, labels)
}
