// How far a change has got, for the claims in changes.stet.

part of changes

spec fn has_name(families: [Family], name: Str) -> Bool {
  any family in families { family.name == name }
}

// Nothing is said of a series until its family is rejected or done, and then it's accounted for.
spec fn Change.has_done(
  self,
  earlier: [Family],
  later: [Family],
  rejected: Set<Str>,
  is_done: fn(Str) -> Bool,
) -> Bool {
  if have_no_repeats(earlier) and have_no_repeats(later) {
    every name: Str, labels: Labels {
      if rejected.has(name) or is_done(name) {
        if rejected.has(name) or includes(earlier, name, labels) or includes(later, name, labels) {
          @accounts_for(name, labels)
        }
      } else {
        not includes(@families, name, labels) and not is_omitted(@left_out, name, labels)
      }
    }
  }
}

// All that's left out is what was before, and the chosen series of this family.
spec fn Change.has_left_out(
  self,
  before: [Omission],
  family: Str,
  is_chosen: fn(Labels) -> Bool,
) -> Bool {
  every name: Str, labels: Labels {
    is_omitted(@left_out, name, labels)
      == (is_omitted(before, name, labels) or (name == family and is_chosen(labels)))
  }
}

spec fn is_lost<T: Owned>(labels: Labels, before: [Series<T>], after: [Series<T>]) -> Bool {
  is_among(labels, before) and not is_among(labels, after)
}

spec fn is_dropped(labels: Labels, earlier: Metrics, later: Metrics, given: Metrics?) -> Bool {
  metrics = given else return true
  (has_labels(earlier, labels) or has_labels(later, labels)) and not has_labels(metrics, labels)
}

// The series has a later one's labels, and either its value or what the rule made of that.
spec fn comes_from<T: Owned + Copy>(
  made: Series<T>,
  later: [Series<T>],
  rule: fn(read T?, T) -> Outcome<T>,
) -> Bool {
  any one in later {
    one.labels == made.labels
      and (identical(made.value, one.value) or any before: T? {
        rule(before, one.value) is :continued(value) and identical(made.value, value)
      })
  }
}
