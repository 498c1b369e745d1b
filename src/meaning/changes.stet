// What a change says, in the terms that proved.stet uses. None of this runs. A series' key is its
// labels apart from the ignored ones.

part of report_change

// The series is given, or the caller is told why not, and never both.
pub spec fn Change.accounts_for(self, family: Str, labels: Labels) -> Bool {
  includes(@families, family, labels) != is_omitted(@left_out, family, labels)
}

// The change's left_out lists the series, or its whole family.
pub spec fn is_omitted(left_out: [Omission], family: Str, labels: Labels) -> Bool {
  any one in left_out {
    one.family == family and (one.labels is none or one.labels == labels)
  }
}

// The earlier series is one of a matched pair, which goes by other labels in the later report.
pub spec fn has_successor(
  name: Str,
  labels: Labels,
  earlier: [Family],
  later: [Family],
  ignored: Set<Str>,
) -> Bool {
  any before in earlier {
    any after in later {
      before.name == name
        and after.name == name
        and is_relabeled_in(labels, before.metrics, after.metrics, ignored)
    }
  }
}

spec fn is_relabeled_in(
  labels: Labels,
  earlier: Metrics,
  later: Metrics,
  ignored: Set<Str>,
) -> Bool {
  claim if result {
    has_labels(earlier, labels) and not has_labels(later, labels)
  }

  claim if result { not ignored.is_empty() }

  match (earlier, later) {
    (:counter(a), :counter(b)) | (:gauge(a), :gauge(b)) | (:untyped(a), :untyped(b)) =>
      is_relabeled(labels, a, b, ignored)
    (:histogram(a), :histogram(b)) => is_relabeled(labels, a, b, ignored)
    (:summary(a), :summary(b)) => is_relabeled(labels, a, b, ignored)
    else => false
  }
}

// Only the earlier report has these labels, and each report has just one series with their key.
spec fn is_relabeled<T: Owned>(
  labels: Labels,
  earlier: [Series<T>],
  later: [Series<T>],
  ignored: Set<Str>,
) -> Bool {
  is_only_in(labels, earlier, later)
    and count_with(earlier, key_of(labels, ignored), ignored) == 1
    and count_with(later, key_of(labels, ignored), ignored) == 1
}

// The family is made of the later one of its name, and of the earlier one if there is one.
pub spec fn is_change_of(
  family: Family,
  earlier: [Family],
  later: [Family],
  ignored: Set<Str>,
) -> Bool {
  any after in later {
    after.name == family.name
      and (is_made_of(family.metrics, emptied(after.metrics), after.metrics, ignored)
        or any before in earlier {
          before.name == family.name
            and is_made_of(family.metrics, before.metrics, after.metrics, ignored)
        })
  }
}

// Each series comes from a later one and its match, by the rule for its type.
spec fn is_made_of(given: Metrics, earlier: Metrics, later: Metrics, ignored: Set<Str>) -> Bool {
  match (given, earlier, later) {
    (:counter(all), :counter(a), :counter(b)) => every one in all {
      comes_from(one, a, b, ignored, of_counter)
    }
    (:gauge(all), :gauge(a), :gauge(b))
      | (:untyped(all), :untyped(a), :untyped(b)) => every one in all {
        comes_from(one, a, b, ignored, of_gauge)
      }
    (:histogram(all), :histogram(a), :histogram(b)) => every one in all {
      comes_from(one, a, b, ignored, of_histogram)
    }
    (:summary(all), :summary(a), :summary(b)) => every one in all {
      comes_from(one, a, b, ignored, of_summary)
    }
    else => false
  }
}

// The series has a later one's labels. It has that one's value too, or else what the rule made of
// that and an earlier series with the same key.
spec fn comes_from<T: Owned + Copy>(
  made: Series<T>,
  earlier: [Series<T>],
  later: [Series<T>],
  ignored: Set<Str>,
  rule: fn(read T?, T) -> Outcome<T>,
) -> Bool {
  any one in later {
    one.labels == made.labels
      and (identical(made.value, one.value) or any before in earlier {
        key_of(before.labels, ignored) == key_of(one.labels, ignored)
          and rule(before.value, one.value) is :continued(value)
          and identical(made.value, value)
      })
  }
}

// Only gauges and untyped series are marked as new, and every other series that's given has a
// match.
pub spec fn Change.has_no_new_count(
  self,
  earlier: [Family],
  later: [Family],
  ignored: Set<Str>,
) -> Bool {
  every one in @new {
    any family in later {
      family.name == one.family and not accumulates(family.metrics)
    }
  }
    and every family in @families {
      if accumulates(family.metrics) {
        every labels: Labels {
          if has_labels(family.metrics, labels) {
            has_match(labels, ignored, other => includes(earlier, family.name, other))
          }
        }
      }
    }
}

// Its numbers count from the service's start.
spec fn accumulates(metrics: Metrics) -> Bool { kind_of(metrics) is not :gauge | :untyped }

// An earlier series has the same key as these labels.
spec fn has_match(labels: Labels, ignored: Set<Str>, is_earlier: fn(Labels) -> Bool) -> Bool {
  any other: Labels {
    is_earlier(other) and key_of(other, ignored) == key_of(labels, ignored)
  }
}
