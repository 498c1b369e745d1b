// Works out what a sample means in its family: which series it's in, and which part of that series.

import ./kinds { Kind, Role, allows }
import ./labels { Label, Labels }
import ./lines { Sample, parse_number }
import ./problems { Reason }

// A bucket's bound or a quantile's rank. It's 0 in the other roles, which a series has one of.
pub type Level = F64 where not it.is_nan()

pub data Reading { line: Int, role: Role, level: Level, value: F64, timestamp_ms: Int? }

// Returns the labels of the sample's series, which leave out a bucket's le or a summary's quantile.
pub fn interpret(take sample: Sample, line: Int, kind: Kind, role: Role) -> (Labels, Reading)
    fails Reason {
  spec written = old sample

  proved require allows(kind, role)

  claim succeeds
    == (has_valid_level(written, kind, role) and is_valid_value(written.value, kind, role))

  // The series has all of the sample's other labels, and no more.
  claim if succeeds {
    every label: Label {
      result.0.items.has(label) == (written.labels.items.has(label) and not is_level(label, kind))
    }
  }

  claim if succeeds {
    result.1.line == line
      and result.1.role == role
      and result.1.level
        == if role is :bucket | :quantile { level_of(written, kind) } else { some(0.0) }
      and identical(result.1.value, written.value)
      and result.1.timestamp_ms == written.timestamp_ms
  }

  var labels = take sample.labels
  level = take_level(edit labels, kind, role)
  check_value(sample.value, kind, role)
  (labels, Reading { line, role, level, value: sample.value, timestamp_ms: sample.timestamp_ms })
}

fn take_level(edit labels: Labels, kind: Kind, role: Role) -> Level fails Reason {
  name = level_label(kind) else return 0.0
  written = labels.remove(name)
  if role is not :bucket | :quantile {
    if written is not none { fail :misplaced_label(name) }
    return 0.0
  }

  level = parse_number(written else fail :missing_label(name))
  if role == :bucket {
    return Level.of(level else fail :bad_bound) else fail :bad_bound
  }

  if level is some(rank) and 0.0 <= rank <= 1.0 { rank } else { fail :bad_quantile }
}

fn level_label(kind: Kind) -> Str? {
  match kind {
    :histogram => "le"
    :summary => "quantile"
    :counter | :gauge | :untyped => none
  }
}

fn check_value(value: F64, kind: Kind, role: Role) fails Reason {
  match role {
    :bucket | :count => if not value.is_finite() or value < 0.0 { fail :bad_count }
    // NaN passes, since that's how a service says that it couldn't read a counter.
    :value => if kind == :counter and value < 0.0 { fail :negative_counter }
    :quantile | :sum => {}
  }
}

// True of every reading that interpret makes for a family of this kind.
pub spec fn suits(reading: Reading, kind: Kind) -> Bool {
  allows(kind, reading.role)
    and (reading.role is :bucket | :quantile or reading.level == 0.0)
    and is_valid_value(reading.value, kind, reading.role)
}

// The rules for one sample, written apart from the code that they check.
spec fn is_level(label: Label, kind: Kind) -> Bool {
  (kind == :histogram and label.name == "le") or (kind == :summary and label.name == "quantile")
}

spec fn level_of(sample: Sample, kind: Kind) -> F64? {
  label = try sample.labels.items.first_where(label => is_level(label, kind))
  parse_number(label.value)
}

spec fn has_valid_level(sample: Sample, kind: Kind, role: Role) -> Bool {
  match role {
    :bucket => level_of(sample, kind) is some(bound) and not bound.is_nan()
    :quantile => level_of(sample, kind) is some(rank) and 0.0 <= rank <= 1.0
    :value | :sum | :count => not sample.labels.items.any(label => is_level(label, kind))
  }
}

spec fn is_valid_value(value: F64, kind: Kind, role: Role) -> Bool {
  match role {
    :bucket | :count => 0.0 <= value < F64.infinity()
    :value => kind != :counter or value >= 0.0 or value.is_nan()
    :quantile | :sum => true
  }
}
