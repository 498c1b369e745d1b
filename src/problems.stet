// What can be wrong with a text, and where.

import ./kinds { Role }
import ./lines { SyntaxError }

// Lines are counted from 1. The family is none if too little of the line's name could be read.
pub data Problem { line: Int, family: Text?, reason: Reason }

pub type Reason =
  | malformed(SyntaxError)
  | conflicting_type(first_line: Int)
  | conflicting_help(first_line: Int)
  | contested_name(other_family: Text)
  | needs_suffix
  | missing_label(name: Text)
  | misplaced_label(name: Text)
  | bad_bound
  | bad_quantile
  | bad_count
  | negative_counter
  | duplicate(first_line: Int)
  | mixed_timestamps(first_line: Int)
  | missing(Role)  // A histogram's bucket is the one for +Inf.
  | falling_count(lower_bucket_line: Int)
  | wrong_total(last_bucket_line: Int)

Problem is Shown {
  fn text(self) -> Text {
    column = if @reason is :malformed(error) { ", column {error.column}" } else { "" }
    family = if @family is some(name) { " {name}:" } else { "" }
    "line {@line}{column}:{family} {@reason}"
  }
}

Reason is Shown {
  fn text(self) -> Text {
    match self {
      :malformed(error) => error.mistake.message
      :conflicting_type(line) => "line {line} declares another type"
      :conflicting_help(line) => "line {line} has other help"
      :contested_name(other) => "this sample could also belong to {other}"
      :needs_suffix => "a histogram's samples have to end in _bucket, _sum or _count"
      :missing_label(name) => "this sample needs the label {name}"
      :misplaced_label(name) => "a sum or a count can't have the label {name}"
      :bad_bound => "le has to be a number or +Inf"
      :bad_quantile => "quantile has to be a number from 0 to 1"
      :bad_count => "a count has to be finite, and can't be negative"
      :negative_counter => "a counter can't be negative"
      :duplicate(line) => "this series is a duplicate of line {line}"
      :mixed_timestamps(line) => "this timestamp differs from line {line}, in the same series"
      :missing(:bucket) => "this series has no bucket for +Inf"
      :missing(role) => "this series has no {role.name}"
      :falling_count(line) => "this bucket counts fewer than the lower one on line {line}"
      :wrong_total(line) => "this count differs from the +Inf bucket on line {line}"
    }
  }
}

pub spec fn blames(problems: [Problem], family: Str) -> Bool {
  any problem in problems { problem.family == family }
}

pub spec fn has_duplicate(problems: [Problem], family: Str, line: Int) -> Bool {
  any problem in problems {
    problem.family == family and problem.line == line and problem.reason is :duplicate(_)
  }
}
