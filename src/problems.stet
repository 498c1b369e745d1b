// What can be wrong with a text, and where.

import ./lines { SyntaxError }

// Lines are counted from 1. The family is none if the line's name couldn't be read.
pub data Problem { line: Int, family: Text?, reason: Reason }

pub type Reason =
  | malformed(SyntaxError)
  | missing_label(name: Text)
  | misplaced_label(name: Text)
  | bad_bound
  | bad_quantile
  | bad_count
  | negative_counter

Problem is Shown {
  fn text(self) -> Text {
    column = if @reason is :malformed(error) { ", column {error.column}" } else { "" }
    family = if @family is some(name) { " {name}:" } else { "" }
    "line {@line}{column}:{family} {@reason}"
  }
}

Reason is Shown {
  fn text(self) -> Text {
    match self {
      :malformed(error) => error.mistake.message
      :missing_label(name) => "this sample needs the label {name}"
      :misplaced_label(name) => "a sum or a count can't have the label {name}"
      :bad_bound => "le has to be a number or +Inf"
      :bad_quantile => "quantile has to be a number from 0 to 1"
      :bad_count => "a count has to be finite, and can't be negative"
      :negative_counter => "a counter can't be negative"
    }
  }
}
