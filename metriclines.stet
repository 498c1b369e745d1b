// Parses monitoring lines such as `requests_total{path='/a'} 17`, and reassembles them into typed
// counters, gauges, histograms and summaries. It then says what happened between two reports, adds
// up series, and estimates quantiles.

pub module

// The text comes from other people's services.
must not panic

import ./src/assembly
import ./src/estimates
import ./src/families { has_no_negative_counter }
import ./src/histograms
import ./src/kinds
import ./src/labels
import ./src/lines
import ./src/meaning/parsing { Source }
import ./src/problems { blames }
import ./src/proofs/texts { described_counter_is_not_negative }
import ./src/report_change
import ./src/series
import ./src/series_change
import ./src/totals as adding

pub type Family = families.Family
pub type Metrics = families.Metrics
pub type Series<T: Owned> = families.Series<T>
pub type Labels = labels.Labels
pub type Label = labels.Label
pub type Histogram = histograms.Histogram
pub type Bucket = histograms.Bucket
pub type Summary = series.Summary
pub type Quantile = series.Quantile

pub type Problem = problems.Problem
pub type Reason = problems.Reason
pub type Role = kinds.Role
pub type SyntaxError = lines.SyntaxError
pub type Mistake = lines.Mistake

pub type Change = report_change.Change
pub type SeriesId = report_change.SeriesId
pub type Omission = report_change.Omission
pub type Cause = series_change.Cause
pub type BadTotal = adding.BadTotal
pub type Obstacle = adding.Obstacle
pub type Estimate = estimates.Estimate
pub type BadRank = estimates.BadRank

// The sound families, in the order that they first appear, and the problems, in order of line. A
// family that has a problem is left out whole.
pub data Report { families: List<Family>, problems: List<Problem> }

const byte_order_mark: [u8] = [0xef, 0xbb, 0xbf]

// Reads a whole text, whose lines can be in any order. It can be given as a Str or as bytes.
pub fn parse(text: [u8]) -> Report {
  spec source = source_of(text)

  claim terminates
  claim never panics

  // proved.stet says what this means for each of the rules in NOTES.md.
  claim source.has_families(result.families) and source.has_problems(result.problems)
  claim every family in result.families { has_no_negative_counter(family.metrics) } by {
    described_counter_is_not_negative(family, source)
  }

  (sound, found) = assembly.assemble((text.strip_prefix(byte_order_mark) else text).lines())
  Report { families: sound, problems: found }
}

// The text's lines and the types that they declare, which only claims use. It isn't a spec
// function, since a proof wouldn't then suppose that declared_kinds returns.
internal fn source_of(text: [u8]) -> Source {
  claim terminates
  claim never panics

  body = if text.starts_with(byte_order_mark) { text[byte_order_mark.size..] } else { text }
  lines = body.lines()
  Source { lines, kinds: assembly.declared_kinds(lines) }
}

// Searches for a family, and returns none if the text doesn't have it. If it was rejected, this
// fails with its first problem, so that a broken family isn't mistaken for an absent one.
pub fn Report.family(self, name: Str) -> read Family? fails Problem {
  from self

  claim fails == blames(@problems, name)
  claim if fails problem {
    problem.family == name
      and any at, one in @problems { one == problem and not blames(@problems[..at], name) }
  }

  claim if succeeds {
    if result is some(family) {
      family.name == name and any one in @families { identical(one, family) }
    } else {
      every one in @families { one.name != name }
    }
  }

  if @problems.first_where(problem => problem.family == name) is some(problem) { fail problem }
  @families.first_where(family => family.name == name)
}

// Says what happened between two reports from the same service. Whatever can't be compared is in
// the result's left_out. Labels with the ignored names don't count when series are matched.
pub fn change_between(earlier: Report, later: Report, ignored: [Str] = []) -> Change {
  claim terminates
  claim never panics

  report_change.between(report_change.Inputs {
    earlier: earlier.families,
    later: later.families,
    rejected: earlier.rejected().union(later.rejected()),
    ignored: Set.of(ignored),
    is_earlier_in_doubt: earlier.is_in_doubt(),
  })
}

// It may have lost series that nothing in it names, as it would after a failed fetch.
fn Report.is_in_doubt(self) -> Bool {
  @families.is_empty() or @problems.any(problem => problem.family is none)
}

fn Report.rejected(self) -> Set<Str> {
  claim every name: Str { result.has(name) == blames(@problems, name) }

  var names = Set<Str>()
  for problem in @problems {
    if problem.family is some(name) { names.add(name) }
  }

  names
}

// Adds up the series that agree on the labels with these names, and drops their other labels. Take
// a change before its totals, since they can't show which series restarted or went.
pub fn totals(family: Family, kept: [Str]) -> Family fails BadTotal {
  claim terminates
  claim never panics

  adding.totals(family, Set.of(kept))
}

// Estimates the value at a rank from 0 to 1, such as 0.99 for the 99th percentile. Returns none if
// the histogram has no observations, or no finite bound.
pub fn estimate(histogram: Histogram, rank: F64) -> Estimate? fails BadRank {
  claim terminates
  claim never panics

  estimates.estimate(histogram, rank)
}
