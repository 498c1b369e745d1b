// The harms that the rules in NOTES.md forbid, each proved never to come of any text.

import ./metriclines { Report, change_between, estimate, parse, source_of, totals }
import ./src/estimates { holds_rank, is_exact_at_edge, is_within, never_falls }
import ./src/families {
  Family, has_no_negative_counter, have_no_negative_counter, have_no_repeats, includes,
}
import ./src/histograms { Histogram }
import ./src/labels { Label, Labels, key_of, keys_compare_other_labels }
import ./src/meaning/parsing {
  are_alike, first_kind, holds, is_from_its_own_name, parsed, sample_at,
}
import ./src/problems { blames, has_duplicate }
import ./src/proofs/texts {
  bucket_name_leads_to_its_histogram, described_family_is_from_its_own_name,
  repeated_line_is_reported, sample_reaches_its_series, series_holds_its_readings,
}
import ./src/report_change { has_successor, is_change_of }

// Rule 2. Of two valid samples for the same part of a series, the later is reported, and neither
// is given to the caller.
pub proof fn no_duplicate_is_picked(text: [u8], earlier: Size, later: Size) {
  spec source = source_of(text)
  spec report = parse(text)

  claim if earlier < later
      and sample_at(source, earlier) is some(a)
      and sample_at(source, later) is some(b) {
    if a.family == b.family
        and a.labels == b.labels
        and a.reading.role == b.reading.role
        and a.reading.level == b.reading.level {
      has_duplicate(report.problems, b.family, later + 1)
        and every family in report.families { family.name != b.family }
    }
  }

  sample_reaches_its_series(source, earlier, source.lines.size)
  sample_reaches_its_series(source, later, source.lines.size)
}

// Rules 1 and 2. Two lines with the same name and labels never both pass, whatever their values.
pub proof fn no_repeated_line_passes(text: [u8], earlier: Size, later: Size) {
  spec source = source_of(text)

  claim if earlier < later
      and source.lines.get(earlier) is some(first)
      and source.lines.get(later) is some(second)
      and are_alike(first, second) {
    any problem in parse(text).problems { problem.line == earlier + 1 or problem.line == later + 1 }
  }

  repeated_line_is_reported(source, parse(text).problems, earlier, later)
}

// Rule 4. The first valid TYPE line decides a family's type, and a counter, a gauge or an untyped
// family never gets a number from a line with any other name.
pub proof fn no_suffix_joins_a_plain_family(text: [u8]) {
  spec source = source_of(text)

  claim every name: Str { source.kinds.get(name) == first_kind(source.lines, name) }
  claim every family in parse(text).families { is_from_its_own_name(family, source) } by {
    described_family_is_from_its_own_name(family, source)
  }
}

// Rule 5. A valid sample is in its family, or a problem names that family. Any other sample, and
// any line that can't be read, has a problem on its own line. By parse_line's claim, that covers
// every line that isn't blank or a comment.
pub proof fn no_sample_goes_missing(text: [u8], index: Size) {
  spec source = source_of(text)
  spec report = parse(text)

  claim if sample_at(source, index) is some(one) {
    blames(report.problems, one.family) or any family in report.families {
      family.name == one.family and holds(family.metrics, one.labels, one.reading)
    }
  } else {
    if source.lines.get(index) is some(line) and parsed(line) is :sample(_) | :malformed(_, _) {
      any problem in report.problems { problem.line == index + 1 }
    }
  }

  sample_reaches_its_series(source, index, source.lines.size)
  if sample_at(source, index) is some(one) {
    prove every family in report.families {
      if family.name == one.family { holds(family.metrics, one.labels, one.reading) }
    } by {
      series_holds_its_readings(family.metrics, one.labels, source.series(one.family, one.labels))
    }
  }
}

// Rule 6. A family whose own lines are sound can be looked up, whatever else is in the text.
pub proof fn no_sound_family_is_lost(text: [u8], name: Str) {
  spec source = source_of(text)

  claim if source.mentions(name) and source.is_sound(name) {
    parse(text).family(name) is some(family) and source.describes(family)
  }
}

// Rule 8. That goes for any series of a family that was rejected, too.
pub proof fn no_series_is_lost_or_doubled(first: [u8], second: [u8], name: Str, labels: Labels) {
  spec earlier = parse(first)
  spec later = parse(second)

  claim if includes(earlier.families, name, labels)
      or includes(later.families, name, labels)
      or blames(earlier.problems, name)
      or blames(later.problems, name) {
    change_between(earlier, later).accounts_for(name, labels)
  }

  prove have_no_repeats(earlier.families)
  prove have_no_repeats(later.families)
}

// Rule 8, when labels are ignored. The only series that's not accounted for under its own labels is
// the earlier one of a pair, whose later one is.
pub proof fn ignoring_loses_no_series(
  first: [u8],
  second: [u8],
  ignored: [Str],
  name: Str,
  labels: Labels,
) {
  spec earlier = parse(first)
  spec later = parse(second)
  spec change = change_between(earlier, later, ignored)

  claim if includes(later.families, name, labels)
      or blames(earlier.problems, name)
      or blames(later.problems, name) {
    change.accounts_for(name, labels)
  }

  claim if includes(earlier.families, name, labels) {
    change.accounts_for(name, labels)
      or has_successor(name, labels, earlier.families, later.families, Set.of(ignored))
  }

  prove have_no_repeats(earlier.families)
  prove have_no_repeats(later.families)
}

// Rule 10. A series is only compared with one of its own family that has its key, and keys
// are equal just if all the labels that weren't named are.
pub proof fn no_other_series_is_matched(
  earlier: Report,
  later: Report,
  ignored: [Str],
  a: Labels,
  b: Labels,
) {
  spec names = Set.of(ignored)

  claim every family in change_between(earlier, later, ignored).families {
    is_change_of(family, earlier.families, later.families, names)
  }

  claim (key_of(a, names) == key_of(b, names)) == every label: Label {
    ignored.has(label.name) or a.items.has(label) == b.items.has(label)
  }

  claim if ignored.is_empty() { (key_of(a, names) == key_of(b, names)) == (a == b) }

  keys_compare_other_labels(a, b, names)
}

// Rule 3, for counters. Histogram's own claims cover every histogram, however it was made.
pub proof fn no_counter_is_negative(
  first: [u8],
  second: [u8],
  ignored: [Str],
  family: Family,
  kept: [Str],
) {
  claim have_no_negative_counter(parse(second).families)
  claim have_no_negative_counter(change_between(parse(first), parse(second), ignored).families)
  claim if has_no_negative_counter(family.metrics) and totals(family, kept) returns total {
    has_no_negative_counter(total.metrics)
  }
}

// Rule 9.
pub proof fn no_estimate_strays(histogram: Histogram, rank: F64, higher: F64) {
  require 0.0 <= rank <= higher <= 1.0

  claim if estimate(histogram, rank) is some(found) {
    any at in 0..histogram.buckets.size {
      holds_rank(histogram, at, rank)
        and is_within(found, histogram.buckets, at)
        and is_exact_at_edge(found, histogram, at, rank)
    }
      and estimate(histogram, higher) is some(next)
      and found.value <= next.value
  }

  never_falls(histogram, rank, higher)
}

// Rule 11. No lifetime count is marked as new, and none is given unmarked either.
pub proof fn doubt_makes_no_count_new(earlier: Report, later: Report, ignored: [Str]) {
  spec change = change_between(earlier, later, ignored)
  spec is_in_doubt = earlier.families.is_empty()
    or any problem in earlier.problems { problem.family is none }

  claim if is_in_doubt {
    change.has_no_new_count(earlier.families, later.families, Set.of(ignored))
  }
}

// Rule 12.
pub proof fn no_damaged_bucket_passes(text: [u8], index: Size, name: Str) {
  spec source = source_of(text)
  spec report = parse(text)

  claim if source.kinds.get(name) == :histogram
      and source.lines.get(index) is some(line)
      and parsed(line) is :malformed(:sample(start) | :bad_sample_name(start), _)
      and start.bytes == name.bytes + "_bucket".bytes {
    any problem in report.problems { problem.line == index + 1 and problem.family == name }
      and every family in report.families { family.name != name }
  }

  bucket_name_leads_to_its_histogram(source, index, name)
}
