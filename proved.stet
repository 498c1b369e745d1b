// The package's promises, in the order of the rules in NOTES.md. Each `claim` is a promise, and any
// steps below it only help the prover. src/meaning/ defines the terms for texts and for changes,
// and src/proofs/ has the lemmas.

import ./metriclines {
  BadTotal, Omission, Report, change_between, estimate, parse, source_of, totals,
}
import ./src/estimates { holds_rank, is_exact_at_edge, is_within, never_falls }
import ./src/families {
  Family, has_no_negative_counter, have_no_negative_counter, have_no_repeats, includes,
}
import ./src/histograms { Histogram }
import ./src/labels { Label, Labels, key_of, keys_compare_other_labels }
import ./src/meaning/parsing {
  are_alike, first_kind, holds, is_from_its_own_name, parsed, sample_at,
}
import ./src/messages { has_no_control }
import ./src/problems { blames, has_duplicate }
import ./src/proofs/texts {
  bucket_name_leads_to_its_histogram, described_family_is_from_its_own_name,
  repeated_line_is_reported, sample_reaches_its_series, series_holds_its_readings,
}
import ./src/report_change { has_successor, is_change_of }

// Rules 1 and 2. Two lines with the same name and labels never both pass, whatever their values.
pub proof fn no_repeated_line_passes(text: [u8], earlier: Size, later: Size) {
  spec source = source_of(text)

  claim if earlier < later
      and source.lines.get(earlier) is some(first)
      and source.lines.get(later) is some(second)
      and are_alike(first, second) {
    any problem in parse(text).problems { problem.line == earlier + 1 or problem.line == later + 1 }
  }

  repeated_line_is_reported(source, parse(text).problems, earlier, later)
}

// Rule 2. Of two valid samples for the same part of a series, the later is reported, and neither
// is given to the caller.
pub proof fn no_duplicate_is_picked(text: [u8], earlier: Size, later: Size) {
  spec source = source_of(text)
  spec report = parse(text)

  claim if earlier < later
      and sample_at(source, earlier) is some(a)
      and sample_at(source, later) is some(b) {
    if a.family == b.family
        and a.labels == b.labels
        and a.reading.role == b.reading.role
        and a.reading.level == b.reading.level {
      has_duplicate(report.problems, b.family, later + 1)
        and every family in report.families { family.name != b.family }
    }
  }

  sample_reaches_its_series(source, earlier, source.lines.size)
  sample_reaches_its_series(source, later, source.lines.size)
}

// Rule 3, for counters.
pub proof fn no_counter_is_negative(
  first: [u8],
  second: [u8],
  ignored: [Str],
  family: Family,
  kept: [Str],
) {
  claim have_no_negative_counter(parse(second).families)
  claim have_no_negative_counter(change_between(parse(first), parse(second), ignored).families)
  claim if has_no_negative_counter(family.metrics) and totals(family, kept) returns total {
    has_no_negative_counter(total.metrics)
  }
}

// Rule 3, for histograms. It holds of every Histogram, so it doesn't matter which call gave it.
pub proof fn no_histogram_is_inconsistent(histogram: Histogram) {
  spec buckets = histogram.buckets

  claim every bucket in buckets { 0.0 <= bucket.count < F64.infinity() }
  claim every i in 1..buckets.size {
    buckets[i - 1].bound < buckets[i].bound and buckets[i - 1].count <= buckets[i].count
  }

  claim buckets.last() is some(last)
    and last.bound == F64.infinity()
    and last.count == histogram.count
}

// Rule 4. The first valid TYPE line decides a family's type, and a counter, a gauge or an untyped
// family never gets a number from a line with any other name.
pub proof fn no_suffix_joins_a_plain_family(text: [u8]) {
  spec source = source_of(text)

  claim every name: Str { source.kinds.get(name) == first_kind(source.lines, name) }
  claim every family in parse(text).families { is_from_its_own_name(family, source) } by {
    described_family_is_from_its_own_name(family, source)
  }
}

// Rule 5. A valid sample is in its family, or a problem names that family. Any other sample, and
// any line that can't be read, has a problem on its own line. By parse_line's claim, that covers
// every line that isn't blank or a comment.
pub proof fn no_sample_goes_missing(text: [u8], index: Size) {
  spec source = source_of(text)
  spec report = parse(text)

  claim if sample_at(source, index) is some(one) {
    blames(report.problems, one.family) or any family in report.families {
      family.name == one.family and holds(family.metrics, one.labels, one.reading)
    }
  } else {
    if source.lines.get(index) is some(line) and parsed(line) is :sample(_) | :malformed(_, _) {
      any problem in report.problems { problem.line == index + 1 }
    }
  }

  sample_reaches_its_series(source, index, source.lines.size)
  if sample_at(source, index) is some(one) {
    prove every family in report.families {
      if family.name == one.family { holds(family.metrics, one.labels, one.reading) }
    } by {
      series_holds_its_readings(family.metrics, one.labels, source.series(one.family, one.labels))
    }
  }
}

// Rule 6. A family whose own lines are sound can be looked up, whatever else is in the text.
pub proof fn no_sound_family_is_lost(text: [u8], name: Str) {
  spec source = source_of(text)

  claim if source.mentions(name) and source.is_sound(name) {
    parse(text).family(name) is some(family) and source.describes(family)
  }
}

// Rule 7 has to be claimed on the functions themselves. In metriclines.stet, parse, change_between,
// totals and estimate each claim that they terminate and never panic.

// Rule 8. That goes for any series of a family that was rejected, too. The only series that's not
// accounted for under its own labels is the earlier one of a pair that differs in ignored labels.
pub proof fn no_series_is_lost_or_doubled(
  first: [u8],
  second: [u8],
  ignored: [Str],
  name: Str,
  labels: Labels,
) {
  spec earlier = parse(first)
  spec later = parse(second)
  spec change = change_between(earlier, later, ignored)

  claim if includes(later.families, name, labels)
      or blames(earlier.problems, name)
      or blames(later.problems, name) {
    change.accounts_for(name, labels)
  }

  claim if includes(earlier.families, name, labels) {
    change.accounts_for(name, labels)
      or (not ignored.is_empty()
        and has_successor(name, labels, earlier.families, later.families, Set.of(ignored)))
  }

  // So there's no exception for a caller who leaves the names out.
  claim identical(change_between(earlier, later), change_between(earlier, later, []))

  prove have_no_repeats(earlier.families)
  prove have_no_repeats(later.families)
}

// Rule 9. If the rank is just at a bucket's edge, the estimate is exactly its bound, too.
pub proof fn no_estimate_strays(histogram: Histogram, rank: F64, higher: F64) {
  require 0.0 <= rank <= higher <= 1.0

  claim if estimate(histogram, rank) is some(found) {
    any at in 0..histogram.buckets.size {
      holds_rank(histogram, at, rank)
        and is_within(found, histogram.buckets, at)
        and is_exact_at_edge(found, histogram, at, rank)
    }
      and estimate(histogram, higher) is some(next)
      and found.value <= next.value
  }

  never_falls(histogram, rank, higher)
}

// Rule 10. A series is only compared with one of its own family that has its key, and keys are
// equal just if all the labels that weren't ignored are. It's only tested that series with equal
// labels are always matched, and never ambiguous, when no label is ignored.
pub proof fn no_other_series_is_matched(
  earlier: Report,
  later: Report,
  ignored: [Str],
  a: Labels,
  b: Labels,
) {
  spec names = Set.of(ignored)

  claim every family in change_between(earlier, later, ignored).families {
    is_change_of(family, earlier.families, later.families, names)
  }

  claim (key_of(a, names) == key_of(b, names)) == every label: Label {
    ignored.has(label.name) or a.items.has(label) == b.items.has(label)
  }

  claim if ignored.is_empty() { (key_of(a, names) == key_of(b, names)) == (a == b) }

  keys_compare_other_labels(a, b, names)
}

// Rule 11. No lifetime count is marked as new, and none is given unmarked either.
pub proof fn doubt_makes_no_count_new(earlier: Report, later: Report, ignored: [Str]) {
  spec change = change_between(earlier, later, ignored)
  spec is_in_doubt = earlier.families.is_empty()
    or any problem in earlier.problems { problem.family is none }

  claim if is_in_doubt {
    change.has_no_new_count(earlier.families, later.families, Set.of(ignored))
  }
}

// Rule 12. The line is reported as the histogram's, and the histogram isn't given.
pub proof fn no_damaged_bucket_passes(text: [u8], index: Size, name: Str) {
  spec source = source_of(text)
  spec report = parse(text)

  claim if source.kinds.get(name) == :histogram
      and source.lines.get(index) is some(line)
      and parsed(line) is :malformed(:sample(start) | :bad_sample_name(start), _)
      and start.bytes == name.bytes + "_bucket".bytes {
    any problem in report.problems { problem.line == index + 1 and problem.family == name }
      and every family in report.families { family.name != name }
  }

  bucket_name_leads_to_its_histogram(source, index, name)
}

// Rule 13. It's only tested of a problem's message, which takes nothing but names from the text.
pub proof fn no_message_has_a_control_character(omission: Omission, failure: BadTotal) {
  claim has_no_control(omission.text()) and has_no_control(failure.text())
}
