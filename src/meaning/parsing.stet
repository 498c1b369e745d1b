// What a text's lines say, in the terms that proved.stet and parse's claims use. None of this runs.

import ../families { Family, Metrics, Series, has_distinct_series, has_series, kind_of }
import ../kinds { Kind, is_bucket_name, owner_of }
import ../labels { Labels }
import ../lines { Line, Sample, parse_line }
import ../problems { Problem, blames, has_duplicate }
import ../readings { Reading, interpret, suits }
import ../series { all_suit, are_in_line_order, is_consistent, repeats }

type Kinds = Map<Text, Kind>

// The proofs start from here, so they hold whatever parse_line makes of a line.
pub spec fn parsed(text: [u8]) -> Line {
  opaque

  // A proof's lists can be longer than any that code can hold.
  if text.size <= Size.max_items() { parse_line(text) } else { :ignored }
}

pub spec fn kind_on(text: [u8], family: Str) -> Kind? {
  if parsed(text) is :kind(name, kind) and name == family { kind } else { none }
}

pub spec fn help_on(text: [u8], family: Str) -> Text? {
  if parsed(text) is :help(name, help) and name == family { help } else { none }
}

// The kind on a family's first valid TYPE line.
pub spec fn first_kind(lines: [[u8]], family: Str) -> Kind? {
  last = lines.last() else return none
  first_kind(lines[..lines.size - 1], family) else kind_on(last, family)
}

// The text on a family's first valid HELP line.
pub spec fn first_help(lines: [[u8]], family: Str) -> Text? {
  last = lines.last() else return none
  first_help(lines[..lines.size - 1], family) else help_on(last, family)
}

// The line declares the family, or has a sample's name that leads to it.
pub spec fn is_about(text: [u8], family: Str, kinds: Kinds) -> Bool {
  opaque

  match parsed(text) {
    :ignored | :malformed(:bad_declaration_name, _) => false
    :help(name, _) | :kind(name, _) | :malformed(:family(name), _) => name == family
    :sample(sample) => leads_to(sample.name, family, kinds)
    :malformed(:sample(name), _) => leads_to(name, family, kinds)
    :malformed(:bad_sample_name(start), _) =>
      is_bucket_name(start, kinds) and leads_to(start, family, kinds)
  }
}

pub spec fn leads_to(name: Str, family: Str, kinds: Kinds) -> Bool {
  match owner_of(name, kinds) {
    :family(base, _) => family == base
    :contested(base) => family == base or family == name
    :needs_suffix => family == name
  }
}

// A valid sample, and the series that its name and labels lead to.
pub spec data Placed { family: Str, labels: Labels, reading: Reading }

pub spec fn placed(text: [u8], line: Int, kinds: Kinds) -> Placed? {
  opaque

  claim if result is some(one) {
    one.reading.line == line
      and suits(one.reading, kinds.get(one.family) else :untyped)
      and is_about(text, one.family, kinds)
  }

  if parsed(text) is :sample(sample) { place(sample, line, kinds) } else { none }
}

pub spec fn place(sample: Sample, line: Int, kinds: Kinds) -> Placed? {
  opaque

  claim if result is some(one) {
    one.reading.line == line
      and suits(one.reading, kinds.get(one.family) else :untyped)
      and owner_of(sample.name, kinds) == :family(one.family, one.reading.role)
  }

  if not (1 <= line <= Size.max_items()) { return none }
  :family(family, role) = owner_of(sample.name, kinds) else return none
  kind = kinds.get(family) else :untyped
  (labels, reading) = interpret(sample, line, kind, role) catch _ { return none }
  Placed { family, labels, reading }
}

// What a line adds to one series.
pub spec fn added(one: Placed?, family: Str, labels: Labels) -> [Reading] {
  if one is some(sample) and sample.family == family and sample.labels == labels {
    [sample.reading]
  } else {
    []
  }
}

// The line is about the problem's family, or if the problem has none, has no name that leads to
// one.
pub spec fn fits(problem: Problem, text: [u8], kinds: Kinds) -> Bool {
  if problem.family is some(name) {
    is_about(text, name, kinds)
  } else {
    parsed(text) is :malformed(:bad_declaration_name, _)
      or (parsed(text) is :malformed(:bad_sample_name(start), _)
        and not is_bucket_name(start, kinds))
  }
}

// A text's lines, and the kinds that they declare. The line at index 0 is line 1.
pub data Source { lines: List<[u8]>, kinds: Kinds }

pub spec fn Source.kind_of(self, family: Str) -> Kind { @kinds.get(family) else :untyped }

pub spec fn Source.is_about(self, index: Int, family: Str) -> Bool {
  @lines.get(index) is some(text) and is_about(text, family, @kinds)
}

// The readings of one series that are on the first lines.
pub spec fn Source.readings(self, family: Str, labels: Labels, count: Int) -> [Reading] {
  claim all_suit(result, @kind_of(family)) and are_in_line_order(result)
  claim every reading in result {
    1 <= reading.line <= count and @is_about(reading.line - 1, family)
  }

  text = @lines.get(count - 1) else return []
  @readings(family, labels, count - 1) + added(placed(text, count, @kinds), family, labels)
}

// The line is malformed, is a sample that isn't valid, or contradicts an earlier declaration.
pub spec fn Source.is_bad(self, index: Int) -> Bool {
  opaque

  text = @lines.get(index) else return false
  match parsed(text) {
    :ignored => false
    :malformed(_, _) => true
    :sample(_) => placed(text, index + 1, @kinds) is none
    :help(name, help) => first_help(@lines[..index], name) is some(first) and first != help
    :kind(name, kind) => first_kind(@lines[..index], name) is some(first) and first != kind
  }
}

pub spec fn Source.is_located(self, problem: Problem) -> Bool {
  @lines.get(problem.line - 1) is some(text) and fits(problem, text, @kinds)
}

// If the line is bad, it has a problem, and one for each family that it's about.
pub spec fn Source.is_reported(self, index: Int, problems: [Problem]) -> Bool {
  if @is_bad(index) {
    any problem in problems { problem.line == index + 1 } and every family: Str {
      if @is_about(index, family) {
        any problem in problems { problem.line == index + 1 and problem.family == family }
      }
    }
  }
}

pub spec fn Source.mentions(self, family: Str) -> Bool {
  any index in 0..@lines.size { @is_about(index, family) }
}

pub spec fn Source.series(self, family: Str, labels: Labels) -> [Reading] {
  @readings(family, labels, @lines.size)
}

// None of the family's own lines is bad, and each of its series is consistent.
pub spec fn Source.is_sound(self, family: Str) -> Bool {
  opaque

  every index in 0..@lines.size { not (@is_about(index, family) and @is_bad(index)) }
    and every labels: Labels {
      @series(family, labels).is_empty() or is_consistent(@series(family, labels), @kind_of(family))
    }
}

// The family has what its lines say, and nothing else.
pub spec fn Source.describes(self, family: Family) -> Bool {
  opaque

  @mentions(family.name)
    and kind_of(family.metrics) == @kind_of(family.name)
    and family.help == first_help(@lines, family.name)
    and has_distinct_series(family.metrics)
    and every labels: Labels {
      has_series(family.metrics, labels, @series(family.name, labels))
    }
}

// These are all of the sound families, once each, and no others.
pub spec fn Source.has_families(self, families: [Family]) -> Bool {
  families.all_distinct(family => family.name)
    and every family in families { @is_sound(family.name) and @describes(family) }
    and every name: Str {
      if @mentions(name) and @is_sound(name) {
        any family in families { family.name == name }
      }
    }
}

// The problems name just the families that aren't sound, each on a line of its own. They're in
// order of line, and include every bad line and every duplicate.
pub spec fn Source.has_problems(self, problems: [Problem]) -> Bool {
  problems.sorted((a, b) => a.line < b.line)
    and every name: Str { blames(problems, name) == not @is_sound(name) }
    and every problem in problems { @is_located(problem) }
    and every index in 0..@lines.size { @is_reported(index, problems) }
    and every name: Str, labels: Labels { lists_duplicates(problems, name, @series(name, labels)) }
}

pub spec fn lists_duplicates(problems: [Problem], family: Str, readings: [Reading]) -> Bool {
  if are_in_line_order(readings) {
    every later in readings {
      every earlier in readings {
        if repeats(later, earlier) { has_duplicate(problems, family, later.line) }
      }
    }
  }
}

// The line at this index, if it's a valid sample.
pub spec fn sample_at(source: Source, index: Int) -> Placed? {
  placed(try source.lines.get(index), index + 1, source.kinds)
}

// Both lines are samples with the same name, and the same labels in any order.
pub spec fn are_alike(first: [u8], second: [u8]) -> Bool {
  parsed(first) is :sample(a)
    and parsed(second) is :sample(b)
    and a.name == b.name
    and is_permutation(a.labels.items, b.labels.items)
}

// Each number of a counter, a gauge or an untyped family is from a line with just its name.
pub spec fn is_from_its_own_name(family: Family, source: Source) -> Bool {
  if family.metrics is :counter(all) | :gauge(all) | :untyped(all) {
    every one in all {
      source.lines.get(one.line - 1) is some(text) and says(text, family.name, one.value)
    }
  }
}

pub spec fn says(text: [u8], name: Str, value: F64) -> Bool {
  parsed(text) is :sample(sample) and sample.name == name and identical(sample.value, value)
}

// A caller can find the reading's number in these metrics, under its labels and its timestamp.
pub spec fn holds(metrics: Metrics, labels: Labels, reading: Reading) -> Bool {
  Reading { role, level, value, .. } = reading
  match metrics {
    :counter(all) | :gauge(all) | :untyped(all) => any one in all {
      is_for(one, labels, reading) and identical(one.value, value)
    }
    :histogram(all) => any one in all {
      is_for(one, labels, reading) and match role {
        :sum => identical(one.value.sum, value)
        :count => identical(one.value.count, value)
        else => any bucket in one.value.buckets {
          bucket.bound == level and identical(bucket.count, value)
        }
      }
    }
    :summary(all) => any one in all {
      is_for(one, labels, reading) and match role {
        :sum => identical(one.value.sum, value)
        :count => identical(one.value.count, value)
        else => any quantile in one.value.quantiles {
          quantile.rank == level and identical(quantile.value, value)
        }
      }
    }
  }
}

spec fn is_for<T: Owned>(series: Series<T>, labels: Labels, reading: Reading) -> Bool {
  series.labels == labels and series.timestamp_ms == reading.timestamp_ms
}
