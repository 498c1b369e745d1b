// Compares the package with a slow model. The model reads what each line of a text was meant to
// say, and calls none of the package's code.

import metriclines { Family, Mistake, Problem, Reason, Report, Series, SyntaxError }
import random
import ../helpers/random_texts { Line, Row, Tag, draw_lines, print_lines }

// A sample that's valid in itself. Its tags leave out the one that gives its level.
data Entry {
  line: Int,
  family: Text,
  tags: List<Tag>,
  part: Part,
  level: F64?,
  value: F64,
  timestamp_ms: Int?,
}

type Part = value | bucket | quantile | sum | count

// Every bound and quantile that a text may have, other than those that aren't numbers.
const levels: Map<Text, F64> = Map.of_pairs([
  ("-Inf", -F64.infinity()),
  ("-1", -1.0),
  ("-0", -0.0),
  ("0", 0.0),
  ("0.5", 0.5),
  ("0.9", 0.9),
  ("1", 1.0),
  ("1.0", 1.0),
  ("2", 2.0),
  ("2e0", 2.0),
  ("10", 10.0),
  ("+Inf", F64.infinity()),
  ("inf", F64.infinity()),
])

// A family's first declaration of one sort.
data Declared { value: Text, line: Int }

fn declared_kind(lines: [Line], family: Str) -> Declared? {
  for index, line in lines {
    if line is :kind(name, value) and name == family { return Declared { value, line: index + 1 } }
  }

  none
}

fn declared_help(lines: [Line], family: Str) -> Declared? {
  for index, line in lines {
    if line is :help(name, value) and name == family { return Declared { value, line: index + 1 } }
  }

  none
}

fn kind_of(lines: [Line], family: Str) -> Text {
  declared_kind(lines, family)?.value else "untyped"
}

fn parts_of(family: Str, kind: Str) -> List<(Text, Part)> {
  totals: List<(Text, Part)> = [("{family}_sum", :sum), ("{family}_count", :count)]
  match kind {
    "histogram" => totals + [("{family}_bucket", Part.bucket)]
    "summary" => totals + [("{family}", Part.quantile)]
    else => [("{family}", Part.value)]
  }
}

// The families that a line is about. Only a sample's name can lead to two.
fn owners(lines: [Line], line: Line) -> List<Text> {
  match line {
    :nameless(_) | :ignored(_) => []
    :kind(name, _) | :help(name, _) | :unknown_kind(name) => [name]
    :sample(row) => {
      var found = Set<Text>()
      for other in lines {
        if other is :kind(family, _) {
          parts = parts_of(family, kind_of(lines, family))
          if parts.any(part => part.0 == row.name) { found.add(family) }
        }
      }

      is_bucket = found.any(family => row.name == "{family}_bucket")
      if not row.after_name.is_empty() and not is_bucket { return [] }
      if found.is_empty() { [row.name] } else { found.keys().sorted() }
    }
  }
}

fn entry_of(row: Row, line: Int, family: Str, kind: Str) -> Entry fails Reason {
  (_, part) = parts_of(family, kind).first_where(one => one.0 == row.name) else fail :needs_suffix
  if not row.after_name.is_empty() { fail malformed(:bad_metric_name) }
  if row.is_garbled { fail malformed(:bad_value) }

  label = if kind == "histogram" { "le" } else if kind == "summary" { "quantile" } else { "" }
  written = row.tags.first_where(tag => tag.name == label)
  level = if written is some(tag) { levels.get(tag.value) } else { none }
  if part is :bucket | :quantile and written is none { fail :missing_label(label) }
  if part is :sum | :count and written is not none { fail :misplaced_label(label) }
  if part == :bucket and level is none { fail :bad_bound }
  if part == :quantile and not (level is some(rank) and 0.0 <= rank <= 1.0) { fail :bad_quantile }
  if part is :bucket | :count and not (0.0 <= row.value < F64.infinity()) { fail :bad_count }
  if kind == "counter" and row.value < 0.0 { fail :negative_counter }

  tags = row.tags.filter(tag => tag.name != label).sorted_by(tag => tag.name[..])
  Entry { line, family, tags, part, level, value: row.value, timestamp_ms: row.timestamp_ms }
}

// Returns the samples that are valid in themselves, and a problem for each bad line.
fn read_lines(lines: [Line]) -> (List<Entry>, List<Problem>) {
  var entries = List<Entry>(), problems = List<Problem>()
  for index, said in lines {
    line = index + 1
    families = owners(lines, said)
    if families.is_empty() and said is not :ignored(_) {
      problems.push(Problem { line, family: none, reason: malformed(:bad_metric_name) })
    }

    for family in families {
      {
        if families.first_where(other => other != family) is some(other) {
          fail Reason.contested_name(other)
        }

        match said {
          :sample(row) => entries.push(entry_of(row, line, family, kind_of(lines, family)))
          :kind(_, kind) => if declared_kind(lines, family) is some(first) and first.value != kind {
            fail Reason.conflicting_type(first.line)
          }
          :help(_, text) => if declared_help(lines, family) is some(first) and first.value != text {
            fail Reason.conflicting_help(first.line)
          }
          :unknown_kind(_) => fail malformed(:unknown_kind)
          :nameless(_) | :ignored(_) => {}
        }
      } catch reason {
        problems.push(Problem { line, family, reason })
      }
    }
  }

  (entries, problems)
}

// Returns each duplicate in a series, or else its first inconsistency.
fn faults_in(series: [Entry], kind: Str) -> List<(Int, Reason)> {
  duplicates = series.filter_map(entry => {
    first = try series.first_where(other => other.part == entry.part and other.level == entry.level)
    if first.line == entry.line { none } else { some((entry.line, Reason.duplicate(first.line))) }
  })

  if not duplicates.is_empty() { return duplicates }
  start = series[0].line
  if series.first_where(entry => entry.timestamp_ms != series[0].timestamp_ms) is some(stray) {
    return [(stray.line, :mixed_timestamps(start))]
  }

  if kind != "histogram" and kind != "summary" { return [] }
  if not series.any(entry => entry.part == :sum) { return [(start, :missing(:sum))] }
  count = series.first_where(entry => entry.part == :count) else return [(start, :missing(:count))]
  if kind == "summary" { return [] }

  buckets = series.filter(entry => entry.part == :bucket).sorted_by(entry => entry.level else 0.0)
  for i in 1..buckets.size {
    if buckets[i].value < buckets[i - 1].value {
      return [(buckets[i].line, :falling_count(buckets[i - 1].line))]
    }
  }

  last = buckets.first_where(entry => entry.level == F64.infinity())
    else return [(start, :missing(:bucket))]
  if last.value == count.value { [] } else { [(count.line, :wrong_total(last.line))] }
}

// Returns a description of each sound family, and the problems.
fn expected(lines: [Line]) -> (List<Text>, List<Problem>) {
  (entries, bad_lines) = read_lines(lines)
  var sound = List<Text>(), problems = copy bad_lines
  for family in Set.of(lines.flat_map(line => owners(lines, line))) {
    kind = kind_of(lines, family)
    all = entries.filter(entry => entry.family == family).group_by(entry => entry.tags).values()
    for (line, reason) in all.flat_map(series => faults_in(series, kind)) {
      is_excused = reason is :missing(_) and bad_lines.any(problem => problem.family == family)
      if not is_excused { problems.push(Problem { line, family, reason }) }
    }

    if not problems.any(problem => problem.family == family) {
      help = declared_help(lines, family)?.value
      sound.push("{family} {kind} {[help]} {all.map(series => describe_entries(series))}")
    }
  }

  (sound, problems.sorted_by(problem => (problem.line, problem.family else "")))
}

// Numbers are compared as text, so that NaN equals itself.
fn describe_entries(series: [Entry]) -> Text {
  Entry { line, tags, timestamp_ms, .. } = series[0]
  numbers = series
    .sorted_by(entry => (Int(entry.part), entry.level else 0.0))
    .map(entry => if entry.level is some(level) {
      "{level}: {entry.value}"
    } else {
      "{entry.value}"
    })

  "{line} {tags} {[timestamp_ms]} {numbers}"
}

// Describes what the package made, in the same words.
fn describe_family(family: Family) -> Text {
  (kind, series) = match family.metrics {
    :counter(all) => ("counter", all.map(one => describe_series(one, ["{one.value}"])))
    :gauge(all) => ("gauge", all.map(one => describe_series(one, ["{one.value}"])))
    :untyped(all) => ("untyped", all.map(one => describe_series(one, ["{one.value}"])))
    :histogram(all) => (
      "histogram",
      all.map(one => {
        buckets = one.value.buckets.map(bucket => "{bucket.bound}: {bucket.count}")
        describe_series(one, buckets + ["{one.value.sum}", "{one.value.count}"])
      }),
    )
    :summary(all) => (
      "summary",
      all.map(one => {
        quantiles = one.value.quantiles.map(quantile => "{quantile.rank}: {quantile.value}")
        describe_series(one, quantiles + ["{one.value.sum}", "{one.value.count}"])
      }),
    )
  }

  "{family.name} {kind} {[family.help]} {series}"
}

fn describe_series<T: Owned>(series: Series<T>, numbers: [Text]) -> Text {
  tags = series.labels.items.map(label => Tag { name: label.name, value: label.value })
  "{series.line} {tags} {[series.timestamp_ms]} {numbers}"
}

// The model never sees the printed text, so columns are left to src/lines.tests.
fn malformed(mistake: Mistake) -> Reason { :malformed(SyntaxError { column: 0, mistake }) }

fn without_column(problem: Problem) -> Problem {
  :malformed(error) = problem.reason else return problem
  Problem { ..problem, reason: malformed(error.mistake) }
}

// Puts an N in place of each number.
fn without_numbers(message: Str) -> Text {
  runs = message.bytes.chunks_by(byte => byte.is_digit())
  runs.map(run => if run[0].is_digit() { "N" } else { run.utf8_lossy() }).join("")
}

// Draws a text, and returns its report if the model agrees with that.
fn checked_report(edit rng: random.Rng) -> Report {
  lines = draw_lines(edit rng)
  text = print_lines(lines, edit rng)
  report = metriclines.parse(text)
  (sound, problems) = expected(lines)
  expect (text, report.families.map(describe_family)) == (text, sound)
  expect (text, report.problems.map(without_column)) == (text, problems)
  report
}

// Each message that a drawn text can lead to.
const possible_messages: List<Text> = [
  "expected a metric name",
  "expected a number that fits in N bits, +Inf, -Inf or NaN",
  "expected counter, gauge, histogram, summary or untyped",
  "line N declares another type",
  "line N has other help",
  "this sample could also belong to a",
  "this sample could also belong to a_count",
  "this sample could also belong to a_sum",
  "this sample could also belong to b",
  "this sample could also belong to b_bucket",
  "a histogram's samples have to end in _bucket, _sum or _count",
  "this sample needs the label le",
  "this sample needs the label quantile",
  "a sum or a count can't have the label le",
  "a sum or a count can't have the label quantile",
  "le has to be a number or +Inf",
  "quantile has to be a number from N to N",
  "a count has to be finite, and can't be negative",
  "a counter can't be negative",
  "this series is a duplicate of line N",
  "this timestamp differs from line N, in the same series",
  "this series has no bucket for +Inf",
  "this series has no sum",
  "this series has no count",
  "this bucket counts fewer than the lower one on line N",
  "this count differs from the +Inf bucket on line N",
]

test "the families and the problems are the model's, in any order of lines and labels" {
  var rng = random.new(1), histograms = 0, rejections = 0, messages = Map<Text, Int>()
  for _ in 0..2000 {
    report = checked_report(edit rng)
    histograms += report.families.count(family => family.metrics is :histogram([_, ..]))
    rejections += Set.of(report.problems.filter_map(problem => problem.family)).size
    for problem in report.problems { messages.increment(without_numbers("{problem.reason}")) }
  }

  // Otherwise the texts would be too easy, or too broken, to show much.
  expect histograms > 300 and rejections > 300
  expect messages.keys().sorted() == possible_messages.sorted()
  expect messages.all((_, times) => times >= 10)
}

// This gives `stet test --for` new texts.
test "the families and the problems are the model's, for any seed" (seed: u64) {
  var rng = random.new(seed)
  _ = checked_report(edit rng)
}
