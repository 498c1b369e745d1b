// Sorts a text's lines into families, and keeps those that have no problems.

import ./families { Family, Gathered, has_distinct_series, has_series, kind_of }
import ./kinds { Kind, Role, owner_of }
import ./labels { Labels }
import ./lines { Sample, is_comment, parse_line }
import ./meaning {
  Placed, Source, added, first_help, first_kind, fits, help_on, is_about, kind_on, leads_to,
  lists_duplicates, parsed, place, placed,
}
import ./problems { Problem, Reason, blames }
import ./readings { Reading, interpret }

// A family whose lines are still being read.
type Draft {
  kind: Declared<Kind>? = none,
  help: Declared<Text>? = none,
  gathered: Gathered = Gathered.new(),
  has_bad_line: Bool = false,
}

type Declared<T: Owned> { value: T, line: Int }

type Assembly { kinds: Map<Text, Kind>, drafts: Map<Text, Draft>, problems: List<Problem> }

// Returns the sound families in the order that they first appear, and the problems by line.
pub fn assemble(lines: [[u8]]) -> (List<Family>, List<Problem>) {
  spec source = Source { lines, kinds: declared_kinds(lines) }

  claim source.has_families(result.0)
  claim source.has_problems(result.1)

  var assembly = Assembly { kinds: declared_kinds(lines), drafts: Map(), problems: [] }
  for index, line in lines {
    invariant identical(assembly.kinds, source.kinds)
    invariant every family: Str, labels: Labels {
      identical(assembly.readings_of(family, labels), source.readings(family, labels, index))
    }

    invariant every family: Str {
      assembly.drafts.has(family) == any i in 0..index { source.is_about(i, family) }
    }

    invariant every family: Str {
      assembly.kind_declared(family) == first_kind(lines[..index], family)
    }

    invariant every family: Str {
      assembly.help_declared(family) == first_help(lines[..index], family)
    }

    invariant every family: Str {
      assembly.has_bad_line(family) == blames(assembly.problems, family)
    }

    invariant every i in 0..index { source.is_reported(i, assembly.problems) }
    invariant every problem in assembly.problems {
      source.is_bad(problem.line - 1) and source.is_located(problem)
    }

    prove assembly.refuses(line, index + 1) == source.is_bad(index)
    assembly.add_line(line, index + 1)
  }

  prove every name: Str {
    assembly.has_bad_line(name)
      == any index in 0..lines.size { source.is_about(index, name) and source.is_bad(index) }
  }

  prove every name, draft in assembly.drafts {
    every labels: Labels {
      identical(draft.gathered.readings_of(labels), source.series(name, labels))
    }
  }

  prove every name, draft in assembly.drafts { draft.gathered.suits(source.kind_of(name)) }
  prove every name, draft in assembly.drafts {
    source.is_sound(name)
      == (not draft.has_bad_line and draft.gathered.is_consistent(source.kind_of(name)))
  }

  prove every name: Str { assembly.drafts.has(name) or source.is_sound(name) }
  prove every problem: Problem {
    if assembly.may_find(problem) { source.is_located(problem) }
  }

  prove every family: Family {
    if assembly.may_give(family) { source.is_sound(family.name) and source.describes(family) }
  }

  assembly.finish()
}

// This is a pass of its own, so that a sample can come before its TYPE line.
pub fn declared_kinds(lines: [[u8]]) -> Map<Text, Kind> {
  claim every name: Str { result.get(name) == first_kind(lines, name) }

  var kinds = Map<Text, Kind>()
  for at, line in lines {
    invariant every name: Str { kinds.get(name) == first_kind(lines[..at], name) }

    if is_comment(line) and parse_line(line) is :kind(name, kind) and not kinds.has(name) {
      kinds[name] = kind
    }
  }

  kinds
}

fn Assembly.add_line(edit self, text: [u8], line: Int) {
  spec was = old self
  spec is_bad = was.refuses(text, line)

  proved require 1 <= line <= Size.max_items()

  claim identical(@kinds, was.kinds)
  claim every family: Str {
    @drafts.has(family) == (was.drafts.has(family) or is_about(text, family, was.kinds))
  }

  claim every family: Str {
    @kind_declared(family) == (was.kind_declared(family) else kind_on(text, family))
  }

  claim every family: Str {
    @help_declared(family) == (was.help_declared(family) else help_on(text, family))
  }

  claim every family: Str, labels: Labels {
    identical(
      @readings_of(family, labels),
      was.readings_of(family, labels) + added(placed(text, line, was.kinds), family, labels),
    )
  }

  claim every family: Str {
    @has_bad_line(family)
      == (was.has_bad_line(family) or (is_bad and is_about(text, family, was.kinds)))
  }

  claim was.problems.is_prefix_of(@problems) and (@problems.size > was.problems.size) == is_bad
  claim every i in was.problems.size..@problems.size {
    @problems[i].line == line and fits(@problems[i], text, was.kinds)
  }

  claim every family: Str {
    if is_bad and is_about(text, family, was.kinds) {
      any i in was.problems.size..@problems.size { @problems[i].family == family }
    }
  }

  proof {
    unfold parsed(text)
    unfold was.refuses(text, line)
    unfold placed(text, line, was.kinds)
  }

  match take parse_line(text) {
    :ignored => {}
    :help(name, help) => if clash(edit @draft(name).help, help, line) is some(first_line) {
      @reject(name, line, :conflicting_help(first_line))
    }
    :kind(name, kind) => if clash(edit @draft(name).kind, kind, line) is some(first_line) {
      @reject(name, line, :conflicting_type(first_line))
    }
    :sample(sample) => @add_sample(sample, line)
    :malformed(:unknown, error) =>
      @problems.push(Problem { line, family: none, reason: :malformed(error) })
    :malformed(:family(name), error) => @reject(name, line, :malformed(error))
    :malformed(:sample(name), error) => if @route(name, line) is some((family, _)) {
      @reject(family, line, :malformed(error))
    }
  }
}

// Records a family's first declaration. If this one contradicts it, returns the first one's line.
fn clash<T: Owned + Equal>(edit declared: Declared<T>?, take value: T, line: Int) -> Int? {
  if declared is some(first) {
    return if first.value == value { none } else { first.line }
  }

  declared = Declared { value, line }
  none
}

fn Assembly.add_sample(edit self, take sample: Sample, line: Int) {
  spec was = old self
  spec name = (old sample).name

  proved require 1 <= line <= Size.max_items()

  claim if place(old sample, line, was.kinds) is some(one) {
    @has_gathered(was, one)
  } else {
    @has_rejected(was, line, family => leads_to(name, family, was.kinds))
  }

  (family, role) = @route(sample.name, line) else return
  (labels, reading) = interpret(sample, line, @kind_of(family), role) catch reason {
    @reject(family, line, reason)
    return
  }

  @draft(family).gathered.add(labels, reading)
}

// Returns the family and the role of a sample's name, or else reports why it has none.
fn Assembly.route(edit self, name: Str, line: Int) -> (Str, Role)? {
  from name

  spec was = old self

  claim if owner_of(name, was.kinds) is :family(family, role) {
    result == (family, role) and identical(self, was)
  } else {
    result is none and @has_rejected(was, line, family => leads_to(name, family, was.kinds))
  }

  match owner_of(name, @kinds) {
    :family(family, role) => return (family, role)
    :needs_suffix => @reject(name, line, :needs_suffix)
    :contested(base) => {
      // Giving the line to either one could pass off the other's number as its own.
      @reject(base, line, :contested_name(name))
      @reject(name, line, :contested_name(base))
    }
  }

  none
}

fn Assembly.reject(edit self, family: Str, line: Int, take reason: Reason) {
  claim @has_rejected(old self, line, name => name == family)

  @draft(family).has_bad_line = true
  @problems.push(Problem { line, family, reason })
}

fn Assembly.draft(edit self, name: Str) -> edit Draft {
  @drafts.get_or_insert_by(name, () => Draft {})
}

fn Assembly.kind_of(self, name: Str) -> Kind { @kinds.get(name) else :untyped }

fn Assembly.finish(take self) -> (List<Family>, List<Problem>) {
  spec was = old self

  claim result.1.sorted((a, b) => a.line < b.line)
  claim result.0.all_distinct(family => family.name)
  claim every family in result.0 { was.may_give(family) }
  claim every problem in was.problems { result.1.has(problem) }
  claim every problem in result.1 { was.problems.has(problem) or was.may_find(problem) }
  claim every name, draft in was.drafts { draft.is_settled(name, result.0, result.1) }

  spec whole = self
  spec all = @drafts.entry_list()
  var families = List<Family>(), problems = take @problems
  for at, (name, draft) in take @drafts.into_list() {
    invariant families.all_distinct(family => family.name)
    invariant every family in families {
      any i in 0..at { all[i].key == family.name }
    }

    invariant every family in families { whole.may_give(family) }
    invariant every problem in whole.problems { problems.has(problem) }
    invariant every problem in problems { whole.problems.has(problem) or whole.may_find(problem) }
    invariant every i in 0..at { all[i].value.is_settled(all[i].key, families, problems) }

    metrics = draft.gathered.into_metrics(@kinds.get(name) else :untyped) catch inconsistent {
      spec faults = inconsistent.faults
      spec earlier = problems
      for done, fault in take inconsistent.faults {
        invariant earlier.is_prefix_of(problems)
        invariant every problem in problems {
          whole.problems.has(problem) or whole.may_find(problem)
        }

        invariant every one in faults[..done] {
          (all[at].value.has_bad_line and one.reason is :missing(_)) or any problem in problems {
            problem.line == one.line and problem.family == name and problem.reason == one.reason
          }
        }

        // A part that seems to be missing may be on the line that was refused.
        if draft.has_bad_line and fault.reason is :missing(_) { continue }
        problems.push(Problem { line: fault.line, family: name, reason: fault.reason })
      }

      continue
    }

    if not draft.has_bad_line {
      families.push(Family { name, help: draft.help?.value, metrics })
    }
  }

  problems.sort_by_int(problem => problem.line)
  (families, problems)
}

spec fn Assembly.readings_of(self, family: Str, labels: Labels) -> [Reading] {
  if @drafts.get(family) is some(draft) { draft.gathered.readings_of(labels) } else { [] }
}

spec fn Assembly.kind_declared(self, family: Str) -> Kind? { (try @drafts.get(family)).kind?.value }

spec fn Assembly.help_declared(self, family: Str) -> Text? { (try @drafts.get(family)).help?.value }

spec fn Assembly.has_bad_line(self, family: Str) -> Bool {
  @drafts.get(family) is some(draft) and draft.has_bad_line
}

// Since it was as given, all that's happened is that these families were rejected on this line.
spec fn Assembly.has_rejected(self, was: Assembly, line: Int, is_blamed: fn(Str) -> Bool) -> Bool {
  @keeps_declarations(was)
    and every family: Str, labels: Labels {
      identical(@readings_of(family, labels), was.readings_of(family, labels))
    }
    and every family: Str {
      @drafts.has(family) == (was.drafts.has(family) or is_blamed(family))
    }
    and every family: Str {
      @has_bad_line(family) == (was.has_bad_line(family) or is_blamed(family))
    }
    and was.problems.is_prefix_of(@problems)
    and was.problems.size < @problems.size
    and every i in was.problems.size..@problems.size {
      @problems[i].line == line and @problems[i].family is some(family) and is_blamed(family)
    }
    and every family: Str {
      if is_blamed(family) {
        any i in was.problems.size..@problems.size { @problems[i].family == family }
      }
    }
}

// Or all that's happened is that this sample was added to its series.
spec fn Assembly.has_gathered(self, was: Assembly, one: Placed) -> Bool {
  @keeps_declarations(was)
    and every family: Str, labels: Labels {
      identical(
        @readings_of(family, labels),
        was.readings_of(family, labels) + added(one, family, labels),
      )
    }
    and every family: Str {
      @drafts.has(family) == (was.drafts.has(family) or family == one.family)
    }
    and every family: Str { @has_bad_line(family) == was.has_bad_line(family) }
    and identical(@problems, was.problems)
}

spec fn Assembly.keeps_declarations(self, was: Assembly) -> Bool {
  identical(@kinds, was.kinds)
    and every family: Str { @kind_declared(family) == was.kind_declared(family) }
    and every family: Str { @help_declared(family) == was.help_declared(family) }
}

spec fn Assembly.refuses(self, text: [u8], line: Int) -> Bool {
  opaque

  match parsed(text) {
    :ignored => false
    :malformed(_, _) => true
    :sample(_) => placed(text, line, @kinds) is none
    :help(name, help) => @help_declared(name) is some(first) and first != help
    :kind(name, kind) => @kind_declared(name) is some(first) and first != kind
  }
}

// The family is its draft's, which has no bad line and no inconsistent series.
spec fn Assembly.may_give(self, family: Family) -> Bool {
  draft = @drafts.get(family.name) else return false
  kind = @kind_of(family.name)
  not draft.has_bad_line
    and family.help == draft.help?.value
    and kind_of(family.metrics) == kind
    and has_distinct_series(family.metrics)
    and if draft.gathered.suits(kind) {
      draft.gathered.is_consistent(kind) and every labels: Labels {
        has_series(family.metrics, labels, draft.gathered.readings_of(labels))
      }
    }
}

// The problem is on a line of a draft that has an inconsistent series.
spec fn Assembly.may_find(self, problem: Problem) -> Bool {
  name = problem.family else return false
  draft = @drafts.get(name) else return false
  kind = @kind_of(name)
  draft.gathered.has_line(problem.line)
    and not (draft.gathered.suits(kind) and draft.gathered.is_consistent(kind))
}

// The draft became a family or has a problem, and all of its duplicates are reported.
spec fn Draft.is_settled(self, name: Str, families: [Family], problems: [Problem]) -> Bool {
  (@has_bad_line or blames(problems, name) or any family in families { family.name == name })
    and every labels: Labels {
      lists_duplicates(problems, name, @gathered.readings_of(labels))
    }
}
