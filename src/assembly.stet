// Sorts a text's lines into families, and keeps those that have no problems.

part proofs/assembly

import ./families { Family, Gathered, has_distinct_series, has_series, kind_of }
import ./kinds { Kind, Role, is_bucket_name, owner_of }
import ./labels { Labels }
import ./lines { Sample, SyntaxError, is_comment, parse_line }
import ./meaning/parsing {
  Placed, Source, added, first_help, first_kind, fits, help_on, is_about, kind_on, leads_to,
  lists_duplicates, parsed, place, placed,
}
import ./problems { Problem, Reason, blames }
import ./readings { Reading, interpret }

// A family whose lines are still being read.
type Draft {
  kind: Declared<Kind>? = none,
  help: Declared<Text>? = none,
  gathered: Gathered = Gathered.new(),
  has_bad_line: Bool = false,
}

type Declared<T: Owned> { value: T, line: Int }

type Assembly { kinds: Map<Text, Kind>, drafts: Map<Text, Draft>, problems: List<Problem> }

// Returns the sound families in the order that they first appear, and the problems by line.
pub fn assemble(lines: [[u8]]) -> (List<Family>, List<Problem>) {
  spec source = Source { lines, kinds: declared_kinds(lines) }

  claim source.has_families(result.0)
  claim source.has_problems(result.1)

  var assembly = Assembly { kinds: declared_kinds(lines), drafts: Map(), problems: [] }
  for index, line in lines {
    invariant assembly.follows(source, index)

    spec was = assembly
    assembly.add_line(line, index + 1)
    proof still_follows(was, assembly, source, index)
  }

  proof drafts_agree_with_source(assembly, source)
  assembly.finish()
}

// This is a pass of its own, so that a sample can come before its TYPE line.
pub fn declared_kinds(lines: [[u8]]) -> Map<Text, Kind> {
  claim every name: Str { result.get(name) == first_kind(lines, name) }

  var kinds = Map<Text, Kind>()
  for at, line in lines {
    invariant every name: Str { kinds.get(name) == first_kind(lines[..at], name) }

    if is_comment(line) and parse_line(line) is :kind(name, kind) and not kinds.has(name) {
      kinds[name] = kind
    }
  }

  kinds
}

fn Assembly.add_line(edit self, text: [u8], line: Int) {
  spec was = old self

  proved require 1 <= line <= Size.max_items()

  claim @has_read(was, text, line)

  proof {
    unfold parsed(text)
    unfold was.refuses(text, line)
    unfold placed(text, line, was.kinds)
  }

  match take parse_line(text) {
    :ignored => {}
    :help(name, help) => if clash(edit @draft(name).help, help, line) is some(first_line) {
      @reject(name, line, :conflicting_help(first_line))
    }
    :kind(name, kind) => if clash(edit @draft(name).kind, kind, line) is some(first_line) {
      @reject(name, line, :conflicting_type(first_line))
    }
    :sample(sample) => @add_sample(sample, line)
    :malformed(:family(name), error) => @reject(name, line, :malformed(error))
    :malformed(:sample(name), error) => @reject_sample(name, line, error)
    // A histogram that lacks a bucket still looks sound, unlike one that lacks its sum or count.
    :malformed(:bad_sample_name(start), error) if is_bucket_name(start, @kinds) =>
      @reject_sample(start, line, error)
    :malformed(:bad_declaration_name | :bad_sample_name(_), error) =>
      @problems.push(Problem { line, family: none, reason: :malformed(error) })
  }
}

// Records a family's first declaration. If this one contradicts it, returns the first one's line.
fn clash<T: Owned + Equal>(edit declared: Declared<T>?, take value: T, line: Int) -> Int? {
  if declared is some(first) {
    return if first.value == value { none } else { first.line }
  }

  declared = Declared { value, line }
  none
}

fn Assembly.add_sample(edit self, take sample: Sample, line: Int) {
  spec was = old self
  spec name = (old sample).name

  proved require 1 <= line <= Size.max_items()

  claim if place(old sample, line, was.kinds) is some(one) {
    @has_gathered(was, one)
  } else {
    @has_rejected(was, line, family => leads_to(name, family, was.kinds))
  }

  (family, role) = @route(sample.name, line) else return
  (labels, reading) = interpret(sample, line, @kind_of(family), role) catch reason {
    @reject(family, line, reason)
    return
  }

  @draft(family).gathered.add(labels, reading)
}

fn Assembly.reject_sample(edit self, name: Str, line: Int, error: SyntaxError) {
  if @route(name, line) is some((family, _)) { @reject(family, line, :malformed(error)) }
}

// Returns the family and the role of a sample's name, or else reports why it has none.
fn Assembly.route(edit self, name: Str, line: Int) -> (Str, Role)? {
  from name

  spec was = old self

  claim if owner_of(name, was.kinds) is :family(family, role) {
    result == (family, role) and identical(self, was)
  } else {
    result is none and @has_rejected(was, line, family => leads_to(name, family, was.kinds))
  }

  match owner_of(name, @kinds) {
    :family(family, role) => return (family, role)
    :needs_suffix => @reject(name, line, :needs_suffix)
    :contested(base) => {
      // Giving the line to either one could pass off the other's number as its own.
      @reject(base, line, :contested_name(name))
      @reject(name, line, :contested_name(base))
    }
  }

  none
}

fn Assembly.reject(edit self, family: Str, line: Int, take reason: Reason) {
  claim @has_rejected(old self, line, name => name == family)

  @draft(family).has_bad_line = true
  @problems.push(Problem { line, family, reason })
}

fn Assembly.draft(edit self, name: Str) -> edit Draft {
  @drafts.get_or_insert_by(name, () => Draft {})
}

fn Assembly.kind_of(self, name: Str) -> Kind { @kinds.get(name) else :untyped }

fn Assembly.finish(take self) -> (List<Family>, List<Problem>) {
  spec was = old self

  claim result.1.sorted((a, b) => a.line < b.line)
  claim result.0.all_distinct(family => family.name)
  claim every family in result.0 { was.may_give(family) }
  claim every problem in was.problems { result.1.has(problem) }
  claim every problem in result.1 { was.problems.has(problem) or was.may_find(problem) }
  claim every name, draft in was.drafts { draft.is_settled(name, result.0, result.1) }

  spec whole = self
  spec all = @drafts.entry_list()
  var families = List<Family>(), problems = take @problems
  for at, (name, draft) in take @drafts.into_list() {
    invariant families.all_distinct(family => family.name)
    invariant every family in families {
      any i in 0..at { all[i].key == family.name }
    }

    invariant every family in families { whole.may_give(family) }
    invariant every problem in whole.problems { problems.has(problem) }
    invariant every problem in problems { whole.problems.has(problem) or whole.may_find(problem) }
    invariant every i in 0..at { all[i].value.is_settled(all[i].key, families, problems) }

    metrics = draft.gathered.into_metrics(@kinds.get(name) else :untyped) catch inconsistent {
      spec faults = inconsistent.faults
      spec earlier = problems
      for done, fault in take inconsistent.faults {
        invariant earlier.is_prefix_of(problems)
        invariant every problem in problems {
          whole.problems.has(problem) or whole.may_find(problem)
        }

        invariant every one in faults[..done] {
          (all[at].value.has_bad_line and one.reason is :missing(_)) or any problem in problems {
            problem.line == one.line and problem.family == name and problem.reason == one.reason
          }
        }

        // A part that seems to be missing may be on the line that was refused.
        if draft.has_bad_line and fault.reason is :missing(_) { continue }
        problems.push(Problem { line: fault.line, family: name, reason: fault.reason })
      }

      continue
    }

    if not draft.has_bad_line {
      families.push(Family { name, help: draft.help?.value, metrics })
    }
  }

  problems.sort_by_int(problem => problem.line)
  (families, problems)
}
