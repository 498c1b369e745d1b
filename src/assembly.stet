// Sorts a text's lines into families, and keeps those that have no problems.

import ./families { Family, Gathered }
import ./kinds { Kind, Role, owner_of }
import ./lines { Sample, is_comment, parse_line }
import ./meaning { first_kind }
import ./problems { Problem, Reason }
import ./readings { interpret }

// A family whose lines are still being read.
type Draft {
  kind: Declared<Kind>? = none,
  help: Declared<Text>? = none,
  gathered: Gathered = Gathered.new(),
  has_bad_line: Bool = false,
}

type Declared<T: Owned> { value: T, line: Int }

type Assembly { kinds: Map<Text, Kind>, drafts: Map<Text, Draft>, problems: List<Problem> }

// Returns the sound families in the order that they first appear, and the problems by line.
pub fn assemble(lines: [[u8]]) -> (List<Family>, List<Problem>) {
  var assembly = Assembly { kinds: declared_kinds(lines), drafts: Map(), problems: [] }
  for index, line in lines { assembly.add_line(line, index + 1) }
  assembly.finish()
}

// This is a pass of its own, so that a sample can come before its TYPE line.
fn declared_kinds(lines: [[u8]]) -> Map<Text, Kind> {
  claim every name: Str { result.get(name) == first_kind(lines, name) }

  var kinds = Map<Text, Kind>()
  for at, line in lines {
    invariant every name: Str { kinds.get(name) == first_kind(lines[..at], name) }

    if is_comment(line) and parse_line(line) is :kind(name, kind) and not kinds.has(name) {
      kinds[name] = kind
    }
  }

  kinds
}

fn Assembly.add_line(edit self, text: [u8], line: Int) {
  match take parse_line(text) {
    :ignored => {}
    :help(name, help) => if clash(edit @draft(name).help, help, line) is some(first_line) {
      @reject(name, line, :conflicting_help(first_line))
    }
    :kind(name, kind) => if clash(edit @draft(name).kind, kind, line) is some(first_line) {
      @reject(name, line, :conflicting_type(first_line))
    }
    :sample(sample) => @add_sample(sample, line)
    :malformed(:unknown, error) =>
      @problems.push(Problem { line, family: none, reason: :malformed(error) })
    :malformed(:family(name), error) => @reject(name, line, :malformed(error))
    :malformed(:sample(name), error) => if @route(name, line) is some((family, _)) {
      @reject(family, line, :malformed(error))
    }
  }
}

// Records a family's first declaration. If this one contradicts it, returns the first one's line.
fn clash<T: Owned + Equal>(edit declared: Declared<T>?, take value: T, line: Int) -> Int? {
  if declared is some(first) {
    return if first.value == value { none } else { first.line }
  }

  declared = Declared { value, line }
  none
}

fn Assembly.add_sample(edit self, take sample: Sample, line: Int) {
  (family, role) = @route(sample.name, line) else return
  (labels, reading) = interpret(sample, line, @kind_of(family), role) catch reason {
    @reject(family, line, reason)
    return
  }

  @draft(family).gathered.add(labels, reading)
}

// Returns the family and the role of a sample's name, or else reports why it has none.
fn Assembly.route(edit self, name: Str, line: Int) -> (Str, Role)? {
  from name

  match owner_of(name, @kinds) {
    :family(family, role) => return (family, role)
    :needs_suffix => @reject(name, line, :needs_suffix)
    :contested(base) => {
      // Giving the line to either one could pass off the other's number as its own.
      @reject(base, line, :contested_name(name))
      @reject(name, line, :contested_name(base))
    }
  }

  none
}

fn Assembly.reject(edit self, family: Str, line: Int, take reason: Reason) {
  @draft(family).has_bad_line = true
  @problems.push(Problem { line, family, reason })
}

fn Assembly.draft(edit self, name: Str) -> edit Draft {
  @drafts.get_or_insert_by(name, () => Draft {})
}

fn Assembly.kind_of(self, name: Str) -> Kind { @kinds.get(name) else :untyped }

fn Assembly.finish(take self) -> (List<Family>, List<Problem>) {
  var families = List<Family>(), problems = take @problems
  for (name, draft) in take @drafts.into_list() {
    metrics = draft.gathered.into_metrics(@kinds.get(name) else :untyped) catch inconsistent {
      for fault in take inconsistent.faults {
        // A part that seems to be missing may be on the line that was refused.
        if draft.has_bad_line and fault.reason is :missing(_) { continue }
        problems.push(Problem { line: fault.line, family: name, reason: fault.reason })
      }

      continue
    }

    if not draft.has_bad_line {
      families.push(Family { name, help: draft.help?.value, metrics })
    }
  }

  problems.sort_by_int(problem => problem.line)
  (families, problems)
}
