// Relates the drafts to what the lines say, for the claims in assembly.stet.

part of assembly

// The drafts and the problems are those of the source's first lines.
spec fn Assembly.follows(self, source: Source, count: Int) -> Bool {
  opaque

  0 <= count <= source.lines.size
    and identical(@kinds, source.kinds)
    and every family: Str, labels: Labels {
      identical(@readings_of(family, labels), source.readings(family, labels, count))
    }
    and every family: Str {
      @drafts.has(family) == any i in 0..count { source.is_about(i, family) }
    }
    and every family: Str {
      @kind_declared(family) == first_kind(source.lines[..count], family)
    }
    and every family: Str {
      @help_declared(family) == first_help(source.lines[..count], family)
    }
    and every family: Str { @has_bad_line(family) == blames(@problems, family) }
    and every i in 0..count { source.is_reported(i, @problems) }
    and every problem in @problems {
      source.is_bad(problem.line - 1) and source.is_located(problem)
    }
}

// All that has changed is what this line calls for.
spec fn Assembly.has_read(self, was: Assembly, text: [u8], line: Int) -> Bool {
  is_bad = was.refuses(text, line)
  identical(@kinds, was.kinds)
    and every family: Str {
      @drafts.has(family) == (was.drafts.has(family) or is_about(text, family, was.kinds))
    }
    and every family: Str {
      @kind_declared(family) == (was.kind_declared(family) else kind_on(text, family))
    }
    and every family: Str {
      @help_declared(family) == (was.help_declared(family) else help_on(text, family))
    }
    and every family: Str, labels: Labels {
      identical(
        @readings_of(family, labels),
        was.readings_of(family, labels) + added(placed(text, line, was.kinds), family, labels),
      )
    }
    and every family: Str {
      @has_bad_line(family)
        == (was.has_bad_line(family) or (is_bad and is_about(text, family, was.kinds)))
    }
    and was.problems.is_prefix_of(@problems)
    and (@problems.size > was.problems.size) == is_bad
    and every i in was.problems.size..@problems.size {
      @problems[i].line == line and fits(@problems[i], text, was.kinds)
    }
    and every family: Str {
      if is_bad and is_about(text, family, was.kinds) {
        any i in was.problems.size..@problems.size { @problems[i].family == family }
      }
    }
}

spec fn Assembly.readings_of(self, family: Str, labels: Labels) -> [Reading] {
  if @drafts.get(family) is some(draft) { draft.gathered.readings_of(labels) } else { [] }
}

spec fn Assembly.kind_declared(self, family: Str) -> Kind? { (try @drafts.get(family)).kind?.value }

spec fn Assembly.help_declared(self, family: Str) -> Text? { (try @drafts.get(family)).help?.value }

spec fn Assembly.has_bad_line(self, family: Str) -> Bool {
  @drafts.get(family) is some(draft) and draft.has_bad_line
}

// All that has changed is that these families were rejected on this line.
spec fn Assembly.has_rejected(self, was: Assembly, line: Int, is_blamed: fn(Str) -> Bool) -> Bool {
  @keeps_declarations(was)
    and every family: Str, labels: Labels {
      identical(@readings_of(family, labels), was.readings_of(family, labels))
    }
    and every family: Str {
      @drafts.has(family) == (was.drafts.has(family) or is_blamed(family))
    }
    and every family: Str {
      @has_bad_line(family) == (was.has_bad_line(family) or is_blamed(family))
    }
    and was.problems.is_prefix_of(@problems)
    and was.problems.size < @problems.size
    and every i in was.problems.size..@problems.size {
      @problems[i].line == line and @problems[i].family is some(family) and is_blamed(family)
    }
    and every family: Str {
      if is_blamed(family) {
        any i in was.problems.size..@problems.size { @problems[i].family == family }
      }
    }
}

// All that has changed is that this sample was added to its series.
spec fn Assembly.has_gathered(self, was: Assembly, one: Placed) -> Bool {
  @keeps_declarations(was)
    and every family: Str, labels: Labels {
      identical(
        @readings_of(family, labels),
        was.readings_of(family, labels) + added(one, family, labels),
      )
    }
    and every family: Str {
      @drafts.has(family) == (was.drafts.has(family) or family == one.family)
    }
    and every family: Str { @has_bad_line(family) == was.has_bad_line(family) }
    and identical(@problems, was.problems)
}

spec fn Assembly.keeps_declarations(self, was: Assembly) -> Bool {
  identical(@kinds, was.kinds)
    and every family: Str { @kind_declared(family) == was.kind_declared(family) }
    and every family: Str { @help_declared(family) == was.help_declared(family) }
}

// The line is bad, given the declarations so far.
spec fn Assembly.refuses(self, text: [u8], line: Int) -> Bool {
  opaque

  match parsed(text) {
    :ignored => false
    :malformed(_, _) => true
    :sample(_) => placed(text, line, @kinds) is none
    :help(name, help) => @help_declared(name) is some(first) and first != help
    :kind(name, kind) => @kind_declared(name) is some(first) and first != kind
  }
}

// The family is its draft's, which has no bad line and no inconsistent series.
spec fn Assembly.may_give(self, family: Family) -> Bool {
  draft = @drafts.get(family.name) else return false
  kind = @kind_of(family.name)
  not draft.has_bad_line
    and family.help == draft.help?.value
    and kind_of(family.metrics) == kind
    and has_distinct_series(family.metrics)
    and if draft.gathered.suits(kind) {
      draft.gathered.is_consistent(kind) and every labels: Labels {
        has_series(family.metrics, labels, draft.gathered.readings_of(labels))
      }
    }
}

// The problem is on a line of a draft that has an inconsistent series.
spec fn Assembly.may_find(self, problem: Problem) -> Bool {
  name = problem.family else return false
  draft = @drafts.get(name) else return false
  kind = @kind_of(name)
  draft.gathered.has_line(problem.line)
    and not (draft.gathered.suits(kind) and draft.gathered.is_consistent(kind))
}

// The draft became a family or has a problem, and all of its duplicates are reported.
spec fn Draft.is_settled(self, name: Str, families: [Family], problems: [Problem]) -> Bool {
  (@has_bad_line or blames(problems, name) or any family in families { family.name == name })
    and every labels: Labels {
      lists_duplicates(problems, name, @gathered.readings_of(labels))
    }
}

proof fn still_follows(was: Assembly, assembly: Assembly, source: Source, index: Size) {
  require index < source.lines.size, was.follows(source, index)
  require assembly.has_read(was, source.lines[index], index + 1)

  claim assembly.follows(source, index + 1)

  unfold was.follows(source, index)
  unfold assembly.follows(source, index + 1)
  prove was.refuses(source.lines[index], index + 1) == source.is_bad(index)
}

proof fn drafts_agree_with_source(assembly: Assembly, source: Source) {
  require assembly.follows(source, source.lines.size)

  claim every name: Str {
    assembly.has_bad_line(name)
      == any index in 0..source.lines.size { source.is_about(index, name) and source.is_bad(index) }
  }

  claim every name, draft in assembly.drafts {
    every labels: Labels {
      identical(draft.gathered.readings_of(labels), source.series(name, labels))
    }
  }

  claim every name, draft in assembly.drafts { draft.gathered.suits(source.kind_of(name)) }
  claim every name, draft in assembly.drafts {
    source.is_sound(name)
      == (not draft.has_bad_line and draft.gathered.is_consistent(source.kind_of(name)))
  }

  claim every name: Str { assembly.drafts.has(name) or source.is_sound(name) }
  claim every problem: Problem {
    if assembly.may_find(problem) { source.is_located(problem) }
  }

  claim every family: Family {
    if assembly.may_give(family) { source.is_sound(family.name) and source.describes(family) }
  }
}
