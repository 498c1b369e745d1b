// What a text's lines say, in the terms that the claims about whole texts use. None of this runs.

import ./kinds { Kind }
import ./lines { Line, parse_line }

// The proofs start from here, so they hold whatever parse_line makes of a line.
pub spec fn parsed(text: [u8]) -> Line {
  opaque

  parse_line(text)
}

// The kind on a family's first valid TYPE line.
pub spec fn first_kind(lines: [[u8]], family: Str) -> Kind? {
  last = lines.last() else return none
  if first_kind(lines[..lines.size - 1], family) is some(kind) { return kind }
  if parsed(last) is :kind(name, kind) and name == family { kind } else { none }
}
