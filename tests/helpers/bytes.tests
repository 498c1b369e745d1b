// The bytes that a name can have, and the ways to damage a line.

// These are spelled out, so that they share nothing with the parser's sets.
pub const letters = "abcdefghijklmnopqrstuvwxyzABCDEFGHIJKLMNOPQRSTUVWXYZ_"
pub const digits = "0123456789"

// The line cut short at each place, and with any one byte lost, added or changed.
pub fn damaged_copies(line: [u8]) -> List<List<u8>> {
  var copies = List<List<u8>>()
  for at in 0..=line.size {
    (before, after, past) = (line[..at], line[at..], line[min(at + 1, line.size)..])
    copies.push(copy before)
    copies.push(concat([before, past]))
    for code in 0..256 {
      copies.push(concat([before, [u8(code)], after]))
      copies.push(concat([before, [u8(code)], past]))
    }
  }

  copies
}
