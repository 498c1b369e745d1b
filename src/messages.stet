// Makes a message safe to print, since a service chooses its labels' values.

// A control character could clear a terminal, or overwrite a line of a log.
pub fn printable(take message: Text) -> Text {
  claim has_no_control(result)

  // Most have nothing to escape, and going through their characters would take nearly twice as
  // long.
  if message.bytes.all(byte => byte is ' '..='~') { return message }

  var shown = ""
  for char in message.chars {
    match char {
      '\n' => shown.add(`\n`)
      '\u{0}'..='\u{1f}' | '\u{7f}'..='\u{9f}' => shown.add(`\x` + Int(char).hex(2))
      else => shown.push_char(char)
    }
  }

  shown
}

pub spec fn has_no_control(text: Str) -> Bool {
  every char in text.chars { Int(char) > 0x1f and not (0x7f <= Int(char) <= 0x9f) }
}
