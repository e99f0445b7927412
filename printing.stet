// Keeps what a destination says from starting a new line in a log.

// Whether UTF-8 text has no control character, and no line or paragraph separator. It goes by
// bytes, which the prover follows through joined strings far more easily than characters.
pub spec fn is_one_line(text: [u8]) -> Bool {
  every at, byte in text {
    match byte {
      0..=0x1f | 0x7f => false
      // U+0080 to U+009F.
      0xc2 => at + 1 < text.size and text[at + 1] >= 0xa0
      // U+2028 and U+2029.
      0xe2 => at + 2 < text.size and not (text[at + 1] == 0x80 and text[at + 2] is 0xa8 | 0xa9)
      else => true
    }
  }
}

// Writes each of those characters as `\u{…}`, and leaves all the others alone, even a backslash.
pub fn escaped(text: Str) -> Text {
  claim is_one_line(result)

  var line = ""
  for char in text.chars {
    if char is '\u{0}'..='\u{1f}' | '\u{7f}'..='\u{9f}' | '\u{2028}' | '\u{2029}' {
      line.add(escape_for(char))
    } else {
      line.push_char(char)
    }
  }

  line
}

fn escape_for(char: Char) -> Text {
  claim is_one_line(result)

  "\\u\{{Int(char).hex(1)}}"
}
