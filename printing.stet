// Keeps what a destination says from starting a new line in a log.

// Whether this is text with no control character, and no line or paragraph separator.
pub spec fn is_one_line(text: [u8]) -> Bool {
  is_utf8(text)
    and every code in utf8_chars(text) { code is not (0..=0x1f | 0x7f..=0x9f | 0x2028 | 0x2029) }
}

// Writes each of those characters as `\u{…}`, and leaves all the others alone, even a backslash.
pub fn escaped(text: Str) -> Text {
  claim is_one_line(result)

  var line = ""
  for char in text.chars {
    invariant is_one_line(line)

    if char is '\u{0}'..='\u{1f}' | '\u{7f}'..='\u{9f}' | '\u{2028}' | '\u{2029}' {
      line.add(escape_for(char))
    } else {
      line.push_char(char)
    }
  }

  line
}

fn escape_for(char: Char) -> Text {
  claim is_one_line(result)

  "\\u\{{Int(char).hex(1)}}"
}
