// Keeps what a destination says from starting a new line in a log.

// Whether this is text with no control character, and no line or paragraph separator.
pub spec fn is_one_line(text: [u8]) -> Bool {
  is_utf8(text)
    and every code in utf8_chars(text) { code is not (0..=0x1f | 0x7f..=0x9f | 0x2028 | 0x2029) }
}
