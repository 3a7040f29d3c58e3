// Says when two addresses are the same, since inspectors don't all type alike.

// What every way of typing this address has in common: its words, with one space between them and
// with A to Z in lower case. Cases are filed and found by this, but it's never shown.
pub fn key(typed: Str) -> Text {
  var plain = "", has_gap = false
  for c in typed.chars {
    if is_white_space(c) {
      has_gap = not plain.is_empty()
    } else {
      if has_gap { plain.push(' ') }
      plain.push_char(c.lower_ascii())
      has_gap = false
    }
  }

  plain
}

// These are the characters that `is_blank` goes by, as when an Address is refused.
fn is_white_space(c: Char) -> Bool {
  c.is_space() or c is '\u{200b}'..='\u{200d}' | '\u{2060}' | '\u{feff}'
}
