test "capitals and spacing don't change an address" {
  typed = each("1 Elm St", " 1  ELM st ", "1\tElm St ", "\r\n1\u{a0}elm \u{3000}\u{200b}sT\u{feff}")
  expect key(typed) == "1 elm st"
}

test "nothing else is guessed" {
  addresses = [
    "1 Elm St",
    "1 Elm Street",
    "1 Elm St.",
    "1 Elm",
    "1 ElmSt",
    "1 E lm St",
    "01 Elm St",
    "1 Élm St",
    "1 élm St",
    "1 E\u{301}lm St",
    "1 Elm\u{0}St",
    "1 Elm St\u{200e}",
    "１ Elm St",
  ]

  expect Set.of(addresses.map(typed => key(typed))).size == addresses.size
}

test "each character is white space, a capital or itself" {
  for code in 0..=0x10ffff {
    c = Char.of(u32(code)) else continue
    expected = if "{c}".is_blank() {
      " "
    } else if c is 'A'..='Z' {
      "{Char(u8(code + 32))}"
    } else {
      "{c}"
    }

    expect key("1{c}2") == "1{expected}2"
  }
}
