import random

test "capitals and spacing don't change an address" {
  typed = each("1 Elm St", " 1  ELM st ", "1\tElm St ", "\r\n1\u{a0}elm \u{3000}\u{200b}sT\u{feff}")
  expect key(typed) == "1 elm st"
}

test "nothing else is guessed" {
  addresses = [
    "1 Elm St",
    "1 Elm Street",
    "1 Elm St.",
    "1 Elm",
    "1 ElmSt",
    "1 E lm St",
    "01 Elm St",
    "1 Élm St",
    "1 Èlm St",
    "1 Ølm St",
    "1 ølm St",
    "1 \u{415}lm St",  // This is a Cyrillic letter.
    "1 Elm\u{0}St",
    "１ Elm St",
  ]

  expect Set.of(addresses.map(typed => key(typed))).size == addresses.size
}

test "each character is dropped, or is white space, or is its decomposition with a to z for A to Z" {
  for code in 0..=0x10ffff {
    c = Char.of(u32(code)) else continue
    expected = if unicode.is_default_ignorable(c) {
      ""
    } else if "{c}".is_blank() {
      " "
    } else {
      unicode.nfd("{c}").lower_ascii()
    }

    expect key("1{c}2") == "1{expected}2"
  }
}

// Each row has the ways of typing one thing, and begins with the way that a key has it.
const spellings: List<List<Str>> = [
  ["1"],
  ["e", "E"],
  ["k", "K", "\u{212a}"],
  ["e\u{301}", "E\u{301}", "\u{e9}", "\u{c9}"],
  ["a\u{30a}", "\u{e5}", "\u{c5}", "\u{212b}"],
  ["e\u{323}\u{302}", "E\u{302}\u{323}", "\u{ea}\u{323}", "\u{1eb8}\u{302}", "\u{1ec7}"],
  ["\u{1100}\u{1161}\u{11a8}", "\u{ac00}\u{11a8}", "\u{ac01}"],
  ["2 b", "2  B", "2\t\u{a0}b", "2\u{2000}\nb"],
]

const invisibles =
  "\u{ad}\u{34f}\u{200b}\u{200d}\u{200e}\u{202a}\u{2060}\u{3164}\u{fe0f}\u{feff}\u{e0041}"

test "an address has one key, however it's spelled and wherever invisible characters fall" (
  seed: u64,
) {
  var rng = random.new(seed), typed = "", expected = ""
  hidden = invisibles.char_list()
  for _ in 0..rng.below(12) {
    ways = spellings[rng.below(spellings.size)]
    expected.add(ways[0])
    for c in ways[rng.below(ways.size)].chars {
      while rng.below(3) == 0 { typed.push_char(hidden[rng.below(hidden.size)]) }
      typed.push_char(c)
    }
  }

  expect key(typed) == expected
}
