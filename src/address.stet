// Says when two addresses are the same, since inspectors don't all type alike.
import unicode
import unicode/forms

// What every way of typing or pasting this address has in common, which may be nothing at all.
// Cases are filed and found by this, but it's never shown. The rule has three steps: drop invisible
// characters, decompose accents, and then ignore spacing and the capitals A to Z.
pub fn key(typed: Str) -> Text {
  claim utf8_chars(result)
    == plain_words_spec(forms.normalize_spec(:nfd, visible(utf8_chars(typed))))

  visible_text = without_invisible(typed)
  proof forms.form_matches_spec(:nfd, visible_text)
  plain_words(unicode.nfd(visible_text))
}

fn without_invisible(typed: Str) -> Text {
  claim utf8_chars(result) == visible(utf8_chars(typed))

  var kept = ""
  spec codes = utf8_chars(typed)
  for at, c in typed.char_list() {
    invariant utf8_chars(kept) == visible(codes[..at])

    proof utf8_push(kept, Int(u32(c)))
    if not unicode.is_default_ignorable(c) { kept.push_char(c) }
  }

  kept
}

// The words, with one space between them and with A to Z in lower case.
fn plain_words(text: Str) -> Text {
  claim utf8_chars(result) == plain_words_spec(utf8_chars(text))

  var plain = "", has_gap = false
  chars = text.char_list()
  spec codes = utf8_chars(text)
  for at, c in chars {
    invariant squeezed(codes[..at]) == utf8_chars(plain) + if has_gap { [32] } else { [] }
    invariant utf8_chars(plain).last() != 32
    invariant if has_gap { not plain.is_empty() }

    prove codes[at] == Int(u32(c))
    prove codes[..at + 1][..at] == codes[..at]
    if c.is_space() {
      has_gap = not plain.is_empty()
    } else {
      proof utf8_push(plain, 32)
      if has_gap { plain.push(' ') }
      proof utf8_push(plain, Int(u32(c.lower_ascii())))
      plain.push_char(c.lower_ascii())
      has_gap = false
    }
  }

  plain
}

// The code points that Unicode doesn't call Default_Ignorable_Code_Point.
pub spec fn visible(codes: [Int]) -> [Int] {
  codes.filter(code => not unicode.is_default_ignorable_spec(code))
}

// Spaces, tabs and line breaks. The other blank characters have no width, and `visible` has already
// dropped them.
pub spec fn separates_words(code: Int) -> Bool {
  is_blank_char(code) and not unicode.is_default_ignorable_spec(code)
}

// The last of the rule's three steps, on code points. It drops white space from both ends, makes
// each other run of it one space, and treats A to Z as a to z.
pub spec fn plain_words_spec(codes: [Int]) -> [Int] {
  text = squeezed(codes)
  if text.last() == 32 { text[..text.size - 1] } else { text }
}

// The same, but for one space that may be left at the end.
spec fn squeezed(codes: [Int]) -> [Int] {
  last = codes.last() else return []
  before = squeezed(codes[..codes.size - 1])
  if not separates_words(last) {
    return before + [if 'A' <= last <= 'Z' { last + 32 } else { last }]
  }

  if before.size == 0 or before.last() == 32 { before } else { before + [32] }
}

// An invisible character, anywhere, doesn't change an address.
pub proof fn invisible_is_ignored(before: [Int], code: Int, after: [Int]) {
  require unicode.is_default_ignorable_spec(code)
  claim visible(before + [code] + after) == visible(before + after)
}

// Once it's decomposed, nor does retyping a letter as a capital.
pub proof fn capitals_are_ignored(before: [Int], capital: Int, after: [Int]) {
  require 'A' <= capital <= 'Z'
  claim plain_words_spec(before + [capital] + after)
    == plain_words_spec(before + [capital + 32] + after)
}

// Nor does typing any white space in place of a space, or at either end.
pub proof fn spacing_is_ignored(before: [Int], gap: [Int], after: [Int]) {
  require gap.size > 0 and every code in gap { separates_words(code) }
  claim plain_words_spec(before + gap + after) == plain_words_spec(before + [32] + after)
  claim plain_words_spec(gap + after) == plain_words_spec(after)
  claim plain_words_spec(before + gap) == plain_words_spec(before)

  one_space([], gap)
  same_start(before + gap, before + [32], after)
  same_start(gap, [], after)
}

proof fn one_space(before: [Int], gap: [Int]) {
  require gap.size > 0 and every code in gap { separates_words(code) }
  claim squeezed(before + gap) == squeezed(before + [32])

  if gap.size > 1 { one_space(before, gap[..gap.size - 1]) }
}

proof fn same_start(a: [Int], b: [Int], rest: [Int]) {
  require squeezed(a) == squeezed(b)
  claim squeezed(a + rest) == squeezed(b + rest)

  if rest.size > 0 { same_start(a, b, rest[..rest.size - 1]) }
}

// That last step confuses no two buildings: it drops only white space, and changes only A to Z.
pub proof fn nothing_else_is_lost(codes: [Int]) {
  claim plain_words_spec(codes).filter(code => code != 32)
    == codes
      .filter(code => not separates_words(code))
      .map(code => if 'A' <= code <= 'Z' { code + 32 } else { code })

  keeps_letters(codes)
}

proof fn keeps_letters(codes: [Int]) {
  claim squeezed(codes).filter(code => code != 32)
    == codes
      .filter(code => not separates_words(code))
      .map(code => if 'A' <= code <= 'Z' { code + 32 } else { code })

  if codes.size > 0 { keeps_letters(codes[..codes.size - 1]) }
}
