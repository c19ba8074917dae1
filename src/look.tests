// These tests ask the terminal library what it really draws, and don't rely on the limits in look.

// The bar keeps a space from being trimmed. It's put by itself, so that it can't join the text.
fn drawn(text: Str) -> Text {
  columns = tui.display_width(text)
  var frame = Frame.new((columns + 1, 1))
  frame.put(0, 0, text, plain)
  frame.put(columns, 0, "|", plain)
  frame.text().trim_suffix("|")
}

fn expect_nothing_vanishes(text: Str) {
  for glyph in unicode.graphemes(text) {
    shown = visible(glyph)
    expect drawn(shown) == shown and width(glyph) == tui.display_width(shown) > 0
    if is_line_break(glyph) or glyph == "\t" { continue }

    kept = drawn(glyph)
    if kept == glyph {
      expect shown == glyph
      continue
    }

    // What's before the · comes from the glyph, and has all that the library could draw of it.
    part = shown.strip_suffix("·") else panic("{glyph} was cut without a mark")
    expect glyph.contains(part)
    if kept != "?" and drawn("{kept}·") == "{kept}·" { expect part == kept }
  }
}

// Code points that join their neighbors in all the ways that Unicode has.
table Joiner     | text: Str {
  letter         | "b"
  space          | " "
  wide           | "人"
  accent         | "\u{301}"
  spacing_mark   | "\u{903}"
  unseen_prefix  | "\u{600}"
  prefix         | "\u{d4e}"
  joiner         | "\u{200d}"
  joined_emoji   | "\u{200d}👨"
  skin_tone      | "\u{1f3fd}"
  emoji_selector | "\u{fe0f}"
  half_flag      | "\u{1f1ee}"
  conjunct       | "\u{94d}\u{915}"
  hangul_start   | "\u{1100}"
  hangul_vowel   | "\u{1161}"
  direction_mark | "\u{200f}"
  last_private   | "\u{10feff}"
}

type Count = Size where 1 <= it <= 20
data Pile { joiner: Joiner, count: Count }
type Piles = List<Pile> where it.size <= 6

test "whatever is joined together is drawn whole, or as far as it can be and then a ·" (
  piles: Piles,
) {
  expect_nothing_vanishes(piles.map(pile => pile.joiner.text.repeat(pile.count)).join(""))
}

test "nothing vanishes where two kinds of code point meet at the limit" {
  expect_nothing_vanishes(each(Joiner.all).text.repeat(each(14..=17)) + each(Joiner.all).text)
}

test "no code point in Unicode vanishes, alone, before a letter or after one" {
  set_time_limit(120s)
  for code in 0..=0x10ffff {
    char = Char.of(u32(code)) else continue
    expect_nothing_vanishes("{char}b{char}")
  }
}
