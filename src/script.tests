fn glyphs(text: Str) -> List<Text> {
  script = Script("", text)
  List.filled_by(script.length(), at => copy script.glyph(at))
}

fn marked(text: Str) -> Text {
  script = Script("", text)
  var found = ""
  for at in -2..script.length() + 2 {
    if script.is_marked(at) { found.add(script.glyph(at)) }
  }

  found
}

test "a glyph is what a reader takes for one character" {
  expect glyphs("a b\r\ne\u{301}🇮🇪") == ["a", " ", "b", "\r\n", "e\u{301}", "🇮🇪"]
  expect glyphs("").is_empty()
}

test "B, M and P are marked in either case, and no other letter is" {
  expect marked("abcdefghijklmnopqrstuvwxyz ABCDEFGHIJKLMNOPQRSTUVWXYZ") == "bmpBMP"
  expect marked("lamb phone") == "mbp"
  expect marked("МБП βμπ ß þ ™") == ""
}

test "an accent doesn't hide a marked letter" { expect marked("ṁ é p\u{301}") == "ṁp\u{301}" }

test "the marked letters are counted" { expect Script("", "Bump, ṁa!").marked_count == 4 }

test "any text can be read out" (text: Text) { expect read_out(Script("", text)) == text }

test "in all of Unicode, just B, M and P are marked, with or without an accent" {
  var found = ""
  for code in 0..=0x10ffff {
    char = Char.of(u32(code)) else continue
    if Script("", "{char}").marked_count > 0 { found.push_char(char) }
  }

  expect found == "BMPbmpḂḃḄḅḆḇḾḿṀṁṂṃṔṕṖṗ"
}
