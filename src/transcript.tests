import ./samples { Press }

// Performs the text after one eyebrow lift, which wears off between its 8th and its 13th glyph.
fn after_one_lift(text: Str) -> Performance { samples.perform_text(text, [(0, :eyebrow_lift)]) }

// The rows of each line, without their styles.
fn page(performance: Performance, layout: Layout) -> List<List<Text>> {
  var lines = List<List<Text>>(), start: Size = 0
  for end in line_ends(performance.script.value, performance.passage, layout) {
    lines.push(rows(performance, start, end, layout).map(row => row.map(run => run.text).join("")))
    start = end
  }

  lines
}

fn wrapped(text: Str, text_columns: Size) -> List<Text> {
  layout = Layout { text_columns, uses_initials: true }
  page(samples.perform_text(text), layout).map(line => line[0])
}

test "each slip points to its own witnesses, and a hidden letter has none" {
  expect page(after_one_lift("By a lamp, a map"), Layout { text_columns: 16, uses_initials: false })
    == [
      [
        "L",
        "By a lamp, a map",
        "       ││    │ └── Ada Bert Cleo Dot Enzo Finn",
        "       ││    └──── Ada Bert Cleo Dot Enzo Finn",
        "       │└─────────────────────────── Enzo Finn",
        "       └───────────────────────────────── Finn",
      ],
    ]
}

test "a narrow screen has initials, and pointers allow for wide glyphs" {
  expect page(after_one_lift("人形人形人形人形p"), Layout(32))
    == [["L ", "人形人形人形人形p", "                └─────────── E F"]]
}

test "lines break at line breaks, between words, and inside a word that's too long" {
  expect wrapped("one\r\n\n  two", 20) == ["one", "", "  two"]
  expect wrapped("one two three", 9) == ["one two ", "three"]
  expect wrapped("ventriloquist", 5) == ["ventr", "iloqu", "ist"]
}

test "every kind of line break ends a line" {
  expect wrapped("one{each("\n", "\r", "\r\n", "\u{2028}", "\u{2029}")}two", 20) == ["one", "two"]
}

fn lines_with(text: Str, presses: [Press]) -> List<List<Text>> {
  page(samples.perform_text(text, presses), Layout { text_columns: 8, uses_initials: true })
}

test "a gesture stands over the character that was next, and several on one show as +" {
  presses: List<Press> = [(0, :kick), (2, :head_turn), (2, :eyebrow_lift), (4, :kick)]
  expect lines_with("a人c人e", presses) == [["K  +  K", "a人c人e"]]
}

test "a line break's place is just after its line, even one that's full or blank" {
  expect lines_with("one line\r\n\nthen", [(8, :kick), (9, :head_turn)])
    == [["        K", "one line"], ["J", ""], ["then"]]
}

test "ignored keys aren't shown, nor are gestures in the silences" {
  expect lines_with("the cat", [(1, :kick), (1, :kick), (4, :kick)]) == [[" K", "the cat"]]
  expect lines_with("the cat", [(-1, :kick), (0, :kick), (7, :head_turn)]) == [["the cat"]]
}

// Unlike a samples.Piece, each of these but the line break is drawn just as it's written.
table PlainGlyph | text: Str {
  letter         | "a"
  marked         | "B"
  accented       | "m\u{307}"
  wide           | "人"
  space          | " "
  line_break     | "\n"
}

type Columns = Size where 18 <= it <= 130

test "the page has all of the text and every slip, and fits" (
  glyphs: List<PlainGlyph>,
  columns: Columns,
) {
  text = glyphs.map(glyph => glyph.text).join("")
  performance = after_one_lift(text)
  var lines = page(performance, Layout(columns))
  if not lines.is_empty() { expect lines[0].remove(0).trim_end() == "L" }
  expect lines.map(line => line[0]).join("") == text.replace("\n", "")
  expect lines.sum(line => line.size - 1) == performance.slips.size
  expect lines.all(line => line.all(row => tui.display_width(row) <= columns))
}
