import ./cells { Cell }
import ./keyboard { down_arrow, end_key, home_key, right_arrow, up_arrow }
import ./main { name_a_file, record_until, resize_after }
import ./panel { Columns, page, shade }
import ./passage { lead_in }
import ./performance { Performance }
import ./player { Player, after_standing_still, after_steps, tiny_screen }
import ./review { Review, draw_panel, with_chosen_slip }
import ./samples { Phrases, busy_phrase }

with main

// Each line fits one row of a review at 80 columns, and takes two at 70.
const numbered_lines: Text =
  List.filled_by(300, at => "Line {at + 1} is a sentence that runs to forty.").join("\n")

// The text of each row in the panel, at this size.
fn Player.page_at(edit self, size: (Int, Int)) -> List<Text> {
  @resize(size)
  rows = @screen().lines().filter(line => line.starts_with("│"))
  rows.map(row => copy row.replace("│", "").replace("┃", "").replace("█", "").trim())
}

test "resizing keeps the line at the top of a review" {
  var player = Player(numbered_lines)
  player.press(" q")
  player.read()
  player.press(down_arrow.repeat(149))
  expect player.page_at((80, 24))[0] == "Line 150 is a sentence that runs to forty."
  expect player.page_at((70, 24))[0] == "Line 150 is a sentence that runs"
  for size in [(60, 24), (48, 8), (80, 24)] {
    expect player.page_at(size)[0].starts_with("Line 150")
  }
}

test "resizing again keeps to the same character, unless a key came between" {
  var player = Player(numbered_lines, (70, 24))
  player.press(" q")
  player.read()
  player.press(down_arrow.repeat(299))
  rows: List<Text> = [
    "Line 150 is a sentence that runs",
    "to forty.",
    "Line 151 is a sentence that runs",
  ]
  expect player.page_at((70, 24))[..2] == rows[1..]
  expect player.page_at((80, 24))[0] == "Line 150 is a sentence that runs to forty."
  expect player.page_at((70, 24))[..2] == rows[1..]

  player.resize((80, 24))
  player.press(each("x", "{down_arrow}{up_arrow}"))
  expect player.page_at((70, 24))[..3] == rows
}

test "a key that waits out the first second still takes my place afresh" {
  var player = Player(numbered_lines, (70, 24))
  player.press(" q{down_arrow.repeat(3)}")
  expect player.page_at((70, 24))[0] == "forty."
  player.resize((80, 24))
  player.press(each("q", " ", "\x1b"))
  expect player.page_at((70, 24))[0] == "Line 2 is a sentence that runs to"
}

test "a key keeps my place while the panel has no room for a line" {
  var player = Player(numbered_lines, (48, 24))
  player.press(" q")
  player.press(each(down_arrow.repeat(100), end_key))
  page = player.page_at((48, 24))
  player.resize((100, each(0..=3)))
  player.press("x")
  expect player.page_at((48, 24)) == page
}

test "a resize during a practice keeps my place, unless the chosen slip is then out of view" {
  (line, top) = each((22, "Line 20 is a sentence that runs"), (32, "b"))
  lines = numbered_lines.lines()
  var player = Player("{lines[..line].join("\n")}\nb\n{lines[line..].join("\n")}", tiny_screen)
  player.wait(lead_in + 43 * line)
  player.press(" q")
  player.resize((80, 24))
  player.press("{home_key}{down_arrow.repeat(19)}")
  expect player.page_at((80, 24))[0].starts_with("Line 20 ") and player.page_at((80, 24)).has("b")
  player.press("p")
  player.resize((70, 24))
  player.press("q\r")
  expect player.page_at((70, 24))[0] == top
}

test "a review that's scrolled to the middle of a line is just the same after a practice" {
  var player = after_standing_still("b\nb\nb\nb\nb\nz")
  player.resize((48, 12))
  player.press(each(right_arrow.repeat(4), "{right_arrow}{down_arrow}"))
  review = player.screen()
  expect review.contains("╮\n│ └─")
  player.press("p")
  player.press("q")
  player.press("\r")
  expect player.screen() == review
}

test "Alt and a key between two resizes doesn't take my place afresh, as the key alone does" {
  run_as_written()
  Terminal.columns = 70
  name_a_file(numbered_lines)
  (key, top, below) = each(
    ("\x1bf", "to forty.", "Line 151 is a sentence that runs"),
    ("f", "Line 150 is a sentence that runs", "to forty."),
  )
  Stdin.after(1s, "\r q")
  Stdin.after(5s, down_arrow.repeat(299))
  resize_after(10s, (80, 24))
  Stdin.after(11s, key)
  resize_after(12s, (70, 24))
  rows = record_until(15s)
    .screen_at(14s)
    .lines()
    .filter(line => line.starts_with("│"))
    .map(line => copy line)
  expect rows[0].starts_with("│ {top}") and rows[1].starts_with("│ {below}")
}

// A plain model of where a review is scrolled to. `top` is the row that's wanted at the top, which
// may be further on than the end allows.
type Reader {
  performance: Performance,
  layout: Layout,
  place: Size,
  top: Size = 0,
  chosen: Size = 0,
}

// For each row of the whole page, the glyph at which its line starts.
fn Reader.line_starts(self) -> List<Size> {
  var starts = List<Size>(), start = @performance.passage.start()
  for end in transcript.line_ends(@performance.script.value, @performance.passage, @layout) {
    starts.grow_by(transcript.rows(@performance, start, end, @layout).size, start)
    start = end
  }

  starts
}

// The first row of the line that holds this glyph.
fn Reader.row_of(self, at: Size) -> Size {
  starts = @line_starts()
  starts.find(starts.last_where(start => start <= at) else panic("it's on a line"))
    else panic("it's there")
}

fn Reader.last_top(self, height: Size) -> Size { max(@line_starts().size - height, 0) }
fn Reader.shown_top(self, height: Size) -> Size { min(@top, @last_top(height)) }

fn Reader.scroll(edit self, rows: Int, height: Size) {
  @top = max(@shown_top(height) + rows, 0)
  @top = @shown_top(height)
  @place = @line_starts()[@top]
}

// The whole page, as a screen that's tall enough shows it.
fn Reader.page(self, columns: Size) -> List<List<Cell>> {
  var review = if @performance.slips.is_empty() {
    Review(@performance)
  } else {
    with_chosen_slip(@performance, @chosen)
  }

  var session = ui.Session.new((columns, @line_starts().size + 50))
  page(draw_panel(edit review, edit session))
}

// Goes to the chosen slip's line, unless all from there to the slip's witnesses is in view.
fn Reader.find_choice(edit self, rows: [List<Cell>], height: Size) {
  letter = rows.find_where(row => row.any(cell => shade(cell.style) == :chosen)) else return
  witnesses = rows.find_where(
    row => row.any(cell => cell.text == "└" and cell.style.color == :cyan)
  ) else panic("it has a pointer")
  first = if witnesses + 1 - letter == height {
    letter
  } else {
    @row_of(@performance.slips[@chosen].at)
  }

  top = @shown_top(height)
  if top <= first and witnesses < top + height { return }

  // If it's already as near as it can get, nothing moves, and the place is kept.
  if min(first, @last_top(height)) != top { @scroll(first - top, height) }
}

// These are short, so that most pages don't fit.
type FewRows = Size where 8 <= it <= 18
type Distance = Int where -12 <= it <= 30

type Action =
  | resize(Columns, FewRows)
  | change_height(FewRows)
  | shrink_to_nothing_and_back
  | scroll(Distance)
  | next_slip
  | other_key
  | resize_in_practice(Columns, FewRows)

type Actions = List<Action> where it.size <= 10

fn expect_place_kept(phrases: [samples.Phrase], is_practice: Bool, actions: [Action]) {
  steps = samples.steps(phrases + [busy_phrase; 6])
  var performance = samples.perform(steps, steps.size), player = after_steps(steps)
  if is_practice and performance.slips.last() is some(slip) {
    player.press("{right_arrow.repeat(performance.slips.size)}p ")
    player.wait(70)
    performance = samples.practice(performance, slip.at, [])
  }

  var size: (Int, Int) = (80, 12)
  player.resize(size)
  player.press(home_key)
  var window = page(player.frame)
  var reader = Reader {
    performance,
    layout: Layout(window[0].size - 1),
    place: performance.passage.start(),
  }

  for action in actions {
    var seeks_choice = false
    changes_width = action is :resize(width, _) and width != size.0
    match action {
      :resize(width, rows) => size = (width, rows)
      :change_height(rows) => size.1 = rows
      :shrink_to_nothing_and_back => player.resize((size.0, 1))
      :scroll(rows) => if rows != 0 {
        player.press((if rows < 0 { up_arrow } else { down_arrow }).repeat(rows.abs()))
        reader.scroll(rows, window.size)
      }
      :next_slip => {
        player.press(right_arrow)
        reader.scroll(0, window.size)
        reader.chosen = min(reader.chosen + 1, max(performance.slips.size - 1, 0))
        seeks_choice = true
      }
      :other_key => {
        player.press("x")
        reader.scroll(0, window.size)
      }
      :resize_in_practice(width, rows) => if not is_practice and not performance.slips.is_empty() {
        player.press("p")
        reader.scroll(0, window.size)
        size = (width, rows)
        player.resize(size)
        player.press("q\r")
        seeks_choice = true
      }
    }

    player.resize(size)
    window = page(player.frame)
    layout = Layout(window[0].size - 1)
    if changes_width or layout != reader.layout {
      reader.layout = layout
      reader.top = reader.row_of(reader.place)
    }

    rows = reader.page(window[0].size + 5)
    if seeks_choice { reader.find_choice(rows, window.size) }
    expect window == rows[reader.shown_top(window.size)..].first_items(window.size)
  }
}

test "however either review is resized and scrolled, my place stays at its top" (
  phrases: Phrases,
  is_practice: Bool,
  distance: Distance,
  columns: Columns,
  actions: Actions,
) {
  opening: List<Action> = [:scroll(distance.abs()), :resize(columns, 12)]
  expect_place_kept(phrases, is_practice, opening + actions)
}

test "a change of width puts the line's first row on top, even beyond the game's own width" {
  expect_place_kept([], false, [:resize(115, 12), :scroll(1), :resize(149, 8)])
}

test "a return to a slip that can't be shown any better keeps my place" {
  phrase = samples.Phrase { gesture: none, pieces: [:tab], run_length: 3 }
  trips: List<Action> = [:resize_in_practice(22, 8), :resize_in_practice(29, 8), :resize(22, 8)]
  expect_place_kept([phrase], false, trips)
}
