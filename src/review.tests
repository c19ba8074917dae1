// These tests read the review off the screen, as a player would.
import unicode
import extra/tui { Frame }
import ./cells { Cell }
import ./controls
import ./keyboard { down_arrow, home_key }
import ./panel { Columns, Rows, Shade, page, shade }
import ./passage { lead_in }
import ./performance { lead_out }
import ./player { Player, after_standing_still, after_steps, tiny_screen }
import ./samples { Phrases, Step, busy_phrase }

// These draw a review without the rest of the game, for the tests of its parts too.

pub fn draw_review(
  edit review: Review,
  edit session: ui.Session,
  original: Review? = none,
) -> Frame {
  session.render((edit provider) => with ui.View = edit provider { review.show(original) })
}

pub fn draw_panel(edit review: Review, edit session: ui.Session) -> Frame {
  session.render((edit provider) => with ui.View = edit provider { review.show_transcript() })
}

pub fn with_chosen_slip(performance: Performance, index: Size) -> Review {
  Review { ..Review(performance), choice: Choice(performance, index) }
}

// What the transcript shows.

test "the review shows the script, with each slip and its witnesses" {
  var player = Player("By a lamp")
  player.wait(lead_in)
  player.press("l")
  player.wait(9 + lead_out)
  expect player.sees("By a lamp") and player.sees("2 slips in 3 marked letters.")
  expect player.sees("─────────────────── Enzo Finn")
  expect player.sees("──────────────────────── Finn")
  expect player.sees("Seen by: Ada 0, Bert 0, Cleo 0, Dot 0, Enzo 1, Finn 2")
}

test "the review keeps a blank line" {
  var player = after_standing_still("one\n\ntwo")
  screen = player.screen()
  expect screen.lines()[3..6].map(line => line.replace("│", "").replace(" ", ""))
    == ["one", "", "two"]
}

test "a sign that can't be drawn leaves a ·, which takes no beat and moves no pointer" {
  var player = Player("a \u{600}1 \u{600}b z")
  player.wait(lead_in + 7)
  expect player.sees("a 1· b· z") and player.sees("saw that “b·”!")
  player.wait(lead_out - 1)
  expect player.app.screen is :act(_, none)
  player.wait(1)
  expect player.sees("1 slip in 1 marked letter.")
  expect player.sees("│ a 1· b· z ") and player.sees("│      └─")
}

test "a letter is shown with up to 15 accents, and a · if it has more" {
  (accents, mark) = each((15, ""), (16, "·"), (20, "·"))
  shown = "a b{"\u{301}".repeat(15)}{mark} z"
  var player = Player("a b{"\u{301}".repeat(accents)} z")
  expect player.sees(shown)
  player.wait(lead_in + 5 + lead_out)
  expect player.sees(shown) and player.sees("1 slip in 1 marked letter.")
}

// A character of the script, the names at the end of the pointer that starts under it, and the key
// that stands over it. A key that stands over no character is an entry with no text.
pub data Entry { text: Text, shade: Shade, names: Text, key: Text = " " }

fn is_gestures(row: [Cell]) -> Bool { row.any(cell => cell.text is "J" | "K" | "L" | "+") }

fn is_pointer(row: [Cell]) -> Bool { row.any(cell => cell.text == "└") }

// Spaces can't be told from the blank end of a row, so they're left out.
fn read_entries(rows: [List<Cell>]) -> List<Entry> {
  var entries = List<Entry>()
  for at, row in rows {
    if is_pointer(row) or is_gestures(row) { continue }
    for column, cell in row {
      key = if at > 0 and is_gestures(rows[at - 1]) { rows[at - 1][column].text } else { " " }
      if cell.text is "" | " " {
        if key != " " {
          entries.push(Entry { text: "", shade: :plain, names: "", key })
        }

        continue
      }

      names = follow_pointer(rows[at + 1..], column)
      entries.push(Entry { text: cell.text, shade: shade(cell.style), names, key })
    }
  }

  entries
}

fn follow_pointer(rows: [List<Cell>], column: Size) -> Text {
  length = rows.find_where(row => row[column].text != "│") else rows.size
  if length == rows.size or rows[length][column].text != "└" {
    return if length == 0 { "" } else { "a loose end" }
  }

  cells.text(rows[length][column + 1..]).replace("─", "").words().list().join(" ")
}

pub fn expected_entries(
  steps: [Step],
  performance: Performance,
  uses_initials: Bool,
) -> List<Entry> {
  var entries = List<Entry>()
  for at, step in steps {
    if not performance.passage.has(at) { continue }
    cue = performance.audience.cues.first_where(cue => cue.beat == at)
    key = if cue is some(made) { "{controls.key_for(made.gesture)}" } else { " " }
    if key != " " and (step.piece.shown == "↵" or step.piece.shown.starts_with(" ")) {
      entries.push(Entry { text: "", shade: :plain, names: "", key })
    }

    if step.piece.shown == "↵" { continue }
    slip = performance.slips.first_where(slip => slip.at == at)
    witnesses = if slip is some(found) { copy found.witnesses } else { [] }
    names = witnesses.map(who => if uses_initials { who.title[..1] } else { who.title }).join(" ")
    expected: Shade = if at >= performance.beat() {
      :unsaid
    } else if not witnesses.is_empty() {
      if at == performance.slips[0].at { :chosen } else { :slipped }
    } else if step.piece.is_marked {
      :hidden
    } else {
      :plain
    }

    // The pointer and the key are in line with the letter, and not with a · that follows it.
    for index, text in unicode.graphemes(step.piece.shown).list() {
      if text == " " { continue }
      entry = Entry { text, shade: expected, names: "" }
      entries.push(if index == 0 { Entry { ..entry, names, key } } else { entry })
    }
  }

  entries
}

// This is tall enough to show the whole page, even with a row for each glyph and each slip.
fn tall_screen(columns: Size, steps: [Step]) -> (Int, Int) { (columns, 2 * steps.size + 50) }

test "each character is shown as it went, under its gesture and over a pointer to its witnesses" (
  phrases: Phrases,
  unsaid: u8?,
  earlier_columns: Columns,
  columns: Columns,
) {
  steps = samples.steps(phrases)
  performance = samples.perform(steps, steps.size - (unsaid else 0) % (steps.size + 1))
  var review = Review(performance), session = ui.Session.new((earlier_columns, 8))
  _ = draw_review(edit review, edit session)
  session.resize(tall_screen(columns, steps))
  rows = page(draw_review(edit review, edit session))
  expect read_entries(rows) == expected_entries(steps, performance, uses_initials: columns < 62)
  expect rows.count(row => is_pointer(row)) == performance.slips.size
}

test "a practice's review has all of its passage, and nothing else" (
  phrases: Phrases,
  choice: u8,
  columns: Columns,
) {
  steps = samples.steps(phrases)
  performance = samples.perform(steps, steps.size)
  letter = performance.slips.get(choice % max(performance.slips.size, 1))?.at else return
  presses = performance.audience.cues.map(cue => (cue.beat + 1, cue.gesture))
  practice = samples.practice(performance, letter, presses)
  expect (practice.passage.start(), practice.passage.end)
    == (max(letter - 30, 0), min(letter + 21, steps.size))

  var review = Review(practice)
  var session = ui.Session.new(tall_screen(columns, steps))
  frame = draw_review(edit review, edit session, Review(performance))
  expect read_entries(page(frame)) == expected_entries(steps, practice, uses_initials: columns < 62)
  had = performance.slips.count(slip => letter - 30 <= slip.at <= letter + 20)
  slips = practice.slips.size.with_noun("slip", "slips")
  expect frame.text()
    .words()
    .list()
    .join(" ")
    .starts_with("Practice: {slips}, where the performance had {had}.")
}

test "after walking off, a slip is red, a hidden letter is green and the rest is dimmed" {
  steps = samples.steps([
    samples.Phrase { gesture: none, pieces: [] },
    samples.Phrase { gesture: :eyebrow_lift, pieces: [:capital_p] + [samples.Piece.space; 6] },
    samples.Phrase { gesture: none, pieces: [:letter] },
  ])

  var review = Review(samples.perform(steps, steps.size - 2)), session = ui.Session.new((80, 24))
  expect read_entries(page(draw_review(edit review, edit session))) == [
    Entry { text: "a", shade: :plain, names: "" },
    Entry { text: "b", shade: :chosen, names: "Ada Bert Cleo Dot Enzo Finn" },
    Entry { text: "P", shade: :hidden, names: "", key: "L" },
    Entry { text: "b", shade: :slipped, names: "Finn" },
    Entry { text: "a", shade: :unsaid, names: "" },
    Entry { text: "b", shade: :unsaid, names: "" },
  ]
}

// All of it can be seen, whatever the screen's size.

test "every slip can be scrolled to, even on a line that's taller than the screen" {
  var player = after_standing_still("{"b".repeat(40)}\nThe end"), seen = Set<Int>()
  for _ in 0..30 {
    for line in player.screen().lines() {
      if line.contains("Enzo Finn") { seen.add(line.count("─")) }
    }

    player.press(down_arrow)
  }

  expect seen.size == 40 and player.sees("The end")
}

test "the review is wrapped again after a resize" {
  var player = after_standing_still("one two three four five six seven")
  expect player.sees("four five")
  player.resize((40, 24))
  expect not player.sees("four five") and player.sees("five six seven")
}

test "any review can be drawn at any size" (text: Text, columns: u8, rows: u8) {
  var player = Player("b{text}", tiny_screen)
  player.wait(lead_in + 5)
  if player.app.screen is :act(_, none) { player.press(" q") }
  player.resize((Int(columns), Int(rows)))
  expect player.app.screen is :review(_, none)
  if columns >= 22 and rows >= 8 { expect player.sees("│ b") }
}

// Scrolls down from the top a row at a time, and expects each screen to be the next window on the
// whole page. It plays the whole game, whose margins and footer take room from the review.
fn expect_whole_account(steps: [Step], size: (Int, Int)) {
  var player = after_steps(steps)
  player.resize(size)
  player.press(home_key)
  var window = page(player.frame)
  expect window.size >= 3

  performance = samples.perform(steps, steps.size)
  columns = window[0].size + 5  // `page` leaves out this much of the panel.
  var review = Review(performance), session = ui.Session.new(tall_screen(columns, steps))
  rows = page(draw_review(edit review, edit session))
  length = (rows.find_last_where(row => not cells.text(row).is_blank()) else 0) + 1
  for first in 0..=max(length - window.size, 0) {
    expect window == rows[first..first + window.size]
    player.press(down_arrow)
    window = page(player.frame)
  }
}

test "at any size from 22 by 8, the whole account can be scrolled through" (
  phrases: Phrases,
  columns: Columns,
  rows: Rows,
) {
  expect_whole_account(samples.steps(phrases), (columns, rows))
}

test "the smallest screens that the game is played on have the whole account" {
  expect_whole_account(samples.steps([busy_phrase; 6]), (each(22, 48, 80), each(8..=14)))
}
