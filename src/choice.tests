// Choosing a slip, and the reason that's shown for it. reason.tests has how a reason is found.
import extra/tui { Frame }
import ./cells
import ./keyboard { down_arrow, end_key, home_key, left_arrow, right_arrow }
import ./panel { Columns, Rows, page, shade }
import ./player { Player, after_performing, after_steps }
import ./review { Review, draw_review, with_chosen_slip }
import ./samples { Phrases, Step, busy_phrase, b_then_mp }

test "the arrows choose a slip, and stop at the ends" {
  var player = after_performing("a big map", [(-5, :eyebrow_lift)])
  expect player.sees("╮\n│ a big map") and player.sees("←→ slip")
  for (keys, reason) in [
    ("", "Slip 1 of 3: L came 1 beat early."),
    (left_arrow, "Slip 1 of 3: L came 1 beat early."),
    (right_arrow, "Slip 2 of 3: L came 5 beats early."),
    (right_arrow, "Slip 3 of 3: L came 7 beats early."),
    (right_arrow, "Slip 3 of 3: L came 7 beats early."),
    (left_arrow, "Slip 2 of 3: L came 5 beats early."),
  ] {
    player.press(keys)
    expect player.sees(reason)
  }
}

test "without slips there's no reason, and nothing to choose" {
  var player = after_performing("a big map", [(2, :head_turn), (2, :eyebrow_lift)])
  screen = player.screen()
  expect screen.contains("\n│   +      ") and screen.contains("0 slips")
  expect not screen.contains("Slip ") and not screen.contains("←→")
  player.press(each(left_arrow, right_arrow, "p"))
  expect player.screen() == screen
}

test "the review shows a late gesture, and says how late it was" {
  var player = after_performing("a big map", [(3, :head_turn), (4, :head_turn)])
  player.resize(each((80, 24), (48, 8)))
  expect player.sees("\n│    J      ") and player.sees("\n│ a big map")
  expect player.sees("Slip 1 of 1: J came 1 beat late.")
}

test "a stale kick is seen by those whom it bores" {
  var player = after_performing(b_then_mp, [(5, :kick), (35, :kick)])
  expect player.sees("─ Ada Bert    ") and player.sees("Slip 1 of 3: K was stale.")
  player.press(right_arrow)
  expect player.sees("Slip 2 of 3: It needed a fresh gesture.")
}

test "the longest reason is whole at 48 columns, up to the 99,999th slip" {
  var review = with_chosen_slip(samples.perform_text("b".repeat(100_000)), 99_998)
  var session = ui.Session.new((48, 8))
  expect draw_review(edit review, edit session)
    .text()
    .contains("Slip 99999 of 100000: It needed a fresh gesture.")
}

// Bringing the chosen slip into view.

test "choosing a slip that's in view doesn't scroll" {
  performance = samples.perform_text("one\nb\nb\n{"and on\n".repeat(30)}")
  var review = Review(performance), session = ui.Session.new((80, 24))
  for keys in ["", right_arrow, left_arrow] {
    session.send_keys(keys)
    expect cells.text(page(draw_review(edit review, edit session))[0]).starts_with("one")
  }
}

test "choosing a slip brings its line's row of gestures back into view" {
  var player = Player("xab ab{"\nxxxx".repeat(40)}")
  player.perform([(6, :head_turn)], end: 10)
  player.press(" q")
  player.read()
  player.press(down_arrow)
  expect player.sees("╮\n│ xab ab ")
  player.press(right_arrow)
  expect player.sees("╮\n│       J ") and player.sees("Slip 2 of 2: J came 1 beat late.")
}

// Expects this slip's letter to be the only one that stands out, and to be in view. So are its
// witnesses, unless the panel has no room for the rows in between.
fn expect_chosen(frame: Frame, steps: [Step], performance: Performance, index: Size) {
  slip = performance.slips[index]
  rows = page(frame)
  [row] = rows.filter(row => row.any(cell => shade(cell.style) == :chosen)) else panic("no choice")
  expect cells.text(row.filter(cell => shade(cell.style) == :chosen)) == steps[slip.at].piece.shown

  column = row.find_where(cell => shade(cell.style) == :chosen) else panic("it's in this row")
  later_slips =
    row[column..].count(cell => shade(cell.style) == :slipped and cell.text is not "" | "·")
  if later_slips + 2 <= rows.size {
    at = rows.find(row) else panic("it's on the page")
    note = rows[at + 1 + later_slips][column..].filter(cell => cell.style.color == :cyan)
    names = cells.text(note).replace("─", "").trim_prefix("└").words().map(name => name[..1])
    expect note[0].text == "└" and names == slip.witnesses.map(who => who.title[..1])
  }

  if frame.columns >= 48 {
    why = reason.for_slip(performance, slip.at).sentence()
    expect frame.text().contains("Slip {index + 1} of {performance.slips.size}: {why}")
  }
}

table Move   | keys: Text                         | step: Int {
  next       | right_arrow                        | 1
  previous   | left_arrow                         | -1
  far_on     | right_arrow.repeat(5)              | 5
  from_top   | home_key + right_arrow             | 1
  from_end   | end_key + left_arrow               | -1
  from_below | down_arrow.repeat(2) + right_arrow | 1
}

type Moves = List<Move> where it.size <= 20

test "the chosen slip stands out and is in view, with its reason" (
  phrases: Phrases,
  moves: Moves,
  columns: Columns,
  rows: Rows,
) {
  steps = samples.steps(phrases)
  performance = samples.perform(steps, steps.size)
  if performance.slips.is_empty() { return }
  var player = after_steps(steps), index = 0
  player.resize((columns, rows))
  expect_chosen(player.frame, steps, performance, index)
  for move in moves {
    index = (index + move.step).clamp(0, performance.slips.size - 1)
    player.press(move.keys)
    expect_chosen(player.frame, steps, performance, index)
  }
}

test "each slip in turn comes into view on the smallest screens" {
  steps = samples.steps([busy_phrase; 6])
  performance = samples.perform(steps, steps.size)
  var player = after_steps(steps)
  player.resize((each(22, 48, 80), each(8..=12)))
  for index in 0..performance.slips.size {
    if index > 0 { player.press(right_arrow) }
    expect_chosen(player.frame, steps, performance, index)
  }
}
