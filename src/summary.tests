import ./passage { lead_in }
import ./performance { lead_out }
import ./player { Player, after_standing_still, after_steps }
import ./review { Review, draw_review, expected_entries }
import ./samples { Phrases, busy_phrase }

// The verdict, and walking off.

test "the review and the menu count the marked letters, and the verdict goes by that count" {
  (slips, remark) = each((0, "ovation"), (2, "Warm"), (3, "Polite"), (5, "Polite"), (6, "Silence"))
  var player = Player("{"ṁ".repeat(10 - slips)}{"é".repeat(20)}{"P".repeat(slips)}")
  player.wait(lead_in)
  player.press("k")
  player.wait(30 + lead_out)
  expect player.sees(remark) and player.sees(" {slips} slips in 10 marked letters.")
  player.press("\r")
  expect player.screen().lines().any(line => line.words().list() is ["│", "Test", "10", ..])
}

test "a short screen keeps the verdict and the count" {
  var player = after_steps(samples.steps([busy_phrase; 6]))
  player.resize((48, each(8..=14)))
  text = player.screen()
  expect text.contains("Silence.") and text.contains("24 slips in 30 marked letters.")
}

test "walking off earns no verdict" {
  var player = Player("Bump")
  player.wait(lead_in + 1)
  player.press(" q")
  expect player.sees("You walked off") and player.sees("1 slip so far") and player.sees("Bump")
}

test "leaving in the silence after the last character isn't walking off" {
  (spoken, headline) = each((3, "You walked off"), (4, "Silence."))
  var player = Player("Bump")
  player.wait(lead_in + spoken)
  player.press(" q")
  expect player.sees(headline)
}

test "leaving a practice in the silence after its passage isn't walking off" {
  var player = after_standing_still("a big map")
  player.read()
  player.press("p ")
  player.perform([], end: 9 + 3)
  player.press(" q")
  expect player.sees("Practice: 3 slips, where the performance had 3.")
  expect not player.sees("walked off")
}

// A practice's comparison.

// Its marked letters are 0, 11, 13, 15, 17 and 18.
const b_then_mop_bump: Text = "bxxxxxxxxxxmop bump" + "x".repeat(30)

test "a practice isn't compared with letters that I never spoke" {
  (next, heading) = each(
    (5, "Practice: 6 slips. The performance ended early."),
    (18, "Practice: 6 slips. The performance ended early."),
    (19, "Practice: 6 slips, where the performance had 6."),
  )
  var player = Player(b_then_mop_bump)
  player.perform([], end: next)
  player.press(" q")
  player.read()
  player.practice([])
  player.resize(each((80, 24), (48, 8)))
  expect player.sees(heading)
}

test "a practice isn't compared with an early end, even if it has no slips or just one" {
  var player = Player(b_then_mop_bump)
  player.perform([], end: 5)
  player.press(" q")
  player.read()
  player.practice([(0, :kick), (15, :head_turn)])
  expect player.sees("Practice: 0 slips. The performance ended early.")
  player.read()
  player.practice([(11, :head_turn)])
  expect player.sees("Practice: 1 slip. The performance ended early.")
}

// The tally.

test "the tally is of each spectator's own sightings" (phrases: Phrases) {
  steps = samples.steps(phrases)
  performance = samples.perform(steps, steps.size)
  var review = Review(performance), session = ui.Session.new((80, 24))
  text = draw_review(edit review, edit session).text()
  entries = expected_entries(steps, performance, uses_initials: false)
  tally = ["Ada", "Bert", "Cleo", "Dot", "Enzo", "Finn"].map(
    name => "{name} {entries.count(entry => entry.names.contains(name))}"
  )
  expect text.contains("Seen by: {tally.join(", ")}\n") == not performance.slips.is_empty()
}
