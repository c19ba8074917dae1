import ./player { after_performing, after_standing_still }
import ./samples { b_then_mp }

test "either review's footer is one row with every key, and names Space from 80 columns" {
  var player = after_performing(b_then_mp, [(5, :kick), (35, :kick)])
  keys: List<(Str, Str)> = [
    ("p practice  r try again  enter menu", "p or space practice  r try again  enter menu"),
    ("p or r try again  enter or esc back", "space replay  p or r try again  enter or esc back"),
  ]
  for (narrow, wide) in keys {
    player.read()
    for columns in 48..=120 {
      player.resize((columns, if columns < 80 { 8 } else { 24 }))
      arrows = if columns < 63 { "↑↓←→ " } else { "↑↓ scroll  ←→ slip  " }
      expect player.footer().trim() == "{arrows}{if columns < 80 { narrow } else { wide }}  q quit"
    }

    player.practice([(35, :kick)])
  }
}

test "the smallest screen has both reviews' keys, and a practice's whole heading" {
  var player = after_standing_still("a big map")
  player.resize((48, 8))
  expect player.sees("←→ p practice  r try again  enter menu  q quit")
  player.practice([])
  expect player.sees("Practice: 3 slips, where the performance had 3.")
  expect player.sees("←→ p or r try again  enter or esc back  q quit")

  player = after_standing_still("b".repeat(12))
  player.resize((48, 8))
  player.practice([])
  expect player.screen()
    .words()
    .list()
    .join(" ")
    .starts_with("Practice: 12 slips, where the performance had 12.")
}
