import ./keyboard { down_arrow, right_arrow }
import ./player { after_standing_still }

test "the menu chooses another script and pace" {
  var player = after_standing_still("Bump")
  player.press("\r")
  expect player.sees("Tonight's bill") and player.sees("Encore")
  player.press("{down_arrow}{right_arrow}\r")
  expect player.sees("One more")
  expect player.app.screen is :act(act, none) and act.pace == :brisk
}

test "a small menu still lists the scripts" {
  var player = after_standing_still("Bump")
  player.press("\r")
  player.resize((each(40, 76), each(10, 23)))
  expect player.sees("Encore")
}

test "Space does nothing in the menu" {
  var player = after_standing_still("Bump")
  player.press("\r")
  player.read()
  screen = player.screen()
  player.press(" ")
  expect player.screen() == screen and not screen.contains("space")
}
