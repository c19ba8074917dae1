// These tests run main, since stall.stet wraps the real terminal. first_second.tests has stalls
// too.
import ./act { Pace }
import ./cells
import ./main { Hiccups, Recording, Stall, name_a_file, record, stalls_from }

with main

test "a letter isn't spoken while the terminal is frozen" {
  run_as_written()
  name_a_file("Boo")
  Stdin.after(1s, "\r")

  // The screen freezes with the B five beats away, and the player kicks as soon as it moves again.
  Stdin.after(10s + 100ms, "k")
  Stdin.after(20s, "q")
  expect record([Stall { start: 1s + 90ms * 25, end: 10s }]).exit_code == 0
  expect Stdout.out.contains("0 slips in 1 marked letter.")
}

// What has stood under the ▼, on the screens that the terminal was given.
fn seen_under_pointer(recording: Recording) -> Text {
  var seen = List<Text>()
  for shot in recording.shots {
    rows = cells.of(shot.frame)
    if rows[1].find_where(cell => cell.text == "▼") is some(column) {
      seen.push(rows[2][column].text)
    }
  }

  seen.dedup()
  seen.join("").trim()
}

test "however the terminal stalls, each character in turn is seen under the ▼" (
  hiccups: Hiccups,
  pace: Pace,
) {
  run_as_written()
  (Terminal.columns, Terminal.rows) = (48, 8)
  text = "abcdefghijklmnopqrstuvwxyz"
  Env.arguments = ["--pace", pace.name]
  name_a_file(text)

  // The stalls begin once the player has gone on stage.
  stalls = stalls_from(hiccups, 1s)
  Stdin.after(1s, "\r")
  Stdin.after((stalls.last()?.end else 1s) + 10s, "q")
  recording = record(stalls)
  expect recording.exit_code == 0
  expect seen_under_pointer(recording) == text
  expect Stdout.out.contains("3 slips in 3 marked letters.")
}
