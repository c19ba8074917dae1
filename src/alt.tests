// These tests run main, since alt.stet wraps the real terminal.
import sim
import ./keyboard { all_keys, down_arrow, key_from, right_arrow }
import ./main { Delay, Stall, name_a_file, record, record_until }

with main

// A simulation resumes tasks a little late, which would change the time between two keys.
fn keep_exact_time() { sim.set_max_delay(0ms) }

fn send_after_escape(time: Duration, key: Str, delay: Duration) {
  if delay == 0ms {
    Stdin.after(time, "\x1b{key}")
  } else {
    Stdin.after(time, "\x1b")
    Stdin.after(time + delay, key)
  }
}

type OffStage = menu | review | practice_review

fn go_to(screen: OffStage) {
  if screen is not :menu { Stdin.after(1s, "\r") }
  if screen is :practice_review { Stdin.after(10s, "p ") }
}

// Off stage, a pair does nothing.

test "Alt and a key leaves either review as it was, and Esc alone closes it" {
  run_as_written()
  name_a_file("a big map")
  (practice, heading, next) = each(
    ("", "3 slips in 3 marked", "Tonight's bill"),
    ("p ", "Practice: 3", "3 slips in 3 marked"),
  )
  Stdin.after(1s, "\r")
  if practice != "" { Stdin.after(10s, practice) }
  for at, key in ["f", "b", right_arrow, "q", "r", "\r", "\x1b"] {
    Stdin.after(21s + 1s * at, "\x1b{key}")
  }

  Stdin.after(30s, "\x1b")
  recording = record_until(40s)
  review = recording.screen_at(20s)
  expect review.contains(heading) and review.contains("Slip 1 of 3: It needed a fresh gesture.")
  for second in 21..30 { expect recording.screen_at(1s * second + 500ms) == review }
  expect recording.screen_at(31s).contains(next)
}

type AltDelay = Int where 0 <= it < 50
data AltKey { gap: Delay, delay: AltDelay?, is_telling: Bool, key: u8 }
type AltKeys = List<AltKey> where it.size <= 12

test "off stage, Esc and any key within 50 ms do nothing, and the next key works" (
  off_stage: OffStage,
  alts: AltKeys,
) {
  run_as_written()
  keep_exact_time()
  (Terminal.columns, Terminal.rows) = (48, 8)
  name_a_file("a big map")
  go_to(off_stage)
  var time = 30s
  for alt in alts {
    (gap, delay) = (Duration.from_ms(alt.gap), Duration.from_ms(alt.delay else 0))
    send_after_escape(time + gap, key_from(alt.key, alt.is_telling), delay)
    time += gap + delay
  }

  Stdin.after(time + 100ms, down_arrow)
  recording = record_until(time + 2s)
  before = recording.screen_at(29s)
  expect recording.shots.all(
    shot => not (29s < shot.time < time + 100ms) or shot.frame.text() == before
  )
  expect recording.screen_at(time + 110ms) != before
}

test "Esc is Alt only for 50 ms" {
  run_as_written()
  keep_exact_time()
  name_a_file("a big map")
  go_to(:review)
  (delay, screen) = each((49ms, "3 slips in 3 marked letters."), (51ms, "Slips: 0"))
  send_after_escape(20s, "\r", delay)
  expect record_until(22s).screen_at(21s).contains(screen)
}

test "a slow frame between reading an Esc and acting on it doesn't change what it is" {
  run_as_written()
  name_a_file("a big map")
  go_to(:review)
  (keys, screen) = each(("\x1b", "Tonight's bill"), ("\x1b\x1b", "Slip 2"), ("\x1bP", "Slip 2"))
  Stdin.after(20s, "{right_arrow}{keys}")
  recording = record_until(30s, [Stall { start: 19s, end: 20s + each(100ms, 3s) }])
  expect recording.screen_at(29s).contains(screen)
}

// On stage, a pair is two keys.

test "Esc pauses a real terminal, alone or with another key close behind it" {
  run_as_written()
  name_a_file("Boo")
  Stdin.after(1s, "\r")

  // The kick only hides the B if its hold stands still during the pause.
  Stdin.after(1s + 90ms * 25, each("k\x1b", "k\x1bj"))
  Stdin.after(1m, "\x1b")
  Stdin.after(2m, "q")
  expect record().exit_code == 0 and Stdout.out.contains("Paused")
  expect Stdout.out.contains("0 slips in 1 marked letter.")
}

test "on stage, Esc pauses and carries on, whatever key follows it and however soon" {
  run_as_written()
  keep_exact_time()
  (Terminal.columns, Terminal.rows) = (48, 8)
  name_a_file("b")
  Stdin.after(1s, "\r")
  if each(false, true) { Stdin.after(10s, "p ") } else { Stdin.after(10s, "r") }

  // The rest would go on to pause, carry on, leave or suspend by themselves.
  keys = all_keys.filter(key => key is not "\x1b" | " " | "q" | "Q" | "\x03" | "\x1a")
  key = keys[each(0..keys.size)]
  delay = each(0ms, 49ms)
  for time in [10.2s, 10.4s] { send_after_escape(time, key, delay) }
  recording = record_until(10.6s)
  expect recording.screen_at(10.35s).contains("Paused")
  expect recording.screen_at(10.55s).contains("Press J, K or L")
}

test "on stage, the key behind an Esc is a key of its own" {
  run_as_written()
  name_a_file("Boo")
  Stdin.after(1s, "\r")
  (first, second, outcome) = each(
    ("\x1bj", "\x1b", "1 slip in 1"),
    ("\x1b", "\x1bj", "0 slips in 1"),
    ("\x1b\x1bj", "x", "0 slips in 1"),
    ("\x1bq", "x", "You walked off"),
  )
  Stdin.after(1s + 90ms * 25, first)
  Stdin.after(10s, second)
  expect record_until(21s).screen_at(20s).contains(outcome)
}
