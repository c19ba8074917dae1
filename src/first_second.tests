import sim
import ./act { Pace }
import ./keyboard { end_key, key_from }
import ./main { Delay, Hiccups, Recording, name_a_file, record, stalls_from }
import ./passage { lead_in }
import ./performance { lead_out }
import ./player { Player, after_standing_still }

with main

// After a performance.

test "a late gesture doesn't close the review, and r starts afresh" {
  var player = after_standing_still("Bump")
  player.press("jkl ")
  expect player.sees("3 slips")
  player.press("r")
  expect player.sees("Slips: 0")
}

test "Esc and Q that come just too late to pause don't close the review" {
  var player = after_standing_still("a big map")
  for key in ["\x1b", "q"] {
    player.wait_for(200ms)
    player.press(key)
  }

  player.wait_for(2s)
  expect player.sees("3 slips in 3 marked letters.") and not player.session.has_quit()
  player.press("\x1b")
  expect player.sees("Tonight's bill")
}

test "a third Q doesn't close the review, and an ignored one doesn't start its second again" {
  var player = Player("Good evening, ladies and gentlemen")
  player.wait(lead_in + 10)
  player.press("q")
  player.wait_for(50ms)
  player.press("q")
  for pause in [50ms, 750ms] {
    player.wait_for(pause)
    player.press("q")
  }

  player.wait_for(400ms)
  expect player.sees("You walked off before the end.") and not player.session.has_quit()
  player.press("q")
  expect player.session.has_quit()
}

test "a Space that comes too late to pause isn't saved, and doesn't close the review" {
  var player = after_standing_still("a big map")
  for _ in ["after the act", "after the return from a practice"] {
    for pause in [0ms, 500ms, 495ms] {
      player.wait_for(pause)
      player.press(" ")
    }

    player.wait_for(20ms)
    expect player.sees("3 slips in 3 marked letters.")
    player.press(" ")
    expect player.sees("Paused")
    player.press("q\r")
  }
}

test "R works at once, and the next review has a first second of its own" {
  var player = after_standing_still("Bump")
  player.wait_for(each(100ms, 2s))
  player.press("r")
  expect player.sees("Slips: 0")
  player.wait(lead_in + 4 + lead_out)
  player.wait_for(995ms)
  player.press("q")
  expect player.sees("3 slips in 3 marked letters.") and not player.session.has_quit()
  player.wait_for(20ms)
  player.press("q")
  expect player.session.has_quit()
}

test "Enter and scrolling work at once" {
  var player = after_standing_still("{"\n".repeat(30)}The end")
  expect player.sees("ovation") and not player.sees("The end")
  player.press(end_key)
  expect player.sees("The end")
  player.press("\r")
  expect player.sees("Tonight's bill")
}

test "Ctrl-C isn't a success, and works in a review's first second too" {
  run_as_written()
  if each(false, true) { Stdin.after(900ms, "\r q") }
  Stdin.after(1s, "\x03")
  expect record().exit_code == 130
}

// In a practice's review, and after the return from it.

test "Q and Esc wait for a second in a practice's review, and again after the return" {
  var player = after_standing_still("a big map")
  player.wait_for(2s)
  player.practice([])
  for heading in ["Practice: 3 slips", "3 slips in 3 marked letters."] {
    player.wait_for(995ms)
    player.press("q\x1b")
    expect player.sees(heading) and not player.session.has_quit()
    player.wait_for(20ms)
    if each(false, true) {
      player.press("q")
      expect player.session.has_quit()
      return
    }

    player.press("\x1b")
    expect not player.sees(heading)
  }

  expect player.sees("Tonight's bill")
}

test "a Space that comes too late to pause a practice doesn't replay it" {
  var player = after_standing_still("a big map")
  player.read()
  if each(false, true) { player.practice([]) } else { player.press("pq") }
  review = player.screen()
  for pause in [0ms, 500ms, 495ms] {
    player.wait_for(pause)
    player.press(" ")
  }

  player.wait_for(20ms)
  expect player.screen() == review
  player.press(" ")
  expect player.beat() == -28 and not player.sees("Paused")
}

test "a double Enter doesn't close the review that I've returned to" {
  var player = after_standing_still("a big map")
  player.read()
  player.practice([])
  player.read()
  player.press(each("\r", "\x1b"))
  for pause in [150ms, 650ms] {
    player.wait_for(pause)
    player.press("\r")
    expect player.sees("3 slips in 3 marked letters.")
  }

  // An ignored Enter isn't saved, and doesn't start the second again.
  player.wait_for(each(215ms, 2s))
  expect player.sees("3 slips in 3 marked letters.")
  player.press("\r")
  expect player.sees("Tonight's bill")
}

test "Enter works at once in a new review, even after a return to the last one" {
  var player = after_standing_still("a big map")
  player.press("pq\r")
  expect player.sees("3 slips in 3 marked letters.")
  player.press("r q\r")
  expect player.sees("Tonight's bill")
}

// Through main, with generated keys, on a terminal that stalls or lags.

// Goes on stage after a second, on a small screen.
fn start_one_letter_act() {
  run_as_written()

  // A real terminal hands over a waiting key at once. A fake that took 2 ms over it would always
  // lose to the next beat, if a lagging frame had made that overdue.
  sim.set_max_delay(0ms)
  (Terminal.columns, Terminal.rows) = (48, 8)
  name_a_file("b")
  Stdin.after(1s, "\r")
}

// How long the terminal showed the review that has this in its footer, each time that it did.
fn times_on_review(recording: Recording, footer: Str) -> List<Duration> {
  var times = List<Duration>(), shown: Duration? = none
  for shot in recording.shots {
    if shot.frame.text().contains(footer) {
      shown = shown else shot.time
    } else if shown.take() is some(start) {
      times.push(shot.time - start)
    }
  }

  if shown is some(start) { times.push(recording.ended_at - start) }
  times
}

table PauseKey | typed: Str {
  q            | "q"
  capital_q    | "Q"
  escape       | "\x1b"
  space        | " "
}

data PauseTap { gap: Delay, key: PauseKey }
type PauseTaps = List<PauseTap> where it.size <= 12

// The act lasts 43 beats, so the keys may begin at any point in it, or just after it.
type Beats = Int where 0 <= it <= 45

test "no key that pauses or walks off closes the review before it has been up for a second" (
  pace: Pace,
  beats: Beats,
  taps: PauseTaps,
  hiccups: Hiccups,
  lag: Delay?,
) {
  start_one_letter_act()
  Env.arguments = ["--pace", pace.name]
  var time = 1s + pace.beat * beats
  for tap in taps {
    time += Duration.from_ms(tap.gap)
    Stdin.after(time, tap.key.typed)
  }

  // Then the player leans on Q until the game quits.
  stalls = stalls_from(hiccups, 1s)
  for count in 1..=((stalls.last()?.end else 0s) + 6s).ms() / 50 {
    Stdin.after(time + 50ms * count, "q")
  }

  Stdin.after(5m, "\x03")  // If it never does, this fails the test.
  recording = record(stalls, lag)
  expect recording.exit_code == 0
  reviews = times_on_review(recording, "enter menu")
  practice_reviews = times_on_review(recording, "esc back")
  expect (reviews + practice_reviews).all(time_shown => time_shown >= 1s)

  // Only Space leads to a practice, and only a practice's review leads back.
  expect practice_reviews.size <= taps.count(tap => tap.key is :space)
  expect 1 <= reviews.size <= 1 + practice_reviews.size
}

test "leaning on Esc gives a practice's review its second, and then the performance's another" (
  hiccups: Hiccups,
  lag: Delay?,
) {
  start_one_letter_act()

  // The stalls begin as the player walks off the practice.
  stalls = stalls_from(hiccups, 61s)
  Stdin.after(50s, "p")
  Stdin.after(61s, "q")
  end = (stalls.last()?.end else 61s) + 10s
  for count in 1..(end - 61s).ms() / 100 { Stdin.after(61s + 100ms * count, "\x1b") }
  Stdin.after(end + 1m, "q")
  recording = record(stalls, lag)
  expect recording.exit_code == 0
  expect times_on_review(recording, "esc back") is [practice] and practice >= 1s
  expect times_on_review(recording, "enter menu") is [_, returned] and returned >= 1s
}

test "leaning on Space gives a practice's review its second" (hiccups: Hiccups, lag: Delay?) {
  start_one_letter_act()

  // The stalls begin as the player walks off the practice.
  stalls = stalls_from(hiccups, 61s)
  Stdin.after(50s, " ")
  Stdin.after(61s, "q")
  end = (stalls.last()?.end else 61s) + 10s
  for count in 1..(end - 61s).ms() / 100 { Stdin.after(61s + 100ms * count, " ") }
  Stdin.after(end + 1m, "\x03")
  recording = record(stalls, lag)
  expect recording.exit_code == 130

  // A Space does close it in the end. If that replay is left running, it has a review too.
  times = times_on_review(recording, "esc back")
  expect times.all(time => time >= 1s) and times.first() is some(first) and first < end - 61s
}

data StrayKey { gap: Delay, is_telling: Bool, key: u8 }
type StrayKeys = List<StrayKey> where it.size <= 12

test "only P, R and Ctrl-C can leave the performance's review within a second of my return" (
  returns_by_escape: Bool,
  strays: StrayKeys,
  hiccups: Hiccups,
  lag: Delay?,
) {
  start_one_letter_act()
  Stdin.after(50s, "pq")
  Stdin.after(61s - 60ms, if returns_by_escape { "\x1b" } else { "\r" })

  // The stalls and the keys begin just after the return. The last is always Enter.
  stalls = stalls_from(hiccups, 61s)
  var time = 61s
  for stray in strays {
    time += Duration.from_ms(stray.gap)
    key = key_from(stray.key, stray.is_telling)
    if key is not "p" | "P" | "r" | "R" | "\x03" | "\x1a" { Stdin.after(time, key) }
  }

  Stdin.after(time, "\r")
  Stdin.after(5m, "\x03")
  recording = record(stalls, lag)
  expect times_on_review(recording, "enter menu") is [_, returned, ..] and returned >= 1s
}
