// Performs, reviews and practices a 9 MB script in the built program, PROGRAM, on a terminal of its
// own, and checks what it draws.
import exec
import io
import net
import settings
import tasks
import extra/tui

const right_arrow = "\x1b[C"
const end_key = "\x1b[F"

// Plays the program's output on `screen`, which is a terminal emulator, until that shows `text`.
fn wait_for(terminal: net.Conn, edit screen: tui.Pane, text: Str) {
  while not screen.frame(0).text().contains(text) {
    output = tasks.limit_waits(10s, () => terminal.next()) catch _ { none }
    _ = screen.push(output else panic("it didn't show {text}, but {screen.frame(0).text()}"))
  }
}

fn main() {
  // This is about 9 MB, or several long novels.
  io.save(
    "epic.txt",
    "Boo! I said, and then I said it louder. Boo!\n{"And on it goes.\n".repeat(600_000)}FINIS",
  )
  program = settings.program("PROGRAM") else panic("PROGRAM isn't set")
  options = exec.Start {
    input: :terminal,
    output: :terminal,
    rows: 24,
    columns: 80,
    input_permit: exec.any_input(),
  }

  :started(child) = exec.start("{program} epic.txt", options) else panic("it didn't start")
  terminal = Exec.stream(child, :input) else panic("it has no terminal")
  var screen = tui.Pane.new(80, 24, 0)
  wait_for(terminal, edit screen, "epic.txt")

  // Go on stage, kick far too early, walk off with two Qs to spare, and go to the review's end.
  // Then practice the second slip, and come back.
  for (keys, text) in [
    ("\rk", "■···"),
    ("", "Slips: 2"),
    (" qqq", "2 slips so far"),
    ("", "─ Ada Bert Cleo Dot Enzo Finn"),
    (end_key, "FINIS"),
    (right_arrow, "Slip 2 of 2"),
    ("", "│ Boo! I said"),
    ("p", "Paused"),
    (" ", "Practice: 1 slip, where the performance had 1."),
    ("\r", "Slip 2 of 2"),
  ] {
    terminal.add(keys.bytes)
    wait_for(terminal, edit screen, text)
  }

  // A review ignores Space and Q for its first second. Open the practice, walk off and replay it.
  for (keys, text) in [
    (" ", "Paused"),
    ("q", "You walked off"),
    (" ", "Practice: 1 slip, where the performance had 1."),
  ] {
    _ = tasks.sleep(2s)
    terminal.add(keys.bytes)
    wait_for(terminal, edit screen, text)
  }

  _ = tasks.sleep(2s)
  terminal.add("q".bytes)

  // Read to the end, since it can't end while the terminal's buffer is full.
  while tasks.limit_waits(10s, () => terminal.next()) is not none {}
  if not exec.wait_for_end(child) is :exited(0) { panic("it didn't end cleanly") }
}
