// Runs the built program, PROGRAM, from bash on a terminal, with its input redirected in each way.
import exec
import io
import tasks

// Returns the exit code and all that the terminal was sent. If the menu comes up, it presses Q.
fn run_in_bash(line: Str) -> (Int, Text) {
  options = exec.Start {
    input: :terminal,
    output: :terminal,
    error: :terminal,
    rows: 24,
    columns: 80,
    input_permit: exec.any_input(),
  }

  :started(child) =
    exec.start("bash -c {exec.any_argument(line)}", options) else panic("bash didn't start")
  terminal = Exec.stream(child, :input) else panic("it has no terminal")
  var output = List<u8>(), has_quit = false
  while tasks.limit_waits(10s, () => terminal.next()) is some(piece) {
    output.extend(piece)
    if not has_quit and output.contains("Tonight's bill") {
      terminal.add("q".bytes)
      has_quit = true
    }
  }

  :exited(code) = exec.wait_for_end(child) else panic("{line} didn't exit")
  (Int(code), output.utf8_lossy())
}

fn main() {
  io.save("act.txt", "a big map")
  for line in [
    `echo 'a big map' | "$PROGRAM" /dev/stdin`,
    `echo 'a big map' | "$PROGRAM"`,
    `"$PROGRAM" /dev/stdin < act.txt`,
    `"$PROGRAM" /dev/stdin <<< 'a big map'`,
    `"$PROGRAM" < act.txt`,
    `"$PROGRAM" act.txt < /dev/null`,
    `"$PROGRAM" act.txt <&-`,
  ] {
    (code, output) = run_in_bash(line)
    if code != 1 or not output.contains("standard input") or not output.contains("file") {
      panic("{line} exited with {code}, and said {output}")
    }
  }

  // This pipe leaves standard input alone, so the game is played.
  (code, output) = run_in_bash(`"$PROGRAM" <(echo 'a big map')`)
  if code != 0 {
    panic("a process substitution exited with {code}, and said {output}")
  }
}
