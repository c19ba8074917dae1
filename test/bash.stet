// For the scripts that run the built program, PROGRAM, from bash on a terminal.
import exec
import tasks

// Returns the exit code and all that the terminal was sent. If the menu comes up, it presses Q.
pub fn run_in_bash(line: Str) -> (Int, Text) {
  options = exec.Start {
    input: :terminal,
    output: :terminal,
    error: :terminal,
    rows: 24,
    columns: 80,
    input_permit: exec.any_input(),
  }

  :started(child) =
    exec.start("bash -c {exec.any_argument(line)}", options) else panic("bash didn't start")
  terminal = Exec.stream(child, :input) else panic("it has no terminal")
  var output = List<u8>(), has_quit = false
  while tasks.limit_waits(10s, () => terminal.next()) is some(piece) {
    output.extend(piece)
    if not has_quit and output.contains("Tonight's bill") {
      terminal.add("q".bytes)
      has_quit = true
    }
  }

  :exited(code) = exec.wait_for_end(child) else panic("{line} didn't exit")
  (Int(code), output.utf8_lossy())
}
