// Runs the built program, PROGRAM, from bash on a terminal, with its input redirected in each way.
import io
import ./bash { run_in_bash }

fn main() {
  io.save("act.txt", "a big map")
  for line in [
    `echo 'a big map' | "$PROGRAM" /dev/stdin`,
    `echo 'a big map' | "$PROGRAM"`,
    `"$PROGRAM" /dev/stdin < act.txt`,
    `"$PROGRAM" /dev/stdin <<< 'a big map'`,
    `"$PROGRAM" < act.txt`,
    `"$PROGRAM" act.txt < /dev/null`,
    `"$PROGRAM" act.txt <&-`,
  ] {
    (code, output) = run_in_bash(line)
    if code != 1 or not output.contains("standard input") or not output.contains("file") {
      panic("{line} exited with {code}, and said {output}")
    }
  }

  // This pipe leaves standard input alone, so the game is played.
  (code, output) = run_in_bash(`"$PROGRAM" <(echo 'a big map')`)
  if code != 0 {
    panic("a process substitution exited with {code}, and said {output}")
  }
}
