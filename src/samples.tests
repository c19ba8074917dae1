// Generated scripts and gestures, for the tests that read a screen.
import ./passage { Passage, lead_in }
import ./performance { Performance }
import ./script { Script }
import ./spectator { Gesture }

const overfull_e: Text = "e" + "\u{301}".repeat(16)
const cut_e: Text = "e" + "\u{301}".repeat(15) + "·"

// One glyph, and how NOTES.md and README.md say that it's treated. No two of these join into one.
pub table Piece | text: Str  | shown: Str | is_marked: Bool {
  small_b       | "b"        | "b"        | true
  space         | " "        | " "        | false
  letter        | "a"        | "a"        | false
  capital_p     | "P"        | "P"        | true
  accented_m    | "m\u{307}" | "m\u{307}" | true
  wide          | "人"       | "人"       | false
  line_feed     | "\n"       | "↵"        | false
  cyrillic_em   | "М"        | "М"        | false
  flag          | "🇮🇪"       | "🇮🇪"       | false
  tab           | "\t"       | "→"        | false
  crlf          | "\r\n"     | "↵"        | false
  escape        | "\x1b"     | "·"        | false
  zero_width    | "\u{200b}" | "·"        | false
  wide_b        | "b\u{903}" | "b\u{903}" | true
  signed_b      | "\u{600}b" | "b·"       | true
  signed_space  | "\u{6dd} " | " ·"       | false
  piled_e       | overfull_e | cut_e      | false
}

type Pieces = List<Piece> where it.size <= 16

// A phrase ends in a run of b's that can outlast any hold, so that slips have all sorts of
// witnesses.
type RunLength = Size where 1 <= it <= 22
pub data Phrase { gesture: Gesture?, pieces: Pieces, run_length: RunLength = 1 }
pub type Phrases = List<Phrase> where it.size <= 6

// A few of these make a page with gestures, slips and wide glyphs all over it.
pub const busy_phrase = Phrase {
  gesture: :eyebrow_lift,
  pieces: [:wide, :capital_p, :space, :letter, :accented_m, :crlf, :tab, :wide_b, :space, :small_b],
}

// A glyph, and the gesture that's made just before it.
pub data Step { gesture: Gesture?, piece: Piece }

// A script starts with a letter, since a blank one is refused.
pub fn steps(phrases: [Phrase]) -> List<Step> {
  var all: List<Step> = [Step { gesture: none, piece: :letter }]
  for phrase in phrases {
    for at, piece in phrase.pieces + List.filled(phrase.run_length, Piece.small_b) {
      all.push(Step { gesture: if at == 0 { phrase.gesture } else { none }, piece })
    }
  }

  all
}

pub fn script_of(steps: [Step]) -> Script {
  Script("Test", steps.map(step => step.piece.text).join(""))
}

// Performs the script until this many glyphs have been spoken.
pub fn perform(steps: [Step], spoken: Size) -> Performance {
  var performance = Performance(Frozen.of(script_of(steps)))
  while performance.beat() < 0 { performance.speak() }
  for step in steps[..spoken] {
    if step.gesture is some(gesture) { performance.make(gesture) }
    performance.speak()
  }

  performance
}

// A key, and the beat that's next when it's pressed.
pub type Press = (Int, Gesture)

// Plays on to the end of the closing silence, and presses the keys on the way.
fn play_out(edit performance: Performance, presses: [Press]) {
  while not performance.is_over() {
    for (beat, gesture) in presses {
      if beat == performance.beat() { performance.make(gesture) }
    }

    performance.speak()
  }
}

// Performs all of the text, and the silence after it.
pub fn perform_text(text: Str, presses: [Press] = []) -> Performance {
  var performance = Performance(Frozen.of(Script("Test", text)))
  play_out(edit performance, presses)
  performance
}

// Its marked letters are 40, 60 and 61. So the b's passage is 10..61, and ends between the m and
// the p.
pub const b_then_mp: Text = "x".repeat(40) + "b" + "x".repeat(19) + "mp" + "x".repeat(10)

// A number of beats, or of the characters that are spoken in them.
pub type Gap = Int where 0 <= it <= 24

// Presses that come in bursts and lulls, from the opening silence on, and often on one beat.
pub data Tap { gap: Gap, is_quick: Bool, gesture: Gesture }
pub type Taps = List<Tap> where it.size <= 16

pub fn presses(taps: [Tap]) -> List<Press> {
  var all = List<Press>(), beat = -lead_in
  for tap in taps {
    beat += if tap.is_quick { tap.gap % 5 } else { tap.gap }
    all.push((beat, tap.gesture))
  }

  all
}

// A text of b's, each after so many a's.
pub type Gaps = List<Gap> where it.size <= 10

pub fn spaced_letters(gaps: [Gap]) -> Text { gaps.map(gap => "a".repeat(gap) + "b").join("") + "z" }

// Plays the passage around this letter again, to the end of its closing silence.
pub fn practice(performance: Performance, letter: Size, presses: [Press]) -> Performance {
  var run = performance.rewound(Passage.around(performance.script.value, letter))
  play_out(edit run, presses)
  run
}
