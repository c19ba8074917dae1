// The part of a script that's performed: all of it, or the stretch around a slip.
import ./script { Script }

// Silent beats before the script, so that even its first letter can be covered.
pub const lead_in = 30

// A practice's passage has this many beats before its letter, and this many glyphs after it.
const beats_before = 30
const glyphs_after = 20

// `first_beat` is negative in the opening silence, and `end` is the glyph after the last.
pub data Passage { first_beat: Int, end: Size } where -lead_in <= first_beat <= end

pub fn Passage.whole(script: Script) -> Passage {
  Passage { first_beat: -lead_in, end: script.length() }
}

pub fn Passage.around(script: Script, letter: Size) -> Passage {
  require letter < script.length()

  claim result.first_beat == letter - 30 and result.end == min(letter + 21, script.length())

  Passage {
    first_beat: letter - beats_before,
    end: min(letter + 1 + glyphs_after, script.length()),
  }
}

// Its first glyph.
pub fn Passage.start(self) -> Size { max(@first_beat, 0) }

// The number of glyphs.
pub fn Passage.length(self) -> Size { @end - @start() }

pub fn Passage.has(self, at: Int) -> Bool { @start() <= at < @end }
