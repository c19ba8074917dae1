// A script, cut into the glyphs that are spoken one at a time. A glyph is what a reader takes for
// one character, such as a letter with its accents, a space or a line break.
import unicode

pub type Script {
  pub readonly title: Text,
  pub readonly text: Text,
  pub readonly marked_count: Size,
  // The byte at which each glyph ends. The next one starts there.
  ends: List<Size>,
  // Whether each glyph is marked. A claim can count these, but not calls that might panic.
  pub readonly marks: ProofOnly<List<Bool>>,
}
  // The glyphs cover the text, with no gap and no overlap.
  claim covers(@ends, 0, @text.size)
  claim every end in @ends { @text.is_boundary(end) }
  // The count that the verdict goes by is that of the glyphs which are marked.
  claim @marks.size == @length() and @marked_count == @marks.count_of(true)
  claim every at, mark in @marks {
    if @is_marked(at) returns is_marked { mark == is_marked }
  }

// Whether pieces that end at these positions make up all of from..to, and none is empty.
pub spec fn covers(ends: [Size], from: Size, to: Int) -> Bool {
  (ends.last() else from) == to
    and (every end in ends { from < end <= to })
    and every at in 1..ends.size { ends[at - 1] < ends[at] }
}

pub fn Script.new(title: Str, text: Str) -> Script {
  claim result.text == text

  var ends = List<Size>(), end: Size = 0, marked_count: Size = 0
  spec var marks: [Bool] = []
  while end < text.size {
    // This is why the count includes each marked letter once.
    invariant marks.size == ends.size and marked_count == marks.count_of(true)

    start = end
    end += first_glyph_size(text[start..])
    ends.push(end)
    is_marked = closes_lips(text[start..end])
    if is_marked { marked_count += 1 }
    spec marks = marks + [is_marked]
  }

  Script { title, text, marked_count, ends, marks: proof_only(marks) }
}

type GlyphSize = Size where it > 0

fn first_glyph_size(text: Str) -> GlyphSize { unicode.first_graphemes(text, 1).size }

// The number of glyphs.
pub fn Script.length(self) -> Size { @ends.size }

fn Script.start(self, at: Size) -> Size {
  require at <= @length()

  if at == 0 { 0 } else { @ends[at - 1] }
}

pub fn Script.glyph(self, at: Size) -> Str {
  require at < @length()

  @text[@start(at)..@ends[at]]
}

// Whether the glyph closes the lips. There's only silence before and after the script.
pub fn Script.is_marked(self, at: Int) -> Bool {
  claim if result { 0 <= at < @length() }

  // **The right letters.** A glyph of one byte is an ASCII character.
  claim if 0 <= at < @length() and @glyph(at).size == 1 {
    result == "BMPbmp".bytes.has(@glyph(at)[0])
  }

  0 <= at < @length() and closes_lips(@glyph(at))
}

fn closes_lips(glyph: Str) -> Bool {
  if glyph.size == 1 { return is_lip_letter(glyph[0]) }

  // Decomposing parts a letter from its accents, so that ṁ is an m.
  unicode.nfd(glyph).bytes.any(is_lip_letter)
}

fn is_lip_letter(byte: u8) -> Bool { byte.lower_ascii() is 'b' | 'm' | 'p' }

// The game never calls this. It's here to carry the claim that cutting up the text loses nothing.
//
// **My script, all of it.** Reading out the glyphs in order gives back the text, byte for byte.
pub fn read_out(script: Script) -> Text {
  claim result == script.text

  var heard = ""
  for at in 0..script.length() {
    invariant heard.bytes == script.text.bytes[..script.start(at)]

    heard.add(script.glyph(at))
  }

  heard
}
