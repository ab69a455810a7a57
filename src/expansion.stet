// A whole dump as lines of text.
import ./decoder { Decoder, Writer }
import ./dictionary { Dictionary }
import ./dump
import ./lines_spec { Expected, lines_from, lines_of }
import ./raw_parts { RawPart }
import ./render
import ./running_release { Start }

part proofs/expansion

// `raw_part` is what the line could only show as bytes.
pub data OutputLine { text: List<u8>, raw_part: RawPart? }

// `notice` says that the running release was relied on. It's kept until it's been given out.
pub type Expansion { notice: List<u8>?, decoder: Decoder }

pub fn new(dictionary: Dictionary, bytes: [u8], running: Size?) -> Expansion {
  require if running is some(release) { release < dictionary.releases.size }

  claim result.remaining() == lines_of(bytes, dictionary, running)

  Start { lines, read_as } = running_release.start(dictionary, bytes, running)
  notice = read_as.map(release => render.running_line(dictionary.releases[release]).into_bytes())
  Expansion { notice, decoder: lines }
}

pub Expansion is Iterator {
  fn next(edit self) -> OutputLine? {
    claim never panics
    claim if result is some(line) {
      (old self).remaining()
        == [Expected { text: line.text, raw_part: line.raw_part }] + @remaining()
    } else {
      (old self).remaining().is_empty()
    }

    if @notice.take() is some(text) { return OutputLine { text, raw_part: none } }
    line = try @decoder.next()
    OutputLine { text: render.line_text(line).into_bytes(), raw_part: line.raw_part() }
  }
}

// The rest of this file is for claims.

// This is opaque, since the proof of a loop over the lines gets lost if it looks inside.
pub spec fn Expansion.remaining(self) -> List<Expected> {
  opaque

  lines = lines_from(@decoder.bytes, @decoder.offset, @decoder.writer, @decoder.dictionary)
  if @notice is some(text) { [Expected { text, raw_part: none }] + lines } else { lines }
}

// What a dictionary lacks never costs a line: a dump has as many with one as with any other.
pub proof fn no_line_is_lost(bytes: [u8], a: Dictionary, b: Dictionary, running: Size?) {
  require if running is some(release) { release < a.releases.size and release < b.releases.size }

  claim lines_of(bytes, a, running).size == lines_of(bytes, b, running).size

  spec by_a = running_release.first_writer(bytes, a, running)
  spec by_b = running_release.first_writer(bytes, b, running)
  same_count(bytes, 0, by_a, a, by_b, b)
}
