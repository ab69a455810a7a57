// A whole dump as lines of text.
import ./arguments
import ./decoder { Decoder, Trust, Writer }
import ./dictionary { Dictionary }
import ./dump { Record }
import ./entries_spec
import ./render
import ./raw_parts { RawPart }
import ./lines_spec { Expected, lines_from, lines_of }

part proofs/expansion

// `raw_part` is what the line could only show as bytes.
pub data OutputLine { text: List<u8>, raw_part: RawPart? }

// `notice` says that the running release was relied on. It's kept until it's been given out.
pub type Expansion { notice: List<u8>?, decoder: Decoder }

pub fn new(dictionary: Dictionary, bytes: [u8], running: Size?) -> Expansion {
  require if running is some(release) { release < dictionary.releases.size }

  claim result.remaining() == lines_of(bytes, dictionary, running)

  lines = decoder.new(dictionary, bytes, running)
  :known(release, _) = lines.writer else return Expansion { notice: none, decoder: lines }
  notice = render.running_line(dictionary.releases[release]).into_bytes()
  Expansion { notice, decoder: lines }
}

pub Expansion is Iterator {
  fn next(edit self) -> OutputLine? {
    claim never panics
    claim if result is some(line) {
      (old self).remaining()
        == [Expected { text: line.text, raw_part: line.raw_part }] + @remaining()
    } else {
      (old self).remaining().is_empty()
    }

    if @notice.take() is some(text) { return OutputLine { text, raw_part: none } }
    line = try @decoder.next()
    OutputLine { text: render.line_text(line).into_bytes(), raw_part: line.raw_part() }
  }
}

// The rest of this file is for claims.

// This is opaque, since the proof of a loop over the lines gets lost if it looks inside.
pub spec fn Expansion.remaining(self) -> List<Expected> {
  opaque

  lines = lines_from(@decoder.bytes, @decoder.offset, @decoder.writer, @decoder.dictionary)
  if @notice is some(text) { [Expected { text, raw_part: none }] + lines } else { lines }
}

// What a dictionary lacks never costs a line: a dump has as many with one as with any other.
pub proof fn no_line_is_lost(bytes: [u8], a: Dictionary, b: Dictionary, running: Size?) {
  require if running is some(release) { release < a.releases.size and release < b.releases.size }

  claim lines_of(bytes, a, running).size == lines_of(bytes, b, running).size

  spec by_a = decoder.first_writer(bytes, a, running)
  spec by_b = decoder.first_writer(bytes, b, running)
  same_count(bytes, 0, by_a, a, by_b, b)
}

// What was logged before a change of firmware is never read as the running release. That holds
// however little of the change was written, so long as it can't pass for unused flash.
pub proof fn running_spares_earlier_entries(
  earlier: [Record],
  change: [u8],
  dictionary: Dictionary,
  running: Size,
) {
  spec bytes = dump.series_bytes(earlier) + change

  require change.first() == 0 and not dump.is_unused(change)
  require bytes.size <= Size.max_items()  // No dump in memory is longer.

  claim lines_of(bytes, dictionary, running) == lines_of(bytes, dictionary, none)
  claim entries_spec.of(bytes, dictionary, running) == entries_spec.of(bytes, dictionary, none)

  dump.change_is_found(earlier, change)
}

// If the running release changes how any entry reads, there's one more line, which names it.
// Otherwise it leaves no trace. A summary's `read_as` goes by the same `first_writer`.
pub proof fn running_is_named_if_it_matters(bytes: [u8], dictionary: Dictionary, running: Size) {
  require running < dictionary.releases.size

  spec (told, plain) = (lines_of(bytes, dictionary, running), lines_of(bytes, dictionary, none))
  spec matters =
    entries_spec.of(bytes, dictionary, running) != entries_spec.of(bytes, dictionary, none)

  claim matters == (decoder.first_writer(bytes, dictionary, running) is :known(_, _))
  claim if matters {
    told.size == plain.size + 1
      and told[0].text == lines_spec.of_running(dictionary.releases[running].bytes)
  } else {
    told == plain
  }

  spec writer = decoder.first_writer(bytes, dictionary, running)
  same_count(bytes, 0, writer, dictionary, :not_recorded, dictionary)
}

// What's shown as bytes may be a change of firmware, so the running release may have written none
// of what's before it. Then no name is unmarked. A dump that shows no bytes isn't doubted at all.
pub proof fn damage_marks_every_name(bytes: [u8], dictionary: Dictionary, running: Size) {
  require running < dictionary.releases.size
  require decoder.first_writer(bytes, dictionary, running) is :known(_, _)

  spec shows_bytes = lines_of(bytes, dictionary, running).any(line => line.raw_part is not none)
  spec shown = entries_spec.of(bytes, dictionary, running)

  claim every entry in shown {
    entry.writer == :known(running, if shows_bytes { :in_doubt } else { :sure })
  }

  claim if shows_bytes {
    every entry in shown { has_no_unmarked_name(entry, dictionary) }
  }

  spec trust: Trust = if decoder.has_misfit(bytes, running, dictionary) { :in_doubt } else { :sure }
  misfits_show_bytes(bytes, 0, running, trust, dictionary)
  doubt_stays_the_same(bytes, 0, running, trust, dictionary)
}

spec fn has_no_unmarked_name(entry: entries_spec.Shown, dictionary: Dictionary) -> Bool {
  entry.raw is not none
    or entry.logged.text.ends_with(" (release in doubt)".bytes)
    or (dictionary.messages.get(entry.number) is some(message)
      and every blank in message.template.blanks { blank.style is not :named(_) })
}
