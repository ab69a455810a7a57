// Counts the entries of any number of dumps, by the release that wrote them and by their message.
import ./decoder { Line, RawReason, Reading, Trust, Writer }
import ./dictionary { Dictionary }
import ./entries_spec { Shown }
import ./group { Group, Logged }
import ./lines_spec { Expected }
import ./raw_parts { RawCounts }
import ./release { Number }
import ./render
import ./running_release

part proofs/tally

// What wrote a section's entries. A known release has its position in the dictionary.
pub type Origin = known(release: Size, trust: Trust) | unknown(name: List<u8>) | not_recorded

// What a group's entries have in common. In a section, a number can only be raw for one reason.
pub data Kind { number: Number, raw: RawReason? }

pub type Section = Map<Kind, Group>
pub type Sections = Map<Origin, Section>

// A firmware that was named has a section even if it wrote nothing.
pub type Tally { pub readonly dictionary: read Dictionary, pub readonly sections: Sections }

// How a dump ends. It's `maybe_cut` if the record before unused flash may be cut short.
pub type Ending = whole | leftover(offset: Size, size: Size) | maybe_cut

// `read_as` is the running release, if that was relied on.
pub data DumpTotals {
  entry_count: Int = 0,
  raw: RawCounts = RawCounts {},
  read_as: Size? = none,
  ending: Ending = :whole,
}

pub fn Tally.new(dictionary: Dictionary) -> Tally { Tally { dictionary, sections: Map() } }

// Each dump is read on its own, so no release or doubt carries over from the one before.
pub fn Tally.add_dump(edit self, bytes: [u8], running: Size?) -> DumpTotals {
  require if running is some(release) { release < @dictionary.releases.size }

  spec shown = entries_spec.of(bytes, old @dictionary, running)

  // Each group gains just those of the dump's entries that belong in it.
  claim has_gained(old @sections, @sections, shown)

  claim result.entry_count == shown.size
  claim lines_spec.are_counted(lines_spec.lines_of(bytes, @dictionary, running), result.raw)
  claim result.read_as == if running_release.is_relied_on(bytes) { running } else { none }
  claim identical(@dictionary, old @dictionary)

  start = running_release.start(@dictionary, bytes, running)
  var lines = take start.lines, totals = DumpTotals { read_as: start.read_as }

  // The section is kept until the writer changes, since an unknown name can be of any length.
  var firmware: [u8] = [], section: Int? = none
  spec var done: List<Shown> = []
  spec var lines_done: List<Expected> = []
  spec all_lines = lines_spec.lines_from(bytes, 0, lines.writer, @dictionary)
  loop {
    invariant identical(lines.dictionary, @dictionary) and lines.bytes == bytes
    invariant identical(@dictionary, old @dictionary)
    invariant if section is some(at) {
      0 <= at < @sections.size and is_origin(@sections.key_at(at), lines.writer, firmware)
    }

    invariant shown
      == done + entries_spec.from(bytes, lines.offset, firmware, lines.writer, @dictionary)
    invariant has_gained(old @sections, @sections, done)
    invariant totals.entry_count == done.size
    invariant all_lines
      == lines_done + lines_spec.lines_from(bytes, lines.offset, lines.writer, @dictionary)
    invariant lines_spec.are_counted(lines_done, totals.raw)

    spec found = entries_spec.at(bytes, lines.offset, firmware, lines.writer, @dictionary)
    line = lines.next() else break
    spec lines_done += [Expected { text: lines_spec.of_line(line), raw_part: line.raw_part() }]
    totals.add(line)
    match line.reading {
      :firmware(name, _) => {
        firmware = name
        section = none
      }
      :decoded(_) => {}

      // This may begin a doubt, and is then in doubt too.
      :raw(_, _) => if lines.writer is :known(_, _) { section = none }
      :leftover(_) | :unused(_) => continue
    }

    at = section else @open(origin_of(lines.writer, firmware))
    section = at

    Counted { kind, text, values } = entry_in(line.reading) else continue
    prove found.size == 1 and found[0].logged == Logged { text: text.bytes, values }
    spec before = @sections
    @count(at, kind, text, values)
    proof gained_one_more(old @sections, before, @sections, done, found[0], before.key_at(at), kind)
    spec done += found
  }

  totals
}

fn DumpTotals.add(edit self, line: Line) {
  if line.raw_part() is some(part) { @raw.count(part) }
  match line.reading {
    :firmware(_, _) => {}
    :decoded(_) | :raw(_, _) => @entry_count += 1
    :leftover(rest) => @ending = :leftover(line.offset, rest.size)
    :unused(flash) => if flash.may_follow_cut { @ending = :maybe_cut }
  }
}

// `firmware` is the name in the latest firmware record.
fn origin_of(writer: Writer, firmware: [u8]) -> Origin {
  match writer {
    :known(release, trust) => :known(release, trust)
    :unknown => :unknown(firmware)
    :not_recorded => :not_recorded
  }
}

// An entry, as its group counts it.
data Counted { kind: Kind, text: Text, values: [Int] }

fn entry_in(reading: Reading) -> Counted? {
  match reading {
    :decoded(entry) => Counted {
      kind: Kind { number: entry.number, raw: none },
      text: render.decoded_text(entry),
      values: entry.values,
    }
    :raw(record, reason) => Counted {
      kind: Kind { number: record.number, raw: reason },
      text: render.raw_text(record.payload, reason),
      values: [],
    }
    :firmware(_, _) | :leftover(_) | :unused(_) => none
  }
}

// Returns the position of the origin's section, which is added if it's missing.
fn Tally.open(edit self, origin: Origin) -> Int {
  claim 0 <= result < @sections.size and @sections.key_at(result) == origin
  claim every other: Origin {
    every kind: Kind {
      logged_in(@sections, other, kind) == logged_in(old @sections, other, kind)
    }
  }

  @sections.position_or_insert(origin, Map())
}

fn Tally.count(edit self, section: Int, kind: Kind, text: Str, values: [Int]) {
  claim @sections.keys() == (old @sections).keys()
  claim has_added(old @sections, @sections, (old @sections).key_at(section), kind, Logged {
    text: text.bytes,
    values,
  })

  @sections.value_at(section).get_or_insert(kind, Group.new()).add(text, values)
}

// The rest of this file states where an entry belongs, for claims.

spec fn has_gained(before: Sections, after: Sections, shown: [Shown]) -> Bool {
  every origin: Origin {
    every kind: Kind {
      logged_in(after, origin, kind)
        == logged_in(before, origin, kind) + belonging(shown, origin, kind)
    }
  }
}

spec fn has_added(before: Sections, after: Sections, to: Origin, of: Kind, new: Logged) -> Bool {
  every origin: Origin {
    every kind: Kind {
      logged_in(after, origin, kind)
        == logged_in(before, origin, kind) + if origin == to and kind == of { [new] } else { [] }
    }
  }
}

spec fn logged_in(sections: Sections, origin: Origin, kind: Kind) -> [Logged] {
  section = sections.get(origin) else return []
  group = section.get(kind) else return []
  group.logged
}

spec fn belonging(shown: [Shown], origin: Origin, kind: Kind) -> [Logged] {
  shown
    .filter(
      entry => is_origin(origin, entry.writer, entry.firmware)
        and kind.number == entry.number
        and kind.raw == entry.raw
    )
    .map(entry => entry.logged)
}

spec fn is_origin(origin: Origin, writer: Writer, firmware: [u8]) -> Bool {
  match origin {
    :known(release, trust) => writer == :known(release, trust)
    :unknown(name) => writer is :unknown and name == firmware
    :not_recorded => writer is :not_recorded
  }
}
