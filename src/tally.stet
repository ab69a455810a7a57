// Counts the entries of any number of dumps, by the release that wrote them and by their message.
import ./decoder { RawReason }
import ./dictionary { Dictionary }
import ./group { Group }
import ./release { Number }
import ./render

// What wrote a section's entries. A known release has its position in the dictionary.
pub type Origin = known(release: Size, is_in_doubt: Bool) | unknown(name: List<u8>) | not_recorded

// What a group's entries have in common. In a section, a number can only be raw for one reason.
pub data Kind { number: Number, raw: RawReason? }

pub type Section = Map<Kind, Group>

// A firmware that was named has a section even if it wrote nothing.
pub type Tally {
  pub readonly dictionary: read Dictionary,
  pub readonly sections: Map<Origin, Section>,
}

// How a dump ends. It's `maybe_cut` if the record before unused flash may be cut short.
pub type Ending = whole | leftover(offset: Size, size: Size) | maybe_cut

// `raw_count` is how many lines `expand` could only show as bytes, which aren't all entries.
pub data DumpTotals { entry_count: Int = 0, raw_count: Int = 0, ending: Ending = :whole }

pub fn Tally.new(dictionary: Dictionary) -> Tally { Tally { dictionary, sections: Map() } }

// Each dump is read on its own, so no release or doubt carries over from the one before.
pub fn Tally.add_dump(edit self, bytes: [u8]) -> DumpTotals {
  var lines = decoder.new(@dictionary, bytes), totals = DumpTotals {}

  // The section isn't looked up for each entry, since an unknown name can be of any length.
  var section = @open(:not_recorded)
  while lines.next() is some(line) {
    if render.is_raw(line) { totals.raw_count += 1 }
    match line.reading {
      :firmware(name, _) => section = @open(
        if lines.writer is :known(release, _) { :known(release, false) } else { :unknown(name) }
      )
      :decoded(entry) => {
        kind = Kind { number: entry.number, raw: none }
        @count(section, kind, render.decoded_text(entry), entry.values)
        totals.entry_count += 1
      }
      :raw(record, reason) => {
        // The entry that begins a doubt is in doubt too.
        if lines.writer is :known(release, _) { section = @open(:known(release, true)) }
        kind = Kind { number: record.number, raw: reason }
        @count(section, kind, render.raw_text(record.payload, reason), [])
        totals.entry_count += 1
      }
      :leftover(rest) => totals.ending = :leftover(line.offset, rest.size)
      :unused(flash) => if flash.may_follow_cut { totals.ending = :maybe_cut }
    }
  }

  totals
}

// Returns the position of the origin's section, which is added if it's missing.
fn Tally.open(edit self, origin: Origin) -> Int { @sections.position_or_insert(origin, Map()) }

fn Tally.count(edit self, section: Int, kind: Kind, text: Str, values: [Int]) {
  @sections.value_at(section).get_or_insert(kind, Group.new()).add(text, values)
}
