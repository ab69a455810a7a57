// A tally as text: a section for each firmware, and then a line for each dump.
import ./dictionary { Dictionary }
import ./group { Group }
import ./render
import ./tally { DumpTotals, Kind, Origin, Section, Tally }

// How many of a group's texts are listed.
pub type Top = Int where it >= 1, "must be at least 1"

// Everything is sorted by a key that has no ties, so the order of the dumps leaves no trace here.
pub fn sections(tally: Tally, top: Top) -> Text {
  var text = ""
  for origin in tally.sections.keys().sorted_by(origin => place_of(origin)) {
    text.add(section_text(origin, tally.sections[origin], tally.dictionary, top))
  }

  text
}

fn place_of(origin: Origin) -> (Int, Size, Bool, [u8]) {
  match origin {
    :known(release, trust) => (0, release, trust is :in_doubt, [])
    :unknown(name) => (1, 0, false, name[..])
    :not_recorded => (2, 0, false, [])
  }
}

fn section_text(origin: Origin, section: Section, dictionary: Dictionary, top: Top) -> Text {
  var groups = section.map((kind, group) => (kind, group.entry_count()))
  groups.sort_by(((kind, count)) => (-count, kind.number, kind.raw is not none))

  var text = "{heading(origin, dictionary)}: {entries(groups.sum(((_, count)) => count))}\n"
  for (kind, _) in groups { text.add(group_text(kind, section[kind], dictionary, top)) }
  text + "\n"
}

fn heading(origin: Origin, dictionary: Dictionary) -> Text {
  match origin {
    :known(release, trust) => {
      firmware = render.firmware_text(dictionary.releases[release], is_known: true)
      if trust is :in_doubt { "{firmware} (release in doubt)" } else { firmware }
    }
    :unknown(name) => render.firmware_text(name, is_known: false)
    :not_recorded => "no release recorded yet"
  }
}

fn group_text(kind: Kind, group: Group, dictionary: Dictionary, top: Top) -> Text {
  var left = group.entry_count()
  start = "  {left.with_commas()} x {kind.number}"
  if group.texts.size == 1 { return "{start}  {group.texts.key_at(0)}\n" }

  var text = "{start}  {outline(kind, group, dictionary)}\n"
  for (entry_text, count) in group.commonest(top) {
    text.add("      {count.with_commas()} x {entry_text}\n")
    left -= count
  }

  if left > 0 { text.add("      {left.with_commas()} more\n") }
  text
}

fn outline(kind: Kind, group: Group, dictionary: Dictionary) -> Text {
  if kind.raw is some(reason) { return "raw ({reason.message})" }
  render.outline(dictionary.messages[kind.number].template, group.ranges)
}

// A file's name needn't be UTF-8.
pub fn dump_line(name: [u8], totals: DumpTotals, dictionary: Dictionary) -> List<u8> {
  notice = if totals.read_as is some(release) {
    ", read as {render.release_name(dictionary.releases[release])}"
  } else {
    ""
  }

  ending = match totals.ending {
    :whole => ""
    :leftover(offset, size) => ", {size.with_noun("leftover byte")} at {offset.hex(6)}"
    :maybe_cut => ", the last record may be cut short"
  }

  concat([name, ": {entries(totals.entry_count)}{notice}{ending}\n"])
}

fn entries(count: Int) -> Text { count.with_noun("entry", "entries") }
