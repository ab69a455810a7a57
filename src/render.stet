// Turns what was read from a dump into lines for people.
import ./decoder { Entry, Line, RawReason, Unused }
import ./dictionary { Dictionary }
import ./dump
import ./group { Range }
import ./lines_spec
import ./release { Number, Table }
import ./template { Blank, Places, Template }

// The line starts with the record's offset in hex, so that it can be found in a hex dump.
pub fn line_text(line: Line) -> Text {
  claim never panics
  claim result.bytes == lines_spec.of_line(line)

  text = match line.reading {
    :firmware(name, is_known) => firmware_text(name, is_known)
    :decoded(entry) => "{number_column(entry.number)}  {message(entry)}{doubt_mark(entry)}"
    :raw(record, reason) =>
      "{number_column(record.number)}  raw {raw_bytes(record.payload)} ({reason.message})"
    :leftover(bytes) => "leftover [{with_runs_shortened(bytes)}] (not a whole record)"
    :unused(flash) => unused(flash)
  }

  "{line.offset.hex(6)}  {text}\n"
}

// This stands in for the firmware record that a wrapped log has lost.
pub fn running_line(name: [u8]) -> Text {
  claim result.bytes == lines_spec.of_running(name)

  "{Int(0).hex(6)}  {firmware_text(name, is_known: true)} (from --running)\n"
}

pub fn firmware_text(name: [u8], is_known: Bool) -> Text {
  claim result.bytes == lines_spec.of_firmware(name, is_known)

  "firmware {release_name(name)}{if is_known { "" } else { " (not in the dictionary)" }}"
}

// An entry's text is all that its line has after its number. `line_text` doesn't call these two,
// since one more Text for each line slows it by a tenth.
pub fn decoded_text(entry: Entry) -> Text {
  claim result.bytes
    == lines_spec.of_message(entry.template, entry.values, entry.dictionary, entry.release)
      + lines_spec.of_doubt(entry.template, entry.trust)

  message(entry) + doubt_mark(entry)
}

pub fn raw_text(payload: [u8], reason: RawReason) -> Text {
  claim result.bytes == lines_spec.of_raw_text(payload, reason)

  "raw {raw_bytes(payload)} ({reason.message})"
}

fn number_column(number: Number) -> Text { "{number}".pad_start(5) }

// A dump can hold any bytes here, and they mustn't reach the terminal or forge a line.
pub fn release_name(name: [u8]) -> Text {
  claim result.bytes == lines_spec.of_name(name)

  if dump.printable_name(name) is some(text) { text } else { raw_bytes(name) }
}

fn raw_bytes(bytes: [u8]) -> Text {
  claim result.bytes == lines_spec.of_bytes(bytes)

  var text = "["
  for i, byte in bytes {
    if i > 0 { text.push(' ') }
    text.add(Int(byte).hex(2))
  }

  text + "]"
}

const longest_run_in_full = 16

// A leftover may take in all of the unused flash, so a long run of 00 or ff is shown by its size.
fn with_runs_shortened(bytes: [u8]) -> Text {
  claim result.bytes == lines_spec.of_runs(bytes)

  var text = "", at: Size = 0
  while at < bytes.size {
    invariant at <= bytes.size
      and text.bytes + lines_spec.of_runs(bytes[at..]) == lines_spec.of_runs(bytes)

    byte = bytes[at]
    run = if byte is 0 | 0xff {
      bytes[at..].find_where(other => other != byte) else bytes.size - at
    } else {
      1
    }

    if run > longest_run_in_full {
      text.add("({run.with_commas()} bytes of {Int(byte).hex(2)})")
      at += run
    } else {
      text.add(Int(byte).hex(2))
      at += 1
    }

    if at < bytes.size { text.push(' ') }
  }

  text
}

fn unused(flash: Unused) -> Text {
  claim result.bytes == lines_spec.of_unused(flash.size, flash.fill, flash.may_follow_cut)

  warning = if flash.may_follow_cut { " (the record before may be cut short)" } else { "" }
  "unused {flash.size.with_noun("byte")} of {Int(flash.fill).hex(2)}{warning}"
}

// This and the other helpers that a summary shares are inline, so that `expand` keeps its speed.
inline fn message(entry: Entry) -> Text {
  claim result.bytes
    == lines_spec.of_message(entry.template, entry.values, entry.dictionary, entry.release)

  var text = copy entry.template.wording[0]
  for i, blank in entry.template.blanks {
    // This is why `argument` always finds its table.
    proof dictionary.has_table(entry.dictionary, entry.release, entry.number, blank)
    text.add(argument(blank, entry.values[i], entry.dictionary, entry.release))
    text.add(entry.template.wording[i + 1])
  }

  text
}

// Only the names of states and flags differ between releases, so only they can be another's.
inline fn doubt_mark(entry: Entry) -> Str {
  if entry.trust is :in_doubt and entry.template.blanks.any(blank => blank.style is :named(_)) {
    " (release in doubt)"
  } else {
    ""
  }
}

fn argument(blank: Blank, value: Int, dictionary: Dictionary, release: Size) -> Text {
  proved require blank.storage.holds(value)
  proved require if blank.style is :named(id) { dictionary.table_in(release, id) is not none }

  claim result.bytes == lines_spec.of_argument(blank, value, dictionary, release)

  :named(id) = blank.style else return numeral(blank, value)
  names = dictionary.table_in(release, id) else never
  match id.kind {
    :states => state(value, names)
    :flags => flags(value, names)
  }
}

// A message's wording, with each blank standing for all of the values in its range.
pub fn outline(template: Template, ranges: [Range]) -> Text {
  require ranges.size == template.blanks.size

  claim result.bytes == lines_spec.of_outline(template, ranges)

  var text = copy template.wording[0]
  for i, blank in template.blanks {
    text.add(span(blank, ranges[i]))
    text.add(template.wording[i + 1])
  }

  text
}

fn span(blank: Blank, range: Range) -> Text {
  require blank.storage.holds(range.lowest) and blank.storage.holds(range.highest)

  claim result.bytes == lines_spec.of_range(blank, range)

  if blank.style is :named(id) { return "\{{id.name}}" }
  lowest = numeral(blank, range.lowest)
  if range.lowest == range.highest { lowest } else { "{lowest}..{numeral(blank, range.highest)}" }
}

inline fn numeral(blank: Blank, value: Int) -> Text {
  proved require blank.storage.holds(value) and blank.style is not :named(_)

  claim result.bytes == lines_spec.of_numeral(blank, value)

  match blank.style {
    :plain => "{value}"
    :hex => "0x{value.hex(2 * blank.storage.size)}"
    :decimals(places) => with_decimals(value, places)
    :named(_) => never
  }
}

fn with_decimals(value: Int, places: Places) -> Text {
  proved require -(1 << 32) < value < 1 << 32

  claim result.bytes == lines_spec.of_decimal(value, places)

  unit = Int(10).pow(places)
  sign = if value < 0 { "-" } else { "" }
  "{sign}{value.abs() / unit}.{(value.abs() % unit).zero_pad(places)}"
}

fn state(value: Int, names: Table) -> Text {
  claim result.bytes == lines_spec.of_state(value, names)

  if names.name_of(value) is some(name) { name } else { "<state {value}>" }
}

fn flags(value: Int, names: Table) -> Text {
  claim result.bytes == lines_spec.of_flags(value, names)

  var set = List<Text>()
  for bit in 0..32 {
    invariant set.map(name => name.bytes) == lines_spec.set_flags(value, names, bit)

    prove ((value >> bit) & 1 == 1) == lines_spec.has_bit(value, bit)
    if (value >> bit) & 1 == 1 {
      set.push(if names.name_of(bit) is some(name) { name } else { "<bit {bit}>" })
    }
  }

  if set.is_empty() { "<none>" } else { set.join(" + ") }
}
