// What a dump's lines have to say, for claims. Nothing here runs, and none of it calls render.
import ./arguments
import ./decoder { Line, RawReason, Trust, Writer }
import ./dictionary { Dictionary }
import ./dump
import ./group { Range }
import ./raw_parts { RawCounts, RawPart }
import ./release { Table }
import ./running_release
import ./template { Blank, Places, Template }

part proofs/lines_spec

// A line as it has to be printed, and what it can only show as bytes.
pub spec data Expected { text: [u8], raw_part: RawPart? }

// What any bytes expand to. This is opaque, since the proof of a loop over the lines gets lost if
// it looks inside.
pub spec fn lines_of(bytes: [u8], dictionary: Dictionary, running: Size?) -> List<Expected> {
  opaque

  writer = running_release.first_writer(bytes, dictionary, running)
  lines = lines_from(bytes, 0, writer, dictionary)
  :known(release, _) = writer else return lines
  [Expected { text: of_running(dictionary.releases[release].bytes), raw_part: none }] + lines
}

// Each record has one line. Only a firmware record changes the release, and only unused flash
// or bytes that aren't a record end the dump early.
pub spec fn lines_from(
  bytes: [u8],
  offset: Int,
  writer: Writer,
  dictionary: Dictionary,
) -> List<Expected> {
  decreases bytes.size - offset

  if not 0 <= offset < bytes.size { return [] }
  rest = bytes[offset..]
  if dump.is_unused(rest) {
    may_follow_cut = offset > 0 and bytes[offset - 1] == rest[0]
    text = at(offset, of_unused(rest.size, rest[0], may_follow_cut))
    return [Expected { text, raw_part: none }]
  }

  record = dump.record_in(rest)
    else return [Expected { text: at(offset, of_leftover(rest)), raw_part: :leftover }]
  next_offset = bytes.size - record.rest.size
  if record.number == 0 {
    new_writer = decoder.writer_named(record.payload, dictionary)
    text = at(offset, of_firmware(record.payload, new_writer is :known(_, _)))
    is_raw = new_writer is :unknown and not is_word(record.payload)
    [Expected { text, raw_part: if is_raw { :firmware_name } else { none } }]
      + lines_from(bytes, next_offset, new_writer, dictionary)
  } else {
    entry = entry_line(u64(record.number), record.payload, writer, dictionary)
    [Expected { ..entry, text: at(offset, entry.text) }]
      + lines_from(bytes, next_offset, decoder.writer_after(writer, entry.raw_part), dictionary)
  }
}

// An entry's line, without its offset.
pub spec fn entry_line(
  number: u64,
  payload: [u8],
  writer: Writer,
  dictionary: Dictionary,
) -> Expected {
  if writer is :not_recorded { return raw_line(number, payload, :no_release) }
  :known(release, trust) = writer else return raw_line(number, payload, :unknown_release)
  template =
    dictionary.message_in(release, number) else return raw_line(number, payload, :unknown_message)
  if payload.size != arguments.packed_size(template.blanks) {
    return raw_line(number, payload, :wrong_size)
  }

  message = of_message(template, arguments.values_in(payload, template.blanks), dictionary, release)
  Expected { text: of_number(number) + message + of_doubt(template, trust), raw_part: none }
}

spec fn raw_line(number: u64, payload: [u8], reason: RawReason) -> Expected {
  Expected { text: of_raw(number, payload, reason), raw_part: :entry }
}

// The counts are those of the lines that show bytes.
pub spec fn are_counted(lines: [Expected], counts: RawCounts) -> Bool {
  counts.entries == lines.count(line => line.raw_part == :entry)
    and counts.firmware_names == lines.count(line => line.raw_part == :firmware_name)
    and counts.leftovers == lines.count(line => line.raw_part == :leftover)
}

// The rest of this file states the text of each kind of line.

pub spec fn of_line(line: Line) -> [u8] {
  at(line.offset, match line.reading {
    :firmware(name, is_known) => of_firmware(name, is_known)
    :decoded(entry) => of_number(entry.number)
      + of_message(entry.template, entry.values, entry.dictionary, entry.release)
      + of_doubt(entry.template, entry.trust)
    :raw(record, reason) => of_raw(record.number, record.payload, reason)
    :leftover(bytes) => of_leftover(bytes)
    :unused(flash) => of_unused(flash.size, flash.fill, flash.may_follow_cut)
  })
}

pub spec fn at(offset: Int, text: [u8]) -> [u8] {
  hex_digits(offset, 6) + "  ".bytes + text + "\n".bytes
}

pub spec fn of_firmware(name: [u8], is_known: Bool) -> [u8] {
  "firmware ".bytes + of_name(name) + if is_known { [] } else { " (not in the dictionary)".bytes }
}

pub spec fn of_running(name: [u8]) -> [u8] {
  at(0, of_firmware(name, true) + " (from --running)".bytes)
}

pub spec fn of_raw(number: u64, payload: [u8], reason: RawReason) -> [u8] {
  of_number(number) + of_raw_text(payload, reason)
}

pub spec fn of_raw_text(payload: [u8], reason: RawReason) -> [u8] {
  "raw ".bytes + of_bytes(payload) + " ({reason.message})".bytes
}

pub spec fn of_leftover(bytes: [u8]) -> [u8] {
  "leftover [".bytes + of_runs(bytes) + "] (not a whole record)".bytes
}

// Each whole run of more than 16 bytes of 00 or of ff is shown by its size, and the rest in hex.
pub spec fn of_runs(bytes: [u8]) -> [u8] {
  decreases bytes.size

  first = bytes.first() else return []
  run = bytes.find_where(byte => byte != first) else bytes.size
  is_long = run > 16 and first is 0 | 0xff
  piece = if is_long { of_run(run, first) } else { of_byte(first) }
  rest = bytes[if is_long { run } else { 1 }..]
  if rest.is_empty() { piece } else { piece + " ".bytes + of_runs(rest) }
}

spec fn of_run(size: Int, fill: u8) -> [u8] {
  "(".bytes + decimal_with_commas(size) + " bytes of ".bytes + of_byte(fill) + ")".bytes
}

spec fn of_byte(byte: u8) -> [u8] {
  digits = "0123456789abcdef".bytes
  [digits[Int(byte) / 16], digits[Int(byte) % 16]]
}

pub spec fn of_unused(size: Int, fill: u8, may_follow_cut: Bool) -> [u8] {
  noun = if size == 1 { " byte of ".bytes } else { " bytes of ".bytes }
  warning = if may_follow_cut { " (the record before may be cut short)".bytes } else { [] }
  "unused ".bytes + decimal_with_commas(size) + noun + hex_digits(Int(fill), 2) + warning
}

pub spec fn of_number(number: u64) -> [u8] { decimal(Int(number)).pad_start(5, ' ') + "  ".bytes }

// A release's name is shown as bytes unless it's one printable word.
pub spec fn of_name(name: [u8]) -> [u8] {
  if is_word(name) { name } else { of_bytes(name) }
}

pub spec fn is_word(name: [u8]) -> Bool {
  name.utf8() is some(text)
    and 0 < text.size <= Size.max_items()
    and every c in text.chars { not c.is_space() and not c.is_unsafe_to_print() }
}

// Every byte is shown, as two hex digits.
pub spec fn of_bytes(bytes: [u8]) -> [u8] {
  "[".bytes + bytes.map(byte => hex_digits(Int(byte), 2)).join(" ") + "]".bytes
}

// The template's wording, with each value in the place of its blank, as far as there are values.
pub spec fn of_message(
  template: Template,
  values: [Int],
  dictionary: Dictionary,
  release: Size,
) -> [u8] {
  count = values.size
  if count == 0 or count > template.blanks.size { return template.wording[0].bytes }
  of_message(template, values[..count - 1], dictionary, release)
    + of_argument(template.blanks[count - 1], values[count - 1], dictionary, release)
    + template.wording[count].bytes
}

// In doubt, a message is marked exactly if it shows a state or flags.
pub spec fn of_doubt(template: Template, trust: Trust) -> [u8] {
  shows_names = any blank in template.blanks { blank.style is :named(_) }
  if trust is :in_doubt and shows_names { " (release in doubt)".bytes } else { [] }
}

// Names come from the table as it was in `release`, and from no other version of it.
pub spec fn of_argument(blank: Blank, value: Int, dictionary: Dictionary, release: Size) -> [u8] {
  :named(id) = blank.style else return of_numeral(blank, value)
  names = dictionary.table_in(release, id) else return []
  if id.kind is :states { of_state(value, names) } else { of_flags(value, names) }
}

pub spec fn of_numeral(blank: Blank, value: Int) -> [u8] {
  match blank.style {
    :plain => signed_decimal(value)
    :hex => "0x".bytes + hex_digits(value, 2 * blank.storage.size)
    :decimals(places) => of_decimal(value, places)
    :named(_) => []
  }
}

// The template's wording, with each range in the place of its blank, as far as there are ranges.
pub spec fn of_outline(template: Template, ranges: [Range]) -> [u8] {
  count = ranges.size
  if count == 0 or count > template.blanks.size { return template.wording[0].bytes }
  of_outline(template, ranges[..count - 1])
    + of_range(template.blanks[count - 1], ranges[count - 1])
    + template.wording[count].bytes
}

pub spec fn of_range(blank: Blank, range: Range) -> [u8] {
  if blank.style is :named(id) { return `{`.bytes + id.name.bytes + `}`.bytes }
  if range.lowest == range.highest { return of_numeral(blank, range.lowest) }
  of_numeral(blank, range.lowest) + "..".bytes + of_numeral(blank, range.highest)
}

// A number in hex, with zeros in front if it's shorter than `width`.
pub spec fn hex_digits(value: Int, width: Size) -> [u8] {
  if not Int.min_value() <= value <= Int.max_value() { return [] }
  value.hex(width).bytes
}

pub spec fn of_decimal(value: Int, places: Places) -> [u8] {
  unit = Int(10).power(places)
  sign = if value < 0 { "-".bytes } else { [] }
  sign + decimal(value.abs() / unit) + ".".bytes + zero_padded(value.abs() % unit, places)
}

pub spec fn of_state(value: Int, names: Table) -> [u8] { name_or("state", value, names) }

pub spec fn of_flags(value: Int, names: Table) -> [u8] {
  set = set_flags(value, names, 32)
  if set.is_empty() { "<none>".bytes } else { set.join(" + ") }
}

// The names of the bits that are set among the lowest `count`, lowest first.
pub spec fn set_flags(value: Int, names: Table, count: Int) -> List<[u8]> {
  if count <= 0 { return [] }
  bit = count - 1
  set_flags(value, names, bit) + if has_bit(value, bit) { [name_or("bit", bit, names)] } else { [] }
}

pub spec fn has_bit(value: Int, bit: Int) -> Bool {
  bit >= 0 and value.floor_div(1 << bit).floor_mod(2) == 1
}

spec fn name_or(kind: Str, value: Int, names: Table) -> [u8] {
  if names.labels.first_where(row => row.value == value) is some(row) { return row.name.bytes }
  "<".bytes + kind.bytes + " ".bytes + signed_decimal(value) + ">".bytes
}

// Someone who reads a printed number gets the value that was logged.
pub proof fn numbers_read_back(blank: Blank, value: Int, dictionary: Dictionary, release: Size) {
  require blank.storage.holds(value)

  spec text = of_argument(blank, value, dictionary, release)

  claim if blank.style is :plain { parsed_int(text) == value }
  claim if blank.style is :hex and value >= 0 {
    text.size == 2 + 2 * blank.storage.size and value_of_digits(text[2..], 16) == value
  }

  // The point has `places` digits after it, and without the point the number is the value.
  claim if blank.style is :decimals(places) {
    point = text.size - places - 1
    point >= 1 and text[point] == '.' and parsed_int(text[..point] + text[point + 1..]) == value
  }

  if blank.style is :decimals(places) { decimal_reads_back(value, places) }
}

// Every byte of a leftover can be recovered from its line.
pub proof fn leftover_reads_back(bytes: [u8]) {
  require 0 < bytes.size <= Size.max_items()  // No dump in memory is longer.

  claim bytes_in(of_leftover(bytes)["leftover ".size..]) == bytes

  runs_read_back(bytes, '[', "] (not a whole record)".bytes)
}

// Reads up to a closing bracket. Each byte or run comes after a bracket or a space.
spec fn bytes_in(text: [u8]) -> [u8] {
  decreases text.size

  if text.size < 3 or text[0] == ']' { return [] }
  if text[1] != '(' { return [byte_in(text[1..3])] + bytes_in(text[3..]) }
  digits = text[2..].find_where(c => c == ' ') else return []
  size = value_of_digits(text[2..2 + digits].filter(c => c != ','), 10)
  fill_at = 2 + digits + " bytes of ".size
  if size < 0 or text.size < fill_at + 3 { return [] }
  range_list(0, size).map(_ => byte_in(text[fill_at..fill_at + 2])) + bytes_in(text[fill_at + 3..])
}

spec fn byte_in(digits: [u8]) -> u8 { u8(value_of_digits(digits, 16).floor_mod(256)) }
