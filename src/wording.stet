// What a dump's lines have to say, for claims. Nothing here runs, and none of it calls render.
import ./decoder { Entry, Line }
import ./dictionary { Dictionary }
import ./release { Table }
import ./template { Blank, Places }

part proofs/wording

pub spec fn of_line(line: Line) -> [u8] {
  text = match line.reading {
    :firmware(name, is_known) => "firmware ".bytes
      + of_name(name)
      + if is_known { [] } else { " (not in the dictionary)".bytes }
    :decoded(entry) => of_number(entry.number) + of_entry(entry)
    :raw(record, reason) => of_number(record.number)
      + "raw ".bytes
      + of_bytes(record.payload)
      + " (".bytes
      + reason.message.bytes
      + ")".bytes
    :leftover(bytes) => "leftover ".bytes + of_bytes(bytes) + " (not a whole record)".bytes
  }

  hex_digits(line.offset, 6) + "  ".bytes + text + "\n".bytes
}

spec fn of_number(number: u64) -> [u8] { decimal(Int(number)).pad_start(5, ' ') + "  ".bytes }

// A release's name is shown as bytes unless it's one printable word.
pub spec fn of_name(name: [u8]) -> [u8] {
  is_word = name.utf8() is some(text)
    and text.size > 0
    and every c in text.chars { not c.is_space() and not c.is_unsafe_to_print() }
  if is_word { name } else { of_bytes(name) }
}

// Every byte is shown, as two hex digits.
pub spec fn of_bytes(bytes: [u8]) -> [u8] {
  "[".bytes + bytes.map(byte => hex_digits(Int(byte), 2)).join(" ") + "]".bytes
}

// The template's wording, with each value in the place of its blank.
pub spec fn of_entry(entry: Entry) -> [u8] { up_to(entry, entry.template.blanks.size) }

// The same, as far as the wording that follows the first `count` blanks.
pub spec fn up_to(entry: Entry, count: Int) -> [u8] {
  if count <= 0 or count > entry.template.blanks.size { return entry.template.wording[0].bytes }
  blank = entry.template.blanks[count - 1]
  up_to(entry, count - 1)
    + of_argument(blank, entry.values[count - 1], entry.dictionary, entry.release)
    + entry.template.wording[count].bytes
}

// Names come from the table as it was in `release`, and from no other version of it.
pub spec fn of_argument(blank: Blank, value: Int, dictionary: Dictionary, release: Size) -> [u8] {
  match blank.style {
    :plain => signed_decimal(value)
    :hex => "0x".bytes + hex_digits(value, 2 * blank.storage.size)
    :decimals(places) => of_decimal(value, places)
    :named(id) => {
      names = dictionary.table_in(release, id) else return []
      if id.kind is :states { of_state(value, names) } else { of_flags(value, names) }
    }
  }
}

// A number in hex, with zeros in front if it's shorter than `width`.
pub spec fn hex_digits(value: Int, width: Size) -> [u8] {
  if not Int.min_value() <= value <= Int.max_value() { return [] }
  value.hex(width).bytes
}

pub spec fn of_decimal(value: Int, places: Places) -> [u8] {
  unit = Int(10).power(places)
  sign = if value < 0 { "-".bytes } else { [] }
  sign + decimal(value.abs() / unit) + ".".bytes + zero_padded(value.abs() % unit, places)
}

pub spec fn of_state(value: Int, names: Table) -> [u8] { name_or("state", value, names) }

pub spec fn of_flags(value: Int, names: Table) -> [u8] {
  set = set_flags(value, names, 32)
  if set.is_empty() { "<none>".bytes } else { set.join(" + ") }
}

// The names of the bits that are set among the lowest `count`, lowest first.
pub spec fn set_flags(value: Int, names: Table, count: Int) -> List<[u8]> {
  if count <= 0 { return [] }
  bit = count - 1
  set_flags(value, names, bit) + if has_bit(value, bit) { [name_or("bit", bit, names)] } else { [] }
}

pub spec fn has_bit(value: Int, bit: Int) -> Bool {
  bit >= 0 and value.floor_div(1 << bit).floor_mod(2) == 1
}

spec fn name_or(kind: Str, value: Int, names: Table) -> [u8] {
  if names.labels.first_where(row => row.value == value) is some(row) { return row.name.bytes }
  "<".bytes + kind.bytes + " ".bytes + signed_decimal(value) + ">".bytes
}

// Someone who reads a printed number gets the value that was logged.
pub proof fn numbers_read_back(blank: Blank, value: Int, dictionary: Dictionary, release: Size) {
  require blank.storage.holds(value)

  spec text = of_argument(blank, value, dictionary, release)

  claim if blank.style is :plain { parsed_int(text) == value }
  claim if blank.style is :hex and value >= 0 {
    text.size == 2 + 2 * blank.storage.size and value_of_digits(text[2..], 16) == value
  }

  // The point has `places` digits after it, and without the point the number is the value.
  claim if blank.style is :decimals(places) {
    point = text.size - places - 1
    point >= 1 and text[point] == '.' and parsed_int(text[..point] + text[point + 1..]) == value
  }

  if blank.style is :decimals(places) { decimal_reads_back(value, places) }
}
