// The layout of a fault dump, which is a series of records, and then perhaps unused flash:
//
//   varint    the message's number, or 0 for a change of firmware
//   varint    the size of the payload
//   payload   the packed arguments, or the name of the release that wrote the records after it
//
// The size is what lets a reader step over an entry that it has no definition for.
import cursor
import leb128

part proofs/dump

pub const firmware_change: u64 = 0

pub data Record { number: u64, payload: [u8] }

pub spec fn record_bytes(number: u64, payload: [u8]) -> List<u8> {
  leb128.encoding(Int(number)) + leb128.encoding(payload.size) + payload
}

pub spec fn series_bytes(records: [Record]) -> List<u8> {
  if records.is_empty() { return [] }
  record_bytes(records[0].number, records[0].payload) + series_bytes(records[1..])
}

pub fn put_record(edit out: List<u8>, number: u64, payload: [u8]) {
  claim out == old out + record_bytes(number, payload)

  leb128.put(edit out, number)
  cursor.put_length_prefixed(edit out, payload)
}

// Returns the first record and the bytes after it, or none if there isn't a whole record.
pub fn split_record(bytes: [u8]) -> (Record, [u8])? {
  claim if result is some((_, rest)) { rest.size < bytes.size }

  // Whatever the bytes are, the record is the one that they spell.
  claim if record_in(bytes) is some(found) {
    result is some((record, rest))
      and record.number == found.number
      and record.payload == found.payload
      and rest == found.rest
  } else {
    result is none
  }

  // What `put_record` wrote reads back.
  claim every number: u64 {
    every payload: List<u8> {
      if bytes.starts_with(record_bytes(number, payload)) {
        result is some((record, rest))
          and record.number == number
          and record.payload == payload
          and bytes == record_bytes(number, payload) + rest
      }
    }
  }

  var input = cursor.new(bytes)
  proof library_reads_varints(input.rest)
  number = input.varint() catch _ { return none }
  payload = input.length_prefixed() catch _ { return none }
  (Record { number, payload }, input.rest)
}

// Returns where the run of 00 or ff that ends the bytes begins, or their size if there's none.
pub fn find_unused(bytes: [u8]) -> Size {
  claim is_unused_from(bytes, result)

  fill = bytes.last() else return 0
  if fill != 0 and fill != 0xff { return bytes.size }
  if bytes.find_last_where(byte => byte != fill) is some(other) { other + 1 } else { 0 }
}

// Returns the number of the first record, which needn't be whole.
pub fn first_number(bytes: [u8]) -> u64? {
  claim if varint_in(bytes) is some((number, _)) {
    result is some(found) and found == number
  } else {
    result is none
  }

  var input = cursor.new(bytes)
  proof library_reads_varints(input.rest)
  input.varint() catch _ { return none }
}

// Returns the name in a firmware record's payload, or none unless it's one printable word.
pub fn printable_name(payload: [u8]) -> Str? {
  text = try payload.utf8()
  if text.is_empty() or text.char_list().any(c => c.is_space() or c.is_unsafe_to_print()) {
    return none
  }

  text
}

// The rest of this file states how any bytes are read, for claims. Its arithmetic is exact, so a
// number that's too large can't pass for a smaller one.

pub spec fn is_unused(bytes: [u8]) -> Bool {
  (every byte in bytes { byte == 0 }) or (every byte in bytes { byte == 0xff })
}

pub spec fn is_unused_from(bytes: [u8], start: Int) -> Bool {
  0 <= start <= bytes.size
    and is_unused(bytes[start..])
    and (start == 0 or not is_unused(bytes[start - 1..]))
}

pub spec data Found { number: Int, payload: [u8], rest: [u8] }

pub spec fn record_in(bytes: [u8]) -> Found? {
  claim if result is some(found) { found.rest.size < bytes.size and 0 <= found.number < 1 << 64 }

  (number, after_number) = varint_in(bytes) else return none
  (size, body) = varint_in(after_number) else return none
  if size > body.size { return none }
  Found { number, payload: body[..size], rest: body[size..] }
}

pub spec fn starts_with_record(bytes: [u8]) -> Bool {
  not is_unused(bytes) and record_in(bytes) is not none
}

// Whether any record before unused flash has the number 0, even if the rest of it is missing.
pub spec fn changes_firmware(bytes: [u8]) -> Bool {
  decreases bytes.size

  if is_unused(bytes) { return false }
  if varint_in(bytes) is some((number, _)) and number == 0 { return true }
  record_in(bytes) is some(record) and changes_firmware(record.rest)
}

// A varint ends at its first byte below 128. It may be padded to ten bytes, and has up to 64 bits.
spec fn varint_in(bytes: [u8]) -> (Int, [u8])? {
  last = bytes.find_where(byte => byte < 128) else return none
  value = base_128(bytes, last + 1)
  if last < 10 and value < 1 << 64 { (value, bytes[last + 1..]) } else { none }
}

// The number whose digits are the low seven bits of the first `size` bytes, lowest first.
spec fn base_128(bytes: [u8], size: Int) -> Int {
  claim result >= 0

  if size <= 0 or size > bytes.size { return 0 }
  base_128(bytes, size - 1) + (Int(bytes[size - 1] % 128) << (7 * (size - 1)))
}
