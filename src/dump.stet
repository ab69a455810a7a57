// The layout of a fault dump, which is a series of records and nothing else:
//
//   varint    the message's number, or 0 for a change of firmware
//   varint    the size of the payload
//   payload   the packed arguments, or the name of the release that wrote the records after it
//
// The size is what lets a reader step over an entry that it has no definition for.
import cursor
import leb128

pub const firmware_change: u64 = 0

pub data Record { number: u64, payload: [u8] }

pub spec fn record_bytes(number: u64, payload: [u8]) -> List<u8> {
  leb128.encoding(Int(number)) + leb128.encoding(payload.size) + payload
}

pub fn put_record(edit out: List<u8>, number: u64, payload: [u8]) {
  claim out == old out + record_bytes(number, payload)

  leb128.put(edit out, number)
  cursor.put_length_prefixed(edit out, payload)
}

// Returns the first record and the bytes after it, or none if there isn't a whole record.
pub fn split_record(bytes: [u8]) -> (Record, [u8])? {
  claim if result is some((_, rest)) { rest.size < bytes.size }
  claim every number: u64 {
    every payload: List<u8> {
      if bytes.starts_with(record_bytes(number, payload)) {
        result is some((record, rest))
          and record.number == number
          and record.payload == payload
          and bytes == record_bytes(number, payload) + rest
      }
    }
  }

  var input = cursor.new(bytes)
  number = input.varint() catch _ { return none }
  payload = input.length_prefixed() catch _ { return none }
  (Record { number, payload }, input.rest)
}
