// The library reads a varint with shifts and masks. These lemmas show that it gets the number that
// `varint_in` works out with exact arithmetic.
part of dump

proof fn library_reads_varints(bytes: [u8]) {
  claim if varint_in(bytes) is some((value, rest)) {
    leb128.end(bytes, 0) > 0
      and leb128.first(bytes) == value
      and rest == bytes[leb128.end(bytes, 0)..]
  } else {
    leb128.end(bytes, 0) == 0
  }

  ends_at_first_small_byte(bytes, 0)
}

proof fn ends_at_first_small_byte(bytes: [u8], from: Int) {
  require 0 <= from <= 10, from <= bytes.size, every i in 0..from { bytes[i] >= 128 }
  decreases 10 - from

  claim if bytes.find_where(byte => byte < 128) is some(last)
      and (last < 9 or (last == 9 and bytes[9] <= 1)) {
    leb128.end(bytes, from) == last + 1
  } else {
    leb128.end(bytes, from) == 0
  }

  if from < 10 and from < bytes.size and bytes[from] >= 128 {
    ends_at_first_small_byte(bytes, from + 1)
  }
}

// No series of records hides a change of firmware that comes after it.
pub proof fn change_is_found(earlier: [Record], change: [u8]) {
  require change.first() == 0 and not is_unused(change)
  require (series_bytes(earlier) + change).size <= Size.max_items()
  decreases earlier.size

  claim changes_firmware(series_bytes(earlier) + change)

  if not earlier.is_empty() {
    spec rest = series_bytes(earlier[1..]) + change
    spec bytes = record_bytes(earlier[0].number, earlier[0].payload) + rest
    change_is_found(earlier[1..], change)
    prove split_record(bytes) is some((_, after)) and after == rest
  }
}
