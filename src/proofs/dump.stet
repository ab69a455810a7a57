// The library reads a varint with shifts and masks. These lemmas show that it gets the number that
// `varint_in` works out with exact arithmetic.
part of dump

proof fn library_reads_varints(bytes: [u8]) {
  claim if varint_in(bytes) is some((value, rest)) {
    leb128.end(bytes, 0) > 0
      and leb128.first(bytes) == value
      and rest == bytes[leb128.end(bytes, 0)..]
  } else {
    leb128.end(bytes, 0) == 0
  }

  ends_at_first_small_byte(bytes, 0)
}

proof fn ends_at_first_small_byte(bytes: [u8], from: Int) {
  require 0 <= from <= 10, from <= bytes.size, every i in 0..from { bytes[i] >= 128 }
  decreases 10 - from

  claim if bytes.find_where(byte => byte < 128) is some(last)
      and (last < 9 or (last == 9 and bytes[9] <= 1)) {
    leb128.end(bytes, from) == last + 1
  } else {
    leb128.end(bytes, from) == 0
  }

  if from < 10 and from < bytes.size and bytes[from] >= 128 {
    ends_at_first_small_byte(bytes, from + 1)
  }
}
