// The library reads a varint with shifts and masks. These lemmas show that it gets the number that
// `varint_in` works out with exact arithmetic.
part of dump

proof fn library_reads_varints(bytes: [u8]) {
  claim if varint_in(bytes) is some((value, rest)) {
    leb128.end(bytes, 0) > 0
      and leb128.first(bytes) == value
      and rest == bytes[leb128.end(bytes, 0)..]
  } else {
    leb128.end(bytes, 0) == 0
  }

  ends_at_first_small_byte(bytes, 0)
  if bytes.find_where(byte => byte < 128) is some(last) and last < 10 {
    adds_up_digits(bytes, min(last, 8))
    adds_up_digits(bytes, min(last + 1, 9))
    if last == 9 { adds_a_digit(leb128.value(bytes, 9), bytes[9], 9) }
  }
}

proof fn ends_at_first_small_byte(bytes: [u8], from: Int) {
  require 0 <= from <= 10, from <= bytes.size, every i in 0..from { bytes[i] >= 128 }
  decreases 10 - from

  claim if bytes.find_where(byte => byte < 128) is some(last)
      and (last < 9 or (last == 9 and bytes[9] <= 1)) {
    leb128.end(bytes, from) == last + 1
  } else {
    leb128.end(bytes, from) == 0
  }

  if from < 10 and from < bytes.size and bytes[from] >= 128 {
    ends_at_first_small_byte(bytes, from + 1)
  }
}

proof fn adds_up_digits(bytes: [u8], size: Int) {
  require 0 <= size <= 9, size <= bytes.size

  claim leb128.value(bytes, size) == base_128(bytes, size)
    and base_128(bytes, size) < 1 << (7 * size)

  if size > 0 {
    adds_up_digits(bytes, size - 1)
    adds_a_digit(leb128.value(bytes, size - 1), bytes[size - 1], size - 1)
  }
}

proof fn adds_a_digit(low: u64, byte: u8, place: Int) {
  require 0 <= place <= 9, low < 1 << (7 * place)

  claim if place < 9 or byte <= 1 {
    Int(low | u64(byte & 127) <<% (7 * place)) == low + (Int(byte % 128) << (7 * place))
  } by {
    cases place
  }

  claim low + (Int(byte % 128) << (7 * place)) < 1 << (7 * (place + 1)) by { cases place }
}
