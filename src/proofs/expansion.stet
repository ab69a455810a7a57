part of expansion

proof fn same_count(
  bytes: [u8],
  offset: Int,
  by_a: Writer,
  a: Dictionary,
  by_b: Writer,
  b: Dictionary,
) {
  decreases bytes.size

  claim lines_from(bytes, offset, by_a, a).size == lines_from(bytes, offset, by_b, b).size

  if dump.record_in(bytes) is some(record) {
    spec next_offset = offset + bytes.size - record.rest.size
    same_count(record.rest, next_offset, by_a, a, by_b, b)
    spec (new_a, new_b) =
      (decoder.writer_named(record.payload, a), decoder.writer_named(record.payload, b))
    same_count(record.rest, next_offset, new_a, a, new_b, b)
  }
}
