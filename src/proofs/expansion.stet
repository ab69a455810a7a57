part of expansion

pub proof fn same_count(
  bytes: [u8],
  offset: Int,
  by_a: Writer,
  a: Dictionary,
  by_b: Writer,
  b: Dictionary,
) {
  decreases bytes.size - offset

  claim lines_from(bytes, offset, by_a, a).size == lines_from(bytes, offset, by_b, b).size

  if 0 <= offset < bytes.size and dump.record_in(bytes[offset..]) is some(record) {
    spec next_offset = bytes.size - record.rest.size
    spec after_a = decoder.writer_after(
      by_a,
      lines_spec.entry_line(u64(record.number), record.payload, by_a, a).raw_part,
    )
    spec after_b = decoder.writer_after(
      by_b,
      lines_spec.entry_line(u64(record.number), record.payload, by_b, b).raw_part,
    )
    same_count(bytes, next_offset, after_a, a, after_b, b)
    spec (new_a, new_b) =
      (decoder.writer_named(record.payload, a), decoder.writer_named(record.payload, b))
    same_count(bytes, next_offset, new_a, a, new_b, b)
  }
}
