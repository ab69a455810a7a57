// The entries that any bytes hold, for claims about a summary. Nothing here runs.
import ./arguments
import ./decoder { RawReason, Writer }
import ./dictionary { Dictionary }
import ./dump
import ./group { Logged }
import ./lines_spec
import ./running_release

// `firmware` is the name in the latest firmware record. `writer` has any doubt that the entry
// began.
pub spec data Shown { firmware: [u8], writer: Writer, number: u64, raw: RawReason?, logged: Logged }

pub spec fn of(bytes: [u8], dictionary: Dictionary, running: Size?) -> List<Shown> {
  from(bytes, 0, [], running_release.first_writer(bytes, dictionary, running), dictionary)
}

// This steps through the records as `lines_spec.lines_from` does, and keeps just the entries.
pub spec fn from(
  bytes: [u8],
  offset: Int,
  firmware: [u8],
  writer: Writer,
  dictionary: Dictionary,
) -> List<Shown> {
  decreases bytes.size - offset

  if not 0 <= offset < bytes.size or dump.is_unused(bytes[offset..]) { return [] }
  record = dump.record_in(bytes[offset..]) else return []
  next_offset = bytes.size - record.rest.size
  if record.number == 0 {
    new_writer = decoder.writer_named(record.payload, dictionary)
    return from(bytes, next_offset, record.payload, new_writer, dictionary)
  }

  entry = shown(u64(record.number), record.payload, firmware, writer, dictionary)
  [entry] + from(bytes, next_offset, firmware, entry.writer, dictionary)
}

// The entry at this offset, if there is one.
pub spec fn at(
  bytes: [u8],
  offset: Int,
  firmware: [u8],
  writer: Writer,
  dictionary: Dictionary,
) -> List<Shown> {
  if not 0 <= offset < bytes.size or dump.is_unused(bytes[offset..]) { return [] }
  record = dump.record_in(bytes[offset..]) else return []
  if record.number == 0 { return [] }
  [shown(u64(record.number), record.payload, firmware, writer, dictionary)]
}

// The text is what `expand` prints after the number.
pub spec fn shown(
  number: u64,
  payload: [u8],
  firmware: [u8],
  writer: Writer,
  dictionary: Dictionary,
) -> Shown {
  line = lines_spec.entry_line(number, payload, writer, dictionary)
  (raw, values) = reason_or_values(number, payload, writer, dictionary)
  logged = Logged { text: line.text[lines_spec.of_number(number).size..], values }
  Shown { firmware, writer: decoder.writer_after(writer, line.raw_part), number, raw, logged }
}

spec fn reason_or_values(
  number: u64,
  payload: [u8],
  writer: Writer,
  dictionary: Dictionary,
) -> (RawReason?, [Int]) {
  if writer is :not_recorded { return (:no_release, []) }
  :known(release, _) = writer else return (:unknown_release, [])
  template = dictionary.message_in(release, number) else return (:unknown_message, [])
  if payload.size != arguments.packed_size(template.blanks) { return (:wrong_size, []) }
  (none, arguments.values_in(payload, template.blanks))
}
