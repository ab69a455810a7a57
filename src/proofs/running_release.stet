part of running_release

proof fn misfits_show_bytes(
  bytes: [u8],
  offset: Int,
  release: Size,
  trust: Trust,
  dictionary: Dictionary,
) {
  require 0 <= offset <= bytes.size and not dump.changes_firmware(bytes[offset..])
  decreases bytes.size - offset

  claim lines_from(bytes, offset, :known(release, trust), dictionary)
      .any(line => line.raw_part is not none)
    == has_misfit(bytes[offset..], release, dictionary)

  if not dump.is_unused(bytes[offset..]) and dump.record_in(bytes[offset..]) is some(record) {
    spec next_offset = bytes.size - record.rest.size
    misfits_show_bytes(bytes, next_offset, release, trust, dictionary)
  }
}

proof fn doubt_stays_the_same(
  bytes: [u8],
  offset: Int,
  release: Size,
  trust: Trust,
  dictionary: Dictionary,
) {
  require 0 <= offset <= bytes.size and not dump.changes_firmware(bytes[offset..])
  require trust is :in_doubt or not has_misfit(bytes[offset..], release, dictionary)
  decreases bytes.size - offset

  spec shown = entries_spec.from(bytes, offset, [], :known(release, trust), dictionary)

  claim every entry in shown { entry.writer == :known(release, trust) }
  claim if trust is :in_doubt {
    every entry in shown { has_no_unmarked_name(entry, dictionary) }
  }

  if not dump.is_unused(bytes[offset..]) and dump.record_in(bytes[offset..]) is some(record) {
    spec next_offset = bytes.size - record.rest.size
    doubt_stays_the_same(bytes, next_offset, release, trust, dictionary)
  }
}
