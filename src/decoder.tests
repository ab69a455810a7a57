import codec
import ./fixtures { dictionary_of }
import ./records { cut_short, firmware, record }

fn readings(pieces: [List<u8>]) -> List<Text> {
  bytes = pieces.join([])
  known =
    dictionary_of(["release a\nmessage 1 \{u8}\nmessage 2 gone", "release b\nmessage 1 \{u8}"])
  new(known, bytes, :not_recorded).map(line => match line.reading {
    :firmware(name, is_known) => "{line.offset}: {name.utf8_lossy()} {is_known}"
    :decoded(entry) => "{line.offset}: {entry.number} {entry.values} by {entry.release}"
    :raw(entry, reason) => "{line.offset}: {entry.number} {codec.hex(entry.payload)} {reason.name}"
    :leftover(rest) => "{line.offset}: {codec.hex(rest)}"
    :unused(flash) => "{line.offset}: {flash.size} of {flash.fill}"
  })
}

test "definitions switch at each change of firmware, in either direction" {
  expect readings([
    firmware("b"),
    record(1, [7]),
    record(2, []),
    firmware("a"),
    record(1, [8]),
    record(2, []),
  ])
    == [
      "0: b true",
      "3: 1 [7] by 1",
      "6: 2  unknown_message",
      "8: a true",
      "11: 1 [8] by 0",
      "14: 2 [] by 0",
    ]
}

test "an unknown release's entries are raw, even if they look like a change of firmware" {
  expect readings([
    firmware("a"),
    firmware("z"),
    record(1, [7]),
    record(9, firmware("a")),
    firmware("b"),
    record(1, [8]),
  ])
    == [
      "0: a true",
      "3: z false",
      "6: 1 07 unknown_release",
      "9: 9 000161 unknown_release",
      "14: b true",
      "17: 1 [8] by 1",
    ]
}

test "nothing is guessed about an entry with no release, of the wrong size or cut short" {
  expect readings([
    record(1, [7]),
    firmware("a"),
    record(1, [7, 7]),
    record(1, [8]),
    cut_short(record(1, [9])),
  ]) == ["0: 1 07 no_release", "3: a true", "6: 1 0707 wrong_size", "10: 1 [8] by 0", "13: 0101"]
}
