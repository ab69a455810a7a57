import ./fixtures { dictionary_of }
import ./records { cut_short, erased, firmware, record, zeros }

const known = dictionary_of(["release a\nmessage 1 \{u8}\nmessage 2 b"])
const sound_entries: List<u8> = record(1, [7]) + record(2, [])

// Returns none unless the release is relied on.
fn trust_for(bytes: [u8]) -> Trust? {
  if start(known, bytes, running: 0).lines.writer is :known(_, trust) { trust } else { none }
}

test "the release is relied on for entries, whatever they hold and however the dump ends" {
  ending: List<u8> = each([], zeros(1), zeros(4), erased(2), cut_short(record(7, zeros(2))), [0x80])
  expect trust_for(concat([record(1, firmware("a")), record(2, []), ending])) is not none
  expect trust_for(ending) is none
}

test "a change of firmware counts anywhere, even if it's nameless, padded or cut short" {
  change: List<u8> = each(
    firmware("a"),
    firmware("") + record(2, []),
    concat([[0x80], firmware("a")]),
    cut_short(firmware("abcde"), by_bytes: 4),
    concat([[0], erased(1)]),
  )
  expect trust_for(change) is none
  expect trust_for(sound_entries + change) is none
}

test "a misfit or a leftover casts doubt, and unused flash doesn't" {
  expect trust_for(sound_entries + each(zeros(0), zeros(3), erased(3))) == :sure

  damage = each(record(3, []), record(1, []), cut_short(record(1, [7])))
  expect trust_for(sound_entries + damage) == :in_doubt
}
