import ./fixtures { dictionary_of }
import ./records { cut_short, erased, firmware, record, zeros }

const known = dictionary_of([
  "release a\nstates s\n0 shut\nmessage 1 \{u8 states s}",
  "release b\nstates s\n0 open\nmessage 1 \{u8 states s}",
])

// This reads "shut" in release a, and "open" in release b.
const entry = record(1, [0])

// Returns a line for each section, with its texts and their counts.
fn counted(dumps: [[u8]]) -> List<Text> {
  var tally = Tally.new(known)
  for bytes in dumps { _ = tally.add_dump(bytes, running: none) }
  tally.sections.map((origin, section) => {
    name = match origin {
      :known(release, trust) => known.releases[release] + if trust is :in_doubt { "?" } else { "" }
      :unknown(bytes) => "unknown {bytes.utf8_lossy()}"
      :not_recorded => "none"
    }

    texts = section.values().flat_map(group => group.texts.map((text, count) => "{count} {text}"))
    "{name}: {texts.join(", ")}"
  })
}

test "entries are counted together across dumps, each under the release that wrote it" {
  first = concat([firmware("a"), entry, firmware("b"), entry])
  second = concat([firmware("a"), entry, firmware("z")])
  expect counted([first, second]) == ["a: 2 shut", "b: 1 open", "unknown z: "]
}

test "a doubt has the entry that began it, and lasts until a firmware record" {
  expect counted([concat([firmware("a"), entry, record(7, []), entry, firmware("a"), entry])])
    == ["a: 2 shut", "a?: 1 raw [] (not a message of this release), 1 shut (release in doubt)"]
}

test "neither a release nor a doubt carries over to the next dump" {
  expect counted([firmware("a") + record(1, []), concat([entry, firmware("a"), entry])]) == [
    "a: 1 shut",
    "a?: 1 raw [] (wrong size for this message)",
    "none: 1 raw [00] (no release recorded yet)",
  ]
}

fn totals_of(bytes: [u8]) -> DumpTotals {
  var tally = Tally.new(known)
  tally.add_dump(bytes, running: none)
}

test "only entries count as entries, though other lines can be raw" {
  expect totals_of([]) == DumpTotals {}
  expect totals_of(concat([firmware("a"), entry, erased(1)])) == DumpTotals { entry_count: 1 }
  expect totals_of(concat([firmware("a"), entry, zeros(1)]))
    == DumpTotals { entry_count: 1, ending: :maybe_cut }
  expect totals_of(concat([
    firmware(" "),
    record(1, []),
    cut_short(record(1, zeros(9)), by_bytes: 9),
  ]))
    == DumpTotals {
      entry_count: 1,
      raw: RawCounts { entries: 1, firmware_names: 1, leftovers: 1 },
      ending: :leftover(5, 2),
    }
}
