import ./fixtures { dictionary_of }

const known = dictionary_of([
  "release a\nstates s\n0 shut\nmessage 1 \{u8 states s}",
  "release b\nstates s\n0 open\nmessage 1 \{u8 states s}",
])

// Returns a line for each section, with its texts and their counts.
fn counted(dumps: [[u8]]) -> List<Text> {
  var tally = Tally.new(known)
  for bytes in dumps { _ = tally.add_dump(bytes) }
  tally.sections.map((origin, section) => {
    name = match origin {
      :known(release, is_in_doubt) => known.releases[release] + if is_in_doubt { "?" } else { "" }
      :unknown(bytes) => "unknown {bytes.utf8_lossy()}"
      :not_recorded => "none"
    }

    texts = section.values().flat_map(group => group.texts.map((text, count) => "{count} {text}"))
    "{name}: {texts.join(", ")}"
  })
}

test "entries are counted together across dumps, each under the release that wrote it" {
  expect counted([[0, 1, 'a', 1, 1, 0, 0, 1, 'b', 1, 1, 0], [0, 1, 'a', 1, 1, 0, 0, 1, 'z']])
    == ["none: ", "a: 2 shut", "b: 1 open", "unknown z: "]
}

test "a doubt has the entry that began it, and lasts until a firmware record" {
  expect counted([[0, 1, 'a', 1, 1, 0, 7, 0, 1, 1, 0, 0, 1, 'a', 1, 1, 0]]) == [
    "none: ",
    "a: 2 shut",
    "a?: 1 raw [] (not a message of this release), 1 shut (release in doubt)",
  ]
}

test "neither a release nor a doubt carries over to the next dump" {
  expect counted([[0, 1, 'a', 1, 0], [1, 1, 0, 0, 1, 'a', 1, 1, 0]]) == [
    "none: 1 raw [00] (no release recorded yet)",
    "a: 1 shut",
    "a?: 1 raw [] (wrong size for this message)",
  ]
}

fn totals_of(bytes: [u8]) -> DumpTotals {
  var tally = Tally.new(known)
  tally.add_dump(bytes)
}

test "only entries count as entries, though other lines can be raw" {
  expect totals_of([]) == DumpTotals {}
  expect totals_of([0, 1, 'a', 1, 1, 0, 0xff]) == DumpTotals { entry_count: 1 }
  expect totals_of([0, 1, 'a', 1, 1, 0, 0]) == DumpTotals { entry_count: 1, ending: :maybe_cut }
  expect totals_of([0, 1, ' ', 1, 0, 1, 9]) == DumpTotals {
    entry_count: 1,
    raw: RawCounts { entries: 1, firmware_names: 1, leftovers: 1 },
    ending: :leftover(5, 2),
  }
}
