// What a summary counts, and how it's laid out.
import server/scenarios { CommandResult, run_command, write_file }
import ../damage { Pieces, dump_of }
import ../main { failure, succeed, with_dictionary, with_tool }
import ../records {
  brake, chain, cut_short, door, drive_fault, firmware, flipped_firmware, record, repeated, stopped,
  undersized_door, zeros,
}

const updated_dump: List<u8> = concat([
  firmware("2.4.0"),
  door(3, floor: 7),
  brake(),
  door(3, floor: 7),
  firmware("2.5.0"),
  door(3, floor: 7),
  stopped(22),
  door(4, floor: 7),
  door(3, floor: 7),
  door(1, floor: 10),
  stopped(22),
  door(2, floor: 2),
  door(3, floor: 7),
  door(4, floor: 7),
])

const rolled_back_dump: List<u8> = concat([
  door(3, floor: 7),
  firmware("2.5.0"),
  stopped(100),
  stopped(-32_574),
  stopped(5),
  drive_fault(0x102, starts: 9),
  drive_fault(0x2a, starts: 9),
  chain(0b101),
  chain(0),
  firmware("2.4.0"),
  brake(),
  door(3, floor: 1),
  cut_short(door(1, floor: 1)),
])

test "summary groups each release's entries, and lists their three commonest texts" with scenarios {
  with_dictionary(() => {
    write_file("updated.dump", updated_dump)
    expect run_command("summary lift.dict updated.dump") == CommandResult {
      stdout: """
        firmware 2.4.0: 3 entries
          2 x 101  Door closing at floor 7
          1 x 104  Brake released

        firmware 2.5.0: 9 entries
          7 x 101  Door \{door} at floor 2..10
              3 x Door nudging at floor 7
              2 x Door closing at floor 7
              1 x Door open at floor 2
              1 more
          2 x 103  Stopped 2.2 mm off level

        updated.dump: 12 entries

        """,
    }
  })
}

test "summary counts several dumps together, and lists as many texts as --top says" with scenarios {
  with_dictionary(() => {
    write_file("updated.dump", updated_dump)
    write_file("rolled_back.dump", rolled_back_dump)
    expect run_command("summary lift.dict updated.dump rolled_back.dump --top 1") == CommandResult {
      exit_code: 1,
      stdout: """
        firmware 2.4.0: 5 entries
          3 x 101  Door \{door} at floor 1..7
              2 x Door closing at floor 7
              1 more
          2 x 104  Brake released

        firmware 2.5.0: 16 entries
          7 x 101  Door \{door} at floor 2..10
              3 x Door nudging at floor 7
              4 more
          5 x 103  Stopped -3257.4..10.0 mm off level
              2 x Stopped 2.2 mm off level
              3 more
          2 x 102  Safety chain open: \{chain}
              1 x Safety chain open: <none>
              1 more
          2 x 205  Drive fault 0x002a..0x0102 after 9 starts
              1 x Drive fault 0x002a after 9 starts
              1 more

        no release recorded yet: 1 entry
          1 x 101  raw [03 07] (no release recorded yet)

        updated.dump: 12 entries
        rolled_back.dump: 10 entries, 3 leftover bytes at 00003c

        """,
      stderr: "liftlog: 1 entry and 1 leftover could only be shown as raw bytes\n",
    }
  })
}

test "a summary's ties go by number, and then by text" with scenarios {
  with_dictionary(() => {
    write_file("rolled_back.dump", rolled_back_dump)
    expect run_command("summary lift.dict rolled_back.dump") == CommandResult {
      exit_code: 1,
      stdout: """
        firmware 2.4.0: 2 entries
          1 x 101  Door closing at floor 1
          1 x 104  Brake released

        firmware 2.5.0: 7 entries
          3 x 103  Stopped -3257.4..10.0 mm off level
              1 x Stopped -3257.4 mm off level
              1 x Stopped 0.5 mm off level
              1 x Stopped 10.0 mm off level
          2 x 102  Safety chain open: \{chain}
              1 x Safety chain open: <none>
              1 x Safety chain open: pit switch + car gate
          2 x 205  Drive fault 0x002a..0x0102 after 9 starts
              1 x Drive fault 0x002a after 9 starts
              1 x Drive fault 0x0102 after 9 starts

        no release recorded yet: 1 entry
          1 x 101  raw [03 07] (no release recorded yet)

        rolled_back.dump: 10 entries, 3 leftover bytes at 00003c

        """,
      stderr: "liftlog: 1 entry and 1 leftover could only be shown as raw bytes\n",
    }
  })
}

test "a summary keeps the entries of a release in doubt apart" with scenarios {
  dump = concat([
    firmware("2.4.0"),
    door(3, floor: 2),
    flipped_firmware("2.5.0"),
    door(3, floor: 2),
    undersized_door(),
    stopped(22),
    chain(0b1),
    chain(0b10),
    firmware("2.4.0"),
    door(3, floor: 2),
    firmware("2.5.0"),
  ])
  with_dictionary(() => {
    expect run_command("summary lift.dict -", input: dump) == CommandResult {
      exit_code: 1,
      stdout: """
        firmware 2.4.0: 2 entries
          2 x 101  Door closing at floor 2

        firmware 2.4.0 (release in doubt): 6 entries
          2 x 102  Safety chain open: \{chain}
              1 x Safety chain open: governor (release in doubt)
              1 x Safety chain open: pit switch (release in doubt)
          1 x 1  raw [32 2e 35 2e 30] (not a message of this release)
          1 x 101  Door closing at floor 2 (release in doubt)
          1 x 101  raw [03] (wrong size for this message)
          1 x 103  Stopped 2.2 mm off level

        firmware 2.5.0: 0 entries

        -: 8 entries

        """,
      stderr: "liftlog: 2 entries could only be shown as raw bytes\n",
    }
  })
}

test "a summary has known releases in the order that they were added, and not by name"
    with scenarios {
  (first, second) = each(("2.9.0", "2.10.0"), ("2.10.0", "2.9.0"))
  with_tool(() => {
    for name in [first, second] { write_file(name, "release {name}") }
    _ = succeed("add lift.dict {first} {second}")
    write_file("dump", firmware(second) + firmware(first))
    expect succeed("summary lift.dict dump")
      == "firmware {first}: 0 entries\n\nfirmware {second}: 0 entries\n\ndump: 0 entries\n"
  })
}

test "a summary has unknown releases after known ones, by their names' bytes" with scenarios {
  dump = concat([
    firmware("3.0"),
    door(3, floor: 2),
    door(1, floor: 2),
    door(3, floor: 2),
    brake(),
    firmware("10.0"),
    firmware("2.5.0"),
    door(1, floor: 0),
    zeros(6),
  ])
  with_dictionary(() => {
    expect run_command("summary lift.dict -", input: dump) == CommandResult {
      exit_code: 1,
      stdout: """
        firmware 2.5.0: 1 entry
          1 x 101  Door opening at floor 0

        firmware 10.0 (not in the dictionary): 0 entries

        firmware 3.0 (not in the dictionary): 4 entries
          3 x 101  raw (unknown release)
              2 x raw [03 02] (unknown release)
              1 x raw [01 02] (unknown release)
          1 x 104  raw [] (unknown release)

        -: 5 entries, the last record may be cut short

        """,
      stderr: "liftlog: 4 entries could only be shown as raw bytes\n",
    }
  })
}

test "a summary has a line for an empty dump, and warns of a cut without failing" with scenarios {
  dump = concat([firmware("2.4.0"), repeated(brake(), 1200), zeros(4)])
  with_dictionary(() => {
    write_file("empty.dump", "")
    expect run_command("summary lift.dict empty.dump -", input: dump) == CommandResult {
      stdout: """
        firmware 2.4.0: 1,200 entries
          1,200 x 104  Brake released

        empty.dump: 0 entries
        -: 1,200 entries, the last record may be cut short

        """,
    }
  })
}

test "summary prints nothing for a wrong argument, or a file that can't be used" with scenarios {
  with_dictionary(() => {
    write_file("updated.dump", updated_dump)
    write_file("rolled_back.dump", rolled_back_dump)
    expect run_command("summary lift.dict updated.dump missing.dump")
      == failure(2, "missing.dump: no such file or folder")
    expect run_command("summary updated.dump updated.dump")
      == failure(2, "updated.dump: this isn't a dictionary")
    expect run_command("summary lift.dict - updated.dump -")
      == failure(2, "only one dump can be -, since standard input is only read once")
    for rest in [
      "",
      "rolled_back.dump .",
      "updated.dump --top 0",
      "updated.dump --top -1",
      "- --top x",
    ] {
      outcome = run_command("summary lift.dict {rest}")
      expect outcome.exit_code == 2 and outcome.stdout == "" and outcome.stderr != ""
    }
  })
}

test "of any bytes, a summary counts just the entries that expand shows" (pieces: Pieces)
    with scenarios {
  image = dump_of(pieces)
  option = each("", "--running 2.4.0")
  with_dictionary(() => {
    expanded = run_command("expand lift.dict - {option}", input: image)
    outcome = run_command("summary lift.dict - --top 1000 {option}", input: image)
    expect outcome.exit_code == expanded.exit_code and outcome.stderr == expanded.stderr

    entries = expanded.stdout.lines().filter_map(line => {
      (number, text) = line[8..].trim_start().cut_text("  ")
      if number.to_u64() is none { none } else { text }
    })

    for text in entries {
      count = entries.count(other => other == text)
      expect count == outcome.stdout.lines()
        .filter(line => line.ends_with(" {text}"))
        .sum(line => line.words().first()?.to_int() else panic("a line has no count"))
    }

    expect outcome.stdout.contains("-: {entries.size} entr")
  })
}

test "a summary tells firmwares apart by their bytes, and shows them as expand does"
    with scenarios {
  with_dictionary(() => {
    dump = concat([
      firmware([0xff]),
      firmware("[ff]"),
      firmware("z"),
      firmware("\n"),
      firmware([0xff]),
      [9],
    ])
    expect run_command("summary lift.dict -", input: dump) == CommandResult {
      exit_code: 1,
      stdout: """
        firmware [0a] (not in the dictionary): 0 entries

        firmware [ff] (not in the dictionary): 0 entries

        firmware z (not in the dictionary): 0 entries

        firmware [ff] (not in the dictionary): 0 entries

        -: 0 entries, 1 leftover byte at 000012

        """,
      stderr: "liftlog: 3 firmware names and 1 leftover could only be shown as raw bytes\n",
    }
  })
}

test "states with one name are one text in a summary, and every count has commas" with scenarios {
  with_tool(() => {
    write_file("t", "release 1\nstates s\n0 idle\n1 idle\nmessage 1000 \{u8 states s}")
    _ = succeed("add lift.dict t")
    states = List.filled_by(4004, at => record(1000, [u8(at % 4)]))
    write_file("two", concat([firmware("1"), states[..2].join([])]))
    write_file("all", concat([firmware("1"), states.join([]), List.filled(1000, u8(0x80))]))
    expect succeed("summary lift.dict two")
      == "firmware 1: 2 entries\n  2 x 1000  idle\n\ntwo: 2 entries\n"
    expect run_command("summary lift.dict all --top 1").stdout == """
      firmware 1: 4,004 entries
        4,004 x 1000  \{s}
            2,002 x idle
            2,002 more

      all: 4,004 entries, 1,000 leftover bytes at 003e93

      """
  })
}
