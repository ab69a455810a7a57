// Expanding sound and damaged dumps, and counting what could only be shown as bytes.
import server/scenarios { CommandResult, run_command, write_file }
import ../damage { Pieces, dump_of }
import ../main { succeed, with_dictionary }
import ../model
import ../records {
  brake, chain, cut_short, door, drive_fault, erased, firmware, flipped_firmware, record, repeated,
  stopped, zeros,
}

const sound_dump: List<u8> = concat([firmware("2.4.0"), door(3, floor: -1), brake()])

// The same entry is logged by an old release, a future one and a new one.
const upgrade_dump: List<u8> = concat([
  sound_dump,
  firmware("9.0"),
  door(3, floor: -1),
  firmware("2.5.0"),
  door(3, floor: -1),
  drive_fault(0x2a, starts: 10_000),
])

test "expand switches definitions, and reads on after an unknown release" with scenarios {
  with_dictionary(() => {
    write_file("dump", upgrade_dump)
    expect run_command(each("expand lift.dict dump", "expand lift.dict -"), input: upgrade_dump)
      == CommandResult {
        exit_code: 1,
        stdout: """
          000000  firmware 2.4.0
          000007    101  Door closing at floor -1
          00000b    104  Brake released
          00000d  firmware 9.0 (not in the dictionary)
          000012    101  raw [03 ff] (unknown release)
          000016  firmware 2.5.0
          00001d    101  Door nudging at floor -1
          000021    205  Drive fault 0x002a after 10000 starts

          """,
        stderr: "liftlog: 1 entry could only be shown as raw bytes\n",
      }
  })
}

test "expand shows every byte of a damaged dump, and succeeds on a sound one" with scenarios {
  with_dictionary(() => {
    expect succeed("expand lift.dict -") == ""
    expect run_command("expand lift.dict -", input: sound_dump).exit_code == 0
    damaged = concat([
      brake(),
      firmware("2.5.0"),
      brake(),
      record(102, [1, 1]),
      chain(0b101),
      cut_short(door(3, floor: 2)),
    ])
    expect run_command("expand lift.dict -", input: damaged) == CommandResult {
      exit_code: 1,
      stdout: """
        000000    104  raw [] (no release recorded yet)
        000002  firmware 2.5.0
        000009    104  raw [] (not a message of this release)
        00000b    102  raw [01 01] (wrong size for this message)
        00000f    102  Safety chain open: pit switch + car gate (release in doubt)
        000012  leftover [65 02 03] (not a whole record)

        """,
      stderr: "liftlog: 3 entries and 1 leftover could only be shown as raw bytes\n",
    }
  })
}

test "names are marked after a hidden change of firmware, until the next change" with scenarios {
  with_dictionary(() => {
    dump = concat([
      firmware("2.4.0"),
      door(3, floor: 2),
      flipped_firmware("2.5.0"),
      door(3, floor: 2),
      stopped(22),
      chain(0),
      firmware("2.5.0"),
      door(3, floor: 2),
    ])
    expect run_command("expand lift.dict -", input: dump) == CommandResult {
      exit_code: 1,
      stdout: """
        000000  firmware 2.4.0
        000007    101  Door closing at floor 2
        00000b      1  raw [32 2e 35 2e 30] (not a message of this release)
        000012    101  Door closing at floor 2 (release in doubt)
        000016    103  Stopped 2.2 mm off level
        00001a    102  Safety chain open: <none> (release in doubt)
        00001d  firmware 2.5.0
        000024    101  Door nudging at floor 2

        """,
      stderr: "liftlog: 1 entry could only be shown as raw bytes\n",
    }
  })
}

test "however a firmware record's start is damaged, no wrong name is unmarked" with scenarios {
  changed = List.filled_by(256, byte => concat([[u8(byte)]]))
  after_gap = List.filled_by(12, size => erased(size) + [0])

  // The entries are 2.5.0's, so the door is never closing. There are enough to outlast a bad size.
  nudging = repeated(door(3, floor: 2), 40)
  with_dictionary(() => {
    for start in changed + after_gap {
      dump = concat([firmware("2.4.0"), start, firmware("2.5.0")[1..], nudging])
      for line in run_command("expand lift.dict -", input: dump).stdout.lines() {
        expect line.contains("closing") == line.ends_with(" (release in doubt)")
      }
    }
  })
}

test "expand fails if entries were taken for the name of a firmware" with scenarios {
  with_dictionary(() => {
    // After a stray zero, the number 102 reads as the size of a name, which has all that follows.
    faults = repeated(chain(0b10), 33)
    outcome = run_command("expand lift.dict -", input: concat([
      firmware("2.4.0"),
      [0],
      faults,
      door(1, floor: 3),
    ]))
    expect outcome.stdout.lines().size == 2
    expect outcome.exit_code == 1
  })
}

test "entries, firmware names and leftovers that are shown as bytes are counted apart"
    with scenarios {
  start = concat([firmware("2.5.0"), door(3, floor: 7)])
  with_dictionary(() => {
    expect run_command("expand lift.dict -", input: start + [101] + erased(65_524)).stderr
      == "liftlog: 1 leftover could only be shown as raw bytes\n"

    gap = concat([start, zeros(4), door(3, floor: 2), cut_short(door(3, floor: 2))])
    expect run_command("expand lift.dict -", input: gap) == CommandResult {
      exit_code: 1,
      stdout: """
        000000  firmware 2.5.0
        000007    101  Door nudging at floor 7
        00000b  firmware [] (not in the dictionary)
        00000d  firmware [] (not in the dictionary)
        00000f    101  raw [03 02] (unknown release)
        000013  leftover [65 02 03] (not a whole record)

        """,
      stderr: "liftlog: 1 entry, 2 firmware names and 1 leftover could only be shown as raw bytes\n",
    }
  })
}

type Payload = List<u8> where it.size <= 8
type Records = List<(Kind, Payload)> where it.size <= 6
type Kind = firmware | entry

test "expand fails exactly when it shows any bytes, in any kind of record" (records: Records)
    with scenarios {
  var dump = copy sound_dump
  for (kind, payload) in records {
    dump.extend(if kind is :firmware { firmware(payload) } else { record(102, payload) })
  }

  with_dictionary(() => {
    outcome = run_command("expand lift.dict -", input: dump)
    lines = outcome.stdout.lines()[3..]

    // Nameless firmware records at the end are all zeros, so they share one line as unused flash.
    used = (records.find_last_where(drawn => drawn != (:firmware, [])) else -1) + 1
    expect lines.size == min(used + 1, records.size)
    var expected = 0
    for at, (_, payload) in records[..used] {
      hex = payload.map(byte => Int(byte).hex(2)).join(" ")
      if lines[at].contains("[{hex}]") { expected = 1 }
    }

    expect outcome.exit_code == expected
  })
}

test "a changed byte never crashes expand, or hides the entries before it" (position: u8, byte: u8)
    with scenarios {
  var damaged = copy upgrade_dump
  at = sound_dump.size + Int(position) % (damaged.size - sound_dump.size)
  damaged[at] = byte
  with_dictionary(() => {
    outcome = run_command("expand lift.dict -", input: damaged)
    expect outcome.exit_code == model.exit_code(outcome.stdout)
    expect outcome.stdout.lines()[2] == "00000b    104  Brake released"
  })
}

type Images = List<Pieces> where 1 <= it.size <= 3

test "of any dumps, standard error counts each kind of line that shows bytes" (images: Images)
    with scenarios {
  option = each("", "--running 2.5.0")
  with_dictionary(() => {
    var names = "", expanded = ""
    for at, pieces in images {
      write_file("{at}", dump_of(pieces))
      outcome = run_command("expand lift.dict {at} {option}")
      expect outcome.stderr == model.complaint(outcome.stdout)
      names.add(" {at}")
      expanded.add(outcome.stdout)
    }

    expect run_command("summary lift.dict{names} {option}").stderr == model.complaint(expanded)
  })
}
