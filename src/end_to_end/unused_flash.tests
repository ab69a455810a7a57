// Runs of 00 or ff: unused flash at the end of a dump, and the same bytes anywhere else.
import server/scenarios { CommandResult, run_command }
import ../damage { Pieces, dump_of }
import ../main { with_dictionary }
import ../model
import ../records {
  brake, chain, cut_short, door, erased, firmware, record, undersized_door, zeros,
}

test "expand fails on a run of 00 or ff that any other byte follows" with scenarios {
  with_dictionary(() => {
    expect run_command("expand lift.dict -", input: [0, 0, 0xff]) == CommandResult {
      exit_code: 1,
      stdout: "000000  firmware [] (not in the dictionary)\n000002  unused 1 byte of ff\n",
      stderr: "liftlog: 1 firmware name could only be shown as raw bytes\n",
    }

    expect run_command("expand lift.dict -", input: [0xff, 0xff, 0]) == CommandResult {
      exit_code: 1,
      stdout: "000000  leftover [ff ff 00] (not a whole record)\n",
      stderr: "liftlog: 1 leftover could only be shown as raw bytes\n",
    }
  })
}

test "a long run of 00 or ff in a leftover is shown by its size" with scenarios {
  start = concat([firmware("2.5.0"), door(3, floor: 7)])
  (leftover, shown, size) = each(
    (concat([[101], erased(65_524)]), "65 (65,524 bytes of ff)", "65,525"),
    (
      concat([[101, 0x7f], zeros(17), [1], zeros(16), [2], zeros(40)]),
      "65 7f (17 bytes of 00) 01 00 00 00 00 00 00 00 00 00 00 00 00 00 00 00 00 02 (40 bytes of 00)",
      "77",
    ),
  )

  with_dictionary(() => {
    expect run_command("expand lift.dict -", input: start + leftover) == CommandResult {
      exit_code: 1,
      stdout: """
        000000  firmware 2.5.0
        000007    101  Door nudging at floor 7
        00000b  leftover [{shown}] (not a whole record)

        """,
      stderr: "liftlog: 1 leftover could only be shown as raw bytes\n",
    }

    expect run_command("summary lift.dict -", input: start + leftover).stdout
      .ends_with("-: 1 entry, {size} leftover bytes at 00000b\n")
  })
}

test "a raw entry and a firmware's name show every byte of a long run" with scenarios {
  dump = firmware(erased(17)) + record(9, erased(17))
  shown = List.filled(17, "ff").join(" ")
  with_dictionary(() => {
    expect run_command("expand lift.dict -", input: dump).stdout == """
      000000  firmware [{shown}] (not in the dictionary)
      000013      9  raw [{shown}] (unknown release)

      """
  })
}

test "unused flash is one line, and doesn't make expand fail" with scenarios {
  fill = each(u8(0), u8(0xff))
  with_dictionary(() => {
    image = concat([firmware("2.4.0"), door(3, floor: 2), List.filled(65_525, fill)])
    expect run_command("expand lift.dict -", input: image) == CommandResult {
      stdout: """
        000000  firmware 2.4.0
        000007    101  Door closing at floor 2
        00000b  unused 65,525 bytes of {Int(fill).hex(2)}

        """,
    }
  })
}

test "unused flash warns if the record before it ends in the same byte" with scenarios {
  (fill, floor) = each((u8(0), 0), (u8(0xff), -1))
  with_dictionary(() => {
    image = concat([firmware("2.4.0"), cut_short(door(1, floor: 1)), List.filled(1014, fill)])
    expect run_command("expand lift.dict -", input: image) == CommandResult {
      stdout: """
        000000  firmware 2.4.0
        000007    101  Door opening at floor {floor}
        00000b  unused 1,013 bytes of {Int(fill).hex(2)} (the record before may be cut short)

        """,
    }
  })
}

test "unused flash doesn't excuse what came before it" with scenarios {
  with_dictionary(() => {
    misfits =
      concat([brake(), firmware("2.5.0"), chain(0b10), undersized_door(), chain(0b101), zeros(1)])
    expect run_command("expand lift.dict -", input: misfits) == CommandResult {
      exit_code: 1,
      stdout: """
        000000    104  raw [] (no release recorded yet)
        000002  firmware 2.5.0
        000009    102  Safety chain open: governor
        00000c    101  raw [03] (wrong size for this message)
        00000f    102  Safety chain open: pit switch + car gate (release in doubt)
        000012  unused 1 byte of 00

        """,
      stderr: "liftlog: 2 entries could only be shown as raw bytes\n",
    }

    gap = concat([firmware("2.4.0"), zeros(2), door(3, floor: 2), zeros(5)])
    expect run_command("expand lift.dict -", input: gap) == CommandResult {
      exit_code: 1,
      stdout: """
        000000  firmware 2.4.0
        000007  firmware [] (not in the dictionary)
        000009    101  raw [03 02] (unknown release)
        00000d  unused 5 bytes of 00

        """,
      stderr: "liftlog: 1 entry and 1 firmware name could only be shown as raw bytes\n",
    }
  })
}

test "a line says unused exactly when all of the bytes from it on are" (pieces: Pieces)
    with scenarios {
  image = dump_of(pieces)
  with_dictionary(() => {
    outcome = run_command("expand lift.dict -", input: image)
    lines = outcome.stdout.lines()
    starts = lines.map(line => line[..6].parse_digits(16) else panic("a line has no offset"))
    expect (starts + [image.size])[0] == 0
    for at, line in lines {
      start = starts[at]
      expect start < (starts.get(at + 1) else image.size)
      rest = image[start..]
      is_unused = rest.all(byte => byte == 0) or rest.all(byte => byte == 0xff)
      expect line[8..].starts_with("unused") == is_unused
      if is_unused {
        expect at == lines.size - 1 and line[8..] == model.unused_line(image[..start], rest)
      }
    }

    expect outcome.exit_code == model.exit_code(outcome.stdout)
  })
}
