// Logs that have wrapped, and --running.
import server/scenarios { CommandResult, run_command, write_file }
import ../damage { Pieces, dump_of }
import ../main { failure, succeed, with_dictionary }
import ../records { brake, cut_short, door, erased, firmware, flipped_firmware, stopped, zeros }

const wrapped_dump: List<u8> = door(3, floor: 7) + stopped(22)

// 2.5.0 has no message for the brake.
const damaged_wrapped_dump: List<u8> =
  concat([door(3, floor: 7), brake(), door(4, floor: 2), stopped(5), cut_short(door(3, floor: 2))])

const whole_dump: List<u8> =
  concat([firmware("2.4.0"), door(3, floor: 7), firmware("2.5.0"), door(3, floor: 9)])

test "expand reads a wrapped log as the running release, and says so" with scenarios {
  with_dictionary(() => {
    write_file("wrapped.dump", wrapped_dump)
    expect succeed("expand lift.dict wrapped.dump --running 2.5.0") == """
      000000  firmware 2.5.0 (from --running)
      000000    101  Door nudging at floor 7
      000004    103  Stopped 2.2 mm off level

      """
    image = concat([brake(), door(3, floor: 7), zeros(6)])
    expect run_command("expand lift.dict - --running 2.4.0", input: image) == CommandResult {
      stdout: """
        000000  firmware 2.4.0 (from --running)
        000000    104  Brake released
        000002    101  Door closing at floor 7
        000006  unused 6 bytes of 00

        """,
    }
  })
}

test "the running release's entries can be raw, and then even those before are in doubt"
    with scenarios {
  with_dictionary(() => {
    write_file("damaged.dump", damaged_wrapped_dump)
    expect run_command("expand lift.dict damaged.dump --running 2.5.0") == CommandResult {
      exit_code: 1,
      stdout: """
        000000  firmware 2.5.0 (from --running)
        000000    101  Door nudging at floor 7 (release in doubt)
        000004    104  raw [] (not a message of this release)
        000006    101  Door closing at floor 2 (release in doubt)
        00000a    103  Stopped 0.5 mm off level
        00000e  leftover [65 02 03] (not a whole record)

        """,
      stderr: "liftlog: 1 entry and 1 leftover could only be shown as raw bytes\n",
    }
  })
}

// 2.4.0 wrote the first entry of both, when the door was closing. The update's record was then
// damaged in one, and swallowed by an entry that was cut short in the other.
const flipped_update: List<u8> =
  concat([door(3, floor: 7), flipped_firmware("2.5.0"), door(3, floor: 2)])

const swallowed_update: List<u8> =
  concat([door(3, floor: 7), cut_short(stopped(22)), firmware("2.5.0"), door(3, floor: 2)])

test "damage in a wrapped log puts the running release in doubt from its first entry"
    with scenarios {
  dumps = "flipped.dump cut.dump sound.dump"
  with_dictionary(() => {
    write_file("flipped.dump", flipped_update)
    write_file("cut.dump", swallowed_update)
    write_file("sound.dump", door(2, floor: 0) + zeros(3))
    expect run_command("expand lift.dict flipped.dump --running 2.5.0") == CommandResult {
      exit_code: 1,
      stdout: """
        000000  firmware 2.5.0 (from --running)
        000000    101  Door nudging at floor 7 (release in doubt)
        000004      1  raw [32 2e 35 2e 30] (not a message of this release)
        00000b    101  Door nudging at floor 2 (release in doubt)

        """,
      stderr: "liftlog: 1 entry could only be shown as raw bytes\n",
    }

    expect run_command("summary lift.dict {dumps} --running 2.5.0") == CommandResult {
      exit_code: 1,
      stdout: """
        firmware 2.5.0: 1 entry
          1 x 101  Door open at floor 0

        firmware 2.5.0 (release in doubt): 5 entries
          3 x 101  Door \{door} at floor 2..7
              2 x Door nudging at floor 7 (release in doubt)
              1 x Door nudging at floor 2 (release in doubt)
          1 x 1  raw [32 2e 35 2e 30] (not a message of this release)
          1 x 103  Stopped 2.2 mm off level

        flipped.dump: 3 entries, read as 2.5.0
        cut.dump: 2 entries, read as 2.5.0, 10 leftover bytes at 000008
        sound.dump: 1 entry, read as 2.5.0, the last record may be cut short

        """,
      stderr: "liftlog: 1 entry and 1 leftover could only be shown as raw bytes\n",
    }
  })
}

test "expand doesn't mention --running for a dump that doesn't need it" with scenarios {
  with_dictionary(() => {
    write_file("whole.dump", whole_dump)
    write_file("blank.dump", zeros(8))
    expect succeed("expand lift.dict whole.dump --running {each("2.4.0", "2.5.0")}") == """
      000000  firmware 2.4.0
      000007    101  Door closing at floor 7
      00000b  firmware 2.5.0
      000012    101  Door nudging at floor 9

      """
    expect succeed("expand lift.dict blank.dump --running 2.5.0")
      == "000000  unused 8 bytes of 00\n"
    expect succeed("expand lift.dict - --running 2.5.0") == ""
    expect run_command(
      "expand lift.dict - --running 2.5.0",
      input: cut_short(door(3, floor: 2)),
    ).stdout == "000000  leftover [65 02 03] (not a whole record)\n"
  })
}

test "summary counts wrapped logs under the running release, and says which" with scenarios {
  dumps = "wrapped.dump whole.dump damaged.dump blank.dump"
  with_dictionary(() => {
    write_file("wrapped.dump", wrapped_dump)
    write_file("damaged.dump", damaged_wrapped_dump)
    write_file("whole.dump", whole_dump)
    write_file("blank.dump", zeros(8))
    expect run_command("summary lift.dict {dumps} --running 2.5.0") == CommandResult {
      exit_code: 1,
      stdout: """
        firmware 2.4.0: 1 entry
          1 x 101  Door closing at floor 7

        firmware 2.5.0: 3 entries
          2 x 101  Door \{door} at floor 7..9
              1 x Door nudging at floor 7
              1 x Door nudging at floor 9
          1 x 103  Stopped 2.2 mm off level

        firmware 2.5.0 (release in doubt): 4 entries
          2 x 101  Door \{door} at floor 2..7
              1 x Door closing at floor 2 (release in doubt)
              1 x Door nudging at floor 7 (release in doubt)
          1 x 103  Stopped 0.5 mm off level
          1 x 104  raw [] (not a message of this release)

        wrapped.dump: 2 entries, read as 2.5.0
        whole.dump: 2 entries
        damaged.dump: 4 entries, read as 2.5.0, 3 leftover bytes at 00000e
        blank.dump: 0 entries

        """,
      stderr: "liftlog: 1 entry and 1 leftover could only be shown as raw bytes\n",
    }
  })
}

test "--running adds no empty section, even if all of its entries are in doubt" with scenarios {
  with_dictionary(() => {
    write_file("blank.dump", zeros(8))
    expect succeed("summary lift.dict blank.dump --running 2.5.0") == "blank.dump: 0 entries\n"
    expect run_command("summary lift.dict - --running 2.5.0", input: brake() + zeros(1)).stdout
      == """
        firmware 2.5.0 (release in doubt): 1 entry
          1 x 104  raw [] (not a message of this release)

        -: 1 entry, read as 2.5.0, the last record may be cut short

        """
    expect run_command("summary lift.dict - --running 2.5.0", input: stopped(5) + [101]).stdout
      == """
        firmware 2.5.0 (release in doubt): 1 entry
          1 x 103  Stopped 0.5 mm off level

        -: 1 entry, read as 2.5.0, 1 leftover byte at 000004

        """
  })
}

// If 2.4.0 wrote the first entry, the door was closing, and 2.5.0 would say that it was nudging.
test "entries from before a change of firmware stay raw, whatever is running" with scenarios {
  change: List<u8> = each(
    concat([firmware("2.5.0"), door(3, floor: 9)]),
    firmware("2.5.0"),
    firmware("2.4.0"),
    firmware("9.0"),
    concat([firmware(""), door(3, floor: 9)]),
    cut_short(firmware("2.5.0"), by_bytes: 3),
    concat([cut_short(firmware("2.5.0"), by_bytes: 3), erased(9)]),
  )
  dump = concat([door(3, floor: 7), change])
  with_dictionary(() => {
    outcome = run_command("expand lift.dict - --running 2.5.0", input: dump)
    expect outcome.stdout.starts_with("000000    101  raw [03 07] (no release recorded yet)\n")
    expect outcome == run_command("expand lift.dict -", input: dump)
    expect run_command("summary lift.dict - --running 2.5.0", input: dump)
      == run_command("summary lift.dict -", input: dump)
  })
}

test "a running release that isn't in the dictionary is refused, needed or not" with scenarios {
  command = "{each("expand", "summary")} lift.dict {each("whole.dump", "wrapped.dump")}"
  with_dictionary(() => {
    write_file("wrapped.dump", wrapped_dump)
    write_file("whole.dump", whole_dump)
    expect run_command("{command} --running 2.6.0") == failure(2, "lift.dict has no release 2.6.0")
  })
}

test "of any bytes, the output names --running exactly if that changed it" (pieces: Pieces)
    with scenarios {
  (command, notice) = each(("expand", " (from --running)\n"), ("summary", ", read as 2.5.0"))
  image = concat([each<List<u8>>([], door(3, floor: 7)), dump_of(pieces)])
  with_dictionary(() => {
    plain = run_command("{command} lift.dict -", input: image)
    told = run_command("{command} lift.dict - --running 2.5.0", input: image)
    if told.stdout.contains(notice) {
      expect plain.stdout.contains("(no release recorded yet)")
        and not plain.stdout.contains("firmware")
      expect not told.stdout.contains("no release recorded yet")
    } else {
      expect told == plain
    }
  })
}

test "with --running, names are all marked if any bytes are shown, and otherwise none is" (
  pieces: Pieces,
) with scenarios {
  command = each("expand", "summary --top 100")
  dump = door(3, floor: 7) + dump_of(pieces)
  with_dictionary(() => {
    outcome = run_command("{command} lift.dict - --running 2.5.0", input: dump)
    if outcome.stdout.contains("(from --running)") or outcome.stdout.contains(", read as") {
      for line in outcome.stdout.lines() {
        has_name = (line.contains("Door") or line.contains("chain")) and not line.contains(`{`)
        if has_name or line.starts_with("firmware") {
          expect line.contains(" (release in doubt)") == (outcome.exit_code == 1)
        }
      }
    }
  })
}
