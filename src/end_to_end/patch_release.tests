// Follows one dictionary through add, list, expand and sample. Its last release patches its first.
import server/scenarios { CommandResult, read_file_bytes, run_command, write_file }
import ../main { failure, succeed, with_tool }
import ../records { chain, door, firmware, record }

const first_release = """
  release 2.4.0
  states door
    2 open
    3 closing
  flags chain
    0 pit switch
    1 governor
  message 101 Door \{u8 states door} at floor \{i8}
  message 102 Safety chain open: \{u8 flags chain}
  message 104 Brake released
  """

const update = """
  release 2.5.0
  states door
    2 open
    3 nudging
  flags chain
    0 pit switch
    1 governor
  message 101 Door \{u8 states door} at floor \{i8}
  message 102 Safety chain open: \{u8 flags chain}
  message 110 Car \{\{A}} load \{u16 decimals 2} t, relay \{u8 hex}
  """

const patch = """
  release 2.4.1
  states door
    2 open
    3 closing
  message 101 Door \{u8 states door} at floor \{i8}
  message 104 Brake released
  """

// Adds the three releases to lift.dict, with two refused adds before the last.
fn with_patched_dictionary(scene: fn()) {
  with_tool(() => {
    write_file("first.txt", first_release)
    write_file("update.txt", update)
    expect succeed("add lift.dict first.txt update.txt first.txt") == """
      added 2.4.0: 3 messages, 3 new
      added 2.5.0: 3 messages, 1 new
      2.4.0 is already in the dictionary

      """

    before = read_file_bytes("lift.dict")
    write_file("patch.txt", patch)
    write_file("reuse.txt", "release 2.6.0\nmessage 104 Brake applied\n")
    expect run_command("add lift.dict patch.txt reuse.txt") == failure(1, """
      release 2.6.0 reuses message 104, so give it a new number
        was: Brake released
        now: Brake applied
      """)

    // Flags in hex are refused even though they spell a release that's already there.
    write_file("hex.txt", first_release.replace("0 pit", "0x0 pit").replace("1 gov", "0x1 gov"))
    expect run_command("add lift.dict hex.txt") == failure(
      1,
      "hex.txt:6: a flag's number must be a bit's position, in decimal, and not a mask in hex",
    )
    expect read_file_bytes("lift.dict") == before

    expect succeed("add lift.dict patch.txt") == "added 2.4.1: 2 messages, 0 new\n"
    scene()
  })
}

test "a patch that's added after a newer release is listed after it" with scenarios {
  with_patched_dictionary(() => {
    expect succeed("list lift.dict") == """
      releases 2.4.0, 2.5.0, 2.4.1

      states door  [2.4.0, 2.4.1]
        2 open
        3 closing

      states door  [2.5.0]
        2 open
        3 nudging

      flags chain  [2.4.0 to 2.5.0]
        0 pit switch
        1 governor

      message 101 Door \{u8 states door} at floor \{i8}  [2.4.0 to 2.4.1]
      message 102 Safety chain open: \{u8 flags chain}  [2.4.0 to 2.5.0]
      message 104 Brake released  [2.4.0, 2.4.1]
      message 110 Car \{\{A}} load \{u16 decimals 2} t, relay \{u8 hex}  [2.5.0]

      """
  })
}

test "the releases on either side of a patch expand and sample as themselves" with scenarios {
  rolled_back = concat([
    firmware("2.5.0"),
    door(7, floor: 3),
    chain(0b10_0010),
    record(110, [5, 0, 0x0a]),
    firmware("2.4.1"),
    door(3, floor: 3),
  ])
  wrapped = concat([door(3, floor: 7), firmware("2.5.0"), door(3, floor: 9)])
  with_patched_dictionary(() => {
    expect run_command("expand lift.dict -", input: rolled_back) == CommandResult {
      stdout: """
        000000  firmware 2.5.0
        000007    101  Door <state 7> at floor 3
        00000b    102  Safety chain open: governor + <bit 5>
        00000e    110  Car \{A} load 0.05 t, relay 0x0a
        000013  firmware 2.4.1
        00001a    101  Door closing at floor 3

        """,
    }

    expect run_command("expand lift.dict - --running 2.5.0", input: wrapped) == CommandResult {
      exit_code: 1,
      stdout: """
        000000    101  raw [03 07] (no release recorded yet)
        000004  firmware 2.5.0
        00000b    101  Door nudging at floor 9

        """,
      stderr: "liftlog: 1 entry could only be shown as raw bytes\n",
    }

    expect succeed("sample lift.dict --release 2.5.0 --release 2.4.0 --entries 0").bytes
      == firmware("2.5.0") + firmware("2.4.0")
  })
}
