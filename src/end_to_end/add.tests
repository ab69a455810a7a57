// Adding releases, and listing them.
import server/scenarios {
  check_all_or_nothing, check_concurrent, read_file_bytes, run_command, write_file,
}
import ../main { failure, succeed, with_tool }
import ../records { firmware, record }

test "add creates a dictionary, extends it, and can be repeated" with scenarios {
  with_tool(() => {
    expect succeed("add lift.dict 2.4.0.txt") == "added 2.4.0: 4 messages, 4 new\n"
    expect succeed("add lift.dict 2.4.0.txt 2.5.0.txt")
      == "2.4.0 is already in the dictionary\nadded 2.5.0: 4 messages, 1 new\n"
  })
}

const clashing_templates = "release 3\nmessage 104 Brake applied\nmessage 103 Stopped \{i32} mm"

test "a refused add says why, and adds none of its releases" with scenarios {
  with_tool(() => {
    _ = succeed("add lift.dict 2.4.0.txt")
    before = read_file_bytes("lift.dict")
    write_file("clash.txt", clashing_templates)
    write_file("other.txt", "release 2.4.0\nmessage 1 a")
    write_file("typo", "release 3\nmessage 1")
    expect run_command("add lift.dict 2.5.0.txt clash.txt") == failure(1, """
      release 3 reuses message 104, so give it a new number
        was: Brake released
        now: Brake applied
      liftlog: release 3 reuses message 103, so give it a new number
        was: Stopped \{i16 decimals 1} mm off level
        now: Stopped \{i32} mm
      """)
    expect run_command("add lift.dict 2.5.0.txt other.txt")
      == failure(1, "release 2.4.0 is already in the dictionary, with other definitions")
    expect run_command("add lift.dict 2.5.0.txt typo")
      == failure(1, "typo:2: message 1 has no wording")
    expect run_command("add lift.dict 2.5.0.txt gone") == failure(2, "gone: no such file or folder")
    expect read_file_bytes("lift.dict") == before
  })
}

test "add refuses flags that are written as masks" with scenarios {
  with_tool(() => {
    _ = succeed("add lift.dict 2.4.0.txt")
    before = read_file_bytes("lift.dict")
    write_file(
      "masks.txt",
      """
        release 2.6.0
        flags chain
          0x01 pit switch
          0x02 governor
          0x04 car gate
        message 102 Safety chain open: \{u8 flags chain}
        """,
    )
    expect run_command("add lift.dict 2.5.0.txt masks.txt") == failure(
      1,
      "masks.txt:3: a flag's number must be a bit's position, in decimal, and not a mask in hex",
    )
    expect read_file_bytes("lift.dict") == before
  })
}

test "add refuses a comment at the end of a line, and accepts a # that's wording" with scenarios {
  with_tool(() => {
    _ = succeed("add lift.dict 2.4.0.txt")
    before = read_file_bytes("lift.dict")
    write_file("note.txt", "release 2.6.0\nmessage 300 Overspeed  # ask Jo\n")
    expect run_command("add lift.dict 2.5.0.txt note.txt")
      == failure(1, "note.txt:2: a comment needs its own line")
    expect read_file_bytes("lift.dict") == before

    write_file(
      "2.6.0.txt",
      """
        release 2.6.0
          # A comment has a line to itself.
        flags chain
          0 pit switch
          1 relay #2
        states mode
          0x10 inspection
        message 102 Safety chain open: \{u8 flags chain}
        message 0x12c Relay #\{u8} stuck in \{u8 states mode}
        """,
    )
    expect succeed("add lift.dict 2.6.0.txt") == "added 2.6.0: 2 messages, 1 new\n"
  })
}

// This was saved before comments and masks were refused, so it can't be made again.
const with_comments: [u8] = embed "../../test/with_comments.dict"

test "a dictionary that has comments still reads, and a release can keep its messages"
    with scenarios {
  start = "release 2.0\nflags chain\n  0 pit switch\n"
  with_tool(() => {
    write_file("lift.dict", with_comments)
    for line in [
      "message 303 Overspeed  # ask Jo",
      "message 300 Overspeed  # ask Al",
      `message 301 Chain {u16 flags chain}` + "\t#",
      "  1 pit switch  # ask Jo",
    ] {
      write_file("t", start + line)
      expect run_command("add lift.dict t") == failure(1, "t:4: a comment needs its own line")
    }

    // Release 1.1 dropped all three.
    write_file(
      "t",
      start + """
        message 0x12c Overspeed  # ask Jo
        message 301 Chain \{ u8  flags chain }\t#
        message 302 # \{\{spare}}
        """,
    )
    expect succeed("add lift.dict t") == "added 2.0: 3 messages, 0 new\n"

    dump = concat([firmware("1.0"), record(301, [2]), firmware("2.0"), record(300, [])])
    expect run_command("expand lift.dict -", input: dump).stdout == """
      000000  firmware 1.0
      000005    301  Chain pit switch  # ask Jo\t#
      000009  firmware 2.0
      00000e    300  Overspeed  # ask Jo

      """
  })
}

test "add never overwrites a file that isn't a dictionary" with scenarios {
  with_tool(() => {
    before = read_file_bytes("2.4.0.txt")
    expect run_command("add 2.4.0.txt 2.5.0.txt")
      == failure(2, "2.4.0.txt: this isn't a dictionary")
    expect read_file_bytes("2.4.0.txt") == before
  })
}

test "list shows each entry once, with its releases" with scenarios {
  with_tool(() => {
    write_file("revived", "release 2.4.1\nmessage 104 Brake released\nmessage 9 Idle")
    _ = succeed("add lift.dict 2.4.0.txt 2.5.0.txt revived")
    expect succeed("list lift.dict") == """
      releases 2.4.0, 2.5.0, 2.4.1

      states door  [2.4.0]
        0 closed
        1 opening
        2 open
        3 closing

      states door  [2.5.0]
        0 closed
        1 opening
        2 open
        3 nudging
        4 closing

      flags chain  [2.4.0 to 2.5.0]
        0 pit switch
        1 governor
        2 car gate

      message 9 Idle  [2.4.1]
      message 101 Door \{u8 states door} at floor \{i8}  [2.4.0 to 2.5.0]
      message 102 Safety chain open: \{u8 flags chain}  [2.4.0 to 2.5.0]
      message 103 Stopped \{i16 decimals 1} mm off level  [2.4.0 to 2.5.0]
      message 104 Brake released  [2.4.0, 2.4.1]
      message 205 Drive fault \{u16 hex} after \{u32} starts  [2.5.0]

      """
    expect run_command("list gone") == failure(2, "gone: no such file or folder")
  })
}

test "whatever fails during an add, the dictionary is the old one or the new one" with scenarios {
  with_tool(() => {
    if each(false, true) { _ = succeed("add lift.dict 2.4.0.txt") }
    check_all_or_nothing("add lift.dict 2.4.0.txt 2.5.0.txt")
  })
}

table Concurrent | arguments: Str {
  add_old        | "add lift.dict 2.4.0.txt"
  add_new        | "add lift.dict 2.5.0.txt"
  add_clash      | "add lift.dict clash.txt"
  list           | "list lift.dict"
}

test "two commands at once act as if one ran after the other" with scenarios {
  first = each(Concurrent.all)
  second = each(Concurrent.all)
  with_tool(() => {
    write_file("clash.txt", clashing_templates)
    check_concurrent(first.arguments, second.arguments)
  })
}
