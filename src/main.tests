// These tests run the real main on a simulated machine.
import server/scenarios {
  CommandResult, check_all_or_nothing, check_concurrent, read_file_bytes, run_command, write_file,
}

const old_templates: [u8] = embed "../examples/2.4.0.txt"
const new_templates: [u8] = embed "../examples/2.5.0.txt"

// Runs a test's commands on a machine that has two releases' templates, and two that clash.
fn with_tool(scene: fn()) {
  scenarios.run(main, autostart: false, () => {
    write_file("old", old_templates)
    write_file("new", new_templates)
    write_file("clash", "release 3\nmessage 104 Brake applied\nmessage 103 Stopped \{i32} mm")
    write_file("other", "release 2.4.0\nmessage 1 a")
    scene()
  })
}

fn succeed(arguments: Str) -> Text {
  outcome = run_command(arguments)
  expect outcome.exit_code == 0 and outcome.stderr == ""
  outcome.stdout
}

fn failure(exit_code: Int, message: Str) -> CommandResult {
  CommandResult { exit_code, stderr: "liftlog: {message}\n" }
}

test "add creates a dictionary, extends it, and can be repeated" with scenarios {
  with_tool(() => {
    expect succeed("add d old") == "added 2.4.0: 4 messages, 4 new\n"
    expect succeed("add d old new")
      == "2.4.0 is already in the dictionary\nadded 2.5.0: 4 messages, 1 new\n"
  })
}

test "a refused add says why, and adds none of its releases" with scenarios {
  with_tool(() => {
    _ = succeed("add d old")
    before = read_file_bytes("d")
    write_file("typo", "release 3\nmessage 1")
    expect run_command("add d new clash") == failure(1, """
      release 3 reuses message 104, so give it a new number
        was: Brake released
        now: Brake applied
      liftlog: release 3 reuses message 103, so give it a new number
        was: Stopped \{i16 decimals 1} mm off level
        now: Stopped \{i32} mm
      """)
    expect run_command("add d new other")
      == failure(1, "release 2.4.0 is already in the dictionary, with other definitions")
    expect run_command("add d new typo") == failure(1, "typo:2: message 1 has no wording")
    expect run_command("add d new gone") == failure(2, "gone: no such file or folder")
    expect read_file_bytes("d") == before
  })
}

test "add never overwrites a file that isn't a dictionary" with scenarios {
  with_tool(() => {
    expect run_command("add old new") == failure(2, "old: this isn't a dictionary")
    expect read_file_bytes("old") == copy old_templates
  })
}

test "list shows each entry once, with its releases" with scenarios {
  with_tool(() => {
    write_file("revived", "release 2.4.1\nmessage 104 Brake released\nmessage 9 Idle")
    _ = succeed("add d old new revived")
    expect succeed("list d") == """
      releases 2.4.0, 2.5.0, 2.4.1

      states door  [2.4.0]
        0 closed
        1 opening
        2 open
        3 closing

      states door  [2.5.0]
        0 closed
        1 opening
        2 open
        3 nudging
        4 closing

      flags chain  [2.4.0 to 2.5.0]
        0 pit switch
        1 governor
        2 car gate

      message 9 Idle  [2.4.1]
      message 101 Door \{u8 states door} at floor \{i8}  [2.4.0 to 2.5.0]
      message 102 Safety chain open: \{u8 flags chain}  [2.4.0 to 2.5.0]
      message 103 Stopped \{i16 decimals 1} mm off level  [2.4.0 to 2.5.0]
      message 104 Brake released  [2.4.0, 2.4.1]
      message 205 Drive fault \{u16 hex} after \{u32} starts  [2.5.0]

      """
    expect run_command("list gone") == failure(2, "gone: no such file or folder")
  })
}

table Concurrent | arguments: Str {
  add_old        | "add d old"
  add_new        | "add d new"
  add_clash      | "add d clash"
  list           | "list d"
}

test "two commands at once act as if one ran after the other" with scenarios {
  first = each(Concurrent.all)
  second = each(Concurrent.all)
  with_tool(() => check_concurrent(first.arguments, second.arguments))
}

test "whatever fails during an add, the dictionary is the old one or the new one" with scenarios {
  with_tool(() => {
    if each(false, true) { _ = succeed("add d old") }
    check_all_or_nothing("add d old new")
  })
}
