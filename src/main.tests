// Runs the real main on a simulated machine. These helpers are for the tests in end_to_end/, and
// the test here is about every command.
import server/scenarios { CommandResult, read_file_bytes, run_command, write_file }

const old_templates: [u8] = embed "../examples/2.4.0.txt"
const new_templates: [u8] = embed "../examples/2.5.0.txt"

// Runs a test's commands on a machine that has the two templates files in examples/.
pub fn with_tool(scene: fn()) {
  scenarios.run(main, autostart: false, () => {
    write_file("2.4.0.txt", old_templates)
    write_file("2.5.0.txt", new_templates)
    scene()
  })
}

// The same, after both releases have been added to lift.dict.
pub fn with_dictionary(scene: fn()) {
  with_tool(() => {
    expect succeed("add lift.dict 2.4.0.txt 2.5.0.txt")
      == "added 2.4.0: 4 messages, 4 new\nadded 2.5.0: 4 messages, 1 new\n"
    scene()
  })
}

pub fn succeed(arguments: Str) -> Text {
  outcome = run_command(arguments)
  expect outcome.exit_code == 0 and outcome.stderr == ""
  outcome.stdout
}

pub fn failure(exit_code: Int, message: Str) -> CommandResult {
  CommandResult { exit_code, stderr: "liftlog: {message}\n" }
}

test "every command refuses a damaged dictionary, and leaves it as it is" with scenarios {
  command = each(
    "add lift.dict 2.5.0.txt",
    "list lift.dict",
    "expand lift.dict -",
    "summary lift.dict -",
    "sample lift.dict -o dump",
  )
  with_tool(() => {
    _ = succeed("add lift.dict 2.4.0.txt")
    var damaged = read_file_bytes("lift.dict") else panic("add saved nothing")
    damaged[damaged.find_bytes("Brake") else panic("the wording is missing")] = 'D'
    write_file("lift.dict", damaged)
    expect run_command(command) == failure(2, "lift.dict: the dictionary is damaged")
    expect read_file_bytes("lift.dict") == damaged and read_file_bytes("dump") is none
  })
}
