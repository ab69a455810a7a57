// What a sample holds, and which files it may write.
import file_details
import sim
import server/scenarios {
  CommandResult, check_all_or_nothing, check_concurrent, read_file_bytes, run_command, write_file,
}
import ../main { failure, succeed, with_dictionary }
import ../records { door, firmware }

// A dump from a real lift, which a sample mustn't write over.
const real_dump: List<u8> = firmware("2.4.0") + door(3, floor: -1)

// Returns the releases and the message numbers in a sample, in order.
fn outline_of_sample(options: Str) -> Text {
  _ = succeed("sample lift.dict -o dump --replace {options}")
  succeed("expand lift.dict dump")
    .lines()
    .map(line => {
      words = line.words().list()
      if words[1] == "firmware" { words[2] } else { words[1] }
    })
    .join(" ")
}

test "a sample has every message of every release, unless it's told otherwise" with scenarios {
  with_dictionary(() => {
    expect outline_of_sample("") == "2.4.0 101 102 103 104 2.5.0 101 102 103 205"
    expect outline_of_sample("-r 2.5.0 -r 2.4.0 -r 2.5.0 -n 0") == "2.5.0 2.4.0 2.5.0"
    expect outline_of_sample("-n 20").words().count() == 42
  })
}

test "a sample depends on its seed alone" with scenarios {
  with_dictionary(() => {
    for options in ["-o a --seed 5", "-o b --seed 5", "-o c --seed 6"] {
      _ = succeed("sample lift.dict {options}")
    }

    expect read_file_bytes("a") == read_file_bytes("b")
    expect read_file_bytes("a") != read_file_bytes("c")
  })
}

test "sample refuses an unknown release, and spares the dictionary and the terminal"
    with scenarios {
  with_dictionary(() => {
    expect run_command("sample lift.dict -r 2.6.0") == failure(2, "lift.dict has no release 2.6.0")
    before = read_file_bytes("lift.dict")
    expect run_command(
      each("sample lift.dict -o ./lift.dict", "sample lift.dict -o ./lift.dict --replace")
    ) == failure(2, "--out is the dictionary, which even --replace won't overwrite")
    expect read_file_bytes("lift.dict") == before
    expect run_command("sample lift.dict", has_terminal: true).exit_code == 2
  })
}

test "sample leaves a file that exists alone, unless it's told to replace it" with scenarios {
  target = each("other.dict", "fault.dump", "empty")
  with_dictionary(() => {
    _ = succeed("add other.dict 2.4.0.txt")
    write_file("fault.dump", real_dump)
    write_file("empty", "")
    before = read_file_bytes(target)
    expect run_command("sample lift.dict --out {target}")
      == failure(2, "{target} already exists, so choose another name, or add --replace")
    expect read_file_bytes(target) == before

    expect succeed("sample lift.dict --out {target} --replace") == ""
    _ = succeed("sample lift.dict --out fresh")
    expect read_file_bytes(target) == read_file_bytes("fresh")
  })
}

test "by any path, sample saves a file only if it's missing" with scenarios {
  out = each("dump", "./dump", "link", "link_to_link")
  had = each(true, false)
  with_dictionary(() => {
    _ = succeed("sample lift.dict -o expected")
    file_details.make_symlink("dump", "link")
    file_details.make_symlink("link", "link_to_link")
    if had { write_file("dump", real_dump) }
    outcome = run_command("sample lift.dict -o {out}")
    if had {
      expect outcome.exit_code == 2 and outcome.stderr.contains("--replace")
      expect read_file_bytes("dump") == copy real_dump
    } else {
      expect outcome == CommandResult {}
      expect read_file_bytes("dump") == read_file_bytes("expected")
    }
  })
}

test "a file that arrives at any point during a sample is kept" with scenarios {
  out = each("dump", "link")
  operation = each(1..=40)
  with_dictionary(() => {
    file_details.make_symlink("dump", "link")
    (outcome, was_first) = sim.pause_at_file_operation(
      operation,
      1m,
      () => run_command("sample lift.dict -o {out}"),
      _ => {
        is_free = read_file_bytes("dump") is none
        write_file("dump", real_dump)
        is_free
      },
    )

    if operation == 40 { expect was_first is none }  // So no operation was left out.
    if was_first is not none { expect read_file_bytes("dump") == copy real_dump }
    expect outcome.exit_code == if was_first == true { 2 } else { 0 }
    expect outcome.stderr.contains("--replace") == (was_first == true)
  })
}

test "of two samples that want one name, only one gets it" with scenarios {
  with_dictionary(() => {
    check_concurrent("sample lift.dict -o dump --seed 1", "sample lift.dict -o dump --seed 2")
  })
}

test "whatever fails during a sample, a new file is whole or missing" with scenarios {
  with_dictionary(() => { check_all_or_nothing("sample lift.dict -o dump") })
}
