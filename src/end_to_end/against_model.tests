// Compares whole outputs with those of model.tests, on generated releases and dumps.
import random
import server/scenarios { read_file_bytes, run_command, write_file }
import ../main { succeed, with_tool }
import ../model { Dump, Event, Flash, Sketch }

type Batch = List<Sketch> where 1 <= it.size <= 2
type Batches = List<Batch> where it.size <= 6
type Events = List<Event> where it.size <= 24

test "after each add, list and expand agree with a plain model" (
  batches: Batches,
  events: Events,
  unused: Flash,
) with scenarios {
  with_tool(() => {
    write_file("dump", events.flat_map(event => event.record()) + unused.bytes())
    var kept = List<Sketch>()
    for batch in batches {
      for at, sketch in batch { write_file("t{at}", sketch.file()) }
      after = model.added(kept, batch)
      files = if batch.size == 1 { "t0" } else { "t0 t1" }
      expect run_command("add lift.dict {files}").exit_code == if after is none { 1 } else { 0 }

      if after is some(releases) { kept = releases }
      if kept.is_empty() {
        expect read_file_bytes("lift.dict") is none
        continue
      }

      expect succeed("list lift.dict") == model.listed(kept)
      outcome = run_command("expand lift.dict dump")
      expect outcome.stdout == Dump { events, unused }.lines(kept)
      expect outcome.exit_code == model.exit_code(outcome.stdout)
    }
  })
}

type Sketches = List<Sketch> where 1 <= it.size <= 5
type Top = Int where 1 <= it <= 4

// Adds those that don't clash to lift.dict, and returns them.
fn add_each(sketches: [Sketch]) -> List<Sketch> {
  var kept = List<Sketch>()
  for sketch in sketches {
    kept = model.added(kept, [sketch]) else continue
    write_file("t", sketch.file())
    _ = succeed("add lift.dict t")
  }

  kept
}

test "summary agrees with a plain model, in whatever order the dumps are given" (
  sketches: Sketches,
  top: Top,
  seed: Int,
) with scenarios {
  var rng = random.new(seed)
  dumps = List.filled_by(rng.between(1, 4), _ => model.busy_dump(edit rng))
  with_tool(() => {
    kept = add_each(sketches)
    for at, dump in dumps { write_file("{at}", dump.bytes()) }
    var order = List.filled_by(dumps.size, at => at)
    exit_code = order.map(at => run_command("expand lift.dict {at}").exit_code).max()
    for _ in 0..2 {
      outcome = run_command("summary lift.dict {order.map(at => "{at}").join(" ")} --top {top}")
      last_lines = order.map(at => dumps[at].last_line("{at}")).join("")
      expect outcome.stdout == model.summarized(kept, dumps, top) + last_lines
      expect outcome.exit_code == exit_code
      rng.shuffle(edit order)
    }
  })
}

test "with --running, expand and summary agree with a plain model" (sketches: Sketches, seed: Int)
    with scenarios {
  var rng = random.new(seed)
  dumps = List.filled_by(rng.between(1, 4), _ => model.busy_dump(edit rng).wrapped(edit rng))
  with_tool(() => {
    kept = add_each(sketches)
    running = kept[rng.below(kept.size)].name
    option = "--running {running.name}"
    var exit_code = 0
    for at, dump in dumps {
      write_file("{at}", dump.bytes())
      outcome = run_command("expand lift.dict {at} {option}")
      expect outcome.stdout == dump.lines(kept, running)
      expect outcome.exit_code == model.exit_code(outcome.stdout)
      exit_code = max(exit_code, outcome.exit_code)
    }

    var order = List.filled_by(dumps.size, at => at)
    rng.shuffle(edit order)
    outcome = run_command("summary lift.dict {order.map(at => "{at}").join(" ")} {option}")
    last_lines = order.map(at => dumps[at].last_line("{at}", running)).join("")
    expect outcome.stdout == model.summarized(kept, dumps, 3, running) + last_lines
    expect outcome.exit_code == exit_code
  })
}
