// The liftlog command. This is the only module that reads or writes anything.
import cli
import file_changes { SaveOptions }
import file_details
import io
import system
import ./dictionary { Dictionary }
import ./dictionary_file
import ./expansion
import ./lines_spec
import ./listing
import ./raw_parts { RawCounts }
import ./release { Release }
import ./sample
import ./summary
import ./tally { Tally }
import ./templates_file

// Keeps a dictionary of an elevator controller's log messages, and expands its fault dumps.
type Command =
  | add(dictionary: cli.File, templates: Files)  // add releases, creating the dictionary if needed
  | list(dictionary: cli.File)  // print each entry, with the releases in which it applied
  | expand(dictionary: cli.File, dump: cli.FileOrDash, Expand)  // print a dump as readable lines
  | summary(dictionary: cli.File, dumps: Dumps, Summary)  // count what recurs, by firmware
  | sample(dictionary: cli.File, Sample)  // make up a dump

type Files = List<cli.File> where it.size > 0

type Dumps = List<cli.FileOrDash> where it.size > 0

data Expand {
  running: Text?,  // the release that was running when the dump was taken, if its log has wrapped
}

data Summary {
  top: summary.Top = 3,  // how many of a message's commonest texts to list
  running: Text?,  // the release that was running when the dumps were taken, for logs that wrapped
}

data Sample {
  out: cli.File?,        // where to save the dump, in place of standard output
  replace: Bool,         // overwrite the file that --out names, if it exists
  releases: List<Text>,  // a release that writes to the dump, in turn (default: all of them)
  entries: Size?,        // how many random entries each release writes (default: each message once)
  seed: Int = 1,         // the same seed gives the same dump
}

Command is cli.Cli
Expand is cli.Cli { running as "--running NAME" }
Summary is cli.Cli { running as "--running NAME" }

Sample is cli.Cli {
  out as "-o --out FILE", releases as "-r --release NAME", entries as "-n --entries"
}

// A templates file. It's kept as text until its turn, since a parsed release is much larger.
data Source { name: Text, text: Text }

// Ends a command with a message of one or more lines.
data Stop { exit_code: u8, lines: List<Text> }

const rejected: u8 = 1    // The templates were refused.
const incomplete: u8 = 1  // Some of a dump could only be shown as bytes.
const unusable: u8 = 2    // An argument is wrong, or a file couldn't be read or written.

// A file only changes in one of two ways: by an update, which takes turns and is all or nothing, or
// as a sample that's saved somewhere other than the dictionary.
claim never uses files except [files.read, io.update, io.save_or_print, save_new]
claim never uses io.update except [add]
claim never uses io.save_or_print except [write_sample]
claim never uses save_new except [write_sample]

fn main() -> u8 {
  command = cli.read<Command>("liftlog") catch e { return cli.report(e) }
  run(command) catch e {
    stop = match e {
      Stop(given) => given
      RawCounts(raw) => shown_as_bytes(raw)
      io.Error(error) => cannot("{error.unquoted()}")
    }

    for line in stop.lines { io.print_error("liftlog: {line}") }
    return stop.exit_code
  }

  0
}

fn run(command: Command) {
  claim if command is :list(_) | :expand(_, _, _) | :summary(_, _, _) {
    io.update never called and io.save_or_print never called and save_new never called
  }

  match command {
    :add(dictionary, templates) => add(dictionary, templates)
    :list(dictionary) => io.with_stdout(print => print(listing.describe(load(dictionary))))
    :expand(file, dump, options) => {
      dictionary = load(file)
      running = options.running.map(name => find_release(file, dictionary, name))
      expand(dictionary, io.reader_or_stdin(dump.path()).read_all(), running)
    }
    :summary(dictionary, dumps, options) => summarize(dictionary, dumps, options)
    :sample(dictionary, options) => write_sample(dictionary, options)
  }
}

// Adds all of the releases, or none of them.
fn add(file: cli.File, templates: [cli.File]) {
  claim io.update.calls.size <= 1
  claim before io.with_stdout(_) { io.update returned _ }

  // An update may start again, and others wait for it. A pipe can be slow, and is only read once.
  claim io.read_text.calls.size <= templates.size
  claim before io.update(_, _, _, _) { io.read_text.calls.size == templates.size }

  sources =
    templates.map(source => Source { name: source.text(), text: io.read_text(source.path()) })
  var summaries = List<Text>()
  io.update(file.path(), saved => {
    var dictionary = if saved is some(contents) { decode(file, contents) } else { Dictionary.new() }
    summaries =
      sources.map(source => add_release(edit dictionary, parse_release(source, dictionary)))
    dictionary_file.encode(dictionary)
  })

  io.with_stdout(print => for summary in summaries { print("{summary}\n") })
}

fn parse_release(source: Source, known: Dictionary) -> Release {
  templates_file.parse(source.text, known) catch templates_file.Mistake(mistake) {
    fail Stop {
      exit_code: rejected,
      lines: ["{source.name}:{mistake.line_number}: {mistake.reason}"],
    }
  }
}

// Returns a line that says what happened.
fn add_release(edit known: Dictionary, new: Release) -> Text {
  count_before = known.messages.size
  outcome = known.add(new) catch refusal {
    fail Stop { exit_code: rejected, lines: explain(refusal, known, new) }
  }

  if outcome is :already_there { return "{new.name} is already in the dictionary" }
  new_count = known.messages.size - count_before
  "added {new.name}: {new.messages.size.with_noun("message")}, {new_count.with_commas()} new"
}

fn explain(refusal: dictionary.Refusal, known: Dictionary, new: Release) -> List<Text> {
  match refusal {
    :redefined => ["release {new.name} is already in the dictionary, with other definitions"]
    :reused(numbers) => numbers.map(number => """
      release {new.name} reuses message {number}, so give it a new number
        was: {known.messages[number].template.source()}
        now: {new.messages[number].source()}
      """)
  }
}

fn expand(dictionary: Dictionary, dump: [u8], running: Size?) {
  spec lines = lines_spec.lines_of(dump, dictionary, running)

  // It prints those lines and nothing else, and succeeds exactly when no line is raw.
  claim if not (fails io.Error) {
    io.printed() == lines.flat_map(line => line.text)
      and succeeds == lines.all(line => line.raw_part is none)
  }

  // Otherwise it fails with the true count of each kind.
  claim if fails RawCounts(counts) { lines_spec.are_counted(lines, counts) }

  var raw = RawCounts {}
  io.with_stdout(
    print => for line in expansion.new(dictionary, dump, running) {
      if line.raw_part is some(part) { raw.count(part) }
      print(line.text)
    }
  )

  prove lines_spec.are_counted(lines, raw)
  proof lines_spec.every_raw_line_is_counted(lines)
  if not raw.is_empty() { fail raw }
}

// Nothing is printed until every dump has been read, and only one is in memory at a time.
fn summarize(file: cli.File, dumps: [cli.FileOrDash], options: Summary) {
  if dumps.count(dump => dump.file() is none) > 1 {
    fail cannot("only one dump can be -, since standard input is only read once")
  }

  dictionary = load(file)
  running = options.running.map(name => find_release(file, dictionary, name))
  var counted = Tally.new(dictionary), last_lines = List<u8>(), raw = RawCounts {}
  for dump in dumps {
    totals = counted.add_dump(io.reader_or_stdin(dump.path()).read_all(), running)
    last_lines.extend(summary.dump_line(system.raw_name_bytes(dump.text()), totals, dictionary))
    raw.add(totals.raw)
  }

  io.with_stdout(print => {
    print(summary.sections(counted, options.top))
    print(last_lines)
  })

  if not raw.is_empty() { fail raw }
}

fn shown_as_bytes(raw: RawCounts) -> Stop {
  Stop { exit_code: incomplete, lines: ["{raw.text()} could only be shown as raw bytes"] }
}

fn write_sample(file: cli.File, options: Sample) {
  claim before io.save_or_print(target, _) {
    if target is some(path) {
      any io.is_same_file(a, b) returned false { a == path and b == file.path() }
    }
  }

  // Unless it's asked to, it only writes to what's already there if that's no ordinary file.
  claim before io.save_or_print(target, _) {
    if target is some(path) and not options.replace {
      last io.stat(path) returned some(found)
        and (found.kind != :file or is_stream(path) returned true)
    }
  }

  dictionary = load(file)
  releases: List<Size> = if options.releases.is_empty() {
    List.filled_by(dictionary.releases.size, position => Size(position))
  } else {
    options.releases.map(name => find_release(file, dictionary, name))
  }

  if options.out is some(out) {
    if io.is_same_file(out.path(), file.path()) {
      fail cannot("--out is the dictionary, which even --replace won't overwrite")
    }
  } else if Terminal.is_terminal(:output) {
    fail cannot("a dump is binary, so name a file with --out, or use a pipe")
  }

  write_out(options, write => {
    sample.generate(dictionary, releases, options.entries, options.seed, write)
  })
}

fn write_out(options: Sample, fill: fn(fn([u8]) fails io.Error) fails io.Error) {
  if options.out is some(out) and not options.replace {
    found = io.stat(out.path()) else {
      // A link to nothing is followed, as it is by any save. The user named it in full.
      target = file_details.resolve_link(out.path())
      save_new(target, fill) catch io.Error { reason: :exists, .. } { fail already_exists(out) }
      return
    }

    if found.kind is :file and not is_stream(out.path()) { fail already_exists(out) }
  }

  io.save_or_print(options.out?.path(), fill)
}

// This is `io.save_new` a piece at a time. It fails with :exists even if a file arrives meanwhile.
fn save_new(path: Path, fill: fn(fn([u8]) fails io.Error) fails io.Error) {
  claim before file_changes.SaveBatch.stage(_, _, _, how, _) { how.overwrite is :nothing }
  claim never uses files except [
    file_details.with_parent,
    file_changes.save_many,
    file_changes.SaveBatch.stage,
  ]

  options = SaveOptions { mode: 0o666, overwrite: :nothing }
  file_details.with_parent(path, (folder, name) => {
    file_changes.save_many((edit batch) => batch.stage(folder, name, options, fill))
  })
}

// /dev/stdout and its like are links, which lead to an ordinary file if they've been redirected to
// one. But a save doesn't follow them there, so it replaces nothing.
fn is_stream(path: Path) -> Bool {
  io.stat_no_follow(path)?.kind == :link and Disk.save_target(path) is :same
}

fn already_exists(out: cli.File) -> Stop {
  cannot("{out.text()} already exists, so choose another name, or add --replace")
}

fn cannot(message: Str) -> Stop { Stop { exit_code: unusable, lines: [message] } }

fn load(file: cli.File) -> Dictionary { decode(file, io.read(file.path())) }

fn find_release(file: cli.File, dictionary: Dictionary, name: Str) -> Size {
  dictionary.find_release(name) else fail cannot("{file.text()} has no release {name}")
}

fn decode(file: cli.File, contents: [u8]) -> Dictionary {
  dictionary_file.decode(contents) catch problem { fail cannot("{file.text()}: {problem.message}") }
}
