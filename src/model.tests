// A slow, plain liftlog, written from the spec and the README, for main.tests to compare with. It
// keeps a list of whole releases, and shares no code with the program.
import random { Rng }

// With so few choices, generated releases often clash, repeat and undo each other.
pub type Name = r1 | r2 | r3 | r4

pub table Sign | storage: Str {
  signed       | "i16"
  unsigned     | "u16"
}

pub table Naming | at_0: Str | at_9: Str {
  first          | "shut"    | "open"
  swapped        | "open"    | "shut"
}

// Message 1 has a blank of either sign, and message 300 never changes.
pub data Sketch { name: Name, door: Naming, chain: Naming, message_1: Sign?, has_300: Bool }

fn door_message(sign: Sign) -> Text { "Door \{u8 states door} at \{{sign.storage} decimals 2}" }

const chain_message = `Chain {u16 flags chain} {{{u8 hex}}}`

fn Naming.rows(self) -> Text { "  0 {@at_0}\n  9 {@at_9}\n" }

pub fn Sketch.file(self) -> Text {
  var text = "release {@name.name}\nstates door\n{@door.rows()}flags chain\n{@chain.rows()}"
  if @message_1 is some(sign) { text.add("message 1 {door_message(sign)}\n") }
  if @has_300 { text.add("message 300 {chain_message}\n") }
  text
}

// Returns the releases after an add, or none if it's refused.
pub fn added(before: [Sketch], sketches: [Sketch]) -> List<Sketch>? {
  var kept = copy before
  for new in sketches {
    if kept.has(new) { continue }
    for earlier in kept {
      if earlier.name == new.name { return none }
      if earlier.message_1 is some(a) and new.message_1 is some(b) and a != b { return none }
    }

    kept.push(new)
  }

  kept
}

pub fn listed(kept: [Sketch]) -> Text {
  var text = "releases {kept.map(sketch => sketch.name.name).join(", ")}\n"
  text.add(versions("states door", kept, kept.map(sketch => sketch.door)))
  text.add(versions("flags chain", kept, kept.map(sketch => sketch.chain)))

  var messages = ""
  if kept.filter_map(sketch => sketch.message_1).first() is some(sign) {
    applied = runs(kept, kept.map(sketch => sketch.message_1 is not none))
    messages.add("message 1 {door_message(sign)}  [{applied}]\n")
  }

  if kept.any(sketch => sketch.has_300) {
    applied = runs(kept, kept.map(sketch => sketch.has_300))
    messages.add("message 300 {chain_message}  [{applied}]\n")
  }

  if messages.is_empty() { text } else { "{text}\n{messages}" }
}

fn versions(title: Str, kept: [Sketch], namings: [Naming]) -> Text {
  var text = ""
  for at, naming in namings {
    if namings[..at].has(naming) { continue }
    text.add("\n{title}  [{runs(kept, namings.map(other => other == naming))}]\n{naming.rows()}")
  }

  text
}

// Names the first and last release of each run in which an entry applied.
fn runs(kept: [Sketch], applied: [Bool]) -> Text {
  var text = ""
  for at, sketch in kept {
    if not applied[at] { continue }
    if applied.get(at - 1) != true {
      text.add(if text.is_empty() { "{sketch.name.name}" } else { ", {sketch.name.name}" })
    } else if applied.get(at + 1) != true {
      text.add(" to {sketch.name.name}")
    }
  }

  text
}

// What a controller logs. Both messages take three bytes, so a `short` entry is the wrong size.
pub type Event =
  | firmware(Name)
  | door(state: State, level: u16)
  | chain(bits: u16, code: u8)
  | short(u8)

pub type State = u8 where it <= 10

fn Event.number(self) -> Int {
  match self {
    :firmware(_) => 0
    :door(_, _) | :short(_) => 1
    :chain(_, _) => 300
  }
}

fn Event.payload(self) -> List<u8> {
  match self {
    :firmware(name) => copy name.name.bytes
    :door(state, level) => [state, u8(level % 256), u8(level / 256)]
    :chain(bits, code) => [u8(bits % 256), u8(bits / 256), code]
    :short(byte) => [byte]
  }
}

pub fn Event.record(self) -> List<u8> {
  number: List<u8> = if @number() == 300 { [0xac, 2] } else { [u8(@number())] }
  concat([number, [u8(@payload().size)], @payload()])
}

// Flash that nothing was written to.
pub data Flash { is_erased: Bool, size: FlashSize }
pub type FlashSize = Int where 0 <= it <= 12

pub fn Flash.bytes(self) -> List<u8> {
  List.filled(@size, u8(if @is_erased { 0xff } else { 0 }))
}

// The release that's given with --running wrote the entries that no firmware record follows. It's
// needed for those that none comes before, either.
fn relied_on(events: [Event], given: Name?) -> Name? {
  for at in reverse 0..events.size {
    if events[at] is :firmware(_) { break }
    if at == 0 { return given }
  }

  none
}

// A release that's relied on is in doubt from the start if there's a raw entry or a leftover.
fn starts_in_doubt(kept: [Sketch], dump: Dump, given: Name?) -> Bool {
  writer =
    kept.first_where(sketch => sketch.name == relied_on(dump.events, given)) else return false
  dump.unused is none or dump.events.any(event => entry_line(event, writer).contains("raw ["))
}

pub fn Dump.lines(self, kept: [Sketch], given: Name? = none) -> Text {
  var text = "", offset = 0, running = relied_on(@events, given)
  var in_doubt = starts_in_doubt(kept, self, given)
  if running is some(name) { text.add("000000  firmware {name.name} (from --running)\n") }
  for event in @events {
    if event is :firmware(name) {
      running = name
      in_doubt = false
    }

    writer = kept.first_where(sketch => sketch.name == running)
    line = if event is :firmware(name) {
      "firmware {name.name}{if writer is none { " (not in the dictionary)" } else { "" }}"
    } else if writer is some(sketch) {
      entry = entry_line(event, sketch)
      is_raw = entry.contains("raw [")
      if is_raw { in_doubt = true }

      // Both messages show names.
      if in_doubt and not is_raw { "{entry} (release in doubt)" } else { entry }
    } else {
      raw_line(event, if running is none { "no release recorded yet" } else { "unknown release" })
    }

    text.add("{offset.to_radix(16, 6)}  {line}\n")
    offset += event.record().size
  }

  last = match @unused {
    none => "leftover [01 03 07] (not a whole record)"
    some(unused) if unused.size > 0 => unused_line(@written(), unused.bytes())
    else => return text
  }

  "{text}{offset.to_radix(16, 6)}  {last}\n"
}

// Whether a line of `expand` shows bytes. A raw entry, a leftover and a name that can't be printed
// all have them in brackets, and then a reason in parentheses. No wording in the tests has that.
fn shows_bytes(line: Str) -> Bool { line.contains("] (") }

// `expand` fails exactly if any of its lines shows bytes.
pub fn exit_code(expanded: Str) -> Int {
  if expanded.lines().any(line => shows_bytes(line)) { 1 } else { 0 }
}

// What standard error says after these lines of `expand`, which have under 1,000 of each kind.
pub fn complaint(expanded: Str) -> Text {
  var counts = List<Text>()
  for (sign, one, many) in [
    ("  raw [", "entry", "entries"),
    ("  firmware [", "firmware name", "firmware names"),
    ("  leftover [", "leftover", "leftovers"),
  ] {
    count = expanded.lines().count(line => shows_bytes(line) and line.contains(sign))
    if count > 0 { counts.push("{count} {if count == 1 { one } else { many }}") }
  }

  listed = match counts {
    [] => return ""
    [a] => "{a}"
    [a, b] => "{a} and {b}"
    else => "{counts[0]}, {counts[1]} and {counts[2]}"
  }

  "liftlog: {listed} could only be shown as raw bytes\n"
}

// It's for fewer than 1,000 unused bytes.
pub fn unused_line(written: [u8], unused: [u8]) -> Text {
  count = if unused.size == 1 { "1 byte" } else { "{unused.size} bytes" }
  warning = if written.last() == unused[0] { " (the record before may be cut short)" } else { "" }
  "unused {count} of {if unused[0] == 0 { "00" } else { "ff" }}{warning}"
}

fn entry_line(event: Event, writer: Sketch) -> Text {
  match event {
    :door(state, level) if writer.message_1 is some(sign) => {
      name = match state {
        0 => "{writer.door.at_0}"
        9 => "{writer.door.at_9}"
        else => "<state {state}>"
      }

      hundredths = if sign is :signed and level >= 32_768 {
        Int(level) - 65_536
      } else {
        Int(level)
      }

      "    1  Door {name} at {(F64(hundredths) / 100.0).to_fixed(2)}"
    }
    :chain(bits, code) if writer.has_300 =>
      "  300  Chain {flag_names(bits, writer.chain)} \{0x{Int(code).to_radix(16, 2)}}"
    :short(_) if writer.message_1 is not none => raw_line(event, "wrong size for this message")
    else => raw_line(event, "not a message of this release")
  }
}

fn flag_names(bits: u16, naming: Naming) -> Text {
  var names = List<Text>()
  for bit, digit in Int(bits).to_radix(2).bytes.reversed() {
    if digit == '0' { continue }
    names.push(match bit {
      0 => "{naming.at_0}"
      9 => "{naming.at_9}"
      else => "<bit {bit}>"
    })
  }

  if bits == 0 { "<none>" } else { names.join(" + ") }
}

fn raw_line(event: Event, reason: Str) -> Text {
  bytes = event.payload().map(byte => Int(byte).to_radix(16, 2)).join(" ")
  "{"{event.number()}".pad_start(5)}  raw [{bytes}] ({reason})"
}

// A dump ends in unused flash, or else in a record that lacks its last bytes.
pub data Dump { events: List<Event>, unused: Flash? }

// A generated list of events seldom has a group with several texts, or counts that tie.
pub fn busy_dump(edit rng: Rng) -> Dump {
  events: List<Event> = List.filled_by(rng.below(60), _ => {
    small = [0, 1, 9][rng.below(3)]
    wide = u16([0, 5, 513, 32_767, 32_768, 65_535, rng.below(65_536)][rng.below(7)])
    match rng.below(16) {
      0..=2 => :firmware(Name.all[rng.below(4)])
      3 => :short(u8(small))
      4..=10 => :door(u8(small), wide)
      else => :chain(u16(small), u8.wrap(wide))
    }
  })

  unused = Flash { is_erased: rng.chance(0.5), size: rng.below(4) }
  Dump { events, unused: if rng.chance(0.8) { unused } else { none } }
}

// Drops the oldest records, which are as likely as not to include every firmware record.
pub fn Dump.wrapped(self, edit rng: Rng) -> Dump {
  last_change = @events.find_last_where(event => event is :firmware(_)) else -1
  dropped = if rng.chance(0.5) { last_change + 1 } else { rng.below(@events.size + 1) }
  Dump { ..self, events: copy @events[dropped..] }
}

pub fn Dump.bytes(self) -> List<u8> { @written() + (@unused?.bytes() else [1, 3, 7]) }

fn Dump.written(self) -> List<u8> { @events.flat_map(event => event.record()) }

pub fn Dump.last_line(self, name: Str, given: Name? = none) -> Text {
  var start = "{name}: {entries(@events.count(event => event is not :firmware(_)))}"
  if relied_on(@events, given) is some(release) { start.add(", read as {release.name}") }
  unused = @unused else return "{start}, 3 leftover bytes at {@written().size.to_radix(16, 6)}\n"
  is_cut = unused.size > 0 and @written().last() == unused.bytes()[0]
  if is_cut { "{start}, the last record may be cut short\n" } else { "{start}\n" }
}

// An entry as `Dump.lines` shows it, and the heading that it goes under.
data Counted { heading: Text, event: Event, text: Text }

fn Counted.is_raw(self) -> Bool { @text.starts_with("raw [") }

fn counted(kept: [Sketch], dump: Dump, given: Name?) -> List<Counted> {
  events = dump.events
  all_lines = dump.lines(kept, given)
  lines = all_lines.lines().filter(line => not line.ends_with("(from --running)"))
  var found = List<Counted>(), heading = "no release recorded yet"
  if relied_on(events, given) is some(name) { heading = "firmware {name.name}" }
  if starts_in_doubt(kept, dump, given) { heading.add(" (release in doubt)") }
  for at, line in lines[..events.size] {
    if events[at] is :firmware(_) {
      heading = line[8..]
      continue
    }

    is_misfit = line.ends_with("of this release)") or line.ends_with("for this message)")
    if is_misfit and not heading.ends_with("doubt)") { heading.add(" (release in doubt)") }
    found.push(Counted { heading, event: events[at], text: line[15..] })
  }

  found
}

// Returns all but the last lines. It's for fewer than 1,000 entries.
pub fn summarized(kept: [Sketch], dumps: [Dump], top: Int, given: Name? = none) -> Text {
  all = dumps.flat_map(dump => counted(kept, dump, given))
  events = dumps.flat_map(dump => copy dump.events)

  // Each heading, and whether it's shown without entries.
  var headings = List<(Text, Bool)>()
  for sketch in kept {
    headings.push(("firmware {sketch.name.name}", events.has(:firmware(sketch.name))))
    headings.push(("firmware {sketch.name.name} (release in doubt)", false))
  }

  for name in Name.all {
    if kept.any(sketch => sketch.name == name) { continue }
    headings.push(("firmware {name.name} (not in the dictionary)", events.has(:firmware(name))))
  }

  headings.push(("no release recorded yet", false))

  is_signed = kept.any(sketch => sketch.message_1 == :signed)
  var text = ""
  for (heading, is_named) in headings {
    section = all.filter(entry => entry.heading == heading)
    if section.is_empty() and not is_named { continue }
    text.add("{heading}: {entries(section.size)}\n")
    for size in reverse 1..=section.size {
      for (number, is_raw) in [(1, false), (1, true), (300, false), (300, true)] {
        group = section.filter(entry => entry.event.number() == number and entry.is_raw() == is_raw)
        if group.size == size { text.add(group_lines(group, is_signed, top)) }
      }
    }

    text.add("\n")
  }

  text
}

fn group_lines(group: [Counted], is_signed: Bool, top: Int) -> Text {
  start = "  {group.size} x {group[0].event.number()}  "
  texts = group.map(entry => copy entry.text).sorted()
  if texts.first() == texts.last() { return "{start}{texts[0]}\n" }

  var lines = "{start}{outline(group, is_signed)}\n", listed = List<Text>()
  for size in reverse 1..=group.size {
    for text in texts {
      if texts.count(other => other == text) == size
          and listed.size < top
          and not listed.has(text) {
        lines.add("      {size} x {text}\n")
        listed.push(text)
      }
    }
  }

  more = texts.count(text => not listed.has(text))
  if more == 0 { lines } else { "{lines}      {more} more\n" }
}

fn outline(group: [Counted], is_signed: Bool) -> Text {
  if group[0].is_raw() {
    return "raw {group[0].text.cut_text("] ").1 else panic("no reason")}"
  }

  values = group
    .map(entry => match entry.event {
      :door(_, level) => Int(level) - if is_signed and level >= 32_768 { 65_536 } else { 0 }
      :chain(_, code) => Int(code)
      else => panic("it can't be decoded")
    })
    .sorted()

  ends = [values[0], values[values.size - 1]][..if values[0] == values.last() { 1 } else { 2 }]
  if group[0].event is :door(_, _) {
    "Door \{door} at {ends.map(end => (F64(end) / 100.0).to_fixed(2)).join("..")}"
  } else {
    "Chain \{chain} \{{ends.map(end => "0x{end.to_radix(16, 2)}").join("..")}}"
  }
}

fn entries(count: Int) -> Text {
  if count == 1 { "1 entry" } else { "{count} entries" }
}
