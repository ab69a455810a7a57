// A slow, plain liftlog, written from the spec and the README, for main.tests to compare with. It
// keeps a list of whole releases, and shares no code with the program.

// With so few choices, generated releases often clash, repeat and undo each other.
pub type Name = r1 | r2 | r3 | r4

pub table Sign | storage: Str {
  signed       | "i16"
  unsigned     | "u16"
}

pub table Naming | at_0: Str | at_9: Str {
  first          | "shut"    | "open"
  swapped        | "open"    | "shut"
}

// Message 1 has a blank of either sign, and message 300 never changes.
pub data Sketch { name: Name, door: Naming, chain: Naming, message_1: Sign?, has_300: Bool }

fn door_message(sign: Sign) -> Text { "Door \{u8 states door} at \{{sign.storage} decimals 2}" }

const chain_message = `Chain {u16 flags chain} {{{u8 hex}}}`

fn Naming.rows(self) -> Text { "  0 {@at_0}\n  9 {@at_9}\n" }

pub fn Sketch.file(self) -> Text {
  var text = "release {@name.name}\nstates door\n{@door.rows()}flags chain\n{@chain.rows()}"
  if @message_1 is some(sign) { text.add("message 1 {door_message(sign)}\n") }
  if @has_300 { text.add("message 300 {chain_message}\n") }
  text
}

// Returns the releases after an add, or none if it's refused.
pub fn added(before: [Sketch], sketches: [Sketch]) -> List<Sketch>? {
  var kept = copy before
  for new in sketches {
    if kept.has(new) { continue }
    for earlier in kept {
      if earlier.name == new.name { return none }
      if earlier.message_1 is some(a) and new.message_1 is some(b) and a != b { return none }
    }

    kept.push(new)
  }

  kept
}

pub fn listed(kept: [Sketch]) -> Text {
  var text = "releases {kept.map(sketch => sketch.name.name).join(", ")}\n"
  text.add(versions("states door", kept, kept.map(sketch => sketch.door)))
  text.add(versions("flags chain", kept, kept.map(sketch => sketch.chain)))

  var messages = ""
  if kept.filter_map(sketch => sketch.message_1).first() is some(sign) {
    applied = runs(kept, kept.map(sketch => sketch.message_1 is not none))
    messages.add("message 1 {door_message(sign)}  [{applied}]\n")
  }

  if kept.any(sketch => sketch.has_300) {
    applied = runs(kept, kept.map(sketch => sketch.has_300))
    messages.add("message 300 {chain_message}  [{applied}]\n")
  }

  if messages.is_empty() { text } else { "{text}\n{messages}" }
}

fn versions(title: Str, kept: [Sketch], namings: [Naming]) -> Text {
  var text = ""
  for at, naming in namings {
    if namings[..at].has(naming) { continue }
    text.add("\n{title}  [{runs(kept, namings.map(other => other == naming))}]\n{naming.rows()}")
  }

  text
}

// Names the first and last release of each run in which an entry applied.
fn runs(kept: [Sketch], applied: [Bool]) -> Text {
  var text = ""
  for at, sketch in kept {
    if not applied[at] { continue }
    if applied.get(at - 1) != true {
      text.add(if text.is_empty() { "{sketch.name.name}" } else { ", {sketch.name.name}" })
    } else if applied.get(at + 1) != true {
      text.add(" to {sketch.name.name}")
    }
  }

  text
}

// What a controller logs. Both messages take three bytes, so a `short` entry is the wrong size.
pub type Event =
  | firmware(Name)
  | door(state: State, level: u16)
  | chain(bits: u16, code: u8)
  | short(u8)

pub type State = u8 where it <= 10

fn Event.number(self) -> Int {
  match self {
    :firmware(_) => 0
    :door(_, _) | :short(_) => 1
    :chain(_, _) => 300
  }
}

fn Event.payload(self) -> List<u8> {
  match self {
    :firmware(name) => copy name.name.bytes
    :door(state, level) => [state, u8(level % 256), u8(level / 256)]
    :chain(bits, code) => [u8(bits % 256), u8(bits / 256), code]
    :short(byte) => [byte]
  }
}

pub fn Event.record(self) -> List<u8> {
  number: List<u8> = if @number() == 300 { [0xac, 2] } else { [u8(@number())] }
  concat([number, [u8(@payload().size)], @payload()])
}

// Flash that nothing was written to.
pub data Flash { is_erased: Bool, size: FlashSize }
pub type FlashSize = Int where 0 <= it <= 12

pub fn Flash.bytes(self) -> List<u8> {
  List.filled(@size, u8(if @is_erased { 0xff } else { 0 }))
}

pub fn expanded(kept: [Sketch], events: [Event], unused: Flash) -> Text {
  var text = "", offset = 0, running: Name? = none, in_doubt = false
  for event in events {
    if event is :firmware(name) {
      running = name
      in_doubt = false
    }

    writer = kept.first_where(sketch => sketch.name == running)
    line = if event is :firmware(name) {
      "firmware {name.name}{if writer is none { " (not in the dictionary)" } else { "" }}"
    } else if writer is some(sketch) {
      entry = entry_line(event, sketch)
      is_raw = entry.contains("raw [")
      if is_raw { in_doubt = true }

      // Both messages show names.
      if in_doubt and not is_raw { "{entry} (release in doubt)" } else { entry }
    } else {
      raw_line(event, if running is none { "no release recorded yet" } else { "unknown release" })
    }

    text.add("{offset.to_radix(16, 6)}  {line}\n")
    offset += event.record().size
  }

  if unused.size == 0 { return text }
  written = events.flat_map(event => event.record())
  "{text}{offset.to_radix(16, 6)}  {unused_line(written, unused.bytes())}\n"
}

// It's for fewer than 1,000 unused bytes.
pub fn unused_line(written: [u8], unused: [u8]) -> Text {
  count = if unused.size == 1 { "1 byte" } else { "{unused.size} bytes" }
  warning = if written.last() == unused[0] { " (the record before may be cut short)" } else { "" }
  "unused {count} of {if unused[0] == 0 { "00" } else { "ff" }}{warning}"
}

fn entry_line(event: Event, writer: Sketch) -> Text {
  match event {
    :door(state, level) if writer.message_1 is some(sign) => {
      name = match state {
        0 => "{writer.door.at_0}"
        9 => "{writer.door.at_9}"
        else => "<state {state}>"
      }

      hundredths = if sign is :signed and level >= 32_768 {
        Int(level) - 65_536
      } else {
        Int(level)
      }

      "    1  Door {name} at {(F64(hundredths) / 100.0).to_fixed(2)}"
    }
    :chain(bits, code) if writer.has_300 =>
      "  300  Chain {flag_names(bits, writer.chain)} \{0x{Int(code).to_radix(16, 2)}}"
    :short(_) if writer.message_1 is not none => raw_line(event, "wrong size for this message")
    else => raw_line(event, "not a message of this release")
  }
}

fn flag_names(bits: u16, naming: Naming) -> Text {
  var names = List<Text>()
  for bit, digit in Int(bits).to_radix(2).bytes.reversed() {
    if digit == '0' { continue }
    names.push(match bit {
      0 => "{naming.at_0}"
      9 => "{naming.at_9}"
      else => "<bit {bit}>"
    })
  }

  if bits == 0 { "<none>" } else { names.join(" + ") }
}

fn raw_line(event: Event, reason: Str) -> Text {
  bytes = event.payload().map(byte => Int(byte).to_radix(16, 2)).join(" ")
  "{"{event.number()}".pad_start(5)}  raw [{bytes}] ({reason})"
}
