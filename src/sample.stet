// Makes up dumps, in the layout that a controller writes.
import random { Rng }
import ./arguments
import ./dictionary { Dictionary }
import ./dump
import ./release { Release, Table }
import ./template { Blank }

// Passes `write` a change of firmware for each release in turn, followed by its entries. Those are
// `entries` messages picked at random, or else each of its messages once.
pub fn generate<E>(
  dictionary: Dictionary,
  releases: [Size],
  entries: Size?,
  seed: Int,
  write: fn([u8]) fails E,
) {
  var rng = random.new(seed)
  for position in releases {
    defined = dictionary.release_at(position)
    write(record(dump.firmware_change, defined.name))

    numbers = defined.messages.keys().sorted()
    if numbers.is_empty() { continue }
    for i in 0..(entries else numbers.size) {
      number = numbers[if entries is none { i } else { rng.below(numbers.size) }]
      blanks = defined.messages[number].blanks
      values = blanks.map(blank => made_up_value(blank, defined, edit rng))
      write(record(number, arguments.pack(blanks, values)))
    }
  }
}

fn record(number: u64, payload: [u8]) -> List<u8> {
  var bytes = List<u8>()
  dump.put_record(edit bytes, number, payload)
  bytes
}

fn made_up_value(blank: Blank, defined: Release, edit rng: Rng) -> Int {
  storage = blank.storage
  match blank.style {
    :hex => rng.between(0, storage.highest)
    :named(id) => match id.kind {
      :states => rng.choice(defined.tables[id].labels)?.value else 0
      :flags => some_flags(defined.tables[id], edit rng)
    }

    // Most numbers are small, as floors and counts are, and a few try the ends of the range.
    :plain | :decimals(_) => match rng.below(16) {
      0 => storage.lowest
      1 => storage.highest
      else => rng.between(max(storage.lowest, -5), 40)
    }
  }
}

fn some_flags(names: Table, edit rng: Rng) -> Int {
  var value = 0
  for label in names.labels {
    if rng.chance(0.5) { value |= 1 << label.value }
  }

  value
}
