import bytes { Bytes }
import ./dictionary { MessageEntry, TableEntry }
import ./fixtures { dictionary_of }
import ./release { Number }
import ./template { TableId }

const example = dictionary_of([
  "release 1\nflags f\n0 pit\nmessage 1 a \{u8 flags f}",
  "release 2\nmessage 2 b \{i16 decimals 1}",
])

test "a dictionary reads back" { expect decode(encode(example)) == example }

// The first version of liftlog made this from the two files in examples/. Don't make it again.
const first_format: [u8] = embed "../test/first_format.dict"

test "a dictionary that the first version saved still loads" {
  loaded = decode(first_format)
  expect loaded.releases == ["2.4.0", "2.5.0"]
  expect loaded.messages.keys() == [101, 102, 103, 104, 205]
  expect loaded.message_in(1, 205)?.source() == `Drive fault {u16 hex} after {u32} starts`

  door = TableId { kind: :states, name: "door" }
  expect loaded.table_in(0, door)?.labels[3].name == "closing"
  expect loaded.table_in(1, door)?.labels[3].name == "nudging"
}

test "a flipped bit or a cut is noticed, wherever it is" {
  file = encode(example)
  for at in 0..file.size {
    expected: Unreadable = if at < 8 { :other_file } else { :damaged }
    var flipped = copy file
    flipped[at] ^= u8(1) << (at % 8)
    expect problem_with(flipped) == expected
    expect problem_with(file[..at]) == expected
  }
}

fn problem_with(file: [u8]) -> Unreadable? {
  _ = decode(file) catch e { return e }
  none
}

test "a sound file that holds something else is refused" {
  expect decode(concat([signature, [0, 0, 0, 0]])) fails :other_format
}

// A dictionary's fields without its claims, as another program might write them.
data Unchecked {
  releases: List<Text> = [],
  messages: Map<Number, MessageEntry> = Map(),
  tables: Map<TableId, List<TableEntry>> = Map(),
}

Unchecked is Bytes

fn sealed(fields: Unchecked) -> List<u8> {
  body = bytes.encode(fields)
  concat([signature, crc.crc32(0, body).le_bytes(), body])
}

// Takes the messages of one dictionary and the tables of another, which have the same releases.
fn forged(messages_from: Dictionary, tables_from: Dictionary) -> List<u8> {
  sealed(Unchecked {
    releases: messages_from.releases,
    messages: messages_from.messages,
    tables: tables_from.tables,
  })
}

test "a sound file is refused if any release lacks a table that its messages use" {
  table = "flags f\n0 pit"
  user = "{table}\nmessage 1 \{u8} \{u8 flags f}"
  users = dictionary_of(["release 0\n{user}", "release 1", "release 2\n{user}"])
  enough = dictionary_of(["release 0\n{table}", "release 1", "release 2\n{table}"])
  expect decode(forged(users, enough)) succeeds

  (a, b, c) = each(("", "", ""), ("", table, table), (table, table, ""), (table, "", "states f"))
  lacking = dictionary_of(["release 0\n{a}", "release 1\n{b}", "release 2\n{c}"])
  expect decode(forged(users, lacking)) fails :other_format
}

test "a sound file is refused if a release has two versions of a table" {
  known = dictionary_of(["release 0\nstates s\n0 old", "release 1\nstates s\n0 new"])
  var tables = copy known.tables
  tables[TableId { kind: :states, name: "s" }][0].applied.add(1)
  expect decode(sealed(Unchecked { releases: known.releases, tables: known.tables })) == known
  expect decode(sealed(Unchecked { releases: known.releases, tables })) fails :other_format
}
