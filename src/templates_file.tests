import ./fixtures { release_of }

const door = TableId { kind: :states, name: "door" }

test "a file has a name, tables and messages, in any order after the name" {
  text = """
    # A comment.
    release 2.4.0
    message 0x65\tDoor #1 is \{i8 states door}\r

    states door
      1 wide open
      # Another.
      -1 unknown
    """

  labels: List<Label> = [
    Label { value: -1, name: "unknown" },
    Label { value: 1, name: "wide open" },
  ]
  parsed = release_of(text)
  expect parsed.name == "2.4.0"
  expect parsed.messages
    == Map.of_pairs([(u64(101), template.parse(`Door #1 is {i8 states door}`))])
  expect parsed.tables == Map.of_pairs([(door, Table { labels })])
}

test "wording and names are kept exactly, apart from the space around them" {
  words = each("a  b", "a\tb", "A b", "#a #b", "message 2 a", "1 1", "é\u{a0}")
  parsed =
    release_of("\u{feff}release 1\r\nstates door\r\n 1  {words} \r\nmessage 1 \t{words}\t\r\n")
  expect parsed.messages[1].wording == [words]
  expect parsed.tables[door].labels == [Label { value: 1, name: words }]
}

// Returns the line and the reason for which a file is refused.
fn refusal(text: Str) -> Text {
  _ = release_of(text) catch e { return "{e.line_number}: {e.reason}" }
  "accepted"
}

test "a file names exactly one release" {
  expect refusal("") == "1: the file has to start with `release NAME`"
  expect refusal("\nmessage 1 a") == "2: the file has to start with `release NAME`"
  expect refusal(each("release", "release 1 beta")) == "1: expected a name of one word"
  expect refusal("release 1\nrelease 2") == "2: a file can only hold one release"
}

test "a release's name can't hide a no-break space" {
  expect refusal("release 2.6.0\u{a0}") == "1: expected a name of one word"
}

test "a mistake in a message is refused at its line" {
  number = each("0", "-1", "x", "9223372036854775808")
  expect refusal("release 1\nmessage {number} a")
    == "2: expected a message number from 1 to 9223372036854775807"
  expect refusal("release 1\nmessage 7") == "2: message 7 has no wording"
  expect refusal("release 1\nmessage 7 a\nmessage 7 a")
    == "3: message 7 is already defined on line 2"
  expect refusal("release 1\nmessage 7 \{u8") == "2: a blank has no closing }"
  expect refusal("release 1\nmessage 7 \u{1b}[2J") == "2: the line has a control character"
  expect refusal("release 1\nmesage 7 a") == "2: expected message, states, flags or a number"
}

test "a comment that ends with a lone CR can't hide the message after it" {
  expect refusal("release 1\n# Brakes\rmessage 9 Brake worn\n")
    == "2: the line has a control character"
}

// These are all of Unicode's line endings, so an editor may show any of them as one.
test "however a line ends, the next one is read or the file is refused" {
  lines = [
    "# a", "release 1", "# b", "states s", "0 x", " # c", "1 y", "message 1 m", "#", "flags f",
  ]
  ending = each("\n", "\r\n", "\r", "\u{b}", "\u{c}", "\u{85}", "\u{2028}", "\u{2029}")
  count = each(1..lines.size)
  text = lines[..count].join("\n") + ending + lines[count..].join("\n")
  if ending.ends_with("\n") {
    expect release_of(text) == release_of(lines.join("\n"))
  } else {
    expect refusal(text) == "{count}: the line has a control character"
  }
}

test "a mistake in a table is refused at its line" {
  expect refusal("release 1\nstates a\nstates a") == "3: states a is already defined"
  expect refusal("release 1\nstates a\n1") == "3: state 1 of a has no name"
  expect refusal("release 1\nstates a\n1 x\n0x1 y") == "4: state 1 of a already has a name"
  expect refusal("release 1\nflags a\n32 x") == "3: bit 32 of a doesn't fit in any type of blank"
  expect refusal("release 1\nstates a\nmessage 1 m\n1 x")
    == "4: a numbered row has to follow `states NAME` or `flags NAME`"
}

test "a blank's table has to exist, and to fit in the blank" {
  start = "release 1\nmessage 1 "
  expect refusal(start + "\{u8 states a}\nflags a") == "2: states a isn't defined"
  expect refusal(start + "\{u8 states a}\nstates a\n255 x") == "accepted"
  expect refusal(start + "\{u8 states a}\nstates a\n256 x")
    == `2: state 256 of a doesn't fit in {u8 states a}`
  expect refusal(start + "\{u8 flags a}\nflags a\n7 x") == "accepted"
  expect refusal(start + "\{u8 flags a}\nflags a\n8 x")
    == `2: bit 8 of a doesn't fit in {u8 flags a}`
}

test "a flag's number is only ever its bit in decimal, though a state's may be in hex" {
  bit = each(0..32)
  flags = release_of("release 1\nflags a\n{bit} x").tables[TableId { kind: :flags, name: "a" }]
  expect flags.labels == [Label { value: bit, name: "x" }]

  for value in [bit, 1 << bit] {
    hex = value.hex(each(1, 8))
    expect refusal("release 1\nflags a\n0x{hex} x")
      == "3: a flag's number must be a bit's position, in decimal, and not a mask in hex"
    expect release_of("release 1\nflags a\nstates door\n0x{hex} x").tables[door].name_of(value)
      == "x"
  }
}

test "a mask that can't be read as a number gets the same advice" {
  expect refusal("release 1\nflags a\n{each("0X02", "0x02u", "0x8000000000000000")} x")
    == refusal("release 1\nflags a\n0x02 x")
}

test "a comment at the end of any line is refused, or changes nothing" {
  lines = [
    "release 1",
    "# a",
    "",
    "states s",
    "0 x",
    "flags f",
    "1 y",
    `message 1 m {u8}`,
    "message 2 n",
  ]
  at = each(0..lines.size)
  comment = each(" # ask Jo", "\t#\task \{Jo}", "  #", " #\r")
  text = lines[..at + 1].join("\n") + comment + "\n" + lines[at + 1..].join("\n")
  if refusal(text) == "accepted" {
    expect release_of(text) == release_of(lines.join("\n"))
  } else {
    expect refusal(text).starts_with("{at + 1}: ")
  }
}

test "wording or a name is refused exactly if a # stands alone in it" {
  pieces = ["", " ", "\t", "#", "2", `{u8}`]
  for code in 0..6.pow(5) {
    text = List.filled_by(5, place => pieces[code / 6.pow(place) % 6]).join("")
    if text.is_blank() { continue }
    line = " {text} ".replace("\t", " ")
    expected = if line.contains(" # ") { "3: a comment needs its own line" } else { "accepted" }
    for start in ["#\nmessage 1", "states s\n1", "flags f\n1"] {
      expect refusal("release 1\n{start} {text}") == expected
    }
  }
}

test "a comment is the mistake that's reported, even if it breaks the template" {
  wording = each(`m # ask {Jo}`, `{u8 # ask Jo}`, `m } #`)
  expect refusal("release 1\nmessage 1 {wording}") == "2: a comment needs its own line"
}
