import ./arguments
import ./fixtures { dictionary_of }
import ./records { firmware, record }

// Returns what's shown for a blank that holds this value.
fn shown(blank: Str, value: Int) -> Text {
  tables = "states s\n-1 down\n1 up\nflags f\n0 pit\n31 top"
  known = dictionary_of(["release 1\n{tables}\nmessage 1 \{{blank}}"])
  bytes = firmware("1") + record(1, arguments.pack(known.messages[1].template.blanks, [value]))
  :decoded(entry) =
    decoder.new(known, bytes, :not_recorded).list()[1].reading else panic("the entry is raw")
  message(entry)
}

test "numbers" {
  expect shown("u32", 4_294_967_295) == "4294967295"
  expect shown("i8", -128) == "-128"
  expect shown("u8 hex", 10) == "0x0a"
  expect shown("u32 hex", 0xbeef) == "0x0000beef"
}

test "decimals keep their zeros and their sign" {
  expect shown("u16 decimals 2", 1205) == "12.05"
  expect shown("i16 decimals 2", -5) == "-0.05"
  expect shown("i16 decimals 1", 0) == "0.0"
  expect shown("i32 decimals 10", -2_147_483_648) == "-0.2147483648"
}

test "a state or a flag with no name is still shown" {
  expect shown("i8 states s", -1) == "down"
  expect shown("i8 states s", 0) == "<state 0>"
  expect shown("u32 flags f", 0) == "<none>"
  expect shown("u32 flags f", 0x8000_0005) == "pit + <bit 2> + top"
}

test "a release's name from a dump can't control the terminal" {
  expect release_name("2.4-β") == "2.4-β"
  expect release_name("a\n") == "[61 0a]"
  expect release_name("\u{1b}c") == "[1b 63]"
  expect release_name([0xff]) == "[ff]"
  expect release_name([]) == "[]"
}

fn outlined(source: Str, ends: [(Int, Int)]) -> Text {
  outline(template.parse(source), ends.map(((lowest, highest)) => Range { lowest, highest }))
}

test "an outline shows each range in its blank's style, or one value if its ends are equal" {
  expect outlined(`{i16 decimals 1} mm`, [(-32, 100)]) == "-3.2..10.0 mm"
  expect outlined(`{u16 hex} after {u32}`, [(42, 258), (9, 9)]) == "0x002a..0x0102 after 9"
  expect outlined(`{i8}`, [(-128, -1)]) == "-128..-1"
}

test "an outline names a table even for one value, and shows the wording's braces once" {
  expect outlined(`{u8 states door} {u8 flags chain}`, [(3, 3), (0, 5)]) == `{door} {chain}`
  expect outlined(`{{{u8}}}`, [(1, 2)]) == `{1..2}`
}

type Fill = zero | erased | other(u8)
type RunSize = Int where 1 <= it <= 20
type Runs = List<(Fill, RunSize)> where 1 <= it.size <= 8

// Reads a leftover's line as a person would. Each piece is a byte, or a run that was shortened.
fn pieces_of(line: Str) -> List<List<u8>> {
  inside = line.strip_prefix("000000  leftover [")?.strip_suffix("] (not a whole record)\n")
    else panic("it isn't a leftover")
  var pieces = List<List<u8>>(), size = 1
  for word in inside.replace(" bytes of ", " ").split(' ') {
    if word.strip_prefix("(") is some(digits) {
      size = digits.replace(",", "").to_int() else panic("a run has no size")
    } else {
      byte = word.trim_suffix(")").parse_digits(16) else panic("a byte isn't in hex")
      pieces.push(List.filled(size, u8(byte)))
      size = 1
    }
  }

  pieces
}

test "a leftover reads back, and just its whole runs of over 16 of 00 or ff are shortened" (
  runs: Runs,
) {
  scale = each(1, 100)
  bytes = runs.flat_map(((fill, size)) => List.filled(size * scale, match fill {
    :zero => u8(0)
    :erased => 0xff
    :other(byte) => byte
  }))

  pieces = pieces_of(line_text(Line { offset: 0, reading: :leftover(bytes) }))
  expect pieces.join([]) == bytes
  for run in pieces.chunks_by(piece => piece[0]) {
    size = run.sum(piece => piece.size)
    expect run.size == if size > 16 and run[0][0] is 0 | 0xff { 1 } else { size }
  }
}
