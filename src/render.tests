import ./arguments
import ./dump

// Returns what's shown for a blank that holds this value.
fn shown(blank: Str, value: Int) -> Text {
  tables = "states s\n-1 down\n1 up\nflags f\n0 pit\n31 top"
  new = release.parse("release 1\n{tables}\nmessage 1 \{{blank}}")
  var known = Dictionary.new()
  _ = known.add(new)
  var bytes: List<u8> = [0, 1, '1']
  dump.put_record(edit bytes, 1, arguments.pack(new.messages[1].blanks, [value]))
  :decoded(entry) = decoder.new(known, bytes).list()[1].reading else panic("the entry is raw")
  message(entry)
}

test "numbers" {
  expect shown("u32", 4_294_967_295) == "4294967295"
  expect shown("i8", -128) == "-128"
  expect shown("u8 hex", 10) == "0x0a"
  expect shown("u32 hex", 0xbeef) == "0x0000beef"
}

test "decimals keep their zeros and their sign" {
  expect shown("u16 decimals 2", 1205) == "12.05"
  expect shown("i16 decimals 2", -5) == "-0.05"
  expect shown("i16 decimals 1", 0) == "0.0"
  expect shown("i32 decimals 10", -2_147_483_648) == "-0.2147483648"
}

test "a state or a flag with no name is still shown" {
  expect shown("i8 states s", -1) == "down"
  expect shown("i8 states s", 0) == "<state 0>"
  expect shown("u32 flags f", 0) == "<none>"
  expect shown("u32 flags f", 0x8000_0005) == "pit + <bit 2> + top"
}

test "a release's name from a dump can't control the terminal" {
  expect release_name("2.4-β") == "2.4-β"
  expect release_name("a\n") == "[61 0a]"
  expect release_name("\u{1b}c") == "[1b 63]"
  expect release_name([0xff]) == "[ff]"
  expect release_name([]) == "[]"
}

fn outlined(source: Str, ends: [(Int, Int)]) -> Text {
  outline(template.parse(source), ends.map(((lowest, highest)) => Range { lowest, highest }))
}

test "an outline shows each range in its blank's style, or one value if its ends are equal" {
  expect outlined(`{i16 decimals 1} mm`, [(-32, 100)]) == "-3.2..10.0 mm"
  expect outlined(`{u16 hex} after {u32}`, [(42, 258), (9, 9)]) == "0x002a..0x0102 after 9"
  expect outlined(`{i8}`, [(-128, -1)]) == "-128..-1"
}

test "an outline names a table even for one value, and shows the wording's braces once" {
  expect outlined(`{u8 states door} {u8 flags chain}`, [(3, 3), (0, 5)]) == `{door} {chain}`
  expect outlined(`{{{u8}}}`, [(1, 2)]) == `{1..2}`
}
