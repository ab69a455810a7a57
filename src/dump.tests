import codec

test "the layout, worked by hand" {
  var out = List<u8>()
  put_record(edit out, firmware_change, "2.4")
  put_record(edit out, 300, [7])
  expect out == [0, 3, '2', '.', '4', 0xac, 0x02, 1, 7]

  expect split_record(out[5..]) is some((record, rest))
    and record.number == 300
    and record.payload == [7]
    and rest.is_empty()
}

test "a record that's cut short anywhere isn't read" {
  var out = List<u8>()
  put_record(edit out, 300, List.filled(200, u8(1)))
  for size in 0..out.size { expect split_record(out[..size]) is none }
}

test "erased flash isn't a record" { expect split_record([u8(0xff); 64]) is none }

// Returns the first record's number and payload and the bytes after it, or "none".
fn split(bytes: [u8]) -> Text {
  (record, rest) = split_record(bytes) else return "none"
  "{record.number} [{codec.hex(record.payload)}] [{codec.hex(rest)}]"
}

test "a varint may be padded to ten bytes" {
  expect split([0xe5, 0, 0x81, 0x80, 0, 7, 9]) == "101 [07] [09]"
  expect split(concat([[0x81], [u8(0x80); 8], [0, 0]])) == "1 [] []"
  expect split(concat([[0x81], [u8(0x80); 9], [0, 0]])) == "none"
}

test "a number or a size that's too large doesn't wrap around to a small one" {
  expect split(concat([[u8(0xff); 9], [1, 0]])) == "18446744073709551615 [] []"

  two_to_the_64_plus_1 = concat([[0x81], [u8(0x80); 8], [2]])
  expect split(concat([two_to_the_64_plus_1, [0]])) == "none"
  expect split(concat([[1], two_to_the_64_plus_1, [7]])) == "none"
  expect split([1, 0x81, 0x80, 0x80, 0x80, 0x10, 7]) == "none"
  expect split(concat([[1], [u8(0xff); 9], [1, 7]])) == "none"
}
