test "the layout, worked by hand" {
  var out = List<u8>()
  put_record(edit out, firmware_change, "2.4")
  put_record(edit out, 300, [7])
  expect out == [0, 3, '2', '.', '4', 0xac, 0x02, 1, 7]

  expect split_record(out[5..]) is some((record, rest))
    and record.number == 300
    and record.payload == [7]
    and rest.is_empty()
}

test "a record that's cut short anywhere isn't read" {
  var out = List<u8>()
  put_record(edit out, 300, List.filled(200, u8(1)))
  for size in 0..out.size { expect split_record(out[..size]) is none }
}

test "erased flash isn't a record" { expect split_record([u8(0xff); 64]) is none }
