const one_of_each: List<Blank> = Storage.all.map(storage => Blank { storage, style: :plain })

test "the layout, worked by hand" {
  values = [200, 0x1234, 0xdead_beef, -1, -2, -0x1234_5678]
  packed: List<u8> = [
    200, 0x34, 0x12, 0xef, 0xbe, 0xad, 0xde, 0xff, 0xfe, 0xff, 0x88, 0xa9, 0xcb, 0xed,
  ]
  expect pack(one_of_each, values) == packed
  expect unpack(one_of_each, packed) is some(found) and found == values
  expect unpack(one_of_each, packed[1..]) is none
  expect unpack(one_of_each, packed + [0]) is none
}

test "each type has the range of its size and sign" {
  expect one_of_each.map(blank => blank.storage.lowest)
    == [0, 0, 0, -(1 << 7), -(1 << 15), -(1 << 31)]
  expect one_of_each.map(blank => blank.storage.highest + 1)
    == [1 << 8, 1 << 16, 1 << 32, 1 << 7, 1 << 15, 1 << 31]
}
