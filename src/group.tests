fn group_of(entries: [(Str, [Int])]) -> Group {
  var group = Group.new()
  for (text, values) in entries { group.add(text, values) }
  group
}

test "the commonest texts come first, and ties go by their bytes" {
  var group = Group.new()
  for text in "b é 9 z B 10 z".words() { group.add(text, []) }
  expect group.entry_count() == 7
  expect group.commonest(2) == [("z", 2), ("10", 1)]
  expect group.commonest(Int.max_value()).map(row => row.0) == ["z", "10", "9", "B", "b", "é"]
}

test "each argument has its own range, which needn't have 0" {
  group = group_of([("a", [5, -3]), ("b", [9, -7]), ("c", [7, -1])])
  expect group.ranges == [Range { lowest: 5, highest: 9 }, Range { lowest: -7, highest: -1 }]
}

test "values that read alike are one text, and all count toward the ranges" {
  group = group_of([("111", [1, 11]), ("111", [11, 1])])
  expect group.commonest(3) == [("111", 2)]
  expect group.ranges == [Range { lowest: 1, highest: 11 }, Range { lowest: 1, highest: 11 }]
}
