import ./release

fn example() -> Dictionary {
  var example = Dictionary.new()
  _ = example.add(release.parse("release 1\nflags f\n0 pit\nmessage 1 a \{u8 flags f}"))
  _ = example.add(release.parse("release 2\nmessage 2 b \{i16 decimals 1}"))
  example
}

test "a dictionary reads back" { expect decode(encode(example())) == example() }

test "a flipped bit or a cut is noticed, wherever it is" {
  file = encode(example())
  for at in 0..file.size {
    expected: Unreadable = if at < 8 { :other_file } else { :damaged }
    var flipped = copy file
    flipped[at] ^= u8(1) << (at % 8)
    expect problem_with(flipped) == expected
    expect problem_with(file[..at]) == expected
  }
}

fn problem_with(file: [u8]) -> Unreadable? {
  _ = decode(file) catch e { return e }
  none
}

test "a sound file that holds something else is refused" {
  expect decode(concat([signature, [0, 0, 0, 0]])) fails :other_format
}
