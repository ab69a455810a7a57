import ./fixtures { dictionary_of, release_of }

test "unchanged entries are shared, even when they come back after a gap" {
  first = "message 1 a\nstates door\n0 shut\n1 open"
  dictionary = dictionary_of([
    "release 1\n{first}",
    "release 2\nstates door\n1 open\n0 shut\nmessage 1 a",
    "release 3\nstates door\n0 open",
    "release 4\n{first}",
  ])

  spans = [history.Span { first: 0, last: 1 }, history.Span { first: 3, last: 3 }]
  versions = dictionary.tables[TableId { kind: :states, name: "door" }]
  expect dictionary.messages.size == 1 and dictionary.messages[1].applied.spans == spans
  expect versions.size == 2 and versions[0].applied.spans == spans
}

test "a retired number can't be given other wording or types" {
  tables = "states a\nstates b\nflags a"
  var dictionary = dictionary_of(["release 1\n{tables}\nmessage 7 At \{u8 states a}", "release 2"])
  changed = each(
    `at {u8 states a}`,
    `At {u8 states a}.`,
    `At {u16 states a}`,
    `At {i8 states a}`,
    `At {u8 states b}`,
    `At {u8 flags a}`,
    `At {u8}`,
    `At {u8 states a}{u8}`,
  )

  expect dictionary.add(release_of("release 3\n{tables}\nmessage 7 {changed}")) fails :reused([7])
}

test "a release that's added again may be in another order, but can't differ in anything else" {
  file = "release 1\nstates a\n0 x\n1 y\nflags b\nmessage 1 m \{u8}\nmessage 2 n\n"
  var dictionary = dictionary_of([file, "release 2\nstates a\n0 z\n1 y\nflags c\nmessage 3 o"])
  reordered = "release 1\nmessage 2 n\nflags b\nmessage 1 m \{ u8 }\nstates a\n1 y\n0 x"
  expect dictionary.add(release_of(reordered)) == :already_there

  // Three of these change it to what release 2 has, so that the dictionary holds every part.
  (was, now) = each(
    ("0 x", "0 z"),
    ("0 x", "2 x"),
    ("1 y\n", ""),
    ("flags b", "states b"),
    ("flags b\n", ""),
    ("flags b", "flags b\nflags c"),
    ("u8", "i8"),
    ("message 2 n\n", ""),
    ("message 2 n", "message 2 n\nmessage 3 o"),
  )

  expect dictionary.add(release_of(file.replace(was, now))) fails :redefined
}

// With so few choices, generated releases often clash, repeat and undo each other.
type Choice = a | b
type Name = r1 | r2 | r3 | r4 | r5
data Sketch { name: Name, first: Choice?, second: Bool, door: Choice? }

fn Sketch.file(self) -> Text {
  var text = "release {@name.name}\n"
  if @first is some(wording) { text.add("message 1 {wording.name}\n") }
  if @second { text.add("message 2 c\n") }
  if @door is some(label) { text.add("states door\n0 {label.name}\n") }
  text
}

test "a dictionary acts like a plain list of whole releases" (sketches: List<Sketch>) {
  var dictionary = Dictionary.new(), kept = List<Sketch>()
  for sketch in sketches {
    new = release_of(sketch.file())
    if kept.has(sketch) {
      expect dictionary.add(new) == :already_there
    } else if kept.any(earlier => earlier.name == sketch.name) {
      expect dictionary.add(new) fails :redefined
    } else if sketch.first is not none
        and kept.any(earlier => earlier.first is not none and earlier.first != sketch.first) {
      expect dictionary.add(new) fails :reused([1])
    } else {
      expect dictionary.add(new) == :added
      kept.push(sketch)
    }

    expect dictionary.releases.size == kept.size
    for position, earlier in kept {
      expect dictionary.release_at(position) == release_of(earlier.file())
    }
  }
}
