// A message's template: its wording, with a typed blank for each argument.
//
//     Door {u8 states door} at floor {i8}, motor at {u16 decimals 1} A
//
// A brace that's part of the wording is doubled.
import scan

// How an argument is packed in a dump.
pub table Storage | size: Size | lowest: Int    | highest: Int {
  u8              | 1          | 0              | 255
  u16             | 2          | 0              | 65_535
  u32             | 4          | 0              | 4_294_967_295
  i8              | 1          | -128           | 127
  i16             | 2          | -32_768        | 32_767
  i32             | 4          | -2_147_483_648 | 2_147_483_647
}

// A table of states names whole values, and a table of flags names single bits.
pub table TableKind | item: Str {
  states            | "state"
  flags             | "bit"
}

pub data TableId { kind: TableKind, name: Text }

// The widest argument has ten digits.
pub type Places = Int where 1 <= it <= 10

// How an argument is shown.
pub type Style = plain | hex | decimals(Places) | named(TableId)

pub data Blank { storage: Storage, style: Style }

// `wording` has the text before each blank, and then the text after the last one.
pub data Template { wording: List<Text>, blanks: List<Blank> } where wording.size == blanks.size + 1

pub data BadTemplate { reason: Text }

const braces = ascii_set("\{}")

pub fn parse(text: Str) -> Template {
  var input = scan.new(text), wording = List<Text>(), blanks = List<Blank>(), current = ""
  loop {
    current.add(input.eat_until_one_of(braces))
    if input.is_at_end() { break }
    if input.eat(`{{`) {
      current.add(`{`)
    } else if input.eat(`}}`) {
      current.add(`}`)
    } else if input.eat(`{`) {
      inside = input.eat_until('}')
      if not input.eat(`}`) { fail BadTemplate { reason: `a blank has no closing }` } }
      blanks.push(parse_blank(inside))
      wording.push(replace(edit current, ""))
    } else {
      fail BadTemplate { reason: `a } closes no blank (write }} to print one)` }
    }
  }

  wording.push(current)
  Template { wording, blanks }
}

fn parse_blank(text: Str) -> Blank {
  words = text.words().list()
  storage = Storage.from_name(words.first() else "")
    else fail bad_blank(text, "has to start with u8, u16, u32, i8, i16 or i32")

  style: Style = match words[1..] {
    [] => :plain
    ["hex"] => :hex
    ["decimals", digits] =>
      :decimals(parse_places(digits) else fail bad_blank(text, "can have from 1 to 10 decimals"))
    ["states", name] => :named(TableId { kind: :states, name })
    ["flags", name] => :named(TableId { kind: :flags, name })
    else => fail bad_blank(text, "can only go on with hex, decimals N, states NAME or flags NAME")
  }

  if storage.lowest < 0 and style is :hex | :named(TableId { kind: :flags, .. }) {
    fail bad_blank(text, "shows bits, so it has to be u8, u16 or u32")
  }

  Blank { storage, style }
}

fn parse_places(digits: Str) -> Places? { Places.of(try digits.parse_digits(10)) }

fn bad_blank(text: Str, problem: Str) -> BadTemplate {
  BadTemplate { reason: "the blank \{{text}} {problem}" }
}

pub fn Storage.holds(self, value: Int) -> Bool { @lowest <= value <= @highest }

pub fn TableId.source(self) -> Text { "{@kind.name} {@name}" }

pub fn Blank.source(self) -> Text {
  style = match @style {
    :plain => ""
    :hex => " hex"
    :decimals(places) => " decimals {places}"
    :named(id) => " {id.source()}"
  }

  "\{{@storage.name}{style}}"
}

// Returns the text that `parse` reads as this template.
pub fn Template.source(self) -> Text {
  var text = ""
  for i, words in @wording {
    text.add(words.replace(`{`, `{{`).replace(`}`, `}}`))
    if @blanks.get(i) is some(blank) { text.add(blank.source()) }
  }

  text
}
