test "a template is split into wording and blanks" {
  expect parse(`Door {u8 states door} at {i16 decimals 2} m`) == Template {
    wording: ["Door ", " at ", " m"],
    blanks: [
      Blank { storage: :u8, style: :named(TableId { kind: :states, name: "door" }) },
      Blank { storage: :i16, style: :decimals(2) },
    ],
  }
}

test "a doubled brace is wording" { expect parse(`{{{u8}}}`).wording == [`{`, `}`] }

test "spaces inside a blank don't matter" { expect parse(`{ u16   hex }`) == parse(`{u16 hex}`) }

test "a template is written as it was read" {
  text = each(
    "Brake released",
    `{u8}{i32}`,
    `{{é}} {{{u32 hex}}} {u16 flags chain} {i8 states direction} {i32 decimals 10}`,
  )

  expect parse(text).source() == text
}

test "a mistake in a template is refused" {
  text = each(
    `{`,
    `}`,
    `{u8`,
    `{}`,
    `{u64}`,
    `{u8 octal}`,
    `{u8 hex hex}`,
    `{u8 states}`,
    `{u8 decimals 0}`,
    `{u8 decimals 11}`,
    `{u8 decimals -1}`,
    `{i8 hex}`,
    `{i16 flags chain}`,
  )

  expect parse(text) fails BadTemplate { .. }
}

// The wording is made of the characters that a parser is likeliest to lose or confuse.
table Letter | shown: Str | written: Str {
  open       | `{`        | `{{`
  close      | `}`        | `}}`
  space      | " "        | " "
  tab        | "\t"       | "\t"
  lower      | "a"        | "a"
  upper      | "A"        | "A"
  accented   | "é"        | "é"
  type_name  | "u8"       | "u8"
}

type Form = plain | hex | decimals(Places) | states(Bool) | flags(Bool)
type Piece = letter(Letter) | blank(Storage, Form)

fn styled(form: Form) -> (Style, Text) {
  match form {
    :plain => (:plain, "")
    :hex => (:hex, " hex")
    :decimals(places) => (:decimals(places), " decimals {places}")
    :states(name) => (:named(TableId { kind: :states, name: "{name}" }), " states {name}")
    :flags(name) => (:named(TableId { kind: :flags, name: "{name}" }), " flags {name}")
  }
}

// If the parser lost anything, two templates would be equal, and a number's reuse would get by.
test "parsing keeps all of the wording and every blank's type" (pieces: List<Piece>) {
  var text = "", wording: List<Text> = [""], blanks = List<Blank>()
  for piece in pieces {
    match piece {
      :letter(letter) => {
        text.add(letter.written)
        wording[blanks.size].add(letter.shown)
      }
      :blank(storage, form) => {
        (style, written) = styled(form)
        source = "\{{storage.name}{written}}"
        if storage is :i8 | :i16 | :i32 and form is :hex | :flags(_) {
          expect parse(text + source) fails BadTemplate { .. }
          continue
        }

        text.add(source)
        wording.push("")
        blanks.push(Blank { storage, style })
      }
    }
  }

  expect parse(text) == Template { wording, blanks }
  expect parse(text).source() == text
}
