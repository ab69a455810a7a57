test "a template is split into wording and blanks" {
  expect parse(`Door {u8 states door} at {i16 decimals 2} m`) == Template {
    wording: ["Door ", " at ", " m"],
    blanks: [
      Blank { storage: :u8, style: :named(TableId { kind: :states, name: "door" }) },
      Blank { storage: :i16, style: :decimals(2) },
    ],
  }
}

test "a doubled brace is wording" { expect parse(`{{{u8}}}`).wording == [`{`, `}`] }

test "spaces inside a blank don't matter" { expect parse(`{ u16   hex }`) == parse(`{u16 hex}`) }

test "a template is written as it was read" {
  text = each(
    "Brake released",
    `{u8}{i32}`,
    `{{é}} {{{u32 hex}}} {u16 flags chain} {i8 states direction} {i32 decimals 10}`,
  )

  expect parse(text).source() == text
}

test "a mistake in a template is refused" {
  text = each(
    `{`,
    `}`,
    `{u8`,
    `{}`,
    `{u64}`,
    `{u8 octal}`,
    `{u8 hex hex}`,
    `{u8 states}`,
    `{u8 decimals 0}`,
    `{u8 decimals 11}`,
    `{u8 decimals -1}`,
    `{i8 hex}`,
    `{i16 flags chain}`,
  )

  expect parse(text) fails BadTemplate { .. }
}
