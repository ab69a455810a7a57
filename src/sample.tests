import ./decoder
import ./fixtures { dictionary_of }
import ./render

const messages = """
  message 1 \{u8} \{u16 hex} \{u32 decimals 3} \{i8} \{i16} \{i32} \{u32 hex}
  message 70000 \{i8 states s} [\{u32 flags f}]
  """

type Position = Int where 0 <= it <= 2

test "a sample expands in full, with its own releases' names" (
  releases: List<Position>,
  entries: u8?,
  seed: Int,
) {
  // The releases have no named values in common, and the last has no messages.
  known = dictionary_of([
    "release a\nstates s\n-1 A\nflags f\n0 A\n{messages}",
    "release b\nstates s\n9 B\nflags f\n31 B\n{messages}",
    "release c",
  ])

  var bytes = List<u8>()
  generate(
    known,
    releases.map(at => Size(at)),
    entries.map(n => Size(n)),
    seed,
    piece => bytes.extend(piece),
  )

  var found = List<(Text, Int)>()
  for line in decoder.new(known, bytes, :not_recorded) {
    if line.reading is :firmware(name, true) {
      found.push((name.utf8_lossy(), 0))
      continue
    }

    :decoded(entry) = line.reading else panic("a sample has a raw entry")
    edit current = found[found.size - 1]
    current.1 += 1
    if entry.number == 70000 {
      label = current.0.upper_ascii()
      text = render.line_text(line)
      expect text.ends_with("  {label} [{label}]\n") or text.ends_with("  {label} [<none>]\n")
    }
  }

  count = Int(entries else 2)
  expect found == releases.map(at => (known.releases[at], if at == 2 { 0 } else { count }))
}
