// Reads the text file in which developers write all that a release defines.
//
//     release 2.4.0
//
//     states door
//       0 closed
//       1 open
//
//     message 101 Door is {u8 states door}
import ./dictionary { Dictionary }
import ./dump
import ./lines_spec
import ./release { Label, Number, Release, Table }
import ./template { Blank, TableId, Template }

pub data Mistake { line_number: Int, reason: Text }

// `known` is the dictionary that the release is for.
pub fn parse(text: Str, known: Dictionary) -> Release {
  // `expand` shows the release's name as it's written, and not as bytes.
  claim if succeeds { lines_spec.is_word(result.name.bytes) }

  // No message could be taken for a change of firmware.
  claim if succeeds { not result.messages.has(dump.firmware_change) }

  // Every state and bit that has a name can be logged by each blank that uses its table.
  claim if succeeds { tables_fit(result.messages, result.tables) }

  var draft = Draft {}
  for index, line in text.lines() {
    draft.line_number = index + 1
    draft.read_line(line.trim(), known)
  }

  draft.finish()
}

spec fn tables_fit(messages: Map<Number, Template>, tables: Map<TableId, Table>) -> Bool {
  every _, message in messages {
    every blank in message.blanks { fits_its_table(blank, tables) }
  }
}

spec fn fits_its_table(blank: Blank, tables: Map<TableId, Table>) -> Bool {
  :named(id) = blank.style else return true
  tables.get(id) is some(names)
    and every label in names.labels { fits(blank.storage, id.kind, label.value) }
}

spec fn fits(storage: template.Storage, kind: template.TableKind, value: Int) -> Bool {
  match kind {
    :states => storage.lowest <= value <= storage.highest
    :flags => 0 <= value < 64 and 1 << value <= storage.highest - storage.lowest
  }
}

// What has been read of a file so far.
type Draft {
  line_number: Int = 1,
  name: Text? = none,
  messages: Map<Number, Template> = Map(),
  message_lines: Map<Number, Int> = Map(),
  tables: Map<TableId, Map<Int, Text>> = Map(),
  open_table: TableId? = none,  // The table that a row on the next line would belong to.
}

fn Draft.mistake(self, reason: Str) -> Mistake { Mistake { line_number: @line_number, reason } }

fn Draft.read_line(edit self, line: Str, known: Dictionary) {
  // This goes for comments too, since an editor may show such a character as the end of the line.
  if line.char_list().any(c => c != '\t' and c.is_unsafe_to_print()) {
    fail @mistake("the line has a control character")
  }

  if line.is_empty() or line.starts_with("#") { return }
  (keyword, rest) = first_word(line)
  if @name is none {
    if keyword != "release" { fail @mistake(no_release) }
    @name = copy dump.printable_name(rest) else fail @mistake(not_one_word)
  } else if keyword == "release" {
    fail @mistake("a file can only hold one release")
  } else if keyword == "message" {
    @read_message(rest, known)
  } else if template.TableKind.from_name(keyword) is some(kind) {
    [name] = rest.words().list() else fail @mistake(not_one_word)
    @start_table(TableId { kind, name })
  } else {
    @read_row(keyword, rest)
  }
}

const no_release = "the file has to start with `release NAME`"
const not_one_word = "expected a name of one word"
const comment_in_line = "a comment needs its own line"

fn Draft.read_message(edit self, text: Str, known: Dictionary) {
  (digits, wording) = first_word(text)
  number = parse_integer(digits) else 0
  if number < 1 {
    fail @mistake("expected a message number from 1 to {Int.max_value()}")
  }

  if wording.is_empty() { fail @mistake("message {number} has no wording") }
  if @message_lines.get(u64(number)) is some(earlier) {
    fail @mistake("message {number} is already defined on line {earlier}")
  }

  // A comment may be why the template doesn't parse, so it's the mistake to report.
  is_commented = has_comment(wording)
  parsed = template.parse(wording) catch e {
    fail @mistake(if is_commented { comment_in_line } else { e.reason })
  }

  // A message that's in the dictionary can't be changed, so it may keep its comment.
  if is_commented and known.messages.get(u64(number))?.template != parsed {
    fail @mistake(comment_in_line)
  }

  @messages[u64(number)] = parsed
  @message_lines[u64(number)] = @line_number
  @open_table = none
}

fn Draft.start_table(edit self, id: TableId) {
  if @tables.has(id) { fail @mistake("{id.source()} is already defined") }
  @tables[id] = Map()
  @open_table = id
}

fn Draft.read_row(edit self, digits: Str, name: Str) {
  // Masks are usually written in hex, and a small one would pass for another bit's position.
  if @open_table?.kind == :flags and digits.lower_ascii().starts_with("0x") {
    fail @mistake("a flag's number must be a bit's position, in decimal, and not a mask in hex")
  }

  value = parse_integer(digits) else fail @mistake("expected message, states, flags or a number")
  id = @open_table else fail @mistake("a numbered row has to follow `states NAME` or `flags NAME`")
  row = "{id.kind.item} {value} of {id.name}"
  if name.is_empty() { fail @mistake("{row} has no name") }
  if has_comment(name) { fail @mistake(comment_in_line) }
  if not template.Storage.all.any(storage => can_log(storage, id.kind, value)) {
    fail @mistake("{row} doesn't fit in any type of blank")
  }

  if @tables[id].has(value) { fail @mistake("{row} already has a name") }
  @tables[id][value] = name
}

// A table may come after the messages that use it, so blanks are checked last.
fn Draft.finish(take self) -> Release {
  claim if succeeds { tables_fit(result.messages, result.tables) }

  name = @name else fail @mistake(no_release)
  var tables = Map<TableId, Table>()
  for id, rows in @tables {
    labels = rows.map((value, label) => Label { value, name: label })
    tables[id] = Table { labels: labels.sorted_by(label => label.value) }
  }

  for number, message in @messages {
    for blank in message.blanks {
      if problem_with(blank, tables) is some(reason) {
        fail Mistake { line_number: @message_lines[number], reason }
      }
    }
  }

  Release(name, take @messages, tables)
}

fn problem_with(blank: Blank, tables: Map<TableId, Table>) -> Text? {
  claim (result is none) == fits_its_table(blank, tables)

  :named(id) = blank.style else return none
  names = tables.get(id) else return "{id.source()} isn't defined"
  misfit = try names.labels.first_where(label => not can_log(blank.storage, id.kind, label.value))
  "{id.kind.item} {misfit.value} of {id.name} doesn't fit in {blank.source()}"
}

// Whether an argument that's packed this way can have this state, or this bit.
fn can_log(storage: template.Storage, kind: template.TableKind, value: Int) -> Bool {
  claim result == fits(storage, kind, value)

  match kind {
    :states => storage.holds(value)
    :flags => 0 <= value < 8 * storage.size
  }
}

// A # that stands alone starts a comment, and one in `Relay #2` doesn't.
fn has_comment(text: Str) -> Bool { text.words().has("#") }

fn first_word(text: Str) -> (Str, Str) {
  word = text.words().first() else ""
  (word, text.trim_prefix(word).trim())
}

fn parse_integer(text: Str) -> Int? {
  if text.strip_prefix("0x") is some(digits) { digits.parse_digits(16) } else { text.to_int() }
}
