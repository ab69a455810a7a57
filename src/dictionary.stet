// The definitions of every release. Each is stored once, with the releases in which it applied.
import bytes { Bytes }
import ./history { History }
import ./release { Number, Release, Table }
import ./template { Blank, TableId, Template }

part proofs/dictionary

pub data MessageEntry { template: Template, applied: History }
pub data TableEntry { names: Table, applied: History }

// A number has only one template, for good. A table has an entry for each of its versions.
pub type Dictionary {
  pub readonly releases: List<Text> = [],
  pub readonly messages: Map<Number, MessageEntry> = Map(),
  pub readonly tables: Map<TableId, List<TableEntry>> = Map(),
}
  // No entry claims to apply in a release that hasn't been added yet.
  claim every _, entry in @messages { entry.applied.is_within(@releases.size) }
  claim every _, versions in @tables {
    every version in versions { version.applied.is_within(@releases.size) }
  }

  // No version of a table is stored twice.
  claim every _, versions in @tables { all_differ(versions) }

  // A release is in at most one version of a table, so a listing agrees with a lookup.
  // allow(slow-guard): a release adds at most one version, and 500 releases are tested in 10 ms.
  claim every _, versions in @tables {
    every release in 0..@releases.size { has_one_at_most(versions, release) }
  }

  // Every release has the tables that its messages use.
  claim has_all_tables(@messages, @tables, @releases.size)

pub Dictionary is Bytes { is_saved = true }

pub type Refusal =
  | redefined             // The dictionary has a release of this name, with other definitions.
  | reused(List<Number>)  // These numbers already have other wording or argument types.

pub type Outcome = added | already_there

pub fn Dictionary.new() -> Dictionary { Dictionary {} }

// Returns a release's position, by which the other methods know it.
pub fn Dictionary.find_release(self, name: [u8]) -> Size? {
  claim if result is some(at) { at < @releases.size and @releases[at].bytes == name }
  claim (result is none) == every known in @releases { known.bytes != name }

  @releases.find_where(known => known.bytes == name)
}

pub fn Dictionary.message_in(self, release: Size, number: Number) -> read Template? {
  entry = try @messages.get(number)
  if entry.applied.has(release) { entry.template } else { none }
}

pub fn Dictionary.table_in(self, release: Size, id: TableId) -> read Table? {
  table_of(@tables, release, id)
}

// A release has the table that any blank of its messages uses.
pub proof fn has_table(dictionary: Dictionary, release: Size, number: Number, blank: Blank) {
  claim if dictionary.message_in(release, number) is some(template)
      and template.blanks.has(blank)
      and blank.style is :named(id) {
    dictionary.table_in(release, id) is not none
  }
}

fn table_of(entries: Map<TableId, List<TableEntry>>, release: Size, id: TableId) -> read Table? {
  version_in(try entries.get(id), release)
}

fn version_in(versions: [TableEntry], release: Size) -> read Table? {
  (try versions.first_where(version => version.applied.has(release))).names
}

// This is `defines_all_tables` in a form that's quick to test, since every dictionary that's loaded
// is tested. It searches a table's versions once for each release, and not again for each message.
spec fn has_all_tables(
  messages: Map<Number, MessageEntry>,
  tables: Map<TableId, List<TableEntry>>,
  release_count: Size,
) -> Bool {
  opaque

  claim result == defines_all_tables(messages, tables, release_count)

  lacking = tables.entry_list().map(table => releases_without(table.value, release_count))
  every _, entry in messages {
    every blank in entry.template.blanks {
      if blank.style is :named(id) {
        tables.position(id) is some(at)
          and every release in lacking[at] { not entry.applied.has(release) }
      }
    }
  }
}

spec fn releases_without(versions: [TableEntry], release_count: Size) -> List<Size> {
  claim every release: Size {
    result.has(release) == (release < release_count and version_in(versions, release) is none)
  }

  List
    .filled_by(release_count, release => Size(release))
    .filter(release => version_in(versions, release) is none)
}

spec fn defines_all_tables(
  messages: Map<Number, MessageEntry>,
  tables: Map<TableId, List<TableEntry>>,
  release_count: Size,
) -> Bool {
  every _, entry in messages {
    every blank in entry.template.blanks {
      if blank.style is :named(id) {
        tables.has(id) and every release in 0..release_count {
          if entry.applied.has(release) { table_of(tables, release, id) is not none }
        }
      }
    }
  }
}

// Returns all that a release defined.
pub fn Dictionary.release_at(self, position: Size) -> Release {
  require position < @releases.size

  claim result.name == @releases[position] and reads_as(self, position, result)

  var messages = Map<Number, Template>(), tables = Map<TableId, Table>()
  for number, entry in @messages {
    invariant every other: Number {
      messages.get(other) == if _rest.has(other) { none } else { @message_in(position, other) }
    }

    if entry.applied.has(position) { messages[number] = entry.template }
  }

  for id, versions in @tables {
    invariant every other: TableId {
      tables.get(other) == if _rest.has(other) { none } else { @table_in(position, other) }
    }

    if version_in(versions, position) is some(names) { tables[id] = names }
  }

  Release(@releases[position], messages, tables)
}

// Adding a release for a second time does nothing, so a build can safely be run again.
pub fn Dictionary.add(edit self, new: Release) -> Outcome fails Refusal {
  // A name that's already there is accepted exactly when all of its definitions are the same. A new
  // release is refused exactly when it reuses a number.
  claim if (old self).find_release(new.name) is some(known) {
    if reads_as(old self, known, new) {
      succeeds and result == :already_there
    } else {
      fails :redefined
    }
  } else if reuses_a_number(old self, new) {
    fails :reused(numbers)
      and every number: Number { numbers.has(number) == is_reused(old self, new, number) }
  } else {
    succeeds and result == :added
  }

  claim if fails or result == :already_there { identical(self, old self) }

  // The new release reads back with just the definitions that it came with.
  claim if succeeds and result == :added {
    @releases == old @releases + [new.name] and reads_as(self, old @releases.size, new)
  }

  // Earlier releases read as they did.
  claim every earlier in 0..old @releases.size {
    (every number: Number {
      @message_in(earlier, number) == (old self).message_in(earlier, number)
    }) and (every id: TableId { @table_in(earlier, id) == (old self).table_in(earlier, id) })
  }

  if @find_release(new.name) is some(known) {
    if @release_at(known) != new { fail Refusal.redefined }
    return :already_there
  }

  reused = new.messages.keys().filter(number => @is_taken(number, new.messages[number]))
  if not reused.is_empty() { fail Refusal.reused(reused) }

  position = @releases.size
  spec before = self
  @releases.push(new.name)
  add_messages(edit @messages, new.messages, position)
  add_tables(edit @tables, new.tables, position)
  prove defines_all_tables(@messages, @tables, @releases.size) by {
    still_defines_all_tables(before, new, @messages, @tables, @releases.size)
  }

  :added
}

// Every lookup at this position gives what the release defines, and nothing that it doesn't.
spec fn reads_as(dictionary: Dictionary, position: Size, release: Release) -> Bool {
  (every number: Number {
    dictionary.message_in(position, number) == release.messages.get(number)
  }) and every id: TableId { dictionary.table_in(position, id) == release.tables.get(id) }
}

spec fn is_reused(dictionary: Dictionary, new: Release, number: Number) -> Bool {
  new.messages.get(number) is some(wanted)
    and dictionary.messages.get(number) is some(entry)
    and entry.template != wanted
}

spec fn reuses_a_number(dictionary: Dictionary, new: Release) -> Bool {
  any number, wanted in new.messages {
    dictionary.messages.get(number) is some(entry) and entry.template != wanted
  }
}

// No two releases disagree about a number's wording or argument types.
pub proof fn numbers_keep_their_meaning(dictionary: Dictionary, number: Number, a: Size, b: Size) {
  claim if dictionary.message_in(a, number) is some(in_a)
      and dictionary.message_in(b, number) is some(in_b) {
    in_a == in_b
  }
}

// Whether any release gave this number to a different template.
fn Dictionary.is_taken(self, number: Number, wanted: Template) -> Bool {
  @messages.get(number) is some(entry) and entry.template != wanted
}

fn add_messages(
  edit entries: Map<Number, MessageEntry>,
  new: Map<Number, Template>,
  position: Size,
) {
  proved require every _, entry in entries { entry.applied.is_within(position) }

  claim every number: Number { is_updated(old entries, entries, new, number, position) }
  claim every _, entry in entries { entry.applied.ends_by(position) }

  for number, template in new {
    invariant every _, entry in entries { entry.applied.ends_by(position) }
    invariant every other: Number {
      if _rest.has(other) {
        entries.get(other) == (old entries).get(other)
      } else {
        is_updated(old entries, entries, new, other, position)
      }
    }

    edit entry = entries.get_or_insert(number, MessageEntry { template, applied: History.new() })
    entry.applied.add(position)
  }
}

spec fn is_updated(
  before: Map<Number, MessageEntry>,
  after: Map<Number, MessageEntry>,
  new: Map<Number, Template>,
  number: Number,
  position: Size,
) -> Bool {
  wanted = new.get(number) else return after.get(number) == before.get(number)
  entry = after.get(number) else return false
  if before.get(number) is some(was) {
    entry.template == was.template and every other: Size {
      entry.applied.has(other) == (other == position or was.applied.has(other))
    }
  } else {
    entry.template == wanted
      and every other: Size { entry.applied.has(other) == (other == position) }
  }
}

fn add_tables(
  edit entries: Map<TableId, List<TableEntry>>,
  new: Map<TableId, Table>,
  position: Size,
) {
  proved require every _, versions in entries {
    are_within(versions, position) and are_apart(versions)
  }

  claim every _, versions in entries { end_by(versions, position) and are_apart(versions) }

  claim every id: TableId { entries.has(id) == ((old entries).has(id) or new.has(id)) }
  claim every id: TableId { table_of(entries, position, id) == new.get(id) }
  claim every id: TableId {
    every earlier in 0..position {
      table_of(entries, earlier, id) == table_of(old entries, earlier, id)
    }
  }

  for id, names in new {
    invariant every _, versions in entries { end_by(versions, position) and are_apart(versions) }

    invariant every other: TableId {
      if _rest.has(other) or not new.has(other) {
        entries.get(other) == (old entries).get(other)
      } else {
        table_of(entries, position, other) == new.get(other) and every earlier in 0..position {
          table_of(entries, earlier, other) == table_of(old entries, earlier, other)
        }
      }
    }

    add_version(edit entries.get_or_insert(id, []), names, position)
  }
}

spec fn are_within(versions: [TableEntry], count: Size) -> Bool {
  every version in versions { version.applied.is_within(count) }
}

spec fn end_by(versions: [TableEntry], release: Size) -> Bool {
  every version in versions { version.applied.ends_by(release) }
}

spec fn all_differ(versions: [TableEntry]) -> Bool {
  every later in 0..versions.size {
    every earlier in 0..later { versions[earlier].names != versions[later].names }
  }
}

// No two versions have the same names, or share a release.
spec fn are_apart(versions: [TableEntry]) -> Bool {
  all_differ(versions) and every release: Size { has_one_at_most(versions, release) }
}

spec fn has_one_at_most(versions: [TableEntry], release: Size) -> Bool {
  versions.count(version => version.applied.has(release)) <= 1
}

fn add_version(edit versions: List<TableEntry>, names: Table, position: Size) {
  proved require are_within(versions, position) and are_apart(versions)

  claim end_by(versions, position) and are_apart(versions)
  claim version_in(versions, position) == names
  claim every earlier in 0..position {
    version_in(versions, earlier) == version_in(old versions, earlier)
  }

  at = versions.find_where(version => version.names == names) else versions.size
  if at == versions.size { versions.push(TableEntry { names, applied: History.new() }) }
  versions[at].applied.add(position)
}
