// The definitions of every release. Each is stored once, with the releases in which it applied.
import ./history { History }
import ./release { Number, Release, Table }
import ./template { TableId, Template }

pub data MessageEntry { template: Template, applied: History }
pub data TableEntry { names: Table, applied: History }

// A number has only one template, for good. A table has an entry for each of its versions.
pub type Dictionary {
  pub readonly releases: List<Text> = [],
  pub readonly messages: Map<Number, MessageEntry> = Map(),
  pub readonly tables: Map<TableId, List<TableEntry>> = Map(),
}

pub type Refusal =
  | redefined             // The dictionary has a release of this name, with other definitions.
  | reused(List<Number>)  // These numbers already have other wording or argument types.

pub type Outcome = added | already_there

pub fn Dictionary.new() -> Dictionary { Dictionary {} }

// Returns a release's position, by which the other methods know it.
pub fn Dictionary.find_release(self, name: [u8]) -> Size? {
  @releases.find_where(known => known.bytes == name)
}

pub fn Dictionary.message_in(self, release: Size, number: Number) -> read Template? {
  entry = try @messages.get(number)
  if entry.applied.has(release) { entry.template } else { none }
}

pub fn Dictionary.table_in(self, release: Size, id: TableId) -> read Table? {
  version_in(try @tables.get(id), release)
}

fn version_in(versions: [TableEntry], release: Size) -> read Table? {
  (try versions.first_where(version => version.applied.has(release))).names
}

// Returns all that a release defined.
pub fn Dictionary.release_at(self, position: Size) -> Release {
  require position < @releases.size

  var found = Release { name: @releases[position], messages: Map(), tables: Map() }
  for number, entry in @messages {
    if entry.applied.has(position) { found.messages[number] = entry.template }
  }

  for id, versions in @tables {
    if version_in(versions, position) is some(names) { found.tables[id] = names }
  }

  found
}

// Adding a release for a second time does nothing, so a build can safely be run again.
pub fn Dictionary.add(edit self, new: Release) -> Outcome fails Refusal {
  if @find_release(new.name) is some(known) {
    if @release_at(known) != new { fail Refusal.redefined }
    return :already_there
  }

  reused = new.messages.keys().filter(number => @is_taken(number, new.messages[number]))
  if not reused.is_empty() { fail Refusal.reused(reused) }

  position = @releases.size
  @releases.push(new.name)
  add_messages(edit @messages, new.messages, position)
  add_tables(edit @tables, new.tables, position)
  :added
}

// Whether any release gave this number to a different template.
fn Dictionary.is_taken(self, number: Number, wanted: Template) -> Bool {
  @messages.get(number) is some(entry) and entry.template != wanted
}

fn add_messages(
  edit entries: Map<Number, MessageEntry>,
  new: Map<Number, Template>,
  position: Size,
) {
  for number, template in new {
    edit entry = entries.get_or_insert(number, MessageEntry { template, applied: History.new() })
    entry.applied.add(position)
  }
}

fn add_tables(
  edit entries: Map<TableId, List<TableEntry>>,
  new: Map<TableId, Table>,
  position: Size,
) {
  for id, names in new {
    add_version(edit entries.get_or_insert(id, []), names, position)
  }
}

fn add_version(edit versions: List<TableEntry>, names: Table, position: Size) {
  at = versions.find_where(version => version.names == names) else versions.size
  if at == versions.size { versions.push(TableEntry { names, applied: History.new() }) }
  versions[at].applied.add(position)
}
