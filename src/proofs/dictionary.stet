part of dictionary

// The earlier releases keep their tables, and the new one brings its own.
proof fn still_defines_all_tables(
  before: Dictionary,
  new: Release,
  messages: Map<Number, MessageEntry>,
  tables: Map<TableId, List<TableEntry>>,
  count: Size,
) {
  spec position = before.releases.size

  require count == position + 1, not reuses_a_number(before, new)
  require every number: Number {
    is_updated(before.messages, messages, new.messages, number, position)
  }

  require every id: TableId {
    tables.has(id) == (before.tables.has(id) or new.tables.has(id))
  }

  require every id: TableId { table_of(tables, position, id) == new.tables.get(id) }
  require every id: TableId {
    every earlier in 0..position {
      table_of(tables, earlier, id) == before.table_in(earlier, id)
    }
  }

  claim defines_all_tables(messages, tables, count)
}
