part of tally

proof fn gained_one_more(
  start: Sections,
  before: Sections,
  after: Sections,
  done: [Shown],
  entry: Shown,
  origin: Origin,
  kind: Kind,
) {
  require has_gained(start, before, done)
  require is_origin(origin, entry.writer, entry.firmware)
  require kind.number == entry.number and kind.raw == entry.raw
  require has_added(before, after, origin, kind, entry.logged)

  claim has_gained(start, after, done + [entry])
}
