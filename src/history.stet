// The releases in which a dictionary's entry applied. A release is known here by its position in
// the order that they were added, and neighbors are kept as one span, so an entry that never
// changes doesn't grow.
import bytes { Bytes }

pub data Span { first: Size, last: Size } where first <= last

pub type History { pub readonly spans: List<Span> = [] }

pub History is Bytes, Equal

pub fn History.new() -> History { History {} }

pub fn History.has(self, release: Size) -> Bool {
  @spans.any(span => span.first <= release <= span.last)
}

// Whether it only has releases among the first `count`.
pub fn History.is_within(self, count: Size) -> Bool { @spans.all(span => span.last < count) }

pub spec fn History.ends_by(self, release: Size) -> Bool {
  @spans.all(span => span.last <= release)
}

pub fn History.add(edit self, release: Size) {
  claim every other: Size { @has(other) == (other == release or (old self).has(other)) }
  claim if (old self).is_within(release) { @ends_by(release) }

  if edit @spans.last() is some(span) and span.last + 1 == release {
    span.last = release
  } else {
    @spans.push(Span { first: release, last: release })
  }
}

test "neighbors share a span, and a gap starts another" {
  var history = History.new()
  for release in [0, 1, 2, 4] { history.add(release) }
  expect history.spans == [Span { first: 0, last: 2 }, Span { first: 4, last: 4 }]
  expect history.has(2) and not history.has(3) and history.has(4) and not history.has(5)
}
