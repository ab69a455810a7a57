// Entries that a summary counts together: how often each text came, and each argument's range.

pub data Range { lowest: Int, highest: Int }

// An entry that was counted, for claims.
pub spec data Logged { text: [u8], values: [Int] }

// Different values can read alike, so the ranges can't be worked out from the texts.
pub type Group {
  pub readonly texts: Map<Text, Int>,
  pub readonly ranges: List<Range>,
  pub readonly logged: ProofOnly<List<Logged>>,
}
  // Each entry is counted once, under its own text.
  claim every text: Text {
    (@texts.get(text) else 0) == @logged.count(entry => entry.text == text.bytes)
  }
  claim @texts.values().sum() == @logged.size and every _, count in @texts { count > 0 }

  // The ranges cover every value, and both ends of each were logged.
  claim every entry in @logged {
    entry.values.size == @ranges.size
      and every at, range in @ranges { range.lowest <= entry.values[at] <= range.highest }
  }
  claim every at, range in @ranges {
    was_logged(@logged, at, range.lowest) and was_logged(@logged, at, range.highest)
  }

spec fn was_logged(logged: [Logged], at: Int, value: Int) -> Bool {
  any entry in logged { entry.values.get(at) == value }
}

pub fn Group.new() -> Group { Group { texts: Map(), ranges: [], logged: proof_only([]) } }

// A raw entry has no values.
pub fn Group.add(edit self, text: Str, values: [Int]) {
  require @texts.is_empty() or values.size == @ranges.size

  claim @logged == old @logged + [Logged { text: text.bytes, values }]

  @ranges = if @texts.is_empty() {
    values.map(value => Range { lowest: value, highest: value })
  } else {
    List.filled_by(values.size, at => @ranges[at].including(values[at]))
  }

  @texts.get_or_insert(text, 0) += 1
  @logged = proof_only(@logged + [Logged { text: text.bytes, values }])
}

fn Range.including(self, value: Int) -> Range {
  Range { lowest: min(@lowest, value), highest: max(@highest, value) }
}

pub fn Group.entry_count(self) -> Int {
  claim result == @logged.size

  @texts.values().sum()
}

// Returns at most `limit` texts with their counts. Ties are in the order of their bytes.
pub fn Group.commonest(self, limit: Int) -> List<(Str, Int)> {
  require limit >= 0

  claim result.size == min(limit, @texts.size)
  claim every row in result { @texts.get(row.0) == row.1 }
  claim every later in 0..result.size {
    every earlier in 0..later { comes_before(result[earlier], result[later]) }
  }

  // No text is left out for one that should come after it.
  claim every text, count in @texts {
    (any row in result { row.0 == text })
      or every row in result { comes_before(row, (text, count)) }
  }

  var counted = List<(Str, Int)>()
  for text, count in @texts { counted.push((text, count)) }
  counted.sort_by(((text, count)) => (-count, text))
  counted.truncate(limit)
  counted
}

spec fn comes_before(a: (Str, Int), b: (Str, Int)) -> Bool {
  a.1 > b.1 or (a.1 == b.1 and a.0 < b.0)
}

// The order in which entries were added leaves no trace in the counts or the ranges.
pub proof fn order_is_ignored(a: Group, b: Group) {
  require is_permutation(a.logged, b.logged)

  claim every text: Text { a.texts.get(text) == b.texts.get(text) }
  claim a.ranges == b.ranges
}
