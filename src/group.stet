// Entries that a summary counts together: how often each text came, and each argument's range.

pub data Range { lowest: Int, highest: Int }

// Different values can read alike, so the ranges can't be worked out from the texts.
pub type Group { pub readonly texts: Map<Text, Int>, pub readonly ranges: List<Range> }

pub fn Group.new() -> Group { Group { texts: Map(), ranges: [] } }

// A raw entry has no values.
pub fn Group.add(edit self, text: Str, values: [Int]) {
  require @texts.is_empty() or values.size == @ranges.size

  @ranges = if @texts.is_empty() {
    values.map(value => Range { lowest: value, highest: value })
  } else {
    List.filled_by(values.size, at => @ranges[at].including(values[at]))
  }

  @texts.increment(text)
}

fn Range.including(self, value: Int) -> Range {
  Range { lowest: min(@lowest, value), highest: max(@highest, value) }
}

pub fn Group.entry_count(self) -> Int { @texts.values().sum() }

// Returns at most `limit` texts with their counts. Ties are in the order of their bytes.
pub fn Group.commonest(self, limit: Int) -> List<(Str, Int)> {
  require limit >= 0

  var counted = List<(Str, Int)>()
  for text, count in @texts { counted.push((text, count)) }
  counted.sort_by(((text, count)) => (-count, text))
  counted.truncate(limit)
  counted
}
