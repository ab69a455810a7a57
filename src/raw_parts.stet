// Counts what could only be shown as bytes.

pub type RawPart = entry | firmware_name | leftover

pub data RawCounts { entries: Int = 0, firmware_names: Int = 0, leftovers: Int = 0 }

pub fn RawCounts.count(edit self, part: RawPart) {
  match part {
    :entry => @entries += 1
    :firmware_name => @firmware_names += 1
    :leftover => @leftovers += 1
  }
}

pub fn RawCounts.add(edit self, more: RawCounts) {
  @entries += more.entries
  @firmware_names += more.firmware_names
  @leftovers += more.leftovers
}

pub fn RawCounts.is_empty(self) -> Bool { self == RawCounts {} }

// Lists the counts that aren't zero, as in "2 entries and 1 leftover".
pub fn RawCounts.text(self) -> Text {
  require not @is_empty()

  var counts = List<Text>()
  if @entries > 0 { counts.push(@entries.with_noun("entry", "entries")) }
  if @firmware_names > 0 { counts.push(@firmware_names.with_noun("firmware name")) }
  if @leftovers > 0 { counts.push(@leftovers.with_noun("leftover")) }
  last = counts.pop() else panic("a count is negative")
  if counts.is_empty() { last } else { "{counts.join(", ")} and {last}" }
}

test "a count has commas, and one that's zero is left out" {
  expect RawCounts { firmware_names: 19_999 }.text() == "19,999 firmware names"
  expect RawCounts { entries: 2, leftovers: 1 }.text() == "2 entries and 1 leftover"
  expect RawCounts { entries: 1, firmware_names: 1, leftovers: 2 }.text()
    == "1 entry, 1 firmware name and 2 leftovers"
}
