// An entry's argument values, packed in the order of its blanks: little-endian, in two's
// complement, and with no padding.
import ./template { Blank, Storage }

pub fn pack(blanks: [Blank], values: [Int]) -> List<u8> {
  require values.size == blanks.size
  require every i in 0..blanks.size { blanks[i].storage.holds(values[i]) }

  claim holds_values(result, blanks, values)

  var packed = List<u8>()
  for i, blank in blanks {
    invariant holds_values(packed, blanks[..i], values[..i])

    match blank.storage {
      :u8 | :i8 => packed.push(u8.wrap(values[i]))
      :u16 | :i16 => packed.put_le16(u16.wrap(values[i]))
      :u32 | :i32 => packed.put_le32(u32.wrap(values[i]))
    }
  }

  packed
}

// Returns none unless there are exactly as many bytes as the blanks take.
pub fn unpack(blanks: [Blank], packed: [u8]) -> List<Int>? {
  claim (result is none) == (packed.size != packed_size(blanks))
  claim if result is some(values) { holds_values(packed, blanks, values) and fit(values, blanks) }

  var values = List<Int>(), at: Size = 0
  for i, blank in blanks {
    invariant at <= packed.size and holds_values(packed[..at], blanks[..i], values)

    end = at + blank.storage.size
    values.push(value_of(blank.storage, try packed.slice(at, end)))
    at = end
  }

  if at == packed.size { values } else { none }
}

// Whether `unpack` would succeed.
pub fn can_unpack(blanks: [Blank], packed: [u8]) -> Bool {
  claim result == (packed.size == packed_size(blanks))

  packed.size == blanks.sum(blank => blank.storage.size)
}

fn value_of(storage: Storage, field: [u8]) -> Int {
  require field.size == storage.size

  claim result == meaning(storage, field) and storage.holds(result)

  match storage {
    :u8 => Int(field[0])
    :u16 => Int(field.load_le16(0))
    :u32 => Int(field.load_le32(0))
    :i8 => Int(i8.wrap(field[0]))
    :i16 => Int(i16.wrap(field.load_le16(0)))
    :i32 => Int(i32.wrap(field.load_le32(0)))
  }
}

// Unpacking undoes packing.
pub proof fn reads_back(blanks: [Blank], values: [Int]) {
  require values.size == blanks.size
  require every i in 0..blanks.size { blanks[i].storage.holds(values[i]) }

  claim unpack(blanks, pack(blanks, values)) is some(found) and found == values
}

// The rest of this file states the layout, for claims.

pub spec fn packed_size(blanks: [Blank]) -> Int { blanks.sum(blank => blank.storage.size) }

pub spec fn fit(values: [Int], blanks: [Blank]) -> Bool {
  values.size == blanks.size and every i in 0..blanks.size { blanks[i].storage.holds(values[i]) }
}

spec fn meaning(storage: Storage, field: [u8]) -> Int {
  unsigned = little_endian(field)
  if unsigned > storage.highest { unsigned - pow256(storage.size) } else { unsigned }
}

// The values that the bytes stand for, if there are as many as the blanks take.
pub spec fn values_in(packed: [u8], blanks: [Blank]) -> [Int] {
  blank = blanks.last() else return []
  start = max(packed.size - blank.storage.size, 0)
  values_in(packed[..start], blanks[..blanks.size - 1]) + [meaning(blank.storage, packed[start..])]
}

pub spec fn holds_values(packed: [u8], blanks: [Blank], values: [Int]) -> Bool {
  packed.size == packed_size(blanks) and values == values_in(packed, blanks)
}
