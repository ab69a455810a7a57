// Writes the records of a dump, for tests. It shares no code with the program.

// The payload has to be under 128 bytes, and the number under 16,384.
pub fn record(number: Int, payload: [u8]) -> List<u8> {
  varint: List<u8> = if number < 128 {
    [u8(number)]
  } else {
    [u8(128 + number % 128), u8(number / 128)]
  }

  concat([varint, [u8(payload.size)], payload])
}

pub fn firmware(name: [u8]) -> List<u8> { record(0, name) }

// A firmware record in which a flipped bit has turned the number 0 into 1.
pub fn flipped_firmware(name: [u8]) -> List<u8> { record(1, name) }

// What's left of a record if the power fails before its last bytes are written.
pub fn cut_short(whole: [u8], by_bytes: Size = 1) -> List<u8> {
  copy whole[..whole.size - by_bytes]
}

pub fn zeros(size: Size) -> List<u8> { List.filled(size, u8(0)) }

pub fn erased(size: Size) -> List<u8> { List.filled(size, u8(0xff)) }

pub fn repeated(bytes: [u8], times: Size) -> List<u8> { List.filled(times, copy bytes).join([]) }

// The rest are entries of the two releases in examples/.

// State 3 is "closing" in 2.4.0, and "nudging" in 2.5.0.
pub fn door(state: u8, floor: i8) -> List<u8> { record(101, [state, u8.wrap(floor)]) }

pub fn chain(bits: u8) -> List<u8> { record(102, [bits]) }

pub fn stopped(tenths: i16) -> List<u8> { record(103, u16.wrap(tenths).le_bytes()) }

// Only 2.4.0 has this message.
pub fn brake() -> List<u8> { record(104, []) }

// Only 2.5.0 has this message.
pub fn drive_fault(code: u16, starts: u32) -> List<u8> {
  record(205, concat([code.le_bytes(), starts.le_bytes()]))
}

// A whole record with the door's number, whose size fits no release.
pub fn undersized_door() -> List<u8> { record(101, [3]) }

test "the records, worked by hand" {
  expect firmware("2.4") == [0, 3, '2', '.', '4']
  expect door(3, floor: -1) == [101, 2, 3, 0xff]
  expect drive_fault(0x2a, starts: 10_000) == [0xcd, 1, 6, 0x2a, 0, 0x10, 0x27, 0, 0]
}
