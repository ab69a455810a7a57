// Draws damaged dumps of the two releases in examples/. A test takes `Pieces` as a parameter.
import ./model { Flash }
import ./records {
  chain, cut_short, door, erased, firmware, flipped_firmware, stopped, undersized_door,
}

// A run may be anywhere. After a stray byte or a cut, the next piece begins inside a record.
pub type Piece = run(Flash) | byte(u8) | sound(Sound) | damaged(Damaged)
pub type Pieces = List<Piece> where it.size <= 8

pub type Sound = door | chain | stopped | old_release | new_release | unknown_release

pub type Damaged = undersized | cut_door | cut_stopped | flipped_firmware | nameless | gap

pub fn dump_of(pieces: [Piece]) -> List<u8> {
  pieces.flat_map(piece => match piece {
    :run(flash) => flash.bytes()
    :byte(byte) => [byte]
    :sound(:door) => door(3, floor: 7)
    :sound(:chain) => chain(0b101)
    :sound(:stopped) => stopped(22)
    :sound(:old_release) => firmware("2.4.0")
    :sound(:new_release) => firmware("2.5.0")
    :sound(:unknown_release) => firmware("9.0")
    :damaged(:undersized) => undersized_door()
    :damaged(:cut_door) => cut_short(door(1, floor: 1))
    :damaged(:cut_stopped) => cut_short(stopped(22))
    :damaged(:flipped_firmware) => flipped_firmware("2.5.0")
    :damaged(:nameless) => firmware("")
    :damaged(:gap) => erased(10)  // No varint is this long, so the rest is a leftover.
  })
}
