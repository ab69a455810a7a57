// A dictionary's file: a signature, a CRC-32 of the rest, and the dictionary in Stet's binary
// format. Without the checksum, a flipped bit could quietly change what a message says.
import bytes
import crc
import ./dictionary { Dictionary }

const signature = "LIFTDICT"

pub table Unreadable | message: Str {
  other_file         | "this isn't a dictionary"
  damaged            | "the dictionary is damaged"
  other_format       | "the dictionary is in a format that this version can't read"
}

pub fn encode(dictionary: Dictionary) -> List<u8> {
  claim is_sound(result) and bytes.spells(result[12..], dictionary)

  body = bytes.encode(dictionary)
  var file = copy signature.bytes
  file.put_le32(crc.crc32(0, body))
  file.extend(body)
  file
}

pub fn decode(file: [u8]) -> Dictionary fails Unreadable {
  claim if succeeds { is_sound(file) }
  claim every saved: Dictionary {
    if is_sound(file) and bytes.spells(file[12..], saved) { succeeds and identical(result, saved) }
  }

  proof maps_go_by_entries()
  rest = file.strip_prefix(signature) else fail :other_file
  checksum = rest.le32(0) else fail :damaged
  body = rest[4..]
  if crc.crc32(0, body) != checksum { fail :damaged }
  bytes.try_decode<Dictionary>(body) else fail :other_format
}

spec fn is_sound(file: [u8]) -> Bool {
  file.size >= 12
    and file[..8] == signature.bytes
    and file.load_le32(8) == crc.crc32_of(0, file[12..])
}

// What's saved is what's loaded.
pub proof fn reads_back(saved: Dictionary) { claim identical(decode(encode(saved)), saved) }
