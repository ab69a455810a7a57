// A dictionary's file: a signature, a CRC-32 of the rest, and the dictionary in Stet's binary
// format. Without the checksum, a flipped bit could quietly change what a message says.
import bytes
import crc
import ./dictionary { Dictionary }

const signature = "LIFTDICT"

pub table Unreadable | message: Str {
  other_file         | "this isn't a dictionary"
  damaged            | "the dictionary is damaged"
  other_format       | "the dictionary is in a format that this version can't read"
}

pub fn encode(dictionary: Dictionary) -> List<u8> {
  body = bytes.encode(dictionary)
  var file = copy signature.bytes
  file.put_le32(crc.crc32(0, body))
  file.extend(body)
  file
}

pub fn decode(file: [u8]) -> Dictionary fails Unreadable {
  rest = file.strip_prefix(signature) else fail :other_file
  checksum = rest.le32(0) else fail :damaged
  body = rest[4..]
  if crc.crc32(0, body) != checksum { fail :damaged }
  bytes.try_decode<Dictionary>(body) else fail :other_format
}

// What's saved is what's loaded.
pub proof fn reads_back(saved: Dictionary) { claim identical(decode(encode(saved)), saved) }
