// The link layer's CRC-32, of a message where it lies.
//
// Most views are headers of a few bytes, for which a call of std's crc32 is mostly overhead. So
// those go through tables here, and std's carry-less multiplication gets the payloads.

import crc
import radiobuf { Message, Pool }

const polynomial: u32 = 0xedb8_8320

// Row k says what a byte leaves in an empty register, once k more bytes of zeros have followed it.
const tables = make_tables()

fn make_tables() -> [[u32; 256]; 4] {
  var rows = [[u32(0); 256]; 4]
  for byte in 0..256 {
    var register = u32(byte)
    for row in 0..4 {
      for _ in 0..8 {
        register = (register >> 1) ^ (if (register & 1) == 1 { polynomial } else { 0 })
      }

      rows[row][byte] = register
    }
  }

  rows
}

// Returns the checksum of `prefix` followed by a message.
pub inline fn of_message(pool: Pool, message: Message, prefix: [u8] = []) -> u32 {
  var sum = extend(0, prefix)
  for view in pool.views(message) { sum = extend(sum, view) }
  sum
}

// A CRC is linear, so flipping a bit changes it in a way that depends only on how many bytes
// follow.
const flips = make_flips()

fn make_flips() -> [u32; 256] {
  var changes = [u32(0); 256], register: u32 = 1
  for edit change in changes {
    register = (register >> 8) ^ look_up(0, register)
    change = register
  }

  changes
}

// Returns what a checksum becomes if the lowest bit of one byte is flipped, or none if too many
// bytes follow that one for the table to say.
pub fn after_flip(sum: u32, bytes_after: Size) -> u32? { sum ^ (try flips.get(bytes_after)) }

// Returns what `crc.crc32` does.
inline fn extend(sum: u32, bytes: [u8]) -> u32 {
  if bytes.size >= 16 { return crc.crc32(sum, bytes) }

  var register = ~sum, rest = bytes
  if rest.size % 4 >= 2 {
    register ^= rest.load_le16(0)
    register = (register >> 16) ^ look_up(1, register) ^ look_up(0, register >> 8)
    rest = rest[2..]
  }

  while rest.size >= 4 {
    register = shift_word(register ^ rest.load_le32(0))
    rest = rest[4..]
  }

  if rest.size == 1 { register = (register >> 8) ^ look_up(0, register ^ rest[0]) }
  ~register
}

inline fn shift_word(register: u32) -> u32 {
  look_up(3, register)
    ^ look_up(2, register >> 8)
    ^ look_up(1, register >> 16)
    ^ look_up(0, register >> 24)
}

inline fn look_up(row: Int, bits: u32) -> u32 { tables[row][u8.wrap(bits)] }
