// A CRC-32 at the end of some bytes, which shows if they've been damaged since they were saved.
import crc

const checksum_bytes = 4

pub fn appended(take contents: List<u8>) -> List<u8> {
  claim verified(result) == old contents

  sum = crc.crc32(0, contents)
  contents.put_be32(sum)
  contents
}

// Returns what comes before the checksum, or none if the two don't agree.
pub fn verified(saved: [u8]) -> [u8]? {
  end = try Size.of(saved.size - checksum_bytes)
  if saved.be32(end) == crc.crc32(0, saved[..end]) { saved[..end] } else { none }
}

pub proof fn shows_a_changed_byte(saved: [u8], at: Int, byte: u8) {
  require verified(saved) is not none, 0 <= at < saved.size, byte != saved[at]
  claim verified(saved.with_item_at(at, byte)) is none

  end = saved.size - checksum_bytes
  if at < end { crc.crc32_shows_change(0, saved[..end], at, byte) }
}
