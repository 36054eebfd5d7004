// The branch of the first format, FTG1, which looks at one byte. None are built any more, but a
// saved graph may have them.
//
// After the node's head it has four counts, a place with the byte's mask, a bitmap of four u64s
// with a bit for each key, and a node's address for each bit that's set. Each count is a byte that
// says how many bits are set in the earlier u64s.

import ./layout
import ./signature { Offset }

const counts = 12
const place = 16
const bitmap = 24
pub const targets = 56

// Returns the arm that the file's byte selects, or none if it fails all the branch's candidates.
pub inline fn target<E>(packed: [u8], node: Size, byte_at: fn(Offset) -> u8? fails E) -> u32?
    fails E {
  branch = packed[node..node + targets]
  (offset, mask) = layout.from_place(branch.load_le64(place))
  key = Int((try byte_at(offset)) & mask)

  // This moves the key's bit to the top, and drops the bits of higher keys.
  bits = branch.load_le64(bitmap + 8 * (key / 64)) <<% (63 - key % 64)
  if bits >> 63 == 0 { return none }
  arm = Int(branch[counts + key / 64]) + bits.count_ones() - 1
  packed.load_le32(node + targets + layout.address_size * arm)
}

// Returns the size of the branch that the bytes start with, or none if its counts are wrong.
pub fn valid_size(bytes: [u8]) -> Int? {
  if bytes.size < targets { return none }

  var key_count = 0
  for i in 0..4 {
    if bytes[counts + i] != key_count { return none }
    key_count += bytes.load_le64(bitmap + 8 * i).count_ones()
  }

  targets + key_count * layout.address_size
}
