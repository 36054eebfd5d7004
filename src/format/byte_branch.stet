// The branch of the first format, FTG1, which looks at one byte. None are built any more, but a
// saved graph may have them.
//
// After the node's head it has four counts, a place with the byte's mask, a bitmap of four u64s
// with a bit for each key, and a node's address for each bit that's set. Each count is a byte that
// says how many bits are set in the earlier u64s.

import ../lookup/source { Source, has_read_on }
import ../signature { Offset }
import ../spec/shape
import ./layout

const counts = 12
const place = 16
const bitmap = 24
pub const targets = 56

// Where the branch keeps its arm for a key, if it has one.
pub spec fn key_link(diagram: [u8], node: Int, key: u8) -> Int? {
  opaque
  bits = shape.u64_at(diagram, node + bitmap + 8 * (Int(key) / 64)) <<% (63 - Int(key) % 64)
  if bits >> 63 == 0 { return none }
  earlier = diagram.get(node + counts + Int(key) / 64) else 0
  node + targets + layout.address_size * (Int(earlier) + bits.count_ones() - 1)
}

// Returns the arm that the file's byte selects, or none if it fails all the branch's candidates.
pub inline fn target<S: Source, E>(
  diagram: [u8],
  node: Size,
  edit input: S,
  byte_at: fn(Offset) -> u8? fails E,
) -> u32? fails E {
  proved require shape.is_node(diagram, node), shape.kind(diagram, node) == layout.kind_byte_branch
  claim if succeeds { source.is_faithful(old input, input) }
  claim if succeeds { has_read_on(old input, input) }
  claim if succeeds and result is some(link) { shape.is_arm(diagram, node, link) }

  branch = diagram[node..node + targets]
  (offset, mask) = layout.from_place(branch.load_le64(place))
  key = Int((try input.get(offset, byte_at)) & mask)
  proof unfold key_link(diagram, node, u8(key))

  // This moves the key's bit to the top, and drops the bits of higher keys.
  bits = branch.load_le64(bitmap + 8 * (key / 64)) <<% (63 - key % 64)
  if bits >> 63 == 0 { return none }
  arm = Int(branch[counts + key / 64]) + bits.count_ones() - 1
  diagram.load_le32(node + targets + layout.address_size * arm)
}

// Returns the number of arms that a branch has, or none if its counts are wrong.
pub fn valid_arm_count(diagram: [u8], node: Size) -> Size? {
  claim if result is some(count) { node + targets <= diagram.size and count <= 256 }
  claim if result is some(count) {
    every key: u8 {
      if key_link(diagram, node, key) is some(at) { shape.is_among(at, node + targets, count) }
    }
  }

  if node + targets > diagram.size { return none }

  var key_count: Size = 0
  for i in 0..4 {
    invariant key_count <= 64 * i

    if diagram[node + counts + i] != key_count { return none }
    bits = diagram.load_le64(node + bitmap + 8 * i)
    prove every key: u8 {
      if Int(key) / 64 == i and key_link(diagram, node, key) is some(at) {
        shape.is_among(at, node + targets, key_count + bits.count_ones())
      }
    } by {
      shifting_adds_no_ones(bits, 63 - Int(key) % 64)
    }

    key_count += bits.count_ones()
  }

  key_count
}

proof fn shifting_adds_no_ones(bits: u64, shift: Int) {
  require 0 <= shift < 64
  claim if (bits <<% shift) >> 63 != 0 { 1 <= (bits <<% shift).count_ones() <= bits.count_ones() }
}
