// Follows a packed graph to the best record that a file matches.

import ./layout { Word }
import ./signature { ByteTest, Offset }

// Returns the address of the best record that a file matches. byte_at returns any of the file's
// bytes, or none beyond its end. The prefix is as much of the file as is in memory, and is only a
// quicker way to the same bytes.
pub inline fn find_record<E>(packed: [u8], prefix: [u8], byte_at: fn(Offset) -> u8? fails E) -> u32?
    fails E {
  var best = layout.no_record, node: Size = packed.load_le32(layout.header_root)
  while node != layout.no_node {
    head = packed[node..node + layout.node_head_size]
    if best <= head.load_le32(layout.node_best) { break }

    next = head.load_le32(layout.node_next)
    list_count = Int(head.load_le32(layout.node_list_count))
    if list_count == 0 {
      node = branch_target(packed, node, byte_at) else next
      continue
    }

    for i in 0..list_count {
      record = packed.load_le32(node + layout.list_entries + layout.address_size * i)
      if record >= best { break }
      if record_matches(packed, record, prefix, byte_at) { best = record }
    }

    node = next
  }

  if best == layout.no_record { none } else { best }
}

// Returns the arm that the file's byte selects, or none if it fails all the branch's candidates.
inline fn branch_target<E>(packed: [u8], node: Size, byte_at: fn(Offset) -> u8? fails E) -> u32?
    fails E {
  branch = packed[node..node + layout.branch_targets]
  (offset, mask) = layout.from_place(branch.load_le64(layout.branch_place))
  key = Int((try byte_at(offset)) & mask)

  // This moves the key's bit to the top, and drops the bits of higher keys.
  bits = branch.load_le64(layout.branch_bitmap + 8 * (key / 64)) <<% (63 - key % 64)
  if bits >> 63 == 0 { return none }
  arm = Int(branch[layout.branch_counts + key / 64]) + bits.count_ones() - 1
  packed.load_le32(node + layout.branch_targets + layout.address_size * arm)
}

inline fn record_matches<E>(
  packed: [u8],
  record: Size,
  prefix: [u8],
  byte_at: fn(Offset) -> u8? fails E,
) -> Bool fails E {
  for i in 0..word_count(packed, record) {
    if not word_passes(word_at(packed, record, i), prefix, byte_at) { return false }
  }

  true
}

// Whether the file has every byte that the word tests, and they all pass.
pub inline fn word_passes<E>(word: Word, prefix: [u8], byte_at: fn(Offset) -> u8? fails E) -> Bool
    fails E {
  if word.offset + 8 <= prefix.size {
    return prefix.load_le64(word.offset) & word.mask == word.value
  }

  for lane in 0..8 {
    wanted = word.test_in(lane) else continue
    byte = byte_at(wanted.offset) else return false
    if byte & wanted.mask != wanted.value { return false }
  }

  true
}

inline fn word_count(packed: [u8], record: Size) -> Size {
  packed.load_le32(record + layout.record_word_count)
}

inline fn word_at(packed: [u8], record: Size, index: Size) -> Word {
  Word.load(packed, record + layout.record_words + index * layout.word_size)
}

pub fn type_name(packed: [u8], record: Size) -> Str {
  start = Int(packed.load_le32(record + layout.record_name))
  size = Int(packed.load_le32(record + layout.record_name_size))
  packed[start..start + size].utf8() else panic("a graph's names are UTF-8")
}

pub fn signature_index(packed: [u8], record: Size) -> Size {
  packed.load_le32(record + layout.record_signature_index)
}

// Returns what describe makes of each of a record's tests, in the order of their offsets.
pub fn map_tests<T: Owned>(packed: [u8], record: Size, describe: fn(ByteTest) -> T) -> List<T> {
  var described = List<T>()
  described.reserve(8 * word_count(packed, record))
  for i in 0..word_count(packed, record) {
    word = word_at(packed, record, i)
    for lane in 0..8 {
      if word.test_in(lane) is some(byte_test) { described.push(describe(byte_test)) }
    }
  }

  described
}
