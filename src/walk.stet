// Follows a packed graph to the best record that a file matches.

import ./layout { Word }
import ./signature { ByteTest, Offset }

// Returns the address of the best record that a file in memory matches.
pub fn find_in_memory(packed: [u8], file: [u8]) -> u32? {
  find_record(packed, offset => file.get(offset), word => word_passes(word, file))
}

// Returns the address of the best record whose words all pass. byte_at returns none beyond the end
// of the file.
pub inline fn find_record(
  packed: [u8],
  byte_at: fn(Offset) -> u8?,
  passes: fn(Word) -> Bool,
) -> u32? {
  var best = layout.no_record, node: Size = packed.load_le32(layout.header_root)
  while node != layout.no_node {
    head = packed[node..node + layout.node_head_size]
    if best <= head.load_le32(layout.node_best) { break }

    next = head.load_le32(layout.node_next)
    list_count = head.load_le32(layout.node_list_count)
    if list_count == 0 {
      node = branch_target(packed, node, byte_at) else next
    } else {
      best = best_in_list(packed, node, list_count, best, passes)
      node = next
    }
  }

  if best == layout.no_record { none } else { best }
}

// Returns the arm that the file's byte selects, or none if it fails all the branch's candidates.
inline fn branch_target(packed: [u8], node: Size, byte_at: fn(Offset) -> u8?) -> u32? {
  branch = packed[node..node + layout.branch_targets]
  (offset, mask) = layout.from_place(branch.load_le64(layout.branch_place))
  key = Int((try byte_at(offset)) & mask)

  // This moves the key's bit to the top, and drops the bits of higher keys.
  bits = branch.load_le64(layout.branch_bitmap + 8 * (key / 64)) <<% (63 - key % 64)
  if bits >> 63 == 0 { return none }
  arm = Int(branch[layout.branch_counts + key / 64]) + bits.count_ones() - 1
  packed.load_le32(node + layout.branch_targets + layout.address_size * arm)
}

// Returns the first of a list's records that outranks the rival and matches, or else the rival.
inline fn best_in_list(
  packed: [u8],
  node: Size,
  count: Size,
  rival: u32,
  passes: fn(Word) -> Bool,
) -> u32 {
  for i in 0..count {
    record = packed.load_le32(node + layout.list_entries + layout.address_size * i)
    if record >= rival { break }
    if all_words(packed, record, passes) { return record }
  }

  rival
}

inline fn all_words(packed: [u8], record: Size, passes: fn(Word) -> Bool) -> Bool {
  for i in 0..word_count(packed, record) {
    if not passes(word_at(packed, record, i)) { return false }
  }

  true
}

inline fn word_count(packed: [u8], record: Size) -> Size {
  packed.load_le32(record + layout.record_word_count)
}

inline fn word_at(packed: [u8], record: Size, index: Size) -> Word {
  Word.load(packed, record + layout.record_words + index * layout.word_size)
}

// Whether the file has every byte that the word tests, and they all pass.
inline fn word_passes(word: Word, file: [u8]) -> Bool {
  if word.offset + 8 <= file.size { return file.load_le64(word.offset) & word.mask == word.value }
  if word.offset >= file.size { return false }

  // Near the end the load is padded with zeros, which mustn't be taken for the file's bytes.
  tail = file[word.offset..]
  word.tested >> tail.size == 0 and tail.load_le64_padded() & word.mask == word.value
}

pub fn type_name(packed: [u8], record: Size) -> Str {
  start = Int(packed.load_le32(record + layout.record_name))
  size = Int(packed.load_le32(record + layout.record_name_size))
  packed[start..start + size].utf8() else panic("a graph's names are UTF-8")
}

pub fn signature_index(packed: [u8], record: Size) -> Size {
  packed.load_le32(record + layout.record_signature_index)
}

// Returns what describe makes of each of a record's tests, in the order of their offsets.
pub fn map_tests<T: Owned>(packed: [u8], record: Size, describe: fn(ByteTest) -> T) -> List<T> {
  var described = List<T>()
  described.reserve(8 * word_count(packed, record))
  for i in 0..word_count(packed, record) {
    word = word_at(packed, record, i)
    for lane in 0..8 {
      if word.test_in(lane) is some(byte_test) { described.push(describe(byte_test)) }
    }
  }

  described
}
