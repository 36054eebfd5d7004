// Follows a packed graph to the best record that a file matches.

import ./byte_branch
import ./layout { Selector, Word }
import ./signature { ByteTest, Offset }

// Returns the best record that a file matches, of best_so_far and those that start leads to. That
// can be a node or a record. byte_at returns any of the file's bytes, or none beyond its end. The
// prefix is as much of the file as is in memory, and is only a quicker way to the same bytes.
pub inline fn follow<E>(
  packed: [u8],
  start: u32,
  best_so_far: u32,
  prefix: [u8],
  byte_at: fn(Offset) -> u8? fails E,
) -> u32 fails E {
  nodes_start = packed.load_le32(layout.header_nodes)
  var best = best_so_far, node: Size = start, next = layout.no_node
  while node != layout.no_node {
    if node < nodes_start {
      if node < best and record_matches(packed, node, prefix, byte_at) { best = u32(node) }
      node = next
      continue
    }

    head = packed[node..node + layout.node_head_size]
    if best <= head.load_le32(layout.node_best) { break }

    next = head.load_le32(layout.node_next)
    kind = head.load_le32(layout.node_kind)
    if kind == layout.kind_branch {
      node = branch_target(packed, node, prefix, byte_at) else next
    } else if kind == layout.kind_byte_branch {
      node = byte_branch.target(packed, node, byte_at) else next
    } else {
      for i in 0..Int(kind) {
        record = packed.load_le32(node + layout.list_entries + layout.address_size * i)
        if record >= best { break }
        if record_matches(packed, record, prefix, byte_at) { best = record }
      }

      node = next
    }
  }

  best
}

// Returns the arm that the file's bytes select, or none if they fail all the branch's candidates.
inline fn branch_target<E>(
  packed: [u8],
  node: Size,
  prefix: [u8],
  byte_at: fn(Offset) -> u8? fails E,
) -> u32? fails E {
  selector = Selector.load(packed, node)
  slot_target(packed, node, selector.slot_of(try selected_bytes(selector, prefix, byte_at)))
}

// Returns a branch's target for a slot, if it has one.
pub inline fn slot_target(packed: [u8], node: Size, slot: u64) -> u32? {
  cell = packed.load_le64(
    node + layout.branch_cells + layout.cell_size * Int(slot / layout.slots_per_cell)
  )

  bit = u32(1) << Int(slot % layout.slots_per_cell)
  if u32.wrap(cell) & bit == 0 { return none }
  earlier = (u32.wrap(cell) & (bit - 1)).count_ones()
  packed.load_le32(node + Int(cell >> 32) + layout.address_size * earlier)
}

// Returns none if a byte under the mask is missing.
inline fn selected_bytes<E>(
  selector: Selector,
  prefix: [u8],
  byte_at: fn(Offset) -> u8? fails E,
) -> u64? fails E {
  if selector.offset + 8 <= prefix.size { return prefix.load_le64(selector.offset) }

  var bytes = u64(0), unread = selector.mask
  while unread != 0 {
    lane = unread.trailing_zeros() / 8
    bytes |= u64(try byte_at(selector.offset + lane)) << (8 * lane)
    unread &= ~(u64(0xff) << (8 * lane))
  }

  bytes
}

inline fn record_matches<E>(
  packed: [u8],
  record: Size,
  prefix: [u8],
  byte_at: fn(Offset) -> u8? fails E,
) -> Bool fails E {
  var words = words_of(packed, record)
  while words.size >= layout.word_size {
    if not word_passes(Word.load(words, 0), prefix, byte_at) { return false }
    words = words[layout.word_size..]
  }

  true
}

// Whether the file has every byte that the word tests, and they all pass.
pub inline fn word_passes<E>(word: Word, prefix: [u8], byte_at: fn(Offset) -> u8? fails E) -> Bool
    fails E {
  if word.offset + 8 <= prefix.size {
    return prefix.load_le64(word.offset) & word.mask == word.value
  }

  var lanes = word.tested
  while lanes != 0 {
    wanted = word.test_at(lanes.trailing_zeros())
    byte = byte_at(wanted.offset) else return false
    if byte & wanted.mask != wanted.value { return false }
    lanes &= lanes - 1
  }

  true
}

inline fn words_of(packed: [u8], record: Size) -> [u8] {
  size = layout.record_size(packed.load_le32(record + layout.record_word_count))
  packed[record + layout.record_words..record + size]
}

pub fn type_name(packed: [u8], record: Size) -> Str {
  start = Int(packed.load_le32(record + layout.record_name))
  size = Int(packed.load_le32(record + layout.record_name_size))
  packed[start..start + size].utf8() else panic("a graph's names are UTF-8")
}

pub fn signature_index(packed: [u8], record: Size) -> Size {
  packed.load_le32(record + layout.record_signature_index)
}

// Returns what describe makes of each of a record's tests, in the order of their offsets.
pub fn map_tests<T: Owned>(packed: [u8], record: Size, describe: fn(ByteTest) -> T) -> List<T> {
  words = words_of(packed, record)
  var described = List<T>()
  described.reserve(8 * (words.size / layout.word_size))
  for at in 0..words.size by layout.word_size {
    word = Word.load(words, at)
    var lanes = word.tested
    while lanes != 0 {
      described.push(describe(word.test_at(lanes.trailing_zeros())))
      lanes &= lanes - 1
    }
  }

  described
}
