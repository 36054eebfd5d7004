// Checks bytes from outside, so that a walk over them can't go out of range or run for ever.

import bitset { BitSet }
import ./layout { Word }
import ./signature { Offset }

// malformed has the address of the header, record or node that's at fault.
pub type Damaged = not_a_graph | wrong_checksum | malformed(Size)

Damaged is Shown {
  fn text(self) -> Text {
    match self {
      :not_a_graph => "this isn't a packed graph in a known format"
      :wrong_checksum => "the graph was changed or cut short after it was built"
      :malformed(address) => "the graph is malformed at byte {address}"
    }
  }
}

pub fn validate(packed: [u8]) fails Damaged {
  claim never panics
  claim terminates

  if not layout.header_size <= packed.size <= layout.max_graph_size { fail :not_a_graph }
  if not packed.starts_with(layout.magic) { fail :not_a_graph }
  if packed.load_le32(layout.header_checksum) != layout.checksum(packed) { fail :wrong_checksum }

  records_start = Int(packed.load_le32(layout.header_records))
  nodes_start = Int(packed.load_le32(layout.header_nodes))
  if not layout.header_size <= records_start <= nodes_start <= packed.size { fail :malformed(0) }
  names = packed[layout.header_size..records_start].utf8() else fail :malformed(layout.header_size)

  var records = BitSet.new(), nodes = BitSet.new(), at: Size = records_start
  while at < nodes_start {
    size = valid_record_size(packed[at..nodes_start], names) else fail :malformed(at)
    records.add(at)
    at += size
  }

  // A node is only added once it has been checked, so it can't link to itself or to a later one.
  while at < packed.size {
    size = valid_node_size(packed[at..], records, nodes) else fail :malformed(at)
    nodes.add(at)
    at += size
  }

  root = packed.load_le32(layout.header_root)
  if root != layout.no_node and not nodes.has(root) { fail :malformed(0) }
}

// Returns the size of the record that the bytes start with, or none if it's malformed.
fn valid_record_size(bytes: [u8], names: Str) -> Size? {
  size = layout.record_size(try bytes.le32(layout.record_word_count))
  if size > bytes.size { return none }

  name_start = Int(bytes.load_le32(layout.record_name)) - layout.header_size
  name_end = name_start + bytes.load_le32(layout.record_name_size)
  if names.slice(name_start, name_end) is none { return none }

  for at in layout.record_words..size by layout.word_size {
    word = Word.load(bytes, at)
    last_offset = word.offset + u64(word.tested).bit_width() - 1
    if Offset.of(last_offset) is none { return none }
  }

  size
}

// Returns the size of the node that the bytes start with, or none if it's malformed.
fn valid_node_size(bytes: [u8], records: BitSet, nodes: BitSet) -> Size? {
  list_count = try bytes.le32(layout.node_list_count)
  next = bytes.load_le32(layout.node_next)
  if next != layout.no_node and not nodes.has(next) { return none }
  if list_count == 0 { return valid_branch_size(bytes, nodes) }

  size = layout.list_size(list_count)
  if all_are_in(try bytes.slice(layout.list_entries, size), records) { size } else { none }
}

fn valid_branch_size(bytes: [u8], nodes: BitSet) -> Size? {
  if bytes.size < layout.branch_targets { return none }

  var key_count = 0
  for i in 0..4 {
    if bytes[layout.branch_counts + i] != key_count { return none }
    key_count += bytes.load_le64(layout.branch_bitmap + 8 * i).count_ones()
  }

  size = layout.branch_size(key_count)
  if all_are_in(try bytes.slice(layout.branch_targets, size), nodes) { size } else { none }
}

fn all_are_in(addresses: [u8], known: BitSet) -> Bool {
  for i in 0..addresses.size / layout.address_size {
    if not known.has(addresses.load_le32(layout.address_size * i)) { return false }
  }

  true
}
