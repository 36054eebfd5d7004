// Checks bytes from outside, so that a walk over them can't go out of range or run for ever.

import bitset { BitSet }
import ./byte_branch
import ./layout { Selector, Word }
import ./signature { Offset }

// malformed has the address of the header, record or node that's at fault.
pub type Damaged = not_a_graph | wrong_checksum | malformed(Size)

Damaged is Shown {
  fn text(self) -> Text {
    match self {
      :not_a_graph => "this isn't a packed graph in a known format"
      :wrong_checksum => "the graph was changed or cut short after it was built"
      :malformed(address) => "the graph is malformed at byte {address}"
    }
  }
}

pub fn validate(packed: [u8]) fails Damaged {
  claim never panics
  claim terminates

  if not layout.header_size <= packed.size <= layout.max_graph_size { fail :not_a_graph }
  if not (packed.starts_with(layout.magic) or packed.starts_with(layout.first_magic)) {
    fail :not_a_graph
  }

  if packed.load_le32(layout.header_checksum) != layout.checksum(packed) { fail :wrong_checksum }

  records_start = Int(packed.load_le32(layout.header_records))
  nodes_start = Int(packed.load_le32(layout.header_nodes))
  if not layout.header_size <= records_start <= nodes_start <= packed.size { fail :malformed(0) }
  names = packed[layout.header_size..records_start].utf8() else fail :malformed(layout.header_size)

  var records = BitSet.new(), nodes = BitSet.new(), at: Size = records_start
  while at < nodes_start {
    size = valid_record_size(packed[at..nodes_start], names) else fail :malformed(at)
    records.add(at)
    at += size
  }

  // A screen is the root, and takes up the end of the graph.
  root = Int(packed.load_le32(layout.header_root))
  has_screen = root >= nodes_start and packed.le32(root + layout.node_kind) == layout.kind_screen
  nodes_end = if has_screen { root } else { packed.size }

  // A node is only added once it has been checked, so it can't link to itself or to a later one.
  while at < nodes_end {
    size = valid_node_size(packed[at..nodes_end], records, nodes) else fail :malformed(at)
    nodes.add(at)
    at += size
  }

  if has_screen {
    if not is_valid_screen(packed, packed[root..], records, nodes) { fail :malformed(root) }
  } else if root != layout.no_node and not nodes.has(root) {
    fail :malformed(0)
  }
}

fn is_valid_screen(packed: [u8], bytes: [u8], records: BitSet, nodes: BitSet) -> Bool {
  gate_count = bytes.le32(layout.screen_gate_count) else return false
  branch_count = bytes.load_le32(layout.screen_branch_count)
  if bytes.size != layout.screen_size(branch_count, gate_count) { return false }
  if bytes[layout.screen_prefetch_count] > layout.max_prefetches { return false }

  next = bytes.load_le32(layout.node_next)
  if next != layout.no_node and not nodes.has(next) { return false }

  for i in 0..Int(branch_count) {
    link = Int(bytes.load_le32(layout.screen_branches + layout.address_size * i))
    if not nodes.has(link) or packed.le32(link + layout.node_kind) != layout.kind_branch {
      return false
    }
  }

  gates = bytes[layout.screen_branches + layout.address_size * Int(branch_count)..]
  for i in 0..Int(gate_count) {
    target = gates.load_le32(layout.gate_size * i + layout.gate_target)
    if not is_target(target, records, nodes) { return false }
  }

  questions = gates[layout.gate_size * Int(gate_count)..]
  for i in 0..questions.size / layout.question_size {
    target = questions.load_le32(layout.question_size * i + layout.question_target)
    if not is_target(target, records, nodes) { return false }
  }

  true
}

fn is_target(link: u32, records: BitSet, nodes: BitSet) -> Bool {
  records.has(link) or nodes.has(link)
}

// Returns the size of the record that the bytes start with, or none if it's malformed.
fn valid_record_size(bytes: [u8], names: Str) -> Size? {
  size = layout.record_size(try bytes.le32(layout.record_word_count))
  if size > bytes.size { return none }

  name_start = Int(bytes.load_le32(layout.record_name)) - layout.header_size
  name_end = name_start + bytes.load_le32(layout.record_name_size)
  if names.slice(name_start, name_end) is none { return none }

  for at in layout.record_words..size by layout.word_size {
    if Offset.of(Word.load(bytes, at).end() - 1) is none { return none }
  }

  size
}

// Returns the size of the node that the bytes start with, or none if it's malformed.
fn valid_node_size(bytes: [u8], records: BitSet, nodes: BitSet) -> Size? {
  kind = try bytes.le32(layout.node_kind)
  next = bytes.load_le32(layout.node_next)
  if next != layout.no_node and not nodes.has(next) { return none }
  if kind == layout.kind_branch { return valid_branch_size(bytes, records, nodes) }
  if kind == layout.kind_byte_branch {
    return valid_links_end(
      bytes,
      byte_branch.targets,
      try byte_branch.valid_size(bytes),
      link => nodes.has(link),
    )
  }

  valid_links_end(bytes, layout.list_entries, layout.list_size(kind), link => records.has(link))
}

fn valid_branch_size(bytes: [u8], records: BitSet, nodes: BitSet) -> Size? {
  if bytes.size < layout.branch_cells { return none }
  selector = Selector.load(bytes, 0)
  last_lane = (selector.mask.bit_width() - 1) / 8
  if Offset.of(selector.offset + last_lane) is none { return none }

  targets_start = layout.branch_size(selector, 0)
  cells = try bytes.slice(layout.branch_cells, targets_start)
  var size = targets_start
  for i in 0..cells.size / layout.cell_size {
    cell = cells.load_le64(layout.cell_size * i)
    if cell == 0 { continue }
    if Int(cell >> 32) != size { return none }
    size += layout.address_size * u32.wrap(cell).count_ones()
  }

  valid_links_end(bytes, targets_start, size, link => is_target(link, records, nodes))
}

// Returns end, if the bytes go that far, and each address from start to there is known.
fn valid_links_end(bytes: [u8], start: Int, end: Int, is_known: fn(u32) -> Bool) -> Size? {
  claim if result is some(size) { start <= size <= bytes.size }

  addresses = try bytes.slice(start, end)
  for i in 0..addresses.size / layout.address_size {
    if not is_known(addresses.load_le32(layout.address_size * i)) { return none }
  }

  end
}
