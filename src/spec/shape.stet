// For proofs: what a diagram's bytes say, and when they're well formed. validate_diagram is
// proved to accept only such bytes, and a lookup in them is proved to end, and not to panic.

import ../format/byte_branch
import ../format/layout
import ../format/selector { Selector }
import ../format/word { Word }

pub spec fn u32_at(diagram: [u8], at: Int) -> u32 { diagram.le32(at) else 0 }
pub spec fn u64_at(diagram: [u8], at: Int) -> u64 { diagram.le64(at) else 0 }

pub spec fn records_start(diagram: [u8]) -> Int { u32_at(diagram, layout.header_records) }
pub spec fn nodes_start(diagram: [u8]) -> Int { u32_at(diagram, layout.header_nodes) }
pub spec fn root(diagram: [u8]) -> Int { u32_at(diagram, layout.header_root) }

pub spec fn has_header(diagram: [u8]) -> Bool {
  layout.header_size <= records_start(diagram) <= nodes_start(diagram) <= diagram.size
    and diagram.size <= layout.max_graph_size
}

// Whether the bytes are a well-formed diagram.
pub spec fn is_diagram(diagram: [u8]) -> Bool {
  has_header(diagram)
    and has_whole_records(diagram)
    and (not has_screen(diagram) or is_screen(diagram))
    and (rest(diagram) == layout.no_node or is_node(diagram, rest(diagram)))
}

// Records.

pub spec fn word_at(diagram: [u8], at: Int) -> Word {
  (offset, tested) = layout.from_place(u64_at(diagram, at))
  Word { offset, tested, mask: u64_at(diagram, at + 8), value: u64_at(diagram, at + 16) }
}

pub spec fn word_count(diagram: [u8], record: Int) -> Int {
  u32_at(diagram, record + layout.record_word_count)
}

pub spec fn word_start(record: Int, index: Int) -> Int {
  record + layout.record_words + layout.word_size * index
}

pub spec fn word(diagram: [u8], record: Int, index: Int) -> Word {
  opaque
  word_at(diagram, word_start(record, index))
}

pub spec fn words(diagram: [u8], record: Int) -> [Word] {
  opaque

  claim result.size == word_count(diagram, record)
  claim every i in 0..result.size { result[i] == word(diagram, record, i) }

  range_list(0, word_count(diagram, record)).map(i => word(diagram, record, i))
}

pub spec fn signature_index(diagram: [u8], record: Int) -> Int {
  u32_at(diagram, record + layout.record_signature_index)
}

pub spec fn name(diagram: [u8], record: Int) -> [u8]? {
  start = u32_at(diagram, record + layout.record_name)
  end = start + u32_at(diagram, record + layout.record_name_size)
  if end <= diagram.size { diagram[start..end] } else { none }
}

pub spec fn record_end(diagram: [u8], record: Int) -> Int {
  word_start(record, word_count(diagram, record))
}

// Whether stepping from one record to the next leads from start to this address.
pub spec fn follows(diagram: [u8], start: Int, record: Int) -> Bool {
  decreases max(record - start, 0)

  start == record or (start < record and follows(diagram, record_end(diagram, start), record))
}

pub spec fn has_record_shape(diagram: [u8], record: Int) -> Bool {
  records_start(diagram) <= record
    and record_end(diagram, record) <= nodes_start(diagram)
    and (name(diagram, record) is some(text) and is_utf8(text))
    and every i in 0..word_count(diagram, record) { word(diagram, record, i).is_in_range() }
}

pub spec fn is_record(diagram: [u8], record: Int) -> Bool {
  opaque

  claim if result {
    records_start(diagram) <= record and record_end(diagram, record) <= nodes_start(diagram)
  }

  follows(diagram, records_start(diagram), record) and has_record_shape(diagram, record)
}

// Whether each step from one record leads to another, until the nodes start.
pub spec fn has_whole_records(diagram: [u8]) -> Bool {
  opaque

  every at in 0..nodes_start(diagram) {
    if follows(diagram, records_start(diagram), at) { is_record(diagram, at) }
  }
}

pub spec fn matches(diagram: [u8], record: Int, file: [u8]) -> Bool {
  opaque

  claim if result { is_record(diagram, record) }

  is_record(diagram, record) and every i in 0..word_count(diagram, record) {
    word(diagram, record, i).is_tidy() and word(diagram, record, i).passes(file)
  }
}

// Nodes.

pub spec fn kind(diagram: [u8], node: Int) -> Int { u32_at(diagram, node + layout.node_kind) }
pub spec fn next(diagram: [u8], node: Int) -> Int { u32_at(diagram, node + layout.node_next) }

// Whether one of a run of links is stored at this address.
pub spec fn is_among(at: Int, start: Int, count: Int) -> Bool {
  start <= at < start + layout.address_size * count and (at - start) % layout.address_size == 0
}

pub spec fn entry(diagram: [u8], list: Int, index: Int) -> Int {
  u32_at(diagram, list + layout.list_entries + layout.address_size * index)
}

pub spec fn has_entries(diagram: [u8], node: Int) -> Bool {
  node + layout.list_entries + layout.address_size * kind(diagram, node) <= diagram.size
    and every i in 0..kind(diagram, node) { is_record(diagram, entry(diagram, node, i)) }
}

pub spec fn selector(diagram: [u8], branch: Int) -> Selector {
  opaque
  (offset, low_byte) = layout.from_place(u64_at(diagram, branch + layout.branch_place))
  Selector {
    offset,
    mask: u64_at(diagram, branch + layout.branch_mask),
    multiplier: u64_at(diagram, branch + layout.branch_multiplier),
    shift: low_byte % 64,
  }
}

// Where a branch keeps its target for a slot, if it has one.
pub spec fn slot_link(diagram: [u8], branch: Int, slot: Int) -> Int? {
  opaque
  cell = u64_at(diagram, branch + layout.branch_cells + layout.cell_size * slot.floor_div(32))
  bit = u32(1) << slot.floor_mod(32)
  if u32.wrap(cell) & bit == 0 { return none }
  branch + Int(cell >> 32) + layout.address_size * (u32.wrap(cell) & (bit - 1)).count_ones()
}

pub spec fn has_branch_shape(diagram: [u8], branch: Int) -> Bool {
  chosen = selector(diagram, branch)
  chosen.is_in_range()
    and branch + layout.branch_cells + layout.cell_size * chosen.cell_count() <= diagram.size
    and every slot in 0..chosen.slot_count() {
      if slot_link(diagram, branch, slot) is some(at) { at + layout.address_size <= diagram.size }
    }
}

// Whether there's a whole node here, which only links to records, and to such nodes below it.
pub spec fn is_node(diagram: [u8], node: Int) -> Bool {
  opaque

  decreases max(node, 0)
  claim if result {
    nodes_start(diagram) <= node <= diagram.size - layout.node_head_size
  }

  if not nodes_start(diagram) <= node <= diagram.size - layout.node_head_size { return false }
  after = next(diagram, node)
  if after != layout.no_node and not (after < node and is_node(diagram, after)) { return false }

  if kind(diagram, node) == layout.kind_branch {
    has_branch_shape(diagram, node) and every slot in 0..selector(diagram, node).slot_count() {
      if slot_link(diagram, node, slot) is some(at) {
        arm = u32_at(diagram, at)
        is_record(diagram, arm) or (arm < node and is_node(diagram, arm))
      }
    }
  } else if kind(diagram, node) == layout.kind_byte_branch {
    node + byte_branch.targets <= diagram.size and every key: u8 {
      if byte_branch.key_link(diagram, node, key) is some(at) {
        diagram.le32(at) is some(arm) and arm < node and is_node(diagram, arm)
      }
    }
  } else {
    has_entries(diagram, node)
  }
}

pub spec fn is_target(diagram: [u8], link: Int) -> Bool {
  is_record(diagram, link) or is_node(diagram, link)
}

pub spec fn is_arm(diagram: [u8], branch: Int, arm: Int) -> Bool {
  is_record(diagram, arm) or (arm < branch and is_node(diagram, arm))
}

// The screen.

pub spec fn has_screen(diagram: [u8]) -> Bool {
  root(diagram) != layout.no_node and kind(diagram, root(diagram)) == layout.kind_screen
}

// The node that every file goes to, after any screen.
pub spec fn rest(diagram: [u8]) -> Int {
  if has_screen(diagram) { next(diagram, root(diagram)) } else { root(diagram) }
}

pub spec fn branch_count(diagram: [u8]) -> Int {
  if has_screen(diagram) { u32_at(diagram, root(diagram) + layout.screen_branch_count) } else { 0 }
}

pub spec fn gate_count(diagram: [u8]) -> Int {
  if has_screen(diagram) { u32_at(diagram, root(diagram) + layout.screen_gate_count) } else { 0 }
}

pub spec fn question_count(diagram: [u8]) -> Int { branch_count(diagram) + gate_count(diagram) }

pub spec fn branch_start(diagram: [u8], index: Int) -> Int {
  root(diagram) + layout.screen_branches + layout.address_size * index
}

pub spec fn gate_start(diagram: [u8], index: Int) -> Int {
  branch_start(diagram, branch_count(diagram)) + layout.gate_size * index
}

pub spec fn question_start(diagram: [u8], index: Int) -> Int {
  gate_start(diagram, gate_count(diagram)) + layout.question_size * index
}

pub spec fn branch(diagram: [u8], index: Int) -> Int {
  u32_at(diagram, branch_start(diagram, index))
}

pub spec fn gate_target(diagram: [u8], index: Int) -> Int {
  u32_at(diagram, gate_start(diagram, index) + layout.gate_target)
}

pub spec fn question_target(diagram: [u8], index: Int) -> Int {
  u32_at(diagram, question_start(diagram, index) + layout.question_target)
}

pub spec fn is_branch(diagram: [u8], node: Int) -> Bool {
  is_node(diagram, node) and kind(diagram, node) == layout.kind_branch
}

pub spec fn is_screen(diagram: [u8]) -> Bool {
  question_start(diagram, question_count(diagram)) == diagram.size
    and diagram[root(diagram) + layout.screen_prefetch_count] <= layout.max_prefetches
    and (every i in 0..branch_count(diagram) { is_branch(diagram, branch(diagram, i)) })
    and (every i in 0..gate_count(diagram) { is_target(diagram, gate_target(diagram, i)) })
    and every i in 0..question_count(diagram) { is_target(diagram, question_target(diagram, i)) }
}
