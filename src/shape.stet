// For proofs: what a packed graph's bytes say, and when they're well formed. validate.stet is
// proved to accept only such bytes, and a lookup in them is proved to end, and not to panic.

import ./byte_branch
import ./layout
import ./selector { Selector }
import ./word { Word }

pub spec fn u32_at(packed: [u8], at: Int) -> u32 { packed.le32(at) else 0 }
pub spec fn u64_at(packed: [u8], at: Int) -> u64 { packed.le64(at) else 0 }

pub spec fn records_start(packed: [u8]) -> Int { u32_at(packed, layout.header_records) }
pub spec fn nodes_start(packed: [u8]) -> Int { u32_at(packed, layout.header_nodes) }
pub spec fn root(packed: [u8]) -> Int { u32_at(packed, layout.header_root) }

pub spec fn has_header(packed: [u8]) -> Bool {
  layout.header_size <= records_start(packed) <= nodes_start(packed) <= packed.size
    and packed.size <= layout.max_graph_size
}

pub spec fn is_well_formed(packed: [u8]) -> Bool {
  has_header(packed)
    and has_whole_records(packed)
    and (not has_screen(packed) or is_screen(packed))
    and (rest(packed) == layout.no_node or is_node(packed, rest(packed)))
}

// Records.

pub spec fn word_at(packed: [u8], at: Int) -> Word {
  (offset, tested) = layout.from_place(u64_at(packed, at))
  Word { offset, tested, mask: u64_at(packed, at + 8), value: u64_at(packed, at + 16) }
}

pub spec fn word_count(packed: [u8], record: Int) -> Int {
  u32_at(packed, record + layout.record_word_count)
}

pub spec fn word_start(record: Int, index: Int) -> Int {
  record + layout.record_words + layout.word_size * index
}

pub spec fn word(packed: [u8], record: Int, index: Int) -> Word {
  opaque
  word_at(packed, word_start(record, index))
}

pub spec fn words(packed: [u8], record: Int) -> [Word] {
  opaque

  claim result.size == word_count(packed, record)
  claim every i in 0..result.size { result[i] == word(packed, record, i) }

  range_list(0, word_count(packed, record)).map(i => word(packed, record, i))
}

pub spec fn signature_index(packed: [u8], record: Int) -> Int {
  u32_at(packed, record + layout.record_signature_index)
}

pub spec fn name(packed: [u8], record: Int) -> [u8]? {
  start = u32_at(packed, record + layout.record_name)
  end = start + u32_at(packed, record + layout.record_name_size)
  if end <= packed.size { packed[start..end] } else { none }
}

pub spec fn record_end(packed: [u8], record: Int) -> Int {
  word_start(record, word_count(packed, record))
}

// Whether stepping from one record to the next leads from start to this address.
pub spec fn follows(packed: [u8], start: Int, record: Int) -> Bool {
  decreases max(record - start, 0)

  start == record or (start < record and follows(packed, record_end(packed, start), record))
}

pub spec fn has_record_shape(packed: [u8], record: Int) -> Bool {
  records_start(packed) <= record
    and record_end(packed, record) <= nodes_start(packed)
    and (name(packed, record) is some(text) and is_utf8(text))
    and every i in 0..word_count(packed, record) { word(packed, record, i).is_in_range() }
}

pub spec fn is_record(packed: [u8], record: Int) -> Bool {
  opaque

  claim if result {
    records_start(packed) <= record and record_end(packed, record) <= nodes_start(packed)
  }

  follows(packed, records_start(packed), record) and has_record_shape(packed, record)
}

// Whether each step from one record leads to another, until the nodes start.
pub spec fn has_whole_records(packed: [u8]) -> Bool {
  opaque

  every at in 0..nodes_start(packed) {
    if follows(packed, records_start(packed), at) { is_record(packed, at) }
  }
}

pub spec fn matches(packed: [u8], record: Int, file: [u8]) -> Bool {
  opaque

  claim if result { is_record(packed, record) }

  is_record(packed, record) and every i in 0..word_count(packed, record) {
    word(packed, record, i).is_tidy() and word(packed, record, i).passes(file)
  }
}

// Nodes.

pub spec fn kind(packed: [u8], node: Int) -> Int { u32_at(packed, node + layout.node_kind) }
pub spec fn next(packed: [u8], node: Int) -> Int { u32_at(packed, node + layout.node_next) }

// Whether one of a run of links is stored at this address.
pub spec fn is_among(at: Int, start: Int, count: Int) -> Bool {
  start <= at < start + layout.address_size * count and (at - start) % layout.address_size == 0
}

pub spec fn entry(packed: [u8], list: Int, index: Int) -> Int {
  u32_at(packed, list + layout.list_entries + layout.address_size * index)
}

pub spec fn has_entries(packed: [u8], node: Int) -> Bool {
  node + layout.list_entries + layout.address_size * kind(packed, node) <= packed.size
    and every i in 0..kind(packed, node) { is_record(packed, entry(packed, node, i)) }
}

pub spec fn selector(packed: [u8], branch: Int) -> Selector {
  opaque
  (offset, low_byte) = layout.from_place(u64_at(packed, branch + layout.branch_place))
  Selector {
    offset,
    mask: u64_at(packed, branch + layout.branch_mask),
    multiplier: u64_at(packed, branch + layout.branch_multiplier),
    shift: low_byte % 64,
  }
}

// Where a branch keeps its target for a slot, if it has one.
pub spec fn slot_link(packed: [u8], branch: Int, slot: Int) -> Int? {
  opaque
  cell = u64_at(packed, branch + layout.branch_cells + layout.cell_size * slot.floor_div(32))
  bit = u32(1) << slot.floor_mod(32)
  if u32.wrap(cell) & bit == 0 { return none }
  branch + Int(cell >> 32) + layout.address_size * (u32.wrap(cell) & (bit - 1)).count_ones()
}

pub spec fn has_branch_shape(packed: [u8], branch: Int) -> Bool {
  chosen = selector(packed, branch)
  chosen.is_in_range()
    and branch + layout.branch_cells + layout.cell_size * chosen.cell_count() <= packed.size
    and every slot in 0..chosen.slot_count() {
      if slot_link(packed, branch, slot) is some(at) { at + layout.address_size <= packed.size }
    }
}

// Whether there's a whole node here, which only links to records, and to such nodes below it.
pub spec fn is_node(packed: [u8], node: Int) -> Bool {
  opaque

  decreases max(node, 0)
  claim if result {
    nodes_start(packed) <= node <= packed.size - layout.node_head_size
  }

  if not nodes_start(packed) <= node <= packed.size - layout.node_head_size { return false }
  after = next(packed, node)
  if after != layout.no_node and not (after < node and is_node(packed, after)) { return false }

  if kind(packed, node) == layout.kind_branch {
    has_branch_shape(packed, node) and every slot in 0..selector(packed, node).slot_count() {
      if slot_link(packed, node, slot) is some(at) {
        arm = u32_at(packed, at)
        is_record(packed, arm) or (arm < node and is_node(packed, arm))
      }
    }
  } else if kind(packed, node) == layout.kind_byte_branch {
    node + byte_branch.targets <= packed.size and every key: u8 {
      if byte_branch.key_link(packed, node, key) is some(at) {
        packed.le32(at) is some(arm) and arm < node and is_node(packed, arm)
      }
    }
  } else {
    has_entries(packed, node)
  }
}

pub spec fn is_target(packed: [u8], link: Int) -> Bool {
  is_record(packed, link) or is_node(packed, link)
}

pub spec fn is_arm(packed: [u8], branch: Int, arm: Int) -> Bool {
  is_record(packed, arm) or (arm < branch and is_node(packed, arm))
}

// The screen.

pub spec fn has_screen(packed: [u8]) -> Bool {
  root(packed) != layout.no_node and kind(packed, root(packed)) == layout.kind_screen
}

// The node that every file goes to, after any screen.
pub spec fn rest(packed: [u8]) -> Int {
  if has_screen(packed) { next(packed, root(packed)) } else { root(packed) }
}

pub spec fn branch_count(packed: [u8]) -> Int {
  if has_screen(packed) { u32_at(packed, root(packed) + layout.screen_branch_count) } else { 0 }
}

pub spec fn gate_count(packed: [u8]) -> Int {
  if has_screen(packed) { u32_at(packed, root(packed) + layout.screen_gate_count) } else { 0 }
}

pub spec fn question_count(packed: [u8]) -> Int { branch_count(packed) + gate_count(packed) }

pub spec fn branch_start(packed: [u8], index: Int) -> Int {
  root(packed) + layout.screen_branches + layout.address_size * index
}

pub spec fn gate_start(packed: [u8], index: Int) -> Int {
  branch_start(packed, branch_count(packed)) + layout.gate_size * index
}

pub spec fn question_start(packed: [u8], index: Int) -> Int {
  gate_start(packed, gate_count(packed)) + layout.question_size * index
}

pub spec fn branch(packed: [u8], index: Int) -> Int { u32_at(packed, branch_start(packed, index)) }

pub spec fn gate_target(packed: [u8], index: Int) -> Int {
  u32_at(packed, gate_start(packed, index) + layout.gate_target)
}

pub spec fn question_target(packed: [u8], index: Int) -> Int {
  u32_at(packed, question_start(packed, index) + layout.question_target)
}

pub spec fn is_branch(packed: [u8], node: Int) -> Bool {
  is_node(packed, node) and kind(packed, node) == layout.kind_branch
}

pub spec fn is_screen(packed: [u8]) -> Bool {
  question_start(packed, question_count(packed)) == packed.size
    and packed[root(packed) + layout.screen_prefetch_count] <= layout.max_prefetches
    and (every i in 0..branch_count(packed) { is_branch(packed, branch(packed, i)) })
    and (every i in 0..gate_count(packed) { is_target(packed, gate_target(packed, i)) })
    and every i in 0..question_count(packed) { is_target(packed, question_target(packed, i)) }
}
