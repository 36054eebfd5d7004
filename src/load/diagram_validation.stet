// Checks a diagram from outside, so that a walk over it can't go out of range or run for long.

import bitset { BitSet }
import ../format/byte_branch
import ../format/layout
import ../format/screen { Screen }
import ../format/sections
import ../format/selector { Selector }
import ../format/word { Word }
import ../signature { Offset }
import ../spec/shape
import ./cost { Costs }

// malformed has the address of the header, record or node that's at fault. In a graph with
// searches, it has that of the section.
pub type Damaged = not_a_graph | wrong_checksum | malformed(Size)

Damaged is Shown {
  fn text(self) -> Text {
    match self {
      :not_a_graph => "this isn't a packed graph in a known format"
      :wrong_checksum => "the graph was changed or cut short after it was built"
      :malformed(address) => "the graph is malformed at byte {address}"
    }
  }
}

// The addresses of the records and the nodes that have passed so far.
data Checked { records: BitSet, nodes: BitSet }

spec fn are_records(diagram: [u8], records: BitSet) -> Bool {
  every at: Int {
    if records.has(at) { shape.is_record(diagram, at) }
  }
}

spec fn Checked.are_below(self, diagram: [u8], end: Int) -> Bool {
  shape.has_header(diagram)
    and shape.nodes_start(diagram) <= end <= diagram.size
    and are_records(diagram, @records)
    and every at: Int {
      if @nodes.has(at) { at < end and shape.is_node(diagram, at) }
    }
}

fn Checked.has_target(self, link: u32) -> Bool { @records.has(link) or @nodes.has(link) }

pub fn validate_diagram(diagram: [u8]) fails Damaged {
  claim never panics
  claim terminates
  claim if succeeds {
    shape.is_diagram(diagram) and not sections.has_searches(diagram)
  }

  if not layout.header_size <= diagram.size <= layout.max_graph_size { fail :not_a_graph }
  if not (diagram.starts_with(layout.magic) or diagram.starts_with(layout.first_magic)) {
    fail :not_a_graph
  }

  if diagram.load_le32(layout.header_checksum) != layout.checksum(diagram) { fail :wrong_checksum }

  records_start = Int(diagram.load_le32(layout.header_records))
  nodes_start = Int(diagram.load_le32(layout.header_nodes))
  if not layout.header_size <= records_start <= nodes_start <= diagram.size { fail :malformed(0) }
  var checked = Checked {
    records: valid_records(diagram, records_start, nodes_start),
    nodes: BitSet.new(),
  }

  // A screen is the root, and takes up the end of the diagram.
  root = Int(diagram.load_le32(layout.header_root))
  has_screen = root >= nodes_start and diagram.le32(root + layout.node_kind) == layout.kind_screen
  nodes_end = if has_screen { root } else { diagram.size }

  // A node is only added once it has been checked, so it can't link to itself or to a later one.
  var at: Size = nodes_start, costs = Costs.new(diagram, nodes_start)
  while at < nodes_end {
    // This is why every walk ends: all that a node may link to is well formed, and below it.
    invariant checked.are_below(diagram, at)

    end = valid_node_end(diagram, at, checked) else fail :malformed(at)
    if end > nodes_end or not costs.add(at, end) { fail :malformed(at) }
    checked.nodes.add(at)
    at = end
  }

  if has_screen {
    if not is_valid_screen(diagram, root, checked) { fail :malformed(root) }
  } else if root != layout.no_node and not checked.nodes.has(root) {
    fail :malformed(0)
  }

  if not costs.allow(Screen.of(diagram)) { fail :malformed(root) }
}

pub fn valid_records(diagram: [u8], start: Size, end: Size) -> BitSet fails Damaged {
  proved require shape.has_header(diagram)
  proved require start == shape.records_start(diagram), end == shape.nodes_start(diagram)
  claim never panics
  claim if succeeds {
    are_records(diagram, result) and shape.has_whole_records(diagram)
  }

  names = diagram[layout.header_size..start].utf8() else fail :malformed(layout.header_size)
  var records = BitSet.new(), at = start
  while at < end {
    invariant every later: Int {
      if shape.follows(diagram, at, later) { shape.follows(diagram, start, later) }
    }

    invariant every record: Int {
      if shape.follows(diagram, start, record) {
        shape.is_record(diagram, record) or shape.follows(diagram, at, record)
      }
    }

    size = valid_record_size(diagram, at, names) else fail :malformed(at)
    records.add(at)
    at += size
  }

  records
}

// Returns the size of a record, or none if it's malformed.
fn valid_record_size(diagram: [u8], record: Size, names: Str) -> Size? {
  proved require shape.has_header(diagram), shape.records_start(diagram) <= record <= diagram.size
  proved require names.bytes == diagram[layout.header_size..shape.records_start(diagram)]
  claim never panics
  claim if result is some(size) {
    shape.has_record_shape(diagram, record) and record + size == shape.record_end(diagram, record)
  }

  word_count = try diagram.le32(record + layout.record_word_count)
  size = layout.record_size(word_count)
  if record + size > diagram.load_le32(layout.header_nodes) { return none }

  name_start = Int(diagram.load_le32(record + layout.record_name)) - layout.header_size
  name_end = name_start + diagram.load_le32(record + layout.record_name_size)
  _name = try names.slice(name_start, name_end)
  prove shape.name(diagram, record) == _name.bytes

  for i in 0..Int(word_count) {
    word = Word.load(diagram, record + layout.record_words + layout.word_size * i)
    if Offset.of(word.end() - 1) is none { return none }
  }

  size
}

// Returns the address after a node, or none if it's malformed.
fn valid_node_end(diagram: [u8], node: Size, checked: Checked) -> Size? {
  proved require checked.are_below(diagram, node)
  claim never panics
  claim if result is some(end) { node < end and shape.is_node(diagram, node) }

  kind = try diagram.le32(node + layout.node_kind)
  next = diagram.load_le32(node + layout.node_next)
  if next != layout.no_node and not checked.nodes.has(next) { return none }
  if kind == layout.kind_branch {
    (start, count) = try valid_branch_links(diagram, node)
    return valid_links_end(diagram, start, count, link => checked.has_target(link))
  }

  if kind == layout.kind_byte_branch {
    count = try byte_branch.valid_arm_count(diagram, node)
    return valid_links_end(
      diagram,
      node + byte_branch.targets,
      count,
      link => checked.nodes.has(link),
    )
  }

  valid_links_end(diagram, node + layout.list_entries, kind, link => checked.records.has(link))
}

// Returns where a branch's targets start and how many it has, or none if it's malformed.
pub fn valid_branch_links(diagram: [u8], node: Size) -> (Size, Size)? {
  claim never panics
  claim if result is some((start, count)) {
    selector = shape.selector(diagram, node)
    selector.is_in_range()
      and start == node + layout.branch_cells + layout.cell_size * selector.cell_count()
      and every slot in 0..selector.slot_count() {
        if shape.slot_link(diagram, node, slot) is some(at) { shape.is_among(at, start, count) }
      }
  }

  if node + layout.branch_cells > diagram.size { return none }
  selector = Selector.load(diagram, node)
  last_lane = (selector.mask.bit_width() - 1) / 8
  if Offset.of(selector.offset + last_lane) is none { return none }

  start = node + layout.branch_size(selector, 0)
  if start > diagram.size { return none }
  var count: Size = 0
  for i in 0..selector.cell_count() {
    invariant count <= 64 * i
    invariant every slot in 0..layout.slots_per_cell * i {
      if shape.slot_link(diagram, node, slot) is some(at) { shape.is_among(at, start, count) }
    }

    cell = diagram.load_le64(node + layout.branch_cells + layout.cell_size * i)
    if cell == 0 { continue }
    if node + Int(cell >> 32) != start + layout.address_size * count { return none }
    prove every slot in layout.slots_per_cell * i..layout.slots_per_cell * (i + 1) {
      if shape.slot_link(diagram, node, slot) is some(at) {
        shape.is_among(at, start, count + u32.wrap(cell).count_ones())
      }
    } by {
      lower_bits_are_fewer(u32.wrap(cell), slot.floor_mod(32))
    }

    count += u32.wrap(cell).count_ones()
  }

  (start, count)
}

proof fn lower_bits_are_fewer(bits: u32, position: Int) {
  require 0 <= position < 32

  spec bit = u32(1) << position
  claim if bits & bit != 0 { (bits & (bit - 1)).count_ones() < bits.count_ones() }
}

// Returns the address after a run of links, if the diagram goes that far, and each of them is
// known.
fn valid_links_end(diagram: [u8], start: Size, count: Size, is_known: fn(u32) -> Bool) -> Size? {
  claim if result is some(end) {
    end == start + layout.address_size * count and end <= diagram.size
  }

  claim if result is not none {
    every at: Int {
      if shape.is_among(at, start, count) { is_known(shape.u32_at(diagram, at)) }
    }
  }

  end = start + layout.address_size * count
  if end > diagram.size { return none }
  for i in 0..count {
    if not is_known(diagram.load_le32(start + layout.address_size * i)) { return none }
  }

  end
}

fn is_valid_screen(diagram: [u8], root: Size, checked: Checked) -> Bool {
  proved require checked.are_below(diagram, root),
    root == shape.root(diagram),
    shape.has_screen(diagram),
    shape.has_whole_records(diagram)
  claim never panics
  claim if result { shape.is_diagram(diagram) }

  gate_count = Int(diagram.le32(root + layout.screen_gate_count) else return false)
  branch_count = Int(diagram.load_le32(root + layout.screen_branch_count))
  if diagram.size != root + layout.screen_size(branch_count, gate_count) { return false }
  if diagram[root + layout.screen_prefetch_count] > layout.max_prefetches { return false }

  next = diagram.load_le32(root + layout.node_next)
  if next != layout.no_node and not checked.nodes.has(next) { return false }

  branches = root + layout.screen_branches
  for i in 0..branch_count {
    invariant every k in 0..i { shape.is_branch(diagram, shape.branch(diagram, k)) }

    link = Int(diagram.load_le32(branches + layout.address_size * i))
    if not checked.nodes.has(link) or diagram.le32(link + layout.node_kind) != layout.kind_branch {
      return false
    }
  }

  gates = branches + layout.address_size * branch_count
  for i in 0..gate_count {
    invariant every k in 0..i { shape.is_target(diagram, shape.gate_target(diagram, k)) }

    target = diagram.load_le32(gates + layout.gate_size * i + layout.gate_target)
    if not checked.has_target(target) { return false }
  }

  questions = gates + layout.gate_size * gate_count
  for i in 0..branch_count + gate_count {
    invariant every k in 0..i { shape.is_target(diagram, shape.question_target(diagram, k)) }

    target = diagram.load_le32(questions + layout.question_size * i + layout.question_target)
    if not checked.has_target(target) { return false }
  }

  true
}
