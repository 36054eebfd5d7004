// Works out the most that a lookup could read of a diagram, whatever the file.
//
// In a diagram that was built, a lookup meets no node or record twice, so that's less than the
// diagram's size. A forged one could lead to the same few again and again, for hours.

import ../format/byte_branch
import ../format/layout
import ../format/screen { Screen }
import ../format/selector { Selector }

// A cost is the bytes of the records that a walk may try, and of the heads of the nodes on its way.
pub type Costs { diagram: [u8], nodes_start: Size, of_nodes: List<u32> }

pub fn Costs.new(diagram: [u8], nodes_start: Size) -> Costs {
  proved require nodes_start <= diagram.size

  most_nodes = (diagram.size - nodes_start) / layout.node_head_size
  Costs { diagram, nodes_start, of_nodes: List.filled(most_nodes, u32(0)) }
}

// No node is smaller than its head, so each has a position of its own.
fn Costs.position(self, node: Size) -> Int { (node - @nodes_start) / layout.node_head_size }

// Adds a node whose links are all to records, or to nodes that have been added. Returns false if
// it costs more than any diagram's size.
pub fn Costs.add(edit self, node: Size, end: Size) -> Bool {
  claim never panics

  cost = @of_new_node(node, end) else return false
  edit kept = @of_nodes.get(@position(node)) else return false
  kept = u32.of(cost) else return false
  true
}

// Whether all the ways through the screen, and then its next node, cost at most this diagram's
// size.
pub fn Costs.allow(self, screen: Screen) -> Bool {
  claim never panics

  rest = @of_link(screen.next) else return false
  branches = @total(screen.branches, layout.address_size, 0) else return false
  gates = @total(screen.gates, layout.gate_size, layout.gate_target) else return false
  questions =
    @total(screen.questions, layout.question_size, layout.question_target) else return false
  max(Int(branches) + gates, questions) + rest <= @diagram.size
}

fn Costs.of_new_node(self, node: Size, end: Size) -> Int? {
  bytes = try @diagram.slice(node, end)
  kind = try bytes.le32(layout.node_kind)
  rest = try @of_link(bytes.load_le32(layout.node_next))
  onward = if kind == layout.kind_branch {
    if bytes.size < layout.branch_cells { return none }
    arms_start = layout.branch_size(Selector.load(bytes, 0), 0)
    try @dearest_arm(try bytes.slice(arms_start, bytes.size), rest)
  } else if kind == layout.kind_byte_branch {
    try @dearest_arm(try bytes.slice(byte_branch.targets, bytes.size), rest)
  } else {
    Int(rest) + (try @total(bytes[layout.list_entries..], layout.address_size, 0))
  }

  layout.node_head_size + onward
}

// A walk takes one arm or none. It goes on to the branch's next node, unless that arm is a node.
fn Costs.dearest_arm(self, arms: [u8], rest: u32) -> Int? {
  claim if result is some(cost) { 0 <= cost < 1 << 33 }

  var most = Int(rest)
  for i in 0..arms.size / layout.address_size {
    arm = arms.load_le32(layout.address_size * i)
    most = max(most, Int(try @of_link(arm)) + (if arm < @nodes_start { rest } else { 0 }))
  }

  most
}

// Adds up the links that are this far into each of some items.
fn Costs.total(self, items: [u8], item_size: Size, link_at: Size) -> u32? {
  proved require link_at + layout.address_size <= item_size

  var sum = u32(0), left = items
  while left.size >= item_size {
    sum = try sum.checked_add(try @of_link(left.load_le32(link_at)))
    left = left[item_size..]
  }

  sum
}

inline fn Costs.of_link(self, link: u32) -> u32? {
  if link == layout.no_node { return 0 }
  if link >= @nodes_start { return @of_nodes.get(@position(link)) }
  u32.of(layout.record_size(try @diagram.le32(Int(link) + layout.record_word_count)))
}
