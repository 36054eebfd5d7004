// Follows a diagram to the best record that a file matches.

import ../format/byte_branch
import ../format/lane { lane_of, with_lane }
import ../format/layout
import ../format/selector { Selector }
import ../signature { Offset }
import ../spec/paths { is_missed, reaches }
import ../spec/shape
import ./record as records { is_confirmed }
import ./source { Source, agrees, has_read_on }

// Whether this is no record at all, or one that the file has been seen to match.
pub spec fn is_sound<S: Source>(diagram: [u8], best: Int, input: S) -> Bool {
  best == layout.no_record or is_confirmed(diagram, best, input)
}

// Returns the best record that a file matches, of best_so_far and those that start leads to. That
// can be a node or a record.
pub inline fn follow<S: Source, E>(
  diagram: [u8],
  start: u32,
  best_so_far: u32,
  edit input: S,
  byte_at: fn(Offset) -> u8? fails E,
) -> u32 fails E {
  proved require shape.has_header(diagram), is_sound(diagram, best_so_far, input)
  proved require start == layout.no_node or shape.is_target(diagram, start)
  claim if succeeds { source.is_faithful(old input, input) }
  claim if succeeds {
    has_read_on(old input, input) and is_sound(diagram, result, input)
  }

  claim if succeeds { result <= best_so_far }
  claim every file: List<u8> {
    every wanted: Int {
      if succeeds and agrees(input, file) and is_missed(diagram, wanted, file, result) {
        not reaches(diagram, start, wanted, file)
      }
    }
  }

  nodes_start = diagram.load_le32(layout.header_nodes)
  var best = best_so_far, node: Size = start, next = layout.no_node
  while node != layout.no_node {
    spec is_at_record = layout.no_node < node < nodes_start

    invariant node == layout.no_node or shape.is_target(diagram, node)
    invariant next == layout.no_node or shape.is_node(diagram, next)
    invariant has_read_on(old input, input) and is_sound(diagram, best, input)
    invariant best <= best_so_far
    invariant every file: List<u8> {
      every wanted: Int {
        if agrees(input, file)
            and is_missed(diagram, wanted, file, best)
            and reaches(diagram, start, wanted, file) {
          reaches(diagram, node, wanted, file)
            or (is_at_record and reaches(diagram, next, wanted, file))
        }
      }
    }

    decreases if is_at_record { 2 * Int(next) + 1 } else { 2 * node }

    if node < nodes_start {
      if node < best and records.matches(diagram, node, edit input, byte_at) { best = u32(node) }
      node = next
      continue
    }

    head = diagram[node..node + layout.node_head_size]
    if best <= head.load_le32(layout.node_best) { break }

    next = head.load_le32(layout.node_next)
    kind = head.load_le32(layout.node_kind)
    prove next == shape.next(diagram, node) and kind == shape.kind(diagram, node)
    if kind == layout.kind_branch {
      node = branch_target(diagram, node, edit input, byte_at) else next
    } else if kind == layout.kind_byte_branch {
      node = byte_branch.target(diagram, node, edit input, byte_at) else next
    } else {
      best = best_in_list(diagram, node, kind, best, edit input, byte_at)
      node = next
    }
  }

  best
}

inline fn best_in_list<S: Source, E>(
  diagram: [u8],
  node: Size,
  size: Size,
  best_so_far: u32,
  edit input: S,
  byte_at: fn(Offset) -> u8? fails E,
) -> u32 fails E {
  proved require shape.has_header(diagram), is_sound(diagram, best_so_far, input)
  proved require shape.has_entries(diagram, node), size == shape.kind(diagram, node)
  claim if succeeds { source.is_faithful(old input, input) }
  claim if succeeds {
    has_read_on(old input, input) and is_sound(diagram, result, input)
  }

  claim if succeeds { result <= best_so_far }
  claim every file: List<u8> {
    every wanted: Int {
      if succeeds and agrees(input, file) and is_missed(diagram, wanted, file, result) {
        not paths.lists(diagram, node, wanted)
      }
    }
  }

  var best = best_so_far
  for i in 0..size {
    invariant has_read_on(old input, input) and is_sound(diagram, best, input)
    invariant best <= best_so_far
    invariant every file: List<u8> {
      every k in 0..i {
        if agrees(input, file) {
          not is_missed(diagram, shape.entry(diagram, node, k), file, best)
        }
      }
    }

    record = diagram.load_le32(node + layout.list_entries + layout.address_size * i)
    prove record == shape.entry(diagram, node, i)
    if record >= best { break }
    if records.matches(diagram, record, edit input, byte_at) { best = record }
  }

  best
}

// Returns the arm that the file's bytes select, or none if they fail all the branch's candidates.
inline fn branch_target<S: Source, E>(
  diagram: [u8],
  node: Size,
  edit input: S,
  byte_at: fn(Offset) -> u8? fails E,
) -> u32? fails E {
  proved require shape.is_branch(diagram, node)
  claim if succeeds { source.is_faithful(old input, input) }
  claim if succeeds { has_read_on(old input, input) }
  claim if succeeds and result is some(arm) { shape.is_arm(diagram, node, arm) }
  claim every file: List<u8> {
    if succeeds and agrees(input, file) { result == paths.arm(diagram, node, file) }
  }

  selector = Selector.load(diagram, node)
  bytes = try selected_bytes(selector, edit input, byte_at)
  prove every file: List<u8> {
    if agrees(input, file) {
      bytes & selector.mask == paths.window(file, selector.offset) & selector.mask
    }
  } by {
    paths.same_lanes_are_equal(bytes, paths.window(file, selector.offset), selector.mask)
  }

  arm_for(diagram, node, selector, bytes)
}

// Returns a branch's target for these eight bytes, if it has one.
pub inline fn arm_for(diagram: [u8], node: Size, selector: Selector, bytes: u64) -> u32? {
  proved require shape.is_branch(diagram, node), selector == shape.selector(diagram, node)
  claim never panics
  claim if result is some(arm) { shape.is_arm(diagram, node, arm) }
  claim result == paths.key_arm(diagram, node, bytes & selector.mask)

  slot = selector.slot_of(bytes)
  prove (bytes & selector.mask) & selector.mask == bytes & selector.mask
  prove slot == selector.slot_of(bytes & selector.mask)
  proof unfold shape.slot_link(diagram, node, Int(slot))
  slot_target(diagram, node, slot)
}

pub inline fn slot_target(diagram: [u8], node: Size, slot: u64) -> u32? {
  claim result == paths.slot_arm(diagram, node, Int(slot))

  cell = diagram.load_le64(
    node + layout.branch_cells + layout.cell_size * Int(slot / layout.slots_per_cell)
  )

  bit = u32(1) << Int(slot % layout.slots_per_cell)
  if u32.wrap(cell) & bit == 0 { return none }
  earlier = (u32.wrap(cell) & (bit - 1)).count_ones()
  diagram.load_le32(node + Int(cell >> 32) + layout.address_size * earlier)
}

// Returns none if a byte under the mask is missing.
pub inline fn selected_bytes<S: Source, E>(
  selector: Selector,
  edit input: S,
  byte_at: fn(Offset) -> u8? fails E,
) -> u64? fails E {
  proved require selector.is_in_range()
  claim if succeeds { source.is_faithful(old input, input) }
  claim if succeeds { has_read_on(old input, input) }
  claim every file: List<u8> {
    if succeeds and agrees(input, file) {
      (result is not none) == paths.has_bytes_for(file, selector)
    }
  }

  claim if succeeds and result is some(found) {
    every lane in 0..8 {
      lane_of(selector.mask, lane) == 0
        or input.known(selector.offset + lane) == lane_of(found, lane)
    }
  }

  if input.eight_at(selector.offset) is some(all) { return all }

  var bytes = u64(0)
  for lane in 0..8 {
    invariant has_read_on(old input, input)
    invariant every k in 0..8 {
      if k >= lane {
        lane_of(bytes, k) == 0
      } else {
        lane_of(selector.mask, k) == 0 or input.known(selector.offset + k) == lane_of(bytes, k)
      }
    }

    if u8.wrap(selector.mask >> (8 * lane)) == 0 { continue }
    bytes = with_lane(bytes, lane, try input.get(selector.offset + lane, byte_at))
  }

  bytes
}
