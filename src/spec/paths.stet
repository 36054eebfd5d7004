// For proofs: which records a well-formed diagram leads a file to. A lookup is proved to miss none
// of those, and audit.stet checks that they include all that the file matches.

import ../format/lane { lane_of }
import ../format/layout
import ../format/selector { Selector }
import ../format/word { Word }
import ./shape

// The eight bytes at an offset, with a 0 for any that's missing.
pub spec fn window(file: [u8], offset: Int) -> u64 {
  opaque

  claim every lane in 0..8 { lane_of(result, lane) == (file.get(offset + lane) else 0) }

  var bytes = u64(0)
  for lane in 0..8 { bytes |= u64(file.get(offset + lane) else 0) <<% (8 * lane) }
  bytes
}

pub spec fn has_bytes_for(file: [u8], selector: Selector) -> Bool {
  every lane in 0..8 {
    if lane_of(selector.mask, lane) != 0 { selector.offset + lane < file.size }
  }
}

pub spec fn slot_arm(diagram: [u8], branch: Int, slot: Int) -> u32? {
  shape.u32_at(diagram, try shape.slot_link(diagram, branch, slot))
}

pub spec fn key_arm(diagram: [u8], branch: Int, key: u64) -> u32? {
  slot_arm(diagram, branch, Int(shape.selector(diagram, branch).slot_of(key)))
}

// The arm that a branch sends a file down.
pub spec fn arm(diagram: [u8], branch: Int, file: [u8]) -> u32? {
  selector = shape.selector(diagram, branch)
  if not has_bytes_for(file, selector) { return none }
  key_arm(diagram, branch, window(file, selector.offset) & selector.mask)
}

// Whether a list has the record, with no worse one ahead of it.
pub spec fn lists(diagram: [u8], list: Int, record: Int) -> Bool {
  any i in 0..shape.kind(diagram, list) {
    shape.entry(diagram, list, i) == record
      and every k in 0..i { shape.entry(diagram, list, k) <= record }
  }
}

// Whether a walk from this node or record has to try the wanted one, unless it finds a better.
pub spec fn reaches(diagram: [u8], start: Int, wanted: Int, file: [u8]) -> Bool {
  decreases max(start, 0)

  if start < shape.nodes_start(diagram) { return start == wanted }
  if shape.u32_at(diagram, start + layout.node_best) > wanted { return false }

  // No such branch is built any more, so nothing is claimed about where one leads.
  kind = shape.kind(diagram, start)
  if kind == layout.kind_byte_branch { return false }

  next = shape.next(diagram, start)
  is_later = next < start and reaches(diagram, next, wanted, file)
  if kind != layout.kind_branch { return lists(diagram, start, wanted) or is_later }

  target = arm(diagram, start, file) else return is_later
  if target < shape.nodes_start(diagram) { return target == wanted or is_later }
  target < start and reaches(diagram, target, wanted, file)
}

pub spec fn branch_offset(diagram: [u8], index: Int) -> Int {
  shape.selector(diagram, shape.branch(diagram, index)).offset
}

pub spec fn gate(diagram: [u8], index: Int) -> Word {
  opaque
  shape.word_at(diagram, shape.gate_start(diagram, index))
}

// A lookup stops at the first of the screen's branches, or gates, that's beyond the file's end.
pub spec fn are_branches_in_order(diagram: [u8], count: Int) -> Bool {
  every j in 0..count {
    every i in 0..j { branch_offset(diagram, i) <= branch_offset(diagram, j) }
  }
}

pub spec fn are_gates_in_order(diagram: [u8], count: Int) -> Bool {
  every j in 0..count {
    every i in 0..j { gate(diagram, i).offset <= gate(diagram, j).offset }
  }
}

pub spec fn branch_reaches(diagram: [u8], index: Int, wanted: Int, file: [u8]) -> Bool {
  target = arm(diagram, shape.branch(diagram, index), file) else return false
  branch_offset(diagram, index) < file.size and reaches(diagram, target, wanted, file)
}

pub spec fn opens(file: [u8], word: Word) -> Bool {
  word.offset < file.size and window(file, word.offset) & word.mask == word.value
}

pub spec fn gate_reaches(diagram: [u8], index: Int, wanted: Int, file: [u8]) -> Bool {
  opens(file, gate(diagram, index))
    and reaches(diagram, shape.gate_target(diagram, index), wanted, file)
}

pub spec fn question_best(diagram: [u8], index: Int) -> Int {
  shape.u32_at(diagram, shape.question_start(diagram, index) + layout.question_best)
}

pub spec fn question_offset(diagram: [u8], index: Int) -> Int {
  Int(shape.u64_at(diagram, shape.question_start(diagram, index) + layout.question_place) >> 8)
}

pub spec fn is_answer(diagram: [u8], index: Int, byte: u8) -> Bool {
  answers = shape.question_start(diagram, index) + layout.question_answers
  (shape.u64_at(diagram, answers + 8 * (Int(byte) / 64)) >> (Int(byte) % 64)) & 1 == 1
}

pub spec fn question_reaches(diagram: [u8], index: Int, wanted: Int, file: [u8]) -> Bool {
  byte = file.get(question_offset(diagram, index)) else return false
  question_best(diagram, index) <= wanted
    and is_answer(diagram, index, byte)
    and reaches(diagram, shape.question_target(diagram, index), wanted, file)
}

pub spec fn is_found_in_memory(diagram: [u8], wanted: Int, file: [u8]) -> Bool {
  reaches(diagram, shape.rest(diagram), wanted, file)
    or (any i in 0..shape.branch_count(diagram) { branch_reaches(diagram, i, wanted, file) })
    or (any i in 0..shape.gate_count(diagram) { gate_reaches(diagram, i, wanted, file) })
}

pub spec fn is_found_on_demand(diagram: [u8], wanted: Int, file: [u8]) -> Bool {
  reaches(diagram, shape.rest(diagram), wanted, file)
    or any i in 0..shape.question_count(diagram) { question_reaches(diagram, i, wanted, file) }
}

// Whether every file is led to every record that it matches, whichever way it's read.
pub spec fn is_complete(diagram: [u8]) -> Bool {
  opaque
  are_branches_in_order(diagram, shape.branch_count(diagram))
    and are_gates_in_order(diagram, shape.gate_count(diagram))
    and every file: List<u8> {
      every wanted: Int {
        if shape.matches(diagram, wanted, file) {
          is_found_in_memory(diagram, wanted, file) and is_found_on_demand(diagram, wanted, file)
        }
      }
    }
}

// Whether the file matches this record, and it outranks the best that a lookup has found.
pub spec fn is_missed(diagram: [u8], wanted: Int, file: [u8], best: Int) -> Bool {
  shape.matches(diagram, wanted, file) and wanted < best
}

pub spec fn is_unbeaten(diagram: [u8], best: Int, file: [u8]) -> Bool {
  every wanted: Int { not is_missed(diagram, wanted, file, best) }
}

pub proof fn same_lanes_are_equal(a: u64, b: u64, mask: u64) {
  require every lane in 0..8 {
    lane_of(mask, lane) == 0 or lane_of(a, lane) == lane_of(b, lane)
  }

  claim a & mask == b & mask
}
