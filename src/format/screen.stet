// Reads a diagram's root, which is a screen unless the diagram is just a plain list.

import ../signature { Offset }
import ../spec/paths
import ../spec/shape
import ./layout

// The parts of a diagram's root. If that isn't a screen, it has only a next node.
pub data Screen {
  prefetches: [u8] = [],
  branches: [u8] = [],
  gates: [u8] = [],
  questions: [u8] = [],
  next: u32,
}

spec fn is_part(part: [u8], diagram: [u8], start: Int, end: Int) -> Bool {
  part.size == end - start
    and (start == end or (0 <= start and end <= diagram.size and part == diagram[start..end]))
}

pub spec fn are_branches(branches: [u8], diagram: [u8]) -> Bool {
  is_part(branches, diagram, shape.branch_start(diagram, 0), shape.gate_start(diagram, 0))
}

pub spec fn are_questions(questions: [u8], diagram: [u8]) -> Bool {
  end = shape.question_start(diagram, shape.question_count(diagram))
  is_part(questions, diagram, shape.question_start(diagram, 0), end)
}

pub spec fn are_gates_from(gates: [u8], diagram: [u8], first: Int) -> Bool {
  0 <= first
    and is_part(gates, diagram, shape.gate_start(diagram, first), shape.question_start(diagram, 0))
}

// The number of gates that come before these.
pub spec fn gates_done(gates: [u8], diagram: [u8]) -> Int {
  shape.gate_count(diagram) - gates.size / layout.gate_size
}

pub inline fn Screen.of(diagram: [u8]) -> Screen {
  proved require shape.is_diagram(diagram)
  claim never panics
  claim result.next == shape.rest(diagram)
  claim are_branches(result.branches, diagram)
  claim are_gates_from(result.gates, diagram, 0)
  claim are_questions(result.questions, diagram)

  root = diagram.load_le32(layout.header_root)
  bytes = diagram[root..]
  if root == layout.no_node or bytes.load_le32(layout.node_kind) != layout.kind_screen {
    return Screen { next: root }
  }

  prefetch_count = Int(bytes[layout.screen_prefetch_count])
  gates_start =
    layout.screen_branches + layout.address_size * Int(bytes.load_le32(layout.screen_branch_count))
  gates_end = gates_start + layout.gate_size * Int(bytes.load_le32(layout.screen_gate_count))
  Screen {
    prefetches: bytes[layout.screen_prefetches..layout.screen_branches][..2 * prefetch_count],
    branches: bytes[layout.screen_branches..gates_start],
    gates: bytes[gates_start..gates_end],
    questions: bytes[gates_end..],
    next: bytes.load_le32(layout.node_next),
  }
}

pub data Question { bytes: [u8] } where bytes.size == layout.question_size

pub inline fn Screen.question(self, index: Size, diagram: ProofOnly<List<u8>>) -> Question {
  proved require are_questions(@questions, diagram), index < shape.question_count(diagram)
  claim result.best() == paths.question_best(diagram, index)
  claim result.target() == shape.question_target(diagram, index)
  claim result.offset() == paths.question_offset(diagram, index)
  claim every byte: u8 {
    result.has_answer(byte) == paths.is_answer(diagram, index, byte)
  }

  bytes = @questions.chunk(index, layout.question_size)
  Question { bytes }
}

pub inline fn Question.best(self) -> u32 { @bytes.load_le32(layout.question_best) }
pub inline fn Question.target(self) -> u32 { @bytes.load_le32(layout.question_target) }

pub inline fn Question.offset(self) -> Offset {
  layout.from_place(@bytes.load_le64(layout.question_place)).0
}

pub inline fn Question.has_answer(self, byte: u8) -> Bool {
  (@bytes.load_le64(layout.question_answers + 8 * (Int(byte) / 64)) >> (Int(byte) % 64)) & 1 == 1
}
