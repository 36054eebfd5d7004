// Finishes an audit at the root, by checking that the screen lets every candidate's files through.

import ../format/lane { lane_of }
import ../format/layout
import ../format/screen { Question, Screen, are_branches, are_gates_from, are_questions }
import ../format/selector { Selector }
import ../format/word { Word }
import ../spec/contents
import ../spec/paths
import ../spec/shape
import ./audit { Audit, Promise }
import ./implied { Implied }

// Whether every file is led to every record that it matches.
pub fn is_complete(diagram: [u8], records: [u32], promises: [Promise]) -> Bool {
  proved require shape.is_diagram(diagram), contents.has_only(diagram, records)
  claim if result { paths.is_complete(diagram) }

  if not audit.keeps_promises(diagram, records, promises) { return false }
  nodes = Audit { diagram, records, kept: promises }
  screen = Screen.of(diagram)

  var in_memory = List.filled(records.size, false)
  for rank in nodes.ranks_from(screen.next) { in_memory[rank] = true }

  var on_demand = copy in_memory
  mark_questions(nodes, screen, edit on_demand)
  mark_branches(nodes, screen.branches, edit in_memory)
    and mark_gates(nodes, screen.gates, edit in_memory)
    and not in_memory.has(false)
    and not on_demand.has(false)
}

spec fn are_found_in_memory(nodes: Audit, marks: [Bool]) -> Bool {
  marks.size == nodes.records.size and every rank, record in nodes.records {
    every file: List<u8> {
      if marks[rank] and shape.matches(nodes.diagram, record, file) {
        paths.is_found_in_memory(nodes.diagram, record, file)
      }
    }
  }
}

spec fn are_found_on_demand(nodes: Audit, marks: [Bool]) -> Bool {
  marks.size == nodes.records.size and every rank, record in nodes.records {
    every file: List<u8> {
      if marks[rank] and shape.matches(nodes.diagram, record, file) {
        paths.is_found_on_demand(nodes.diagram, record, file)
      }
    }
  }
}

// Marks the candidates that the branches let through. Returns false if those are out of order, or
// one needs something of the screen that it doesn't do.
fn mark_branches(nodes: Audit, branches: [u8], edit marks: List<Bool>) -> Bool {
  proved require nodes.is_true(), shape.is_diagram(nodes.diagram)
  proved require are_branches(branches, nodes.diagram), are_found_in_memory(nodes, marks)
  claim are_found_in_memory(nodes, marks)
  claim if result {
    paths.are_branches_in_order(nodes.diagram, shape.branch_count(nodes.diagram))
  }

  var last_offset = 0
  for i in 0..branches.size / layout.address_size {
    invariant every k in 0..i { paths.branch_offset(nodes.diagram, k) <= last_offset }

    branch = branches.load_le32(layout.address_size * i)
    prove branch == shape.branch(nodes.diagram, i)
    selector = Selector.load(nodes.diagram, branch)
    if selector.offset < replace(edit last_offset, selector.offset) { return false }

    // The screen skips a branch if its first byte is missing, and never goes on to its next node.
    if u8.wrap(selector.mask) == 0 { return false }
    if nodes.diagram.load_le32(Int(branch) + layout.node_next) != layout.no_node { return false }

    proof screen_takes_arm(nodes.diagram, i)
    for rank in nodes.ranks_from(branch) { marks[rank] = true }
  }

  true
}

proof fn screen_takes_arm(diagram: [u8], index: Int) {
  spec branch = shape.branch(diagram, index)

  require shape.has_header(diagram), shape.is_branch(diagram, branch)
  require shape.next(diagram, branch) == layout.no_node
  require lane_of(shape.selector(diagram, branch).mask, 0) != 0

  claim every file: List<u8> {
    every record: Int {
      if shape.is_record(diagram, record) and paths.reaches(diagram, branch, record, file) {
        paths.branch_reaches(diagram, index, record, file)
      }
    }
  }
}

// Marks the candidates that the gates let through. Returns false if those are out of order.
fn mark_gates(nodes: Audit, gates: [u8], edit marks: List<Bool>) -> Bool {
  proved require nodes.is_true(), are_gates_from(gates, nodes.diagram, 0)
  proved require are_found_in_memory(nodes, marks)
  claim are_found_in_memory(nodes, marks)
  claim if result {
    paths.are_gates_in_order(nodes.diagram, shape.gate_count(nodes.diagram))
  }

  var last_offset = 0
  for i in 0..gates.size / layout.gate_size {
    invariant every k in 0..i { paths.gate(nodes.diagram, k).offset <= last_offset }

    gate = Word.load(gates, layout.gate_size * i)
    target = gates.load_le32(layout.gate_size * i + layout.gate_target)
    prove gate == paths.gate(nodes.diagram, i) and target == shape.gate_target(nodes.diagram, i)
    if gate.offset < replace(edit last_offset, gate.offset) { return false }

    for rank in nodes.ranks_from(target) {
      record = nodes.records[rank]
      if not always_opens(gate, nodes.diagram, record) { continue }

      marks[rank] = true
    }
  }

  true
}

fn always_opens(gate: Word, diagram: [u8], record: u32) -> Bool {
  claim every file: List<u8> {
    if result and shape.matches(diagram, record, file) { paths.opens(file, gate) }
  }

  implied = Implied.by_record(diagram, record, gate.offset)
  gate.offset < implied.size
    and gate.mask & ~implied.mask == 0
    and implied.value & gate.mask == gate.value
}

// Marks the candidates that the questions let through.
fn mark_questions(nodes: Audit, screen: Screen, edit marks: List<Bool>) {
  proved require nodes.is_true(), are_questions(screen.questions, nodes.diagram)
  proved require are_found_on_demand(nodes, marks)
  claim are_found_on_demand(nodes, marks)

  for i in 0..screen.questions.size / layout.question_size {
    question = screen.question(i, proof_only(nodes.diagram))
    for rank in nodes.ranks_from(question.target()) {
      record = nodes.records[rank]
      if record < question.best() or not always_answers(question, nodes.diagram, record) {
        continue
      }

      marks[rank] = true
    }
  }
}

inline fn always_answers(question: Question, diagram: [u8], record: u32) -> Bool {
  claim every file: List<u8> {
    if result and shape.matches(diagram, record, file) {
      file.get(question.offset()) is some(byte) and question.has_answer(byte)
    }
  }

  offset = question.offset()
  implied = Implied.by_record(diagram, record, offset)
  if implied.size <= offset { return false }

  var key = implied.last_key(0xff)
  loop {
    invariant every other: u64 {
      if other > key and implied.allows(0xff, other) { question.has_answer(u8.wrap(other)) }
    }

    if not question.has_answer(u8.wrap(key)) { return false }
    key = implied.key_before(0xff, key) else break
  }

  prove every file: List<u8> {
    if shape.matches(diagram, record, file) {
      first = paths.window(file, offset) & 0xff
      implied.allows(0xff, first) and file.get(offset) == u8.wrap(first)
    }
  }

  true
}
