// The first half of a lookup, which finds the best of the signatures that have no searches. It
// passes the file through the screen, and walks on from each branch and gate that lets it in.
//
// Most of a lookup's time goes here, so there's a version for each way of reading a file.

import ../format/layout
import ../format/screen { Screen, are_branches, are_gates_from, gates_done }
import ../format/selector { Selector }
import ../format/word { Word }
import ../signature { Offset }
import ../spec/paths { is_missed }
import ../spec/shape
import ./reader { Reader }
import ./record { is_confirmed }
import ./source { WholeFile, agrees }
import ./walk { is_sound }

// Returns the address of the best record that a file matches. It has no vector loop, and is simd
// for the newer instructions that shift and count bits.
pub simd fn in_memory(diagram: [u8], file: [u8]) -> u32? {
  proved require shape.is_diagram(diagram)
  claim never panics
  claim terminates
  claim if result is some(found) { is_confirmed(diagram, found, WholeFile { bytes: file }) }
  claim if paths.is_complete(diagram) {
    paths.is_unbeaten(diagram, result else layout.no_record, file)
  }

  screen = Screen.of(diagram)
  for i in 0..screen.prefetches.size / 2 { file.prefetch(screen.prefetches.load_le16(2 * i)) }

  var best = best_by_branches(diagram, screen.branches, file)
  best = best_by_gates(diagram, screen.gates, best, file)
  if screen.next != layout.no_node { best = follow(diagram, screen.next, best, file) }
  if best == layout.no_record { none } else { best }
}

inline fn best_by_branches(diagram: [u8], branches: [u8], file: [u8]) -> u32 {
  proved require shape.is_diagram(diagram)
  proved require are_branches(branches, diagram)
  claim never panics
  claim is_sound(diagram, result, WholeFile { bytes: file })
  claim branches_miss_nothing(diagram, shape.branch_count(diagram), file, result)

  var best = layout.no_record
  for i in 0..branches.size / layout.address_size {
    invariant branches_miss_nothing(diagram, i, file, best)

    branch = branches.load_le32(layout.address_size * i)
    prove branch == shape.branch(diagram, i)
    selector = Selector.load(diagram, branch)
    prove selector.offset == paths.branch_offset(diagram, i)
    bytes = padded_bytes(file, selector.offset) else break
    if walk.arm_for(diagram, branch, selector, bytes) is some(target) {
      best = follow(diagram, target, best, file)
    }
  }

  best
}

// Whether none of the first few branches leads the file to a better match than this.
spec fn branches_miss_nothing(diagram: [u8], count: Int, file: [u8], best: Int) -> Bool {
  not paths.are_branches_in_order(diagram, shape.branch_count(diagram)) or every i in 0..count {
    every wanted: Int {
      if is_missed(diagram, wanted, file, best) {
        not paths.branch_reaches(diagram, i, wanted, file)
      }
    }
  }
}

inline fn best_by_gates(diagram: [u8], all_gates: [u8], best_so_far: u32, file: [u8]) -> u32 {
  proved require shape.is_diagram(diagram), are_gates_from(all_gates, diagram, 0)
  proved require is_sound(diagram, best_so_far, WholeFile { bytes: file })
  claim never panics
  claim terminates
  claim result <= best_so_far and is_sound(diagram, result, WholeFile { bytes: file })
  claim gates_miss_nothing(diagram, shape.gate_count(diagram), file, result)

  var best = best_so_far, gates = all_gates
  loop {
    invariant gates_miss_nothing(diagram, gates_done(gates, diagram), file, best)
    decreases gates.size

    gates = skip_closed_gates(gates, file, proof_only(diagram))
    if gates.size < layout.gate_size { break }
    word = Word.load(gates, 0)
    prove word == paths.gate(diagram, gates_done(gates, diagram))
    if (padded_bytes(file, word.offset) else break) & word.mask == word.value {
      target = gates.load_le32(layout.gate_target)
      prove target == shape.gate_target(diagram, gates_done(gates, diagram))
      best = follow(diagram, target, best, file)
    }

    gates = gates[layout.gate_size..]
  }

  best
}

spec fn gates_miss_nothing(diagram: [u8], count: Int, file: [u8], best: Int) -> Bool {
  not paths.are_gates_in_order(diagram, shape.gate_count(diagram)) or every i in 0..count {
    every wanted: Int {
      if is_missed(diagram, wanted, file, best) { not paths.gate_reaches(diagram, i, wanted, file) }
    }
  }
}

// Passes over gates, eight at a time, until one is open or is too near the end of the file.
inline fn skip_closed_gates(gates: [u8], file: [u8], diagram: ProofOnly<List<u8>>) -> [u8] {
  spec first = gates_done(gates, diagram)

  proved require are_gates_from(gates, diagram, first)
  claim result.size <= gates.size and are_gates_from(result, diagram, gates_done(result, diagram))
  claim are_closed(diagram, first, gates_done(result, diagram), file)

  var rest = gates
  while rest.size >= 8 * layout.gate_size {
    invariant rest.size <= gates.size and are_gates_from(rest, diagram, gates_done(rest, diagram))

    for i in 0..8 {
      invariant are_closed(diagram, first, gates_done(rest, diagram) + i, file)

      word = Word.load(rest, i * layout.gate_size)
      if word.offset > file.size - 8 or eight_bytes(file, word.offset) & word.mask == word.value {
        return rest[i * layout.gate_size..]
      }
    }

    rest = rest[8 * layout.gate_size..]
  }

  rest
}

spec fn are_closed(diagram: [u8], first: Int, end: Int, file: [u8]) -> Bool {
  every i in first..end { not paths.opens(file, paths.gate(diagram, i)) }
}

// Returns eight bytes of the file, or none if the first is missing. Any other that's missing is 0,
// which may let the file through the screen, but never past a record's own tests.
inline fn padded_bytes(file: [u8], offset: Offset) -> u64? {
  claim result == if offset < file.size { paths.window(file, offset) } else { none }

  if offset <= file.size - 8 { return eight_bytes(file, offset) }

  if offset < file.size { file[offset..].load_le64_padded() } else { none }
}

inline fn eight_bytes(file: [u8], offset: Offset) -> u64 {
  claim result == paths.window(file, offset)

  file.load_le64(offset)
}

// This is kept apart, so that the screen's loops have the registers to themselves.
simd fn follow(diagram: [u8], start: u32, best: u32, file: [u8]) -> u32 {
  proved require shape.has_header(diagram), shape.is_target(diagram, start)
  proved require is_sound(diagram, best, WholeFile { bytes: file })
  claim never panics
  claim terminates
  claim result <= best and is_sound(diagram, result, WholeFile { bytes: file })
  claim every wanted: Int {
    if is_missed(diagram, wanted, file, result) { not paths.reaches(diagram, start, wanted, file) }
  }

  var whole = WholeFile { bytes: file }
  walk.follow(diagram, start, best, edit whole, _ => none)
}

// Like in_memory. byte_at returns any of the file's bytes, or none beyond its end, and seen keeps
// what it has returned.
pub inline fn on_demand<E>(
  diagram: [u8],
  edit seen: Reader,
  byte_at: fn(Offset) -> u8? fails E,
) -> u32? fails E {
  proved require shape.is_diagram(diagram)
  claim if succeeds { source.is_faithful(old seen, seen) }
  claim if succeeds and result is some(found) { is_confirmed(diagram, found, seen) }
  claim every file: List<u8> {
    if succeeds and agrees(seen, file) and paths.is_complete(diagram) {
      paths.is_unbeaten(diagram, result else layout.no_record, file)
    }
  }

  screen = Screen.of(diagram)
  var best = layout.no_record
  for i in 0..screen.questions.size / layout.question_size {
    invariant source.is_faithful(old seen, seen)
    invariant is_sound(diagram, best, seen)
    invariant every file: List<u8> {
      if agrees(seen, file) { questions_miss_nothing(diagram, i, file, best) }
    }

    question = screen.question(i, proof_only(diagram))
    if best <= question.best() { continue }
    if question.has_answer(seen.get(question.offset(), byte_at) else continue) {
      best = follow_on_demand(diagram, question.target(), best, edit seen, byte_at)
    }
  }

  best = follow_on_demand(diagram, screen.next, best, edit seen, byte_at)
  if best == layout.no_record { none } else { best }
}

spec fn questions_miss_nothing(diagram: [u8], count: Int, file: [u8], best: Int) -> Bool {
  every i in 0..count {
    every wanted: Int {
      if is_missed(diagram, wanted, file, best) {
        not paths.question_reaches(diagram, i, wanted, file)
      }
    }
  }
}

fn follow_on_demand<E>(
  diagram: [u8],
  start: u32,
  best: u32,
  edit seen: Reader,
  byte_at: fn(Offset) -> u8? fails E,
) -> u32 fails E {
  proved require shape.has_header(diagram), is_sound(diagram, best, seen)
  proved require start == layout.no_node or shape.is_target(diagram, start)
  claim if succeeds { source.is_faithful(old seen, seen) }

  walk.follow(diagram, start, best, edit seen, byte_at)
}
