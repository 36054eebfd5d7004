// Passes a file through a graph's screen, and walks on from each branch and gate that lets it in.
//
// Most of a lookup's time goes here, so there's a version for each way of reading a file.

import ./layout { Selector, Word }
import ./reader { Reader }
import ./record { is_confirmed }
import ./shape
import ./signature { Offset }
import ./source { WholeFile, has_read_on }
import ./walk { is_sound }

// The parts of a graph's root. If that isn't a screen, it has only a next node.
data Screen {
  prefetches: [u8] = [],
  branches: [u8] = [],
  gates: [u8] = [],
  questions: [u8] = [],
  next: u32,
}

spec fn is_part(part: [u8], packed: [u8], start: Int, end: Int) -> Bool {
  part.size == end - start
    and (start == end or (0 <= start and end <= packed.size and part == packed[start..end]))
}

spec fn are_gates_from(gates: [u8], packed: [u8], first: Int) -> Bool {
  0 <= first
    and is_part(gates, packed, shape.gate_start(packed, first), shape.question_start(packed, 0))
}

// The number of gates that come before these.
spec fn gates_done(gates: [u8], packed: [u8]) -> Int {
  shape.gate_count(packed) - gates.size / layout.gate_size
}

inline fn Screen.of(packed: [u8]) -> Screen {
  proved require shape.is_well_formed(packed)
  claim never panics
  claim result.next == shape.rest(packed)
  claim is_part(result.branches, packed, shape.branch_start(packed, 0), shape.gate_start(packed, 0))
  claim are_gates_from(result.gates, packed, 0)
  claim is_part(
    result.questions,
    packed,
    shape.question_start(packed, 0),
    shape.question_start(packed, shape.question_count(packed)),
  )

  root = packed.load_le32(layout.header_root)
  bytes = packed[root..]
  if root == layout.no_node or bytes.load_le32(layout.node_kind) != layout.kind_screen {
    return Screen { next: root }
  }

  prefetch_count = Int(bytes[layout.screen_prefetch_count])
  gates_start =
    layout.screen_branches + layout.address_size * Int(bytes.load_le32(layout.screen_branch_count))
  gates_end = gates_start + layout.gate_size * Int(bytes.load_le32(layout.screen_gate_count))
  Screen {
    prefetches: bytes[layout.screen_prefetches..layout.screen_branches][..2 * prefetch_count],
    branches: bytes[layout.screen_branches..gates_start],
    gates: bytes[gates_start..gates_end],
    questions: bytes[gates_end..],
    next: bytes.load_le32(layout.node_next),
  }
}

// Returns the address of the best record that a file matches. It has no vector loop, and is simd
// for the newer instructions that shift and count bits.
pub simd fn in_memory(packed: [u8], file: [u8]) -> u32? {
  proved require shape.is_well_formed(packed)
  claim never panics
  claim terminates
  claim if result is some(found) { is_confirmed(packed, found, WholeFile { bytes: file }) }

  screen = Screen.of(packed)
  for i in 0..screen.prefetches.size / 2 { file.prefetch(screen.prefetches.load_le16(2 * i)) }

  var best = layout.no_record
  for i in 0..screen.branches.size / layout.address_size {
    invariant is_sound(packed, best, WholeFile { bytes: file })

    branch = screen.branches.load_le32(layout.address_size * i)
    prove branch == shape.branch(packed, i)
    selector = Selector.load(packed, branch)
    slot = selector.slot_of(padded_bytes(file, selector.offset) else break)
    if walk.slot_target(packed, branch, slot) is some(target) {
      best = follow(packed, target, best, file)
    }
  }

  var gates = screen.gates
  loop {
    invariant is_sound(packed, best, WholeFile { bytes: file })
    invariant are_gates_from(gates, packed, gates_done(gates, packed))
    decreases gates.size

    gates = skip_closed_gates(gates, file)
    if gates.size < layout.gate_size { break }
    word = Word.load(gates, 0)
    if (padded_bytes(file, word.offset) else break) & word.mask == word.value {
      prove gates.load_le32(layout.gate_target)
        == shape.gate_target(packed, gates_done(gates, packed))
      best = follow(packed, gates.load_le32(layout.gate_target), best, file)
    }

    gates = gates[layout.gate_size..]
  }

  if screen.next != layout.no_node { best = follow(packed, screen.next, best, file) }
  if best == layout.no_record { none } else { best }
}

spec fn is_tail(rest: [u8], gates: [u8]) -> Bool {
  skipped = gates.size - rest.size
  skipped >= 0 and skipped % layout.gate_size == 0 and rest == gates[skipped..]
}

// Passes over gates, eight at a time, until one is open or is too near the end of the file.
inline fn skip_closed_gates(gates: [u8], file: [u8]) -> [u8] {
  claim is_tail(result, gates)

  var rest = gates
  while rest.size >= 8 * layout.gate_size {
    invariant is_tail(rest, gates)

    for i in 0..8 {
      word = Word.load(rest, i * layout.gate_size)
      if word.offset > file.size - 8 or file.load_le64(word.offset) & word.mask == word.value {
        return rest[i * layout.gate_size..]
      }
    }

    rest = rest[8 * layout.gate_size..]
  }

  rest
}

// Returns eight bytes of the file, or none if the first is missing. Any other that's missing is 0,
// which may let the file through the screen, but never past a record's own tests.
inline fn padded_bytes(file: [u8], offset: Offset) -> u64? {
  if offset <= file.size - 8 { return file.load_le64(offset) }

  if offset < file.size { file[offset..].load_le64_padded() } else { none }
}

// This is kept apart, so that the screen's loops have the registers to themselves.
simd fn follow(packed: [u8], start: u32, best: u32, file: [u8]) -> u32 {
  proved require shape.has_header(packed), shape.is_target(packed, start)
  proved require is_sound(packed, best, WholeFile { bytes: file })
  claim is_sound(packed, result, WholeFile { bytes: file })

  var whole = WholeFile { bytes: file }
  prove source.agrees(whole, file)
  walk.follow(packed, start, best, edit whole, _ => none)
}

// Like in_memory. byte_at returns any of the file's bytes, or none beyond its end.
pub inline fn on_demand<E>(
  packed: [u8],
  edit seen: Reader,
  byte_at: fn(Offset) -> u8? fails E,
) -> u32? fails E {
  proved require shape.is_well_formed(packed)
  claim if succeeds { has_read_on(old seen, seen) }
  claim if succeeds and result is some(found) { is_confirmed(packed, found, seen) }

  screen = Screen.of(packed)
  var best = layout.no_record
  for i in 0..screen.questions.size / layout.question_size {
    invariant has_read_on(old seen, seen) and is_sound(packed, best, seen)

    question = screen.questions.chunk(i, layout.question_size)
    prove question == packed[shape.question_start(packed, i)..shape.question_start(packed, i + 1)]
    if best <= question.load_le32(layout.question_best) { continue }
    (offset, _) = layout.from_place(question.load_le64(layout.question_place))
    byte = Int(seen.get(offset, byte_at) else continue)
    if (question.load_le64(layout.question_answers + 8 * (byte / 64)) >> (byte % 64)) & 1 == 1 {
      target = question.load_le32(layout.question_target)
      prove target == shape.question_target(packed, i)
      best = follow_on_demand(packed, target, best, edit seen, byte_at)
    }
  }

  best = follow_on_demand(packed, screen.next, best, edit seen, byte_at)
  if best == layout.no_record { none } else { best }
}

fn follow_on_demand<E>(
  packed: [u8],
  start: u32,
  best: u32,
  edit seen: Reader,
  byte_at: fn(Offset) -> u8? fails E,
) -> u32 fails E {
  proved require shape.has_header(packed), is_sound(packed, best, seen)
  proved require start == layout.no_node or shape.is_target(packed, start)

  walk.follow(packed, start, best, edit seen, byte_at)
}
