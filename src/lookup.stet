// Passes a file through a graph's screen, and walks on from each branch and gate that lets it in.
//
// Most of a lookup's time goes here, so there's a version for each way of reading a file.

import ./layout { Selector, Word }
import ./signature { Offset }
import ./walk

// The parts of a graph's root. If that isn't a screen, it has only a next node.
data Screen {
  prefetches: [u8] = [],
  branches: [u8] = [],
  gates: [u8] = [],
  questions: [u8] = [],
  next: u32,
}

inline fn Screen.of(packed: [u8]) -> Screen {
  root = packed.load_le32(layout.header_root)
  bytes = packed[root..]
  if root == layout.no_node or bytes.load_le32(layout.node_kind) != layout.kind_screen {
    return Screen { next: root }
  }

  prefetch_count = Int(bytes[layout.screen_prefetch_count])
  gates_start =
    layout.screen_branches + layout.address_size * Int(bytes.load_le32(layout.screen_branch_count))
  gates_end = gates_start + layout.gate_size * Int(bytes.load_le32(layout.screen_gate_count))
  Screen {
    prefetches: bytes[layout.screen_prefetches..layout.screen_branches][..2 * prefetch_count],
    branches: bytes[layout.screen_branches..gates_start],
    gates: bytes[gates_start..gates_end],
    questions: bytes[gates_end..],
    next: bytes.load_le32(layout.node_next),
  }
}

// Returns the address of the best record that a file matches. It has no vector loop, and is simd
// for the newer instructions that shift and count bits.
pub simd fn in_memory(packed: [u8], file: [u8]) -> u32? {
  screen = Screen.of(packed)
  for i in 0..screen.prefetches.size / 2 { file.prefetch(screen.prefetches.load_le16(2 * i)) }

  var best = layout.no_record
  for i in 0..screen.branches.size / layout.address_size {
    branch = screen.branches.load_le32(layout.address_size * i)
    selector = Selector.load(packed, branch)
    slot = selector.slot_of(padded_bytes(file, selector.offset) else break)
    if walk.slot_target(packed, branch, slot) is some(target) {
      best = follow(packed, target, best, file)
    }
  }

  var gates = screen.gates
  loop {
    gates = skip_closed_gates(gates, file)
    if gates.size < layout.gate_size { break }
    word = Word.load(gates, 0)
    if (padded_bytes(file, word.offset) else break) & word.mask == word.value {
      best = follow(packed, gates.load_le32(layout.gate_target), best, file)
    }

    gates = gates[layout.gate_size..]
  }

  if screen.next != layout.no_node { best = follow(packed, screen.next, best, file) }
  if best == layout.no_record { none } else { best }
}

// Passes over gates, eight at a time, until one is open or is too near the end of the file.
inline fn skip_closed_gates(gates: [u8], file: [u8]) -> [u8] {
  var rest = gates
  while rest.size >= 8 * layout.gate_size {
    for i in 0..8 {
      word = Word.load(rest, i * layout.gate_size)
      if word.offset > file.size - 8 or file.load_le64(word.offset) & word.mask == word.value {
        return rest[i * layout.gate_size..]
      }
    }

    rest = rest[8 * layout.gate_size..]
  }

  rest
}

// Returns eight bytes of the file, or none if the first is missing. Any other that's missing is 0,
// which may let the file through the screen, but never past a record's own tests.
inline fn padded_bytes(file: [u8], offset: Offset) -> u64? {
  if offset <= file.size - 8 { return file.load_le64(offset) }

  if offset < file.size { file[offset..].load_le64_padded() } else { none }
}

// This is kept apart, so that the screen's loops have the registers to themselves.
simd fn follow(packed: [u8], start: u32, best: u32, file: [u8]) -> u32 {
  walk.follow(packed, start, best, file, offset => file.get(offset))
}

// Like in_memory. byte_at returns any of the file's bytes, or none beyond its end.
pub inline fn on_demand<E>(packed: [u8], byte_at: fn(Offset) -> u8? fails E) -> u32? fails E {
  screen = Screen.of(packed)
  var best = layout.no_record
  for i in 0..screen.questions.size / layout.question_size {
    question = screen.questions.chunk(i, layout.question_size)
    if best <= question.load_le32(layout.question_best) { continue }
    (offset, _) = layout.from_place(question.load_le64(layout.question_place))
    byte = Int(byte_at(offset) else continue)
    if (question.load_le64(layout.question_answers + 8 * (byte / 64)) >> (byte % 64)) & 1 == 1 {
      best = follow_on_demand(packed, question.load_le32(layout.question_target), best, byte_at)
    }
  }

  best = follow_on_demand(packed, screen.next, best, byte_at)
  if best == layout.no_record { none } else { best }
}

fn follow_on_demand<E>(
  packed: [u8],
  start: u32,
  best: u32,
  byte_at: fn(Offset) -> u8? fails E,
) -> u32 fails E {
  walk.follow(packed, start, best, [], byte_at)
}
