import random { Rng }
import ../../filetypes { Graph }
import ../../tests/forgeries { with_right_checksum }
import ../format/word { Word }

// A record or a node of a made-up graph. Its links are to earlier parts.
type Part = record(Int) | list(List<Int>, Int?) | branch(List<Int>, Int?)

// The most that a walk from this part can read. It tries every path.
fn dearest_walk(parts: [Part], start: Int?) -> Int {
  match parts[start else return 0] {
    :record(word_count) => 16 + 24 * word_count
    :list(records, next) => 12 + dearest_walks(parts, records) + dearest_walk(parts, next)
    :branch(arms, next) => {
      rest = dearest_walk(parts, next)
      by_arm =
        arms.map(arm => dearest_walk(parts, arm) + (if arm < record_count { rest } else { 0 }))
      12 + max(rest, by_arm.max() else 0)
    }
  }
}

fn dearest_walks(parts: [Part], starts: [Int]) -> Int {
  starts.sum(start => dearest_walk(parts, start))
}

const record_count = 3

// It spells out both formats, and has the address of each part.
data Draft {
  diagram: List<u8>,
  parts: List<Part> = [],
  addresses: List<u32> = [],
  hashed: List<Int> = [],
}

fn Draft.begin(edit self, take part: Part) {
  @parts.push(part)
  @addresses.push(u32(@diagram.size))
}

fn Draft.put_head(edit self, next: Int?, kind: u32) {
  @diagram.put_le32(0)
  @diagram.put_le32(if next is some(part) { @addresses[part] } else { 0 })
  @diagram.put_le32(kind)
}

fn Draft.put_links(edit self, links: [Int]) {
  for link in links { @diagram.put_le32(@addresses[link]) }
}

fn Draft.any_node(self, edit rng: Rng) -> Int? {
  part = record_count + rng.below(@parts.size - record_count + 1)
  if part < @parts.size { part } else { none }
}

fn Draft.add_record(edit self, word_count: Size) {
  @begin(:record(word_count))
  for field in [u32(word_count), 0, 20, 0] { @diagram.put_le32(field) }
  for _ in 0..word_count { Word { offset: 0, tested: 1 }.write(edit @diagram) }
}

fn Draft.add_node(edit self, edit rng: Rng) {
  next = @any_node(edit rng)
  match rng.below(3) {
    0 => {
      records = List.filled_by(1 + rng.below(2), _ => rng.below(record_count))
      @begin(:list(records, next))
      @put_head(next, u32(records.size))
      @put_links(records)
    }
    1 => {
      arms = List.filled_by(2, _ => rng.below(@parts.size))
      @hashed.push(@parts.size)
      @begin(:branch(arms, next))
      @put_head(next, layout.kind_branch)
      for field in [u64(63), 1, 1 << 63, (44 << 32) | 3] { @diagram.put_le64(field) }
      @put_links(arms)
    }
    else => {
      arms = [@any_node(edit rng), @any_node(edit rng)].filter_map(arm => arm)
      @begin(:branch(arms, next))
      @put_head(next, layout.kind_byte_branch)
      @diagram.extend([0, u8(arms.size), u8(arms.size), u8(arms.size)])
      for field in [u64(1), (u64(1) << arms.size) - 1, 0, 0, 0] { @diagram.put_le64(field) }
      @put_links(arms)
    }
  }
}

// Returns the most that a lookup can read, whichever way it's given the file.
fn Draft.add_screen(edit self, edit rng: Rng) -> Int {
  next = @any_node(edit rng)
  branches = @hashed.filter(_ => rng.chance(0.5))
  gates = List.filled_by(rng.below(3), _ => rng.below(@parts.size))
  questions = List.filled_by(branches.size + gates.size, _ => rng.below(@parts.size))

  @put_head(next, layout.kind_screen)
  @diagram.put_le32(u32(branches.size))
  @diagram.put_le32(u32(gates.size))
  @diagram.grow_by(49, 0)
  @put_links(branches)
  for (targets, before, after) in [(gates, 24, 0), (questions, 4, 40)] {
    for target in targets {
      @diagram.grow_by(before, 0)
      @put_links([target])
      @diagram.grow_by(after, 0)
    }
  }

  max(dearest_walks(@parts, branches + gates), dearest_walks(@parts, questions))
    + dearest_walk(@parts, next)
}

test "a graph of any shape loads just if no lookup can read more than its size" (seed: u64) {
  var rng = random.new(seed)
  for _ in 0..50 {
    var draft = Draft { diagram: "FTG2".bytes + List.filled(16, u8(0)) }
    for _ in 0..record_count { draft.add_record(rng.below(1 << rng.below(8))) }
    nodes_start = draft.diagram.size
    for _ in 0..=rng.below(8) { draft.add_node(edit rng) }

    last = draft.parts.size - 1
    (root, most) = if rng.chance(0.5) {
      (u32(draft.diagram.size), draft.add_screen(edit rng))
    } else {
      (draft.addresses[last], dearest_walk(draft.parts, last))
    }

    var diagram = take draft.diagram
    for i, field in [20, u32(nodes_start), root] { diagram.store_le32(8 + 4 * i, field) }
    diagram = with_right_checksum(diagram)
    if most <= diagram.size {
      expect Graph.load(diagram) succeeds
    } else {
      expect Graph.load(diagram) fails :malformed(root)
    }
  }
}
