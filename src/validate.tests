import random
import ../filetypes { Graph, Signature, bytes_at }
import ../tests/catalogs
import ../tests/real
import ../tests/samples

const sample_files: List<Text> = [
  "", "ax", "ay", "az.........", "b", "c", "...!", "unknown file", "RIFF....WAVE", "....ftypheic",
]

// It has nested branches, gates after them, a name that isn't ASCII and the largest offset.
fn sample_graph() -> List<u8> {
  var signatures = ["ax", "ay", "az", "b", "c", "d", "e"].map(word => Signature {
    type_name: word,
    tests: bytes_at(0, word),
  })

  signatures.push(Signature { type_name: "é", priority: 1, tests: bytes_at(3, "!") })
  signatures.push(Signature { type_name: "far", tests: bytes_at((1 << 56) - 1, "!") })
  filetypes.build(signatures, 10_000).bytes
}

fn with_right_checksum(take packed: List<u8>) -> List<u8> {
  packed.store_le32(layout.header_checksum, layout.checksum(packed))
  packed
}

test "whatever is built can be loaded" (seed: u64, count: u8, spare: u16) {
  var rng = random.new(seed)
  signatures = samples.random_signatures(edit rng, count)
  graph = filetypes.build(signatures, catalogs.smallest_limit(signatures) + spare)
  expect Graph.load(graph.bytes).bytes == graph.bytes
}

test "a loaded graph answers without the signatures" {
  graph = Graph.load(sample_graph())
  expect graph.type_of("ay") == "ay" and graph.type_of("ay.!") == "é"
}

test "a graph that's cut short or changed anywhere is refused" {
  packed = each(sample_graph(), copy real.first_format)
  for at in 0..packed.size {
    expect validate(packed[..at]) fails :not_a_graph | :wrong_checksum
    var changed = copy packed
    changed[at] ^= 1
    expect validate(changed) fails :not_a_graph | :wrong_checksum
  }
}

test "a node that links to itself is refused" {
  var packed = each(sample_graph(), copy real.first_format)
  root = packed.load_le32(layout.header_root)

  // The root comes last, and ends with a question.
  packed.store_le32(
    each(
      Int(root) + layout.node_next,
      Int(root) + layout.screen_branches,
      packed.size - layout.question_size + layout.question_target,
    ),
    root,
  )
  expect validate(with_right_checksum(packed)) fails :malformed(_)
}

test "a forged graph is refused, or else is safe to walk" {
  packed = each(sample_graph(), copy real.first_format)
  var accepted = 0
  for bit in 8 * layout.header_records..8 * packed.size {
    var forged = copy packed
    forged[bit / 8] ^= u8(1) << (bit % 8)
    graph = Graph.load(with_right_checksum(forged)) catch _ { continue }
    accepted += 1
    for file in sample_files { _ = graph.identify(file) }
    _ = graph.identify_with(_ => '!')
  }

  expect accepted > 0
  for size in layout.header_size..packed.size {
    expect validate(with_right_checksum(packed[..size])) fails :malformed(_)
  }
}
