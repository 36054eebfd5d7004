import random { Rng }
import ../../filetypes { Graph, Signature, bytes_at }
import ../../tests/catalogs
import ../../tests/forgeries { shows_only_real_bytes, with_right_checksum }
import ../../tests/real
import ../../tests/samples
import ../../tests/saved

const sample_files: List<Text> = [
  "", "ax", "ay", "az.........", "b", "c", "...!", "unknown file", "RIFF....WAVE", "....ftypheic",
]

// It has nested branches, gates after them, a name that isn't ASCII and the largest offset.
fn sample_graph() -> List<u8> {
  var signatures = ["ax", "ay", "az", "b", "c", "d", "e"].map(word => Signature {
    type_name: word,
    tests: bytes_at(0, word),
  })

  signatures.push(Signature { type_name: "é", priority: 1, tests: bytes_at(3, "!") })
  signatures.push(Signature { type_name: "far", tests: bytes_at((1 << 56) - 1, "!") })
  filetypes.build(signatures, 10_000).bytes
}

test "whatever is built can be loaded" (seed: u64, count: u8, spare: u16) {
  var rng = random.new(seed)
  signatures = samples.random_signatures(edit rng, count)
  graph = filetypes.build(signatures, catalogs.smallest_limit(signatures) + spare)
  expect Graph.load(graph.bytes).bytes == graph.bytes
}

test "a loaded graph answers without the signatures" {
  graph = Graph.load(sample_graph())
  expect graph.type_of("ay") == "ay" and graph.type_of("ay.!") == "é"
}

test "a graph that's cut short or changed anywhere is refused" {
  diagram = each(sample_graph(), saved.graph("real.ftg1"))
  for at in 0..diagram.size {
    expect validate_diagram(diagram[..at]) fails :not_a_graph | :wrong_checksum
    var changed = copy diagram
    changed[at] ^= 1
    expect validate_diagram(changed) fails :not_a_graph | :wrong_checksum
  }
}

// A node's address, and where one of its links is stored.
data Link { node: Int, at: Int }

// Finds every link in a sound graph. It spells out both formats, and shares nothing with the code.
fn links_of(diagram: [u8]) -> List<Link> {
  var links = List<Link>(), node = Int(diagram.load_le32(12))
  while node < diagram.size {
    (places, size) = links_after_head(diagram[node..])
    for place in places + [4] { links.push(Link { node, at: node + place }) }
    node += size
  }

  links
}

// Returns where the links are in the node that the bytes start with, and that node's size.
fn links_after_head(bytes: [u8]) -> (List<Int>, Int) {
  match bytes.load_le32(8) {
    0 => run_of_links(56, bytes[24..56].sum(byte => byte.count_ones()))
    0xffff_ffff => {
      cells = List.filled_by((1 << (64 - Int(bytes[12]))) / 32, i => bytes.load_le32(36 + 8 * i))
      run_of_links(36 + 8 * cells.size, cells.sum(bits => bits.count_ones()))
    }
    0xffff_fffe => {
      (branches, gates_start) = run_of_links(69, bytes.load_le32(12))
      gates = List.filled_by(bytes.load_le32(16), i => gates_start + 28 * i + 24)
      questions_start = gates_start + 28 * gates.size
      questions = List.filled_by(branches.size + gates.size, i => questions_start + 48 * i + 4)
      (branches + gates + questions, bytes.size)
    }
    else => run_of_links(12, bytes.load_le32(8))
  }
}

fn run_of_links(start: Int, count: Int) -> (List<Int>, Int) {
  (List.filled_by(count, i => start + 4 * i), start + 4 * count)
}

fn sound_graphs() -> List<List<u8>> {
  var graphs: List<List<u8>> = [sample_graph()]
  for (name, diagram) in saved.graphs {
    if not name.ends_with(".ftg3") { graphs.push(diagram) }
  }

  graphs
}

test "any link to its own node, to the root, into a record or out of the graph is refused" {
  for diagram in sound_graphs() {
    links = links_of(diagram)
    expect links.size > 10
    root = Int(diagram.load_le32(layout.header_root))
    inside_a_record = Int(diagram.load_le32(layout.header_records)) + 4
    for link in links {
      for address in [link.node, root, inside_a_record, diagram.size] {
        var forged = copy diagram
        forged.store_le32(link.at, u32(address))
        expect validate_diagram(with_right_checksum(forged)) fails :malformed(link.node)
      }
    }
  }
}

// Its best record is most of the graph, and a file of zeros only fails that record's last test.
fn graph_with_a_long_record(spare: Int) -> List<u8> {
  long = Signature { type_name: "long", tests: bytes_at(0, List.filled(4000, u8(0)) + [1]) }
  signatures =
    [long] + List.filled_by(40, i => Signature { type_name: "", tests: bytes_at(i, "!") })
  filetypes.build(signatures, catalogs.smallest_limit(signatures) + spare).bytes
}

test "a list or a screen that leads to one long record again and again is refused" {
  var forged = graph_with_a_long_record(each(0, 10_000))
  root = Int(forged.load_le32(layout.header_root))
  for link in links_of(forged) {
    if forged.load_le32(link.at) != layout.no_node {
      forged.store_le32(link.at, forged.load_le32(layout.header_records))
    }
  }

  expect validate_diagram(with_right_checksum(forged)) fails :malformed(root)
}

// Makes one change, of a kind that's likely to get past the checks.
fn forge(edit rng: Rng, edit diagram: List<u8>, links: [Link]) {
  link = links[rng.below(links.size)]
  other = links[rng.below(links.size)]
  anywhere = layout.header_records + rng.below(diagram.size - layout.header_records)
  at = if rng.chance(0.5) { anywhere } else { min(link.node + rng.below(72), diagram.size - 1) }
  end = min(at + 1 + rng.below(8), diagram.size)
  match rng.below(5) {
    0 => diagram.store_le32(link.at, diagram.load_le32(other.at))
    1 => diagram.store_le32(link.at, u32(other.node))
    2 => diagram[at..end].fill(0)
    3 => diagram[at..end].fill(0xff)
    else => diagram[at] = u8(rng.below(256))
  }
}

fn files_for_forgeries(edit rng: Rng) -> List<List<u8>> {
  var files = sample_files.map(text => copy text.bytes)
  for wanted in real.signatures() + saved.signatures() {
    if rng.chance(0.8) { continue }
    var file = List.filled((wanted.tests.last()?.offset else 0) + 10, u8(rng.below(2)))
    catalogs.stamp(wanted, edit file)
    file.truncate(file.size - rng.below(11))
    files.push(file)
  }

  files
}

test "a graph with several forged parts is refused, or shows only real bytes" (seed: u64) {
  var rng = random.new(seed), accepted = 0
  files = files_for_forgeries(edit rng)
  for diagram in sound_graphs() {
    links = links_of(diagram)
    for _ in 0..12 {
      var forged = copy diagram
      for _ in 0..=rng.below(4) { forge(edit rng, edit forged, links) }
      graph = Graph.load(with_right_checksum(forged)) catch _ { continue }
      accepted += 1
      for file in files { expect shows_only_real_bytes(graph, file) }
    }
  }

  expect accepted > 0
}

// Returns the bytes of the graph that a lookup reads from here on, if it matches nothing, takes any
// arm or none, and only fails each record's last test. It counts just the head of a node.
fn bytes_read(edit rng: Rng, diagram: [u8], start: Int) -> Int {
  if start == 0 { return 0 }
  if start < diagram.load_le32(12) { return 16 + 24 * Int(diagram.load_le32(start)) }

  next = Int(diagram.load_le32(start + 4))
  links = links_after_head(diagram[start..]).0.map(place => Int(diagram.load_le32(start + place)))
  taken = match diagram.load_le32(start + 8) {
    0 | 0xffff_ffff => {
      arm = links.get(rng.below(links.size + 1)) else 0
      if arm >= diagram.load_le32(12) { return 12 + bytes_read(edit rng, diagram, arm) }
      [arm]
    }
    0xffff_fffe => if rng.chance(0.5) { links[..links.size / 2] } else { links[links.size / 2..] }
    else => links
  }

  12 + (taken + [next]).sum(link => bytes_read(edit rng, diagram, link))
}

test "however its links are forged, no lookup reads more than the graph's size" (seed: u64) {
  var rng = random.new(seed)
  for sound in sound_graphs() + [graph_with_a_long_record(rng.below(4000))] {
    // Each forgery that loads is kept, so that the work piles up on a few records and nodes.
    var diagram = copy sound
    links = links_of(sound)
    busy = List.filled_by(4, _ => sound.load_le32(links[rng.below(links.size)].at))
    for _ in 0..100 {
      var forged = copy diagram
      forged.store_le32(links[rng.below(links.size)].at, busy[rng.below(busy.size)])
      diagram = Graph.load(with_right_checksum(forged)).bytes catch _ { continue }
    }

    root = Int(diagram.load_le32(layout.header_root))
    for _ in 0..10 { expect bytes_read(edit rng, diagram, root) <= diagram.size }
  }
}

test "a forged graph is refused, or else is safe to walk" {
  diagram = each(sample_graph(), saved.graph("real.ftg1"))
  var accepted = 0
  for bit in 8 * layout.header_records..8 * diagram.size {
    var forged = copy diagram
    forged[bit / 8] ^= u8(1) << (bit % 8)
    graph = Graph.load(with_right_checksum(forged)) catch _ { continue }
    accepted += 1
    for file in sample_files {
      _ = graph.identify(file)
      _ = graph.identify_with(offset => file.get(offset))
    }

    _ = graph.identify_with(_ => '!')
    _ = graph.reach()
  }

  expect accepted > 0
  for size in layout.header_size..diagram.size {
    expect validate_diagram(with_right_checksum(diagram[..size])) fails :malformed(_)
  }
}
