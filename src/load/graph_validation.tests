import random
import ../../filetypes { Graph, Signature, bytes_at, search_in }
import ../../tests/catalogs
import ../../tests/forgeries { shows_only_real_bytes, with_right_checksum }
import ../../tests/samples

const sample_files: List<Text> = ["", "<?xml", "<?xml <rss <svg", "<sv", "BOX LID TOP", "BAG ZIP"]

// It has searches that are alike, fixed tests or a precheck beside some, and one that ends at the
// last offset.
fn sample_graph() -> List<u8> {
  last = (1 << 56) - 4
  signatures = [
    Signature { type_name: "xml", priority: -1, tests: bytes_at(0, "<?xml") },
    Signature { type_name: "svg", searches: [search_in(0, 16, "<svg")] },
    Signature { type_name: "rss", searches: [search_in(1, 20, "<rss")] },
    Signature {
      type_name: "box",
      tests: bytes_at(0, "BOX"),
      searches: [search_in(3, 9, "LID"), search_in(3, 9, "TOP")],
    },
    Signature { type_name: "bag", tests: bytes_at(0, "BAG"), searches: [search_in(3, 9, "ZIP")] },
    Signature { type_name: "gpx", searches: [search_in(0, 1, "<?"), search_in(0, 90, "<gpx")] },
    Signature { type_name: "far", searches: [search_in(last - 9, last, "away")] },
    Signature { type_name: "end", searches: [search_in(last - 5, last, "!!!!")] },
  ]

  filetypes.build(signatures, 10_000).bytes
}

// Returns a copy of a graph that has other bytes for one of its sections.
fn with_section(whole: [u8], index: Size, bytes: [u8]) -> List<u8> {
  validate_graph(whole)
  var parts = List.filled_by(layout.section_count, i => copy sections.load(whole, i))
  parts[index] = bytes
  with_right_checksum(whole[..layout.header_sections] + bundle.join(parts))
}

test "whatever is built with searches can be loaded" (seed: u64, count: u8, spare: u16) {
  var rng = random.new(seed)
  signatures = samples.random_searchers(edit rng, count)
  graph = filetypes.build(signatures, catalogs.smallest_limit(signatures) + spare)
  expect Graph.load(graph.bytes).bytes == graph.bytes
}

test "the check that earlier versions made refuses it, even under one of their labels" {
  whole = sample_graph()
  expect whole.starts_with("FTG3")
  expect validate_diagram(whole) fails :not_a_graph
  expect validate_diagram(each("FTG1", "FTG2").bytes + whole[4..]) fails :malformed(_)
}

test "a graph with searches that's cut short or changed anywhere is refused" {
  whole = sample_graph()
  for at in 0..whole.size {
    expect validate_graph(whole[..at]) fails :not_a_graph | :wrong_checksum
    var changed = copy whole
    changed[at] ^= 0x80
    expect validate_graph(changed) fails :not_a_graph | :wrong_checksum
  }

  for size in layout.header_size..whole.size {
    expect validate_graph(with_right_checksum(whole[..size])) fails :malformed(0)
  }
}

test "two searchers can't share a record" {
  whole = sample_graph()
  entries = sections.load(whole, layout.section_entries)
  entry = copy bundle.load_part(entries, 0)
  start = whole.find_bytes(entries) else panic("a section is in its graph")
  expect validate_graph(with_section(whole, layout.section_entries, bundle.join([
    entry,
    entry,
  ]))) fails :malformed(start)
}

test "a sieve can't be made to sweep further than the widest search would" {
  whole = sample_graph()
  first_batch = bundle.load_part(sections.load(whole, layout.section_batches), 0)
  members = whole.find_bytes(bundle.load_part(first_batch, 0)) else panic("a batch is in its graph")

  // These four bytes have how far the first member's span goes after the sieve's start.
  var forged = copy whole
  forged.store_le32(members + 4, 65_536 + 255)
  expect validate_graph(with_right_checksum(forged)) succeeds
  forged.store_le32(members + 4, each(u32(65_536 + 256), 0xffff_ffff))
  expect validate_graph(with_right_checksum(forged)) fails :malformed(_)
}

test "a graph with any one bit forged is refused, or else is safe to search" {
  whole = sample_graph()
  var accepted = 0
  for bit in 8 * layout.header_sections..8 * whole.size {
    var forged = copy whole
    forged[bit / 8] ^= u8(1) << (bit % 8)
    graph = Graph.load(with_right_checksum(forged)) catch _ { continue }
    accepted += 1
    for file in sample_files { expect shows_only_real_bytes(graph, file) }
    _ = graph.identify_with(_ => '!')
    _ = graph.reach()
  }

  expect accepted > 0
}

test "so is one with several runs of bytes forged" (seed: u64) {
  var rng = random.new(seed), accepted = 0
  signatures = samples.random_searchers(edit rng, 30)
  files = List.filled_by(4, _ => samples.random_text(edit rng, signatures))

  // Each forgery that loads is kept, so that they pile up.
  var whole = filetypes.build(signatures, 1 << 20).bytes
  for _ in 0..60 {
    var forged = copy whole
    at = layout.header_sections + rng.below(whole.size - layout.header_sections)
    end = min(at + 1 + rng.below(4), whole.size)
    forged[at..end].fill([0, 1, 0xff, u8(rng.below(256))][rng.below(4)])
    graph = Graph.load(with_right_checksum(forged)) catch _ { continue }
    accepted += 1
    for file in files { expect shows_only_real_bytes(graph, file) }
    whole = graph.bytes
  }

  expect accepted > 0
}
