// A graph's reach, and that a file's bytes up to it are enough to identify the file.

import filetypes {
  ByteTest, Graph, Signature, bytes_at, masked_bytes_at, masked_search_in, search_in,
}
import random
import ./catalogs { graphs_of, searcher, smallest_limit }
import ./plain
import ./samples

fn fixed(type_name: Str, offset: Int, bytes: [u8]) -> Signature {
  Signature { type_name, priority: 10, tests: bytes_at(offset, bytes) }
}

const png = fixed("png", 0, "PNG")
const tar = fixed("tar", 257, "ustar")
const pdf = searcher([search_in(0, 1024, "%PDF-")], "pdf", priority: 10)

// Returns the reach, which has to be the same at several limits, and after saving and loading.
fn reach_of(signatures: [Signature]) -> Size {
  needed = smallest_limit(signatures)
  graphs = [0, 300, needed, 1 << 24].map(spare => filetypes.build(signatures, needed + spare))
  reach = graphs[0].reach()
  for graph in graphs {
    expect graph.reach() == reach and Graph.load(graph.bytes).reach() == reach
  }

  reach
}

test "the reach ends with the last fixed test" {
  expect reach_of([png]) == 3
  expect reach_of([png, tar]) == 262
}

test "a search reaches as far as its pattern would from its last start" {
  expect reach_of([pdf]) == 1029

  graph = each(graphs_of([pdf]))
  file = " ".repeat(1024) + "%PDF-1.7" + " ".repeat(5000)
  found = graph.identify(file[..1029]) else panic("the file's start has the whole pattern")
  expect found.type_name == "pdf"
  expect found.evidence.map(shown => shown.offset) == [1024, 1025, 1026, 1027, 1028]
  expect graph.identify(file[..1028]) is none
}

test "a signature reaches as far as the furthest of its searches and fixed tests" {
  box = Signature {
    ..fixed("box", 0, "BOX"),
    searches: [search_in(100, 200, "LID"), masked_search_in(10, 198, "CONTENTS", [0xdf; 8])],
  }

  expect reach_of([box]) == 206
  expect reach_of([Signature { ..box, searches: box.searches.reversed() }]) == 206
  expect reach_of([Signature { ..box, tests: bytes_at(300, "END") + box.tests }]) == 303
}

test "the reach is 0 if nothing is tested, and an outranked signature counts" {
  anything = Signature { type_name: "data", priority: 90 }
  expect reach_of([]) == 0
  expect reach_of([anything]) == 0
  expect reach_of([anything, png]) == 3
  expect reach_of([anything, pdf]) == 1029
}

test "a signature whose fixed tests contradict each other has no reach" {
  torn = Signature { type_name: "torn", tests: bytes_at(500, "A") + bytes_at(500, "B") }
  expect reach_of([png, torn]) == 3
  expect reach_of([png, Signature { ..torn, searches: [search_in(0, 9000, "x")] }]) == 3
}

test "one whose search contradicts its fixed test keeps its reach" {
  torn = Signature { ..fixed("torn", 500, "A"), searches: [search_in(500, 500, "BC")] }
  expect reach_of([png, torn]) == 502
}

test "the reach is the same at any limit, and after saving and loading" {
  expect reach_of([png, tar, pdf, fixed("iso", 32_769, "CD001")]) == 32_774
}

test "the reach isn't capped, even at the highest offset" {
  last = (1 << 56) - 1
  expect reach_of([fixed("far", last, "Z")]) == 1 << 56
  expect reach_of([searcher([search_in(last - 65_535, last, "Z")], "far")]) == 1 << 56
}

test "a byte whose mask is 0 is within the reach, since the answer changes without it" {
  (given, reach) = each(
    (Signature { type_name: "padded", tests: masked_bytes_at(0, "AB", [0xff, 0]) }, 2),
    (Signature { type_name: "long", tests: [ByteTest { offset: 99, value: 0, mask: 0 }] }, 100),
    (searcher([masked_search_in(0, 5, "F??", [0xff, 0, 0])], "padded"), 8),
    (searcher([masked_search_in(50, 50, "??", [0, 0])], "long"), 52),
  )

  expect reach_of([given]) == reach

  graph = each(graphs_of([given]))
  file = "ABCDEF".repeat(50)
  expect graph.type_of(file[..reach]) == given.type_name
  expect graph.type_of(file[..reach - 1]) is none
}

test "the reach agrees with the plain way's, on extreme offsets too" (signatures: List<Signature>) {
  for given in [signatures, samples.without_searches(signatures)] {
    expect reach_of(given) == plain.reach(given)
  }
}

fn expect_reach_is_enough(signatures: [Signature], files: [List<u8>]) {
  reach = reach_of(signatures)
  expect reach == plain.reach(signatures)
  for limit in [smallest_limit(signatures), 1 << 24] {
    graph = filetypes.build(signatures, limit)
    for file in files {
      expect graph.identify(file.first_items(reach)) == graph.identify(file)
    }
  }
}

test "a file that's cut off at the reach has the same answer and evidence" (seed: u64, count: u8) {
  var rng = random.new(seed)
  signatures = samples.random_signatures(edit rng, count)
  files = List.filled_by(30, _ => samples.random_file(edit rng, signatures))
  expect_reach_is_enough(signatures, files)

  searchers = samples.random_searchers(edit rng, count)
  texts = List.filled_by(30, _ => samples.random_text(edit rng, searchers))
  expect_reach_is_enough(searchers, texts)
}
