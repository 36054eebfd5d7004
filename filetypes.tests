import sim
import tasks
import ./tests/lookups

test "a run of bytes becomes a test for each" {
  expect bytes_at(4, "ab")
    == [ByteTest { offset: 4, value: 'a' }, ByteTest { offset: 5, value: 'b' }]
  expect masked_bytes_at(1, [0xff, 0xe0], [0xff, 0xf0])
    == [ByteTest { offset: 1, value: 0xff }, ByteTest { offset: 2, value: 0xe0, mask: 0xf0 }]
}

const plenty = 1 << 20

fn archives() -> List<Signature> {
  [
    Signature { type_name: "zip", priority: 40, tests: bytes_at(0, "PK") },
    Signature { type_name: "epub", priority: 70, tests: bytes_at(0, "PK") + bytes_at(10, "epub") },
    Signature { type_name: "jar", priority: 40, tests: bytes_at(0, "PK") + bytes_at(10, "META") },
    Signature { type_name: "zlib", priority: 10, tests: masked_bytes_at(0, [0x08], [0x0f]) },
  ]
}

test "the largest priority wins, and between equals, the earliest" {
  graph = build(archives(), plenty)
  expect graph.type_of("PK........epub") == "epub"
  expect graph.type_of("PK........META") == "zip"
  expect graph.type_of("x") == "zlib"
  expect graph.type_of("plain") is none
}

test "a match shows the file's own bytes, and which bits mattered" {
  evidence: List<Evidence> = [Evidence { offset: 0, byte: 0x78, mask: 0x0f }]
  graph = build(archives(), plenty)
  expect graph.identify("xyz") == Match { type_name: "zlib", signature_index: 3, evidence }
}

test "a file that's cut short falls to the signature that it still satisfies" {
  graph = build(archives(), plenty)
  expect graph.type_of("PK........epu") == "zip"
  expect graph.type_of("P") is none and graph.type_of("") is none
}

test "a missing byte is neither a zero nor a wildcard" {
  last = ByteTest { offset: each(1..20), value: 0, mask: each(u8(0), 0xff) }
  graph = build([Signature { type_name: "zeros", tests: bytes_at(0, [0]) + [last] }], plenty)
  for size in 0..30 {
    expect (graph.type_of(List.filled(size, u8(0))) is not none) == (size > last.offset)
  }
}

test "no signatures match nothing, and no tests match everything" {
  expect build([], plenty).type_of("abc") is none
  expect build([Signature { type_name: "data", tests: [] }], plenty).type_of("") == "data"
}

test "a large offset isn't confused with a small one" {
  offset = each(1 << 32, (1 << 56) - 1)
  graph = build([Signature { type_name: "far", tests: bytes_at(offset, "a") }], 1 << 56)
  expect graph.type_of("aaaaaaaaaaaaaaaa") is none
}

test "a refusal says how much room a plain list needs" {
  // It has a header, four names, four records with six words among them, and a list of four.
  needed = 20 + 14 + (4 * 16 + 6 * 24) + (12 + 4 * 4)
  expect build(archives(), needed - 1) fails TooLarge { needed: 270, limit: 269 }
  expect build(archives(), needed).bytes.size == needed
  expect "{TooLarge { needed: 9, limit: 5 }}"
    == "even a plain list of these signatures needs 9 bytes, and the limit is 5"
}

test "a branch can have an arm for every byte" {
  signatures = List.filled_by(256, i => Signature { type_name: "{i}", tests: bytes_at(1, [u8(i)]) })
  graph = build(signatures, plenty)
  for i in 0..256 { expect graph.type_of([0, u8(i)]) == "{i}" }
  expect graph.type_of([0]) is none
}

test "of 3000 signatures, only the winner's bytes are read" {
  // Each starts with an offset of its own, so trying them in turn would read thousands of bytes.
  signatures = List.filled_by(3000, i => {
    Signature { type_name: "{i}", tests: bytes_at(i, "!") + bytes_at(5000, u16(i).be_bytes()) }
  })

  graph = build(signatures, plenty)
  var file = List.filled(5000, u8(0)) + u16(2999).be_bytes()
  file[2999] = '!'
  expect graph.type_of(file) == "2999"
  expect lookups.read(graph, file).offsets == [5001, 5000, 2999]
  expect lookups.read(graph, "short").offsets == [5001]
}

test "it stops reading once nothing better can match" {
  signatures = List.filled_by(7, i => {
    Signature {
      type_name: "{i}",
      priority: -i,
      tests: bytes_at(if i < 4 { 0 } else { 9 }, [u8(i)]),
    }
  })

  graph = build(signatures, plenty)
  expect lookups.read(graph, [2]).offsets == [0] and lookups.read(graph, [99]).offsets == [0, 9]
}

fn three_formats() -> Graph {
  signatures = ["PNG", "GIF", "ZIP"].map(magic => Signature {
    type_name: magic.lower_ascii(),
    tests: bytes_at(0, magic),
  })

  build(signatures, plenty) catch _ { panic("three signatures should fit") }
}

test "a graph still loads and answers under the first format's label" {
  saved = three_formats().bytes
  expect saved.starts_with("FTG2")

  graph = Graph.load("FTG1".bytes + saved[4..])
  expect ["PNG", "GIF", "GI"].map(file => lookups.answer(graph, file))
    == ["png [0, 1, 2]", "gif [0, 1, 2]", "unknown"]
  expect graph.reach() == 3
}

fn load_failure(take bytes: List<u8>) -> Text? {
  _ = Graph.load(bytes) catch damage { return "{damage}" }
  none
}

test "a failure to load says what's wrong" {
  expect load_failure([]) == "this isn't a packed graph in a known format"

  saved = three_formats().bytes
  expect load_failure(each(copy saved[..saved.size - 1], saved + [0]))
    == "the graph was changed or cut short after it was built"
}

test "a reader may look up another file in the same graph" {
  graph = three_formats()
  var inner = List<Text>()
  outer = graph.identify_with(offset => {
    inner.push(graph.identify_with(at => "GIF".get(at))?.type_name else "unknown")
    "PNG".get(offset)
  })

  expect outer?.type_name == "png" and inner == ["gif", "gif", "gif"]
}

data Unreadable {}

test "a failed read isn't taken for the end of the file" {
  graph = build(archives(), plenty)
  expect graph.identify_with(offset => if offset < 2 {
    "PK".get(offset)
  } else {
    fail Unreadable {}
  }) fails Unreadable {}
}

test "a search has 1 to 256 bytes and 1 to 65,536 starts, and stays within the offsets" {
  longest = List.filled(256, u8('a'))
  last = (1 << 56) - 256
  expect search_in(7, 7, "a") == Search { first: 7, last: 7, values: ['a'], masks: [0xff] }
  expect search_in(last - 65_535, last, longest).values == longest

  sim.allow_panics(6)
  expect tasks.isolated(() => search_in(0, 9, "")) fails tasks.StopReport { .. }
  expect tasks.isolated(() => search_in(0, 9, longest + [0])) fails tasks.StopReport { .. }
  expect tasks.isolated(() => search_in(8, 7, "a")) fails tasks.StopReport { .. }
  expect tasks.isolated(() => search_in(1, 65_537, "a")) fails tasks.StopReport { .. }
  expect tasks.isolated(() => search_in(last, last + 1, longest)) fails tasks.StopReport { .. }
  expect tasks.isolated(() => masked_search_in(0, 9, "ab", [0xff])) fails tasks.StopReport { .. }
}
