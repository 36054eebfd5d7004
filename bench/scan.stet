// Times the scan of a disk: build a graph, save it, load it and identify 100,000 files, many times.
//
//   scan GRAPH [CATALOG]
//
// It saves the graph at GRAPH. CATALOG is what from_libmagic.py or from_freedesktop.py prints, and
// without one, the signatures are made up.

import codec
import filetypes { ByteTest, Graph, Match, Offset, Search, Signature }
import io
import random
import ../tests/disk
import ../tests/plain

const file_count = 100_000
const rounds = 50

// So few files stay in the processor's cache, as one does that has just been read.
const cached_file_count = 2000

data BadCatalog {}

fn main() -> u8 {
  args = Env.args()
  if not 1 <= args.size <= 2 { return io.report(2, "usage: scan GRAPH [CATALOG]") }

  var rng = random.new(1)
  signatures = if args.get(1) is some(path) {
    io.read("{path}").utf8_lossy().lines().map(parse_signature)
  } else {
    disk.signatures(edit rng, 6000)
  }

  files = List.filled_by(file_count, _ => disk.file(edit rng, signatures))
  describe_catalog(signatures)
  check_answers(signatures, files[..cached_file_count])
  time_rounds(signatures, files, "{args[0]}")
  0
}

fn time_rounds(signatures: [Signature], files: [List<u8>], path: Path) {
  var times = Map<Text, List<Int>>(), digest = 0
  for _ in 0..rounds {
    built = timed(edit times, "build", () => filetypes.build(signatures, 1 << 30))
    timed(edit times, "save", () => io.save(path, built.bytes))
    graph = timed(edit times, "load", () => Graph.load(io.read(path)))
    digest += timed(edit times, "identify", () => scan(graph, files))
    timed(edit times, "identify, if the files are in the cache", () => {
      for _ in 0..file_count / cached_file_count {
        digest += scan(graph, files[..cached_file_count])
      }
    })
  }

  for name, micros in times { Console.print("{name}: {micros.sorted()[rounds / 2]} us") }
  Console.print("the answers add up to {digest}")
}

fn timed<T, E>(edit times: Map<Text, List<Int>>, name: Str, work: fn() -> T fails E) -> T fails E {
  start = Clock.monotonic()
  answer = work()
  times.get_or_insert(name, []).push((Clock.monotonic() - start).micros())
  answer
}

// Returns a sum that depends on every answer.
fn scan(graph: Graph, files: [List<u8>]) -> Int {
  var digest = 0
  for index, file in files {
    answer = if index % 10 == 9 {
      graph.identify_with(offset => file.get(offset))
    } else {
      graph.identify(file)
    }

    if answer is some(found) { digest += digest_of(found) }
  }

  digest
}

fn digest_of(found: Match) -> Int {
  found.signature_index
    + found.type_name.size
    + found.evidence.sum(shown => shown.offset + shown.byte + shown.mask)
}

fn describe_catalog(signatures: [Signature]) {
  offsets = signatures.flat_map(signature => signature.tests.map(wanted => wanted.offset))
  at_start = signatures.count(signature => signature.tests.any(wanted => wanted.offset == 0))
  masked = signatures.count(signature => signature.tests.any(wanted => wanted.mask != 0xff))
  Console.print("{signatures.size} signatures, {at_start} at offset 0 and {masked} with a mask")
  Console.print("{offsets.size} tests at {Set.of(offsets).size} offsets")
}

fn check_answers(signatures: [Signature], files: [List<u8>]) {
  graph = filetypes.build(signatures, 1 << 30)
  var reads = 0
  for file in files {
    found = graph.identify_with(offset => {
      reads += 1
      file.get(offset)
    })

    if found != graph.identify(file)
        or found?.signature_index != plain.best_signature(signatures, file) {
      panic("the graph disagrees with trying every signature")
    }
  }

  Console.print("the graph has {graph.bytes.size} bytes, and asks for {reads / files.size} a file")
}

fn parse_signature(line: Str) -> Signature {
  fields = line.split('\t').list()
  [type_name, priority, tests, ..] = fields else fail BadCatalog {}
  Signature {
    type_name,
    priority: parse_number(priority),
    tests: tests.words().map(parse_test),
    searches: (fields.get(3) else "").words().map(parse_search),
  }
}

fn parse_search(text: Str) -> Search {
  [first, last, values, masks] = text.split(':').list() else fail BadCatalog {}
  filetypes.masked_search_in(
    parse_number(first),
    parse_number(last),
    codec.from_hex(values) else fail BadCatalog {},
    codec.from_hex(masks) else fail BadCatalog {},
  )
}

fn parse_test(text: Str) -> ByteTest {
  [offset, value, mask] = text.split(':').map(parse_number) else fail BadCatalog {}
  ByteTest {
    offset: Offset.of(offset) else fail BadCatalog {},
    value: u8.of(value) else fail BadCatalog {},
    mask: u8.of(mask) else fail BadCatalog {},
  }
}

fn parse_number(text: Str) -> Int { text.to_int() else fail BadCatalog {} }
