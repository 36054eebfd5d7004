// Builds thousands of signatures at several limits, and compares the answers with the plain way's.

import filetypes { Graph, Signature }
import random { Rng }
import ../src/build/candidates { Candidates }
import ../src/build/compile
import ../tests/catalogs { Shape }
import ../tests/disk
import ../tests/lookups
import ../tests/plain

fn main() {
  var rng = random.new(2)
  for shape in Shape.all {
    signatures = catalogs.signatures(edit rng, shape, if shape is :typical { 20_000 } else { 3000 })
    files = List.filled_by(300, index => {
      var file = catalogs.file(edit rng, signatures)
      if index % 3 == 0 { file.truncate(rng.below(70)) }
      file
    })

    check_catalog(shape.name, signatures, files)
  }

  signatures = disk.signatures(edit rng, 6000)
  check_catalog("disk", signatures, List.filled_by(2000, _ => disk.file(edit rng, signatures)))
  check_generous_limit(edit rng)
}

// Loose masks fill all the room that max_growth allows, and leave a great many long lists. This
// build takes about a thirtieth of the time that it's given.
fn check_generous_limit(edit rng: Rng) {
  signatures = List.filled_by(300, index => Signature {
    type_name: "{index}",
    tests: catalogs.loose_tests(edit rng, 800),
  })

  start = Clock.monotonic()
  _ = filetypes.build(signatures, 1 << 30)
  elapsed = Clock.monotonic() - start
  if elapsed > 15s { panic("a build with a generous limit took {elapsed}") }
}

fn check_catalog(name: Str, signatures: [Signature], files: [List<u8>]) {
  needed = catalogs.smallest_limit(signatures)
  graphs = [0, 20_000, 1 << 20].map(spare => checked_graph(signatures, needed + spare))
  if not files.all(file => lookups.agree_with_plain(graphs, signatures, file)) {
    panic("a graph disagrees with trying every signature")
  }

  Console.print("{signatures.size} {name} signatures agree")
}

fn checked_graph(signatures: [Signature], max_bytes: Size) -> Graph {
  graph = Graph.load(filetypes.build(signatures, max_bytes).bytes)
  if graph.bytes.size > max_bytes { panic("a graph is over its limit") }
  if graph.reach() != plain.reach(signatures) { panic("a graph has the wrong reach") }
  if compile.audited_diagram(Candidates.of(signatures, :fixed), max_bytes, signatures)?.bytes
      != graph.bytes {
    panic("a graph failed its audit, and fell back to a plain list")
  }

  graph
}
