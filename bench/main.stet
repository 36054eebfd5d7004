// Times building and lookups on large sets of signatures, beside trying each signature in turn.

import filetypes { Graph, Signature }
import random
import extra/timing
import ../tests/catalogs { Shape }
import ../tests/plain

fn main() {
  var rng = random.new(1)
  for (shape, count) in [
    (Shape.typical, 5),
    (:typical, 5000),
    (:typical, 100_000),
    (:scattered, 5000),
    (:loose, 5000),
    (:one_hot, 5000),
  ] {
    signatures = catalogs.signatures(edit rng, shape, count)
    files = List.filled_by(2000, _ => catalogs.file(edit rng, signatures))
    Console.print("{count} {shape.name} signatures")
    measure(signatures, files, 800 * count)
  }
}

fn measure(signatures: [Signature], files: [List<u8>], max_bytes: Size) {
  start = Clock.monotonic()
  graph = filetypes.build(signatures, max_bytes)
  elapsed = Clock.monotonic() - start
  Console.print("built {graph.bytes.size} of {max_bytes} bytes in {elapsed}")
  Console.print(
    "a lookup needs {files.sum(file => bytes_needed(graph, file)) / files.size} bytes of a file"
  )

  inputs = timing.inputs(files)
  report = timing.run(timing.Options { rounds: 10 }, (edit bench) => {
    bench.time("in turn", inputs, file => plain.best_signature(signatures, file))
    bench.time("identify", inputs, file => graph.identify(file)?.signature_index)
    bench.time("type_of", inputs, file => graph.type_of(file)?.size)
    bench.time("identify_with", inputs, file => {
      graph.identify_with(offset => file.get(offset))?.signature_index
    })
  })

  Console.print(report.comparison_text("in turn"))
}

fn bytes_needed(graph: Graph, file: [u8]) -> Int {
  var count = 0
  _ = graph.identify_with(offset => {
    count += 1
    file.get(offset)
  })

  count
}
