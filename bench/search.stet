// Times lookups with few and with many searches, in text that seldom matches any of them.

import filetypes { Signature }
import random
import extra/timing
import ../tests/catalogs
import ../tests/words { Shape }

fn main() {
  var rng = random.new(1)
  files = List.filled_by(200, _ => words.text(edit rng))
  for shape in Shape.all {
    for count in [50, 5000] {
      Console.print("{count} {shape.name} signatures")
      measure(words.signatures(edit rng, shape, count), files)
    }
  }
}

fn measure(signatures: [Signature], files: [List<u8>]) {
  list = filetypes.build(signatures, catalogs.smallest_limit(signatures))
  start = Clock.monotonic()
  graph = filetypes.build(signatures, 1 << 30)
  elapsed = Clock.monotonic() - start
  Console.print(
    "built {graph.bytes.size} bytes in {elapsed}, and a plain list has {list.bytes.size}"
  )

  inputs = timing.inputs(files)
  report = timing.run(timing.Options { rounds: 5 }, (edit bench) => {
    bench.time("plain list", inputs, file => list.identify(file)?.signature_index)
    bench.time("identify", inputs, file => graph.identify(file)?.signature_index)
    bench.time("identify_with", inputs, file => {
      graph.identify_with(offset => file.get(offset))?.signature_index
    })
  })

  Console.print(report.comparison_text("plain list"))
}
