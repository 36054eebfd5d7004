#!/bin/sh
# Proves a separate program that imports the package, and hands it every kind of reader.
set -eu

package=$(cd "$(dirname "$0")/.." && pwd)
folder=$(mktemp -d)
trap 'rm -rf "$folder"' EXIT
cd "$folder"

stet new readers tool empty > /dev/null
cd readers
cat > src/main.stet <<'END'
import local/filetypes { Graph, Match, Signature, search_in }
import tasks

data Tally { reads: Int = 0 }
data TooManyReads {}

fn Tally.read(edit self, offset: Int) -> u8? {
  @reads += 1
  "a PNG".get(offset)
}

fn passed_on(graph: Graph, byte_at: fn(filetypes.Offset) -> u8?) -> Match? {
  graph.identify_with(byte_at)
}

fn show(found: Match?) { Console.print(found?.type_name else "unknown") }

fn main() {
  graph = filetypes.build([Signature { type_name: "png", searches: [search_in(0, 9, "PNG")] }], 1000)
  var tally = Tally {}, asked = List<Int>(), cache = Map<Int, u8>()

  show(graph.identify_with(offset => "a PNG".get(offset)))
  show(graph.identify_with(offset => tally.read(offset)))
  show(graph.identify_with(offset => cache.get_or_insert(offset, u8(Random.below(256)))))
  show(passed_on(graph, offset => tally.read(offset)))

  show(graph.identify_with(offset => {
    show(graph.identify_with(inner => tally.read(inner)))
    tally.read(offset)
  }))

  show(graph.identify_with(offset => {
    asked.push(offset)
    if asked.size > 99 { fail TooManyReads {} }
    _ = tasks.sleep(1ms)
    "a PNG".get(offset)
  }))
}
END
stet add "$package" local/filetypes > /dev/null
stet prove --thorough
