// Builds thousands of searches, and the largest that's allowed, and checks their answers and times.

import filetypes { Graph, Signature, search_in }
import random { Rng }
import ../tests/catalogs
import ../tests/plain
import ../tests/words { Shape }

fn main() {
  var rng = random.new(3)
  for shape in Shape.all {
    check_answers(edit rng, shape)
    check_sharing(edit rng, shape)
  }

  check_near_miss(edit rng)
  check_worst_file()
}

// These fill two batches and part of a third, and the middle limit only has room to sift the first.
fn check_answers(edit rng: Rng, shape: Shape) {
  signatures = words.signatures(edit rng, shape, 20_000)
  needed = catalogs.smallest_limit(signatures)
  graphs = [0, 450_000, 1 << 24].map(spare => {
    graph = Graph.load(filetypes.build(signatures, needed + spare).bytes)
    if graph.bytes.size > needed + spare { panic("a graph is over its limit") }
    if graph.reach() != plain.reach(signatures) { panic("a graph has the wrong reach") }
    if spare > 0 and graph.bytes.size == needed { panic("a graph's sieves failed their audit") }
    graph
  })

  for index in 0..60 {
    wanted = signatures[rng.below(signatures.size)]
    var file = words.matching_text(edit rng, wanted)
    if index % 3 == 0 { file.truncate(rng.below(300)) }
    check_file(graphs, signatures, file)
  }

  Console.print("{signatures.size} {shape.name} signatures agree")
}

fn check_file(graphs: [Graph], signatures: [Signature], file: [u8]) {
  best = plain.best_signature(signatures, file)
  evidence = best.map(index => plain.evidence(signatures[index], file))
  for graph in graphs {
    for found in [graph.identify(file), graph.identify_with(offset => file.get(offset))] {
      if found?.signature_index != best or found?.evidence != evidence {
        panic("a graph disagrees with trying every start")
      }
    }
  }
}

// A hundred times the signatures take less than twice the time, and are allowed ten times.
fn check_sharing(edit rng: Rng, shape: Shape) {
  files = List.filled_by(200, _ => words.text(edit rng))
  few = filetypes.build(words.signatures(edit rng, shape, 50), 1 << 30)
  many = filetypes.build(words.signatures(edit rng, shape, 5000), 1 << 30)
  (short, long) = (best_time(few, files), best_time(many, files))
  if long > short * 10 {
    panic("5000 {shape.name} signatures take {long}, and 50 take {short}")
  }
}

// The best signature's word is there in the wrong case, so its sweep stops short and then it fails.
fn check_near_miss(edit rng: Rng) {
  best = Signature { type_name: "best", priority: 99, searches: [search_in(0, 256, "NEARMISS")] }
  files = List.filled_by(200, _ => "nearmiss".bytes + words.text(edit rng))
  few = filetypes.build([best] + words.signatures(edit rng, :exact, 49), 1 << 30)
  many = filetypes.build([best] + words.signatures(edit rng, :exact, 4999), 1 << 30)
  (short, long) = (best_time(few, files), best_time(many, files))
  if long > short * 10 {
    panic("after a near miss, 5000 signatures take {long}, and 50 take {short}")
  }
}

// The best of many short rounds isn't upset by a busy machine.
fn best_time(graph: Graph, files: [List<u8>]) -> Duration {
  var best = 1h
  for _ in 0..50 {
    start = Clock.monotonic()
    known = files.count(file => graph.identify(file) is not none)
    best = min(best, Clock.monotonic() - start)
    if known > files.size / 10 { panic("the files that are timed should seldom match") }
  }

  best
}

// The longest patterns, in the widest range, are marked at once and then only fail near their ends.
// This takes about a thirtieth of the time that it's given.
fn check_worst_file() {
  signatures = List.filled_by(3, index => {
    var word = List.filled(256, u8('a'))
    word[253 + index] = 'A'
    Signature { type_name: "{index}", searches: [search_in(0, 65_535, word)] }
  })

  graphs =
    [catalogs.smallest_limit(signatures), 1 << 20].map(limit => filetypes.build(signatures, limit))
  start = Clock.monotonic()
  check_file(graphs, signatures, List.filled(65_535 + 255, u8('a')) + ['A'])
  elapsed = Clock.monotonic() - start
  Console.print("the worst file took {elapsed}")
  if elapsed > 30s { panic("the worst file took too long") }
}
