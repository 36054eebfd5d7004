// Builds thousands of searches, and the largest that's allowed, and checks their answers and times.

import filetypes { Graph, Signature, bytes_at, masked_bytes_at, search_in }
import random { Rng }
import ../tests/catalogs { searcher }
import ../tests/lookups
import ../tests/plain
import ../tests/words { Shape, own_search }

fn main() {
  var rng = random.new(3)
  for shape in Shape.all {
    check_answers(edit rng, shape)
    check_sharing(edit rng, shape)
  }

  check_near_miss(edit rng)
  check_many_fixed_tests(edit rng)
  check_narrow_among_wide(edit rng)
  check_either_order(edit rng)
  check_common_first_search(edit rng)
  check_worst_file()
}

// These fill two batches and part of a third, and the middle limit only has room for the first's
// sieves.
fn check_answers(edit rng: Rng, shape: Shape) {
  signatures = words.signatures(edit rng, shape, 20_000)
  needed = catalogs.smallest_limit(signatures)
  graphs = [0, 450_000, 1 << 24].map(spare => {
    graph = Graph.load(filetypes.build(signatures, needed + spare).bytes)
    if graph.bytes.size > needed + spare { panic("a graph is over its limit") }
    if graph.reach() != plain.reach(signatures) { panic("a graph has the wrong reach") }
    if spare > 0 and graph.bytes.size == needed { panic("a graph's sieves failed their audit") }
    graph
  })

  for index in 0..60 {
    wanted = signatures[rng.below(signatures.size)]
    var file = words.matching_text(edit rng, wanted)
    if index % 3 == 0 { file.truncate(rng.below(300)) }
    check_file(graphs, signatures, file)
  }

  Console.print("{signatures.size} {shape.name} signatures agree")
}

fn check_file(graphs: [Graph], signatures: [Signature], file: [u8]) {
  if not lookups.agree_with_plain(graphs, signatures, file) {
    panic("a graph disagrees with trying every start")
  }
}

// A hundred times the signatures take less than twice the time, and are allowed ten times.
fn check_sharing(edit rng: Rng, shape: Shape) {
  files = List.filled_by(200, _ => words.text(edit rng))
  few = filetypes.build(words.signatures(edit rng, shape, 50), 1 << 30)
  many = filetypes.build(words.signatures(edit rng, shape, 5000), 1 << 30)
  (short, long) = (best_time(few, files), best_time(many, files))
  if long > short * 10 {
    panic("5000 {shape.name} signatures take {long}, and 50 take {short}")
  }
}

// The best signature's word is there in the wrong case, so its sweep stops short and then it fails.
fn check_near_miss(edit rng: Rng) {
  best = Signature { type_name: "best", priority: 99, searches: [search_in(0, 256, "NEARMISS")] }
  files = List.filled_by(200, _ => "nearmiss".bytes + words.text(edit rng))
  few = filetypes.build([best] + words.signatures(edit rng, :exact, 49), 1 << 30)
  many = filetypes.build([best] + words.signatures(edit rng, :exact, 4999), 1 << 30)
  (short, long) = (best_time(few, files), best_time(many, files))
  if long > short * 10 {
    panic("after a near miss, 5000 signatures take {long}, and 50 take {short}")
  }
}

// There are 300 different sets of fixed tests, and the file passes them all.
fn check_many_fixed_tests(edit rng: Rng) {
  signatures = List.filled_by(5000, i => Signature {
    ..searcher([own_search(edit rng, 0, 256)]),
    tests: bytes_at(0, "<?xml") + masked_bytes_at(8 + i % 300, [0], [0x80]),
  })

  files = ["<?xml".bytes + words.letters(edit rng, 4091)]
  list = filetypes.build(signatures, catalogs.smallest_limit(signatures))
  (short, long) = (best_time(roomy(signatures), files), best_time(list, files))
  if short * 20 > long {
    panic("with many fixed tests, a graph takes {short}, and a list {long}")
  }
}

fn check_narrow_among_wide(edit rng: Rng) {
  wide = List.filled_by(5000, i => searcher([own_search(edit rng, i % 256, 4000)]))
  narrow = List.filled_by(128, j => searcher([own_search(edit rng, 2 * j, 2 * j + 1)]))
  files = [words.letters(edit rng, 4096)]
  (short, long) = (best_time(roomy(wide), files), best_time(roomy(wide + narrow), files))
  if long > short * 10 {
    panic("wide searches take {short}, and {long} beside narrow ones")
  }
}

fn check_either_order(edit rng: Rng) {
  signatures = List.filled_by(5000, i => {
    apart = own_search(edit rng, 300 * i, 300 * i + 64)
    searcher([apart, own_search(edit rng, 0, 256)])
  })

  graph = roomy(signatures)
  reversed = roomy(signatures.map(given => searcher(given.searches.reversed())))
  files = List.filled_by(10, _ => words.letters(edit rng, 1_600_000))
  asked = offsets_to_rule_out(graph, files[0])
  if asked.size >= 1000 {
    panic("searches that could share a pass read {asked.size} bytes")
  }

  (short, long) = (best_time(reversed, files), best_time(graph, files))
  if long > short * 10 {
    panic("two searches take {long}, and {short} the other way round")
  }
}

fn check_common_first_search(edit rng: Rng) {
  signatures = List.filled_by(5000, _ => {
    searcher([search_in(0, 16, "<?xml"), own_search(edit rng, 0, 4000)])
  })

  (few, many) = (roomy(signatures[..50]), roomy(signatures))
  highest =
    offsets_to_rule_out(many, words.letters(edit rng, 4096)).max() else panic("nothing was read")
  if highest > 100 {
    panic("every signature had lost, but offset {highest} was read")
  }

  for start in ["", "<?xml"] {
    files = List.filled_by(200, _ => start.bytes + words.letters(edit rng, 4096 - start.size))
    (short, long) = (best_time(few, files), best_time(many, files))
    if long > short * 10 {
      panic("5000 with one first search take {long}, and 50 take {short}")
    }
  }
}

fn roomy(signatures: [Signature]) -> Graph { filetypes.build(signatures, 1 << 30) }

fn offsets_to_rule_out(graph: Graph, file: [u8]) -> List<Int> {
  reading = lookups.read(graph, file)
  if reading.found is not none { panic("a file of letters should be unknown") }
  reading.offsets
}

// The best of many short rounds isn't upset by a busy machine.
fn best_time(graph: Graph, files: [List<u8>]) -> Duration {
  var best = 1h
  for _ in 0..50 {
    start = Clock.monotonic()
    known = files.count(file => graph.identify(file) is not none)
    best = min(best, Clock.monotonic() - start)
    if known > files.size / 10 { panic("the files that are timed should seldom match") }
  }

  best
}

// The longest patterns, in the widest range, are marked at once and then only fail near their ends.
// This takes about a thirtieth of the time that it's given.
fn check_worst_file() {
  signatures = List.filled_by(3, index => {
    var word = List.filled(256, u8('a'))
    word[253 + index] = 'A'
    Signature { type_name: "{index}", searches: [search_in(0, 65_535, word)] }
  })

  graphs =
    [catalogs.smallest_limit(signatures), 1 << 20].map(limit => filetypes.build(signatures, limit))
  start = Clock.monotonic()
  check_file(graphs, signatures, List.filled(65_535 + 255, u8('a')) + ['A'])
  elapsed = Clock.monotonic() - start
  Console.print("the worst file took {elapsed}")
  if elapsed > 30s { panic("the worst file took too long") }
}
