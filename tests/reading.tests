// Which bytes a lookup may ask for, on behalf of searches.

import filetypes { Graph, Signature, bytes_at, search_in }
import random
import ./catalogs { graphs_of, searcher, smallest_limit }
import ./lookups { Reading, read }
import ./plain
import ./samples

fn zeros_with(words: [(Int, Str)]) -> List<u8> {
  var file = List.filled(50_000, u8(0))
  for (offset, word) in words { file[offset..offset + word.size].copy_from(word) }
  file
}

fn expect_reading(graph: Graph, words: [(Int, Str)], type_name: Str?, highest: Int) {
  Reading { found, offsets } = read(graph, zeros_with(words))
  expect found?.type_name == type_name and offsets.max() == highest
}

test "nothing is read for a search that can't change the answer" {
  graph = each(graphs_of([
    Signature { type_name: "png", priority: 90, tests: bytes_at(0, "PNG") },
    searcher([search_in(10_000, 20_000, "MARK")], "deep", priority: 50),
    searcher([search_in(30_000, 40_000, "LID")], "box", priority: 95, magic: "BOX"),
  ]))

  expect_reading(graph, [(0, "PNG")], "png", 2)
  expect_reading(graph, [(10_000, "MARK")], "deep", 10_003)
  expect_reading(graph, [(0, "BOX"), (30_005, "LID")], "box", 30_007)

  Reading { found, offsets } = read(graph, zeros_with([]))
  expect found is none and offsets.all(offset => offset <= 20_003)
}

test "a shared pass stops at the winner, even after a better signature was half found" {
  graph = each(graphs_of([
    Signature { type_name: "both", searches: [search_in(0, 40_000, "HEAD"), search_in(0, 4, "!")] },
    searcher([search_in(0, 40_000, "MARK")], "mark"),
    searcher([search_in(0, 49_000, "TAIL")], "tail"),
  ]))

  expect_reading(graph, [(9, "TAIL"), (20, "HEAD"), (70, "MARK")], "mark", 73)
}

fn xml_formats(xml_priority: Int?) -> List<Signature> {
  xml = search_in(0, 16, "<?xml")
  var formats: List<Signature> = [
    Signature {
      type_name: "svg",
      priority: 50,
      searches: [xml, search_in(0, 65_535, "<svg xmlns")],
    },
    Signature {
      type_name: "rss",
      priority: 50,
      searches: [xml, search_in(0, 65_535, "<rss version")],
    },
  ]

  if xml_priority is some(priority) {
    formats.insert(0, searcher([xml], "xml", priority: priority))
  }

  formats
}

test "no wide range is scanned once every signature's first search has failed" {
  graph = each(catalogs.tight_and_roomy(xml_formats(each(90, 10, none))))
  Reading { found, offsets } = read(graph, "x".repeat(70_000))
  expect found is none and offsets.all(offset => offset <= 100)
}

test "it's still scanned if the first search passes" {
  for (priority, type_name, size) in [(90, "xml", 0), (10, "svg", 10)] {
    graph = each(catalogs.tight_and_roomy(xml_formats(priority)))
    file = "<?xml".pad_end(60_000, 'x') + "<svg xmlns".pad_end(10_000, 'x')
    expect read(graph, file).found is some(winner)
      and winner.type_name == type_name
      and winner.evidence.map(shown => Int(shown.offset))
        == List.filled_by(5, i => i) + List.filled_by(size, i => 60_000 + i)
  }
}

// A search may be read up to the end of its earliest match, but only if its signature passes its
// fixed tests, and isn't outranked by the winner.
fn allowed_offsets(signatures: [Signature], file: [u8]) -> List<Bool> {
  winner = plain.best_signature(signatures, file)
  var is_allowed = List.filled(500, false)
  for index, given in signatures {
    for wanted in given.tests { is_allowed[wanted.offset] = true }
    if winner is some(best) and (signatures[best].priority, index) > (given.priority, best) {
      continue
    }

    if not given.tests.all(wanted => plain.passes(wanted, file)) { continue }

    for search in given.searches {
      end = (plain.earliest(search, file) else search.last) + search.values.size
      is_allowed[search.first..end].fill(true)
    }
  }

  is_allowed
}

test "at any limit, a search is only read while it could win" (seed: u64, count: u8) {
  var rng = random.new(seed)

  // With many signatures, nearly every offset would be allowed for one of them.
  signatures = samples.random_searchers(edit rng, each(count % 16, count))
  for spare in [0, rng.below(3000), 100_000] {
    graph = filetypes.build(signatures, smallest_limit(signatures) + spare)
    for _ in 0..15 {
      file = samples.random_text(edit rng, signatures)
      is_allowed = allowed_offsets(signatures, file)
      expect read(graph, file).offsets.all(offset => is_allowed[offset])
    }
  }
}

// Returns the end of what may be read, if each signature stops at a narrow search that fails.
fn needed_end(signatures: [Signature], file: [u8]) -> Int {
  var end = 0
  for given in signatures.sorted_by(given => -given.priority) {
    if not given.tests.all(wanted => plain.passes(wanted, file)) { continue }
    for search in given.searches {
      start = plain.earliest(search, file)
      end = max(end, (start else search.last) + search.values.size)
      if start is none and search.last < samples.narrow_end { break }
    }

    if plain.best_signature([given], file) is not none { break }
  }

  end
}

test "at any limit, a wide range is only scanned if the narrow searches before it pass" (
  seed: u64,
  count: u8,
) {
  var rng = random.new(seed)
  signatures = samples.staged_searchers(edit rng, count % 40)
  for spare in [0, rng.below(3000), 100_000] {
    graph = filetypes.build(signatures, smallest_limit(signatures) + spare)
    for _ in 0..8 {
      file = samples.staged_text(edit rng, signatures)
      end = max(needed_end(signatures, file), samples.narrow_end)
      expect (read(graph, file).offsets.max() else 0) < end
    }
  }
}

test "a file that shrinks as it's searched is only shown bytes that it gave" (seed: u64) {
  var rng = random.new(seed)
  signatures = samples.random_searchers(edit rng, 60)
  graph = filetypes.build(signatures, 1 << 20)
  for _ in 0..40 {
    file = samples.random_text(edit rng, signatures)
    found = lookups.read_shrinking(graph, file, edit rng, 0.02).found else continue
    expect found.evidence.all(shown => file.get(shown.offset) == shown.byte)
  }
}

data Unreadable {}

test "a failed read in a search isn't taken for the end of the file" {
  graph = each(graphs_of([searcher([search_in(0, 1024, "%PDF-")], "pdf")]))
  expect graph.identify_with(offset => if offset < 99 {
    ' '
  } else {
    fail Unreadable {}
  }) fails Unreadable {}
}

test "a search can end at the last offset, in a file that's too large for the proofs" {
  (word, last) = (each("!", "end", "the last word"), (1 << 56) - 1)
  start = last + 1 - word.size
  graph = each(graphs_of([searcher([search_in(start - 99, start, word)], "far")]))
  found = graph.identify_with(offset => word.get(offset - start) else ' ')
  expect found is some(winner)
    and winner.evidence.map(shown => Int(shown.offset)) == List.filled_by(word.size, i => start + i)
  expect graph.identify_with(_ => ' ') is none
}
