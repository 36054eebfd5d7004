import filetypes { ByteTest, Evidence, Graph, Signature, TooLarge }
import random
import ./catalogs { smallest_limit }
import ./disk
import ./lookups { agree_with_plain }
import ./plain
import ./samples { random_file, random_searchers, random_signatures, random_text }

test "at any limit, the graph fits and agrees with trying every signature" (seed: u64, count: u8) {
  var rng = random.new(seed)
  signatures = random_signatures(edit rng, count)
  needed = smallest_limit(signatures)
  for spare in [0, rng.below(300), rng.below(3000), 100_000] {
    graph = filetypes.build(signatures, needed + spare)
    expect graph.bytes.size <= needed + spare
    for _ in 0..60 {
      expect agree_with_plain([graph], signatures, random_file(edit rng, signatures))
    }
  }
}

test "with searches too, it fits and agrees with trying every start" (seed: u64, count: u8) {
  var rng = random.new(seed)
  signatures = random_searchers(edit rng, count)
  needed = smallest_limit(signatures)
  for spare in [0, rng.below(needed), 100_000] {
    graph = filetypes.build(signatures, needed + spare)
    expect graph.bytes.size <= needed + spare
    for _ in 0..30 {
      expect agree_with_plain([graph], signatures, random_text(edit rng, signatures))
    }
  }
}

test "it agrees where narrow searches come before wide ones" (seed: u64, count: u8) {
  var rng = random.new(seed)
  signatures = samples.staged_searchers(edit rng, count % 40)
  graph = Graph.load(filetypes.build(signatures, 1 << 20).bytes)
  for _ in 0..20 {
    expect agree_with_plain([graph], signatures, samples.staged_text(edit rng, signatures))
  }
}

test "it agrees on a catalog like libmagic's, with files that end inside a signature" (
  seed: u64,
  count: u8,
) {
  var rng = random.new(seed)
  signatures = disk.signatures(edit rng, 1 + Int(count))
  for spare in [rng.below(3000), 100_000] {
    graph = Graph.load(filetypes.build(signatures, smallest_limit(signatures) + spare).bytes)
    for _ in 0..20 {
      wanted = signatures[rng.below(signatures.size)]
      end = 1 + wanted.tests[wanted.tests.size - 1].offset
      var file = List.filled(end + 10, u8(rng.below(2)))
      catalogs.stamp(wanted, edit file)
      expect agree_with_plain([graph], signatures, file[..end - 2 + rng.below(12)])
    }
  }
}

test "a candidate in both arms of a split is found, wherever the room runs out" {
  signatures = [("a", u8(0xff)), ("A", 0xff), ("a", 0xdf)].map(((word, mask)) => Signature {
    type_name: word,
    priority: -Int(mask),
    tests: filetypes.masked_bytes_at(0, word, [mask]),
  })

  for spare in 0..400 by 4 {
    graph = filetypes.build(signatures, smallest_limit(signatures) + spare)
    for file in ["a", "A", "b"] { expect agree_with_plain([graph], signatures, file) }
  }
}

test "it agrees on extreme offsets, priorities and names" (
  signatures: List<Signature>,
  file: List<u8>,
) {
  for given in [signatures, samples.without_searches(signatures)] {
    expect agree_with_plain([filetypes.build(given, 1 << 20)], given, file)
  }
}

// The proofs speak of a file as a List, which has at most 1 << 48 bytes.
test "it agrees on demand, in a file that's too large for the proofs" (seed: u64, count: u8) {
  var rng = random.new(seed)
  signatures = random_signatures(edit rng, count)
  start = each((1 << 48) - 12, (1 << 56) - 24)
  moved = signatures.map(given => Signature {
    ..given,
    tests: given.tests.map(wanted => ByteTest { ..wanted, offset: start + wanted.offset }),
  })

  graph = filetypes.build(moved, 1 << 20)
  for _ in 0..30 {
    ending = random_file(edit rng, signatures)
    found =
      graph.identify_with(offset => if offset < start { 0 } else { ending.get(offset - start) })
    expect found?.signature_index == plain.best_signature(signatures, ending)
    if found is some(winner) {
      expect winner.evidence.map(shown => Evidence { ..shown, offset: shown.offset - start })
        == plain.evidence(signatures[winner.signature_index], ending)
    }
  }
}

test "the room that a refusal asks for is exactly enough" (seed: u64, count: u8) {
  var rng = random.new(seed)
  signatures = random_signatures(edit rng, count)
  needed = smallest_limit(signatures)
  expect filetypes.build(signatures, needed).bytes.size == needed
  expect filetypes.build(signatures, needed - 1) fails TooLarge { .. }
}

fn expect_refusal_only_below_a_plain_list(signatures: [Signature]) {
  size = plain.list_size(signatures)
  expect filetypes.build(signatures, size).bytes.size == size
  expect filetypes.build(signatures, size - 1) fails TooLarge { needed: size, limit: size - 1 }
}

test "a build is refused just below a plain list's size, counted another way" (
  seed: u64,
  count: u8,
) {
  var rng = random.new(seed)
  expect_refusal_only_below_a_plain_list(random_signatures(edit rng, count))
  expect_refusal_only_below_a_plain_list(disk.signatures(edit rng, count))
  expect_refusal_only_below_a_plain_list(random_searchers(edit rng, count))
}

test "that size is right for extreme offsets and names too" (signatures: List<Signature>) {
  expect_refusal_only_below_a_plain_list(signatures)
  expect_refusal_only_below_a_plain_list(samples.without_searches(signatures))
}

test "loose masks don't fill a generous limit, unless the caller asks" {
  var rng = random.new(1)
  signatures = catalogs.signatures(edit rng, :loose, 100)
  needed = smallest_limit(signatures)
  expect filetypes.build(signatures, 1 << 40).bytes.size <= 32 * needed
  expect filetypes.build(signatures, 1 << 40, max_growth: 1).bytes.size == needed
  expect filetypes.build(signatures, 40 * needed, Int.max_value()).bytes.size > 32 * needed
}

test "a file that changes size as it's read is only shown bytes that it gave" (seed: u64) {
  var rng = random.new(seed)
  signatures = random_signatures(edit rng, 60)
  graph = filetypes.build(signatures, 1 << 20)
  for _ in 0..40 {
    file = random_file(edit rng, signatures)
    found = lookups.read_shrinking(graph, file, edit rng, 0.15).found else continue
    expect found.evidence.all(shown => file.get(shown.offset) == shown.byte)
  }
}
