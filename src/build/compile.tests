import random
import ../../filetypes { masked_bytes_at }
import ../../tests/disk
import ../../tests/samples

// A build falls back to a plain list if its graph fails the audit, and still gives right answers.
// So these tests, and test/full_size.stet, are the ones that show a bug in the builder.
fn expect_no_fallback(signatures: [Signature], spare: Int) {
  candidates = Candidates.of(signatures, :fixed)
  expect audited_diagram(candidates, pack.plain_size(candidates) + spare, signatures) is not none
}

test "a graph of overlapping signatures passes its audit at any limit" (seed: u64, count: u8) {
  var rng = random.new(seed)
  signatures = samples.random_signatures(edit rng, count)
  for spare in [0, rng.below(300), rng.below(3000), 100_000] {
    expect_no_fallback(signatures, spare)
  }
}

test "a graph like libmagic's passes its audit at any limit" (seed: u64, count: u8) {
  var rng = random.new(seed)
  signatures = disk.signatures(edit rng, count)
  for spare in [rng.below(3000), 100_000] { expect_no_fallback(signatures, spare) }
}

test "a graph with extreme offsets passes its audit" (signatures: List<Signature>) {
  expect_no_fallback(signatures, 1 << 20)
  expect_no_fallback(samples.without_searches(signatures), 1 << 20)
}

test "a small graph passes its audit, wherever the room runs out" (seed: u64) {
  var rng = random.new(seed)
  count = 3 + rng.below(6)
  signatures = samples.random_signatures(edit rng, count)
  for spare in 0..600 by 4 { expect_no_fallback(signatures, spare + 1) }
}

test "a candidate in both arms of a split passes the audit, wherever the room runs out" {
  signatures = [("a", u8(0xff)), ("A", 0xff), ("a", 0xdf)].map(((word, mask)) => Signature {
    type_name: word,
    priority: -Int(mask),
    tests: masked_bytes_at(0, word, [mask]),
  })

  for spare in 0..400 { expect_no_fallback(signatures, spare) }
}

test "the fallback is the graph that's built when there's no room to spare" (seed: u64, count: u8) {
  var rng = random.new(seed)
  signatures = samples.random_signatures(edit rng, count)
  candidates = Candidates.of(signatures, :fixed)
  expect audited_diagram(candidates, pack.plain_size(candidates), signatures)
    == plain_list(candidates, signatures, :fixed)
}
