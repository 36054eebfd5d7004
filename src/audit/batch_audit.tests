import random
import ../../filetypes { Signature }
import ../../tests/catalogs
import ../../tests/samples
import ../build/candidates { Candidates }
import ../format/sections

// A build does without sieves if they fail the audit, and still gives right answers. So these
// tests, and test/full_size_searches.stet, are the ones that show a bug in planning them.
fn expect_no_fallback(signatures: [Signature], room: Int) {
  graph = filetypes.build(signatures, catalogs.smallest_limit(signatures)).bytes
  planned = batch_plan.plan(Candidates.of(signatures, :searching), signatures, room)
  if not sections.is_labeled_with_searches(graph) { return }

  all = sections.load_searchers(graph)
  expect batches.are_valid(all, planned.bytes) and passes(all, planned.bytes, planned.hints)
}

test "sieves of overlapping searches pass their audit at any limit" (seed: u64, count: u8) {
  var rng = random.new(seed)
  signatures = samples.random_searchers(edit rng, count)
  for room in [0, rng.below(3000), rng.below(20_000), 1 << 20] {
    expect_no_fallback(signatures, room)
  }
}

test "sieves with prechecks pass their audit" (seed: u64, count: u8) {
  var rng = random.new(seed)
  expect_no_fallback(samples.staged_searchers(edit rng, count), 1 << 20)
}

test "sieves with extreme offsets and masks pass their audit" (signatures: List<Signature>) {
  expect_no_fallback(signatures + signatures, 1 << 20)
}
