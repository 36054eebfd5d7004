// Adds the bytes of a searcher's earliest matches to the evidence for its fixed tests.

import ./bundle
import ./evidence { Evidence }
import ./pattern { Pattern }
import ./searchers { Searcher }
import ./signature { ByteTest }
import ./source { Source }

pub fn join<S: Source>(fixed: [Evidence], searcher: Searcher, input: S) -> List<Evidence> {
  var tests =
    fixed.map(shown => ByteTest { offset: shown.offset, value: shown.byte, mask: shown.mask })
  for i in 0..bundle.load_count(searcher.patterns) {
    add_earliest(searcher.load_pattern(i), input, edit tests)
  }

  merged = signature.merge_tests(tests) else panic("tests that one file passes can't contradict")
  merged.map(passed => Evidence {
    offset: passed.offset,
    byte: input.recall(passed.offset) else panic("a searcher only matches bytes that were read"),
    mask: passed.mask,
  })
}

fn add_earliest<S: Source>(pattern: Pattern, input: S, edit tests: List<ByteTest>) {
  start = pattern.recall_start(input)
  for i, value in pattern.values {
    tests.push(ByteTest { offset: start + i, value, mask: pattern.masks[i] })
  }
}
