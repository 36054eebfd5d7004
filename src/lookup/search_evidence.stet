// Adds the bytes of a searcher's earliest matches to the evidence for its fixed tests.

import ../format/bundle
import ../format/layout
import ../format/pattern as patterns { Pattern }
import ../format/searcher_entries { Searcher }
import ../signature { ByteTest, Offset, allow }
import ./evidence { Evidence, admits }
import ./source { Source, agrees }

spec fn are_known<S: Source>(found: [Evidence], input: S) -> Bool {
  every shown in found { input.known(shown.offset) == shown.byte }
}

spec fn have_passed<S: Source>(tests: [ByteTest], input: S) -> Bool {
  every wanted in tests {
    input.known(wanted.offset) is some(byte) and wanted.accepts(byte)
  }
}

// Whether this byte would pass at an offset, in the earliest match of each of the first few
// patterns.
pub spec fn patterns_allow(
  searcher: Searcher,
  count: Int,
  file: [u8],
  offset: Int,
  byte: u8?,
) -> Bool {
  every i in 0..count { searcher.pattern(i).allows(file, offset, byte) }
}

pub spec fn is_joined(
  joined: [Evidence],
  fixed: [Evidence],
  searcher: Searcher,
  file: [u8],
) -> Bool {
  evidence.is_in_order(joined) and every offset: Offset {
    every byte: u8? {
      admits(joined, offset, byte)
        == (admits(fixed, offset, byte)
          and patterns_allow(searcher, searcher.pattern_count(), file, offset, byte))
    }
  }
}

pub fn join<S: Source>(fixed: [Evidence], searcher: Searcher, input: S) -> List<Evidence> {
  proved require searcher.is_well_formed(), searcher.is_confirmed(input)
  proved require are_known(fixed, input), fixed.size <= 8 * layout.max_graph_size
  claim never panics
  claim terminates
  claim are_known(result, input)
  claim every file: List<u8> {
    if agrees(input, file) { is_joined(result, fixed, searcher, file) }
  }

  var tests = tests_of(fixed, input)
  for i in 0..bundle.load_count(searcher.patterns) {
    invariant every file: List<u8> {
      every offset: Offset {
        every byte: u8? {
          if agrees(input, file) {
            allow(tests, offset, byte)
              == (admits(fixed, offset, byte) and patterns_allow(searcher, i, file, offset, byte))
          }
        }
      }
    }

    tests.append(earliest_tests(searcher.load_pattern(i), input))
  }

  evidence_for(tests, input)
}

fn tests_of<S: Source>(found: [Evidence], _input: S) -> List<ByteTest> {
  proved require are_known(found, _input), found.size <= 8 * layout.max_graph_size
  claim never panics
  claim result.size == found.size and have_passed(result, _input)
  claim every offset: Offset {
    every byte: u8? { allow(result, offset, byte) == admits(found, offset, byte) }
  }

  found.map(shown => ByteTest { offset: shown.offset, value: shown.byte, mask: shown.mask })
}

// Returns a fixed test for each byte of the pattern's earliest match.
fn earliest_tests<S: Source>(pattern: Pattern, input: S) -> List<ByteTest> {
  proved require pattern.is_valid(), pattern.is_confirmed(input)
  claim never panics
  claim result.size <= signature.max_pattern_size and have_passed(result, input)
  claim every file: List<u8> {
    every offset: Offset {
      every byte: u8? {
        if agrees(input, file) {
          allow(result, offset, byte) == pattern.allows(file, offset, byte)
        }
      }
    }
  }

  start = pattern.recall_start(input)
  List.filled_by(pattern.values.size, i => ByteTest {
    offset: start + i,
    value: pattern.values[i],
    mask: pattern.masks[i],
  })
}

fn evidence_for<S: Source>(tests: [ByteTest], input: S) -> List<Evidence> {
  proved require have_passed(tests, input), tests.size <= 1 << 48
  claim never panics
  claim terminates
  claim are_known(result, input) and evidence.is_in_order(result)
  claim every offset: Offset {
    every byte: u8? { admits(result, offset, byte) == allow(tests, offset, byte) }
  }

  merged = signature.merge_tests(tests) else panic("tests that one file passes can't contradict")
  merged.map(passed => Evidence {
    offset: passed.offset,
    byte: input.recall(passed.offset) else panic("a searcher only matches bytes that were read"),
    mask: passed.mask,
  })
}
