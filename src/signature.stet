// Signatures as callers write them.

import ./format/pattern { Pattern }

// The packed format keeps an offset in seven bytes.
pub const offset_limit = 1 << 56
pub type Offset = Int where 0 <= it < offset_limit

// Claims state the limit for themselves, so that one slip can't change both them and the code.
pub spec fn is_below_limit(offset: Int) -> Bool { offset < 1 << 56 }

// Expects the file to have a byte at this offset, which equals value in the bits that mask has set.
pub data ByteTest { offset: Offset, value: u8, mask: u8 = 0xff }

pub spec fn ByteTest.accepts(self, byte: u8) -> Bool { byte & @mask == @value & @mask }

pub const max_pattern_size = 256
pub const max_starts = 65_536

// Expects the file to have these values, each in the bits of its mask, from some start that's
// between first and last. Both of those are included.
pub data Search { first: Offset, last: Offset, values: List<u8>, masks: List<u8> }
  where is_search(first, last, values.size) and masks.size == values.size

// Whether a search may have this range, and a pattern of this size.
pub fn is_search(first: Offset, last: Offset, size: Size) -> Bool {
  1 <= size <= max_pattern_size
    and first <= last < first + max_starts
    and last + size <= offset_limit
}

pub spec fn pattern_of(search: Search) -> Pattern {
  Pattern { first: search.first, last: search.last, values: search.values, masks: search.masks }
}

// A file matches if it passes all the tests and all the searches. Of the signatures that match, the
// one with the largest priority wins, and between equals, the earliest.
pub data Signature {
  type_name: Text,
  priority: Int = 0,
  tests: List<ByteTest> = [],
  searches: List<Search> = [],
}

internal inline fn Signature.has_searches(self) -> Bool { not @searches.is_empty() }

// A graph keeps the signatures that have only fixed tests apart from those that have searches.
pub type Kind = fixed | searching

internal inline fn Signature.kind(self) -> Kind {
  if @has_searches() { :searching } else { :fixed }
}

// The most that a signature can add to a plain list.
pub spec fn ample_room(given: Signature) -> Int {
  20 + given.type_name.size + 24 * given.tests.size + search_room(given)
}

pub spec fn search_room(given: Signature) -> Int {
  opaque

  claim result >= 0

  if not given.has_searches() { return 0 }
  16 + given.searches.sum(search => 14 + 2 * search.values.size)
}

// The words that the main rule is stated in.
pub spec fn Signature.matches(self, file: [u8]) -> Bool {
  @passes_tests(file) and every search in @searches { pattern_of(search).is_in(file) }
}

pub spec fn Signature.passes_tests(self, file: [u8]) -> Bool {
  every wanted in @tests {
    wanted.offset < file.size and wanted.accepts(file[wanted.offset])
  }
}

// Whether its fixed tests contradict each other.
pub spec fn Signature.is_impossible(self) -> Bool {
  opaque

  claim if result {
    every file: List<u8> { not @passes_tests(file) }
  }

  any wanted in @tests {
    every byte: u8 { not allow(@tests, wanted.offset, byte) }
  }
}

// Whether a file of this size has every byte that it could test, whatever that byte's mask.
pub spec fn Signature.fits_in(self, size: Int) -> Bool {
  (every wanted in @tests { wanted.offset < size })
    and every search in @searches { search.last + search.values.size <= size }
}

pub spec fn all_fit_in(signatures: [Signature], size: Int) -> Bool {
  opaque

  every given in signatures { given.is_impossible() or given.fits_in(size) }
}

// The reach is the smallest size that they all fit in.
pub spec fn is_reach(reach: Int, signatures: [Signature]) -> Bool {
  all_fit_in(signatures, reach) and every less in 0..reach { not all_fit_in(signatures, less) }
}

pub spec fn outranks(signatures: [Signature], a: Int, b: Int) -> Bool {
  first = signatures.get(a) else return false
  second = signatures.get(b) else return false
  first.priority > second.priority or (first.priority == second.priority and a < b)
}

// Whether trying every signature in priority order would stop at this one.
pub spec fn wins(signatures: [Signature], index: Int, file: [u8]) -> Bool {
  winner = signatures.get(index) else return false
  winner.matches(file) and every other, rival in signatures {
    if other != index and rival.matches(file) { outranks(signatures, index, other) }
  }
}

// Whether a file that has this byte at the offset, or none there, passes the tests on that offset.
pub spec fn allow(tests: [ByteTest], offset: Int, byte: u8?) -> Bool {
  every wanted in tests {
    if wanted.offset == offset { byte is some(value) and wanted.accepts(value) }
  }
}

// Like allow, for a signature's fixed tests and its searches' earliest matches in a file.
pub spec fn Signature.allows(self, file: [u8], offset: Int, byte: u8?) -> Bool {
  allow(@tests, offset, byte)
    and every search in @searches { pattern_of(search).allows(file, offset, byte) }
}

pub spec fn are_rising(tests: [ByteTest]) -> Bool {
  every j in 0..tests.size {
    every i in 0..j { tests[i].offset < tests[j].offset }
  }
}

// Tests on different offsets can't contradict each other.
pub proof fn rising_tests_agree(tests: [ByteTest]) {
  require are_rising(tests)
  claim every offset: Offset {
    any byte: u8 { allow(tests, offset, byte) }
  }

  prove every wanted in tests { allow(tests, wanted.offset, wanted.value) }
  prove every offset: Offset {
    allow(tests, offset, 0) or any wanted in tests { wanted.offset == offset }
  }
}

// Returns one test for each offset, in order, or none if two tests contradict each other.
pub fn merge_tests(tests: [ByteTest]) -> List<ByteTest>? {
  claim if result is some(merged) { are_rising(merged) }
  claim if result is some(merged) {
    every offset: Offset {
      every byte: u8? { allow(merged, offset, byte) == allow(tests, offset, byte) }
    }
  }

  claim if result is none {
    any wanted in tests {
      every byte: u8 { not allow(tests, wanted.offset, byte) }
    }
  }

  var merged = List<ByteTest>()
  sorted = tests.sorted_by(byte_test => byte_test.offset)
  for done, next in sorted {
    invariant are_rising(merged)
    invariant every kept in merged { done > 0 and kept.offset <= sorted[done - 1].offset }
    invariant every offset: Offset {
      every byte: u8? {
        allow(merged, offset, byte) == allow(sorted[..done], offset, byte)
      }
    }

    if merged.last() is some(last) and last.offset == next.offset {
      merged[merged.size - 1] = try combine(last, next)
    } else {
      merged.push(ByteTest { ..next, value: next.value & next.mask })
    }
  }

  merged
}

// Returns a test that accepts the bytes that both of these do, or none if there aren't any.
fn combine(a: ByteTest, b: ByteTest) -> ByteTest? {
  claim every byte: u8 {
    (a.accepts(byte) and b.accepts(byte)) == (result is some(both) and both.accepts(byte))
  }

  if (a.value ^ b.value) & a.mask & b.mask != 0 { return none }
  ByteTest { ..a, value: (a.value & a.mask) | (b.value & b.mask), mask: a.mask | b.mask }
}
