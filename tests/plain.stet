// The plain way to identify a file, written from SPEC.md. It calls none of the package's code.

import filetypes { ByteTest, Evidence, Search, Signature }

// Tries every signature, and returns the position of the first with the largest priority.
pub fn best_signature(signatures: [Signature], file: [u8]) -> Int? {
  var best: Int? = none
  for index, signature in signatures {
    if not signature.tests.all(byte_test => passes(byte_test, file)) { continue }
    if signature.searches.any(search => earliest(search, file) is none) { continue }
    if best is some(rival) and signatures[rival].priority >= signature.priority { continue }
    best = index
  }

  best
}

pub fn passes(byte_test: ByteTest, file: [u8]) -> Bool {
  byte_test.offset < file.size
    and file[byte_test.offset] & byte_test.mask == byte_test.value & byte_test.mask
}

// Tries every start, and returns the lowest at which the whole pattern matches.
pub fn earliest(search: Search, file: [u8]) -> Int? {
  for start in search.first..=min(search.last, file.size - search.values.size) {
    if every i in 0..search.values.size { passes(test_of(search, start, i), file) } { return start }
  }

  none
}

fn test_of(search: Search, start: Int, index: Int) -> ByteTest {
  ByteTest { offset: start + index, value: search.values[index], mask: search.masks[index] }
}

// Returns each byte of the file that the signature tests, with all the bits that it tests there.
pub fn evidence(signature: Signature, file: [u8]) -> List<Evidence> {
  var all_tests = copy signature.tests
  for search in signature.searches {
    start = earliest(search, file) else panic("only a signature that matches has evidence")
    for i in 0..search.values.size { all_tests.push(test_of(search, start, i)) }
  }

  var found = List<Evidence>()
  for offset, byte in file {
    tests = all_tests.filter(byte_test => byte_test.offset == offset)
    var mask = u8(0)
    for byte_test in tests { mask |= byte_test.mask }
    if not tests.is_empty() { found.push(Evidence { offset, byte, mask }) }
  }

  found
}

// Returns one more than the highest offset that's tested, with each pattern at its last start.
pub fn reach(signatures: [Signature]) -> Int {
  var highest = -1
  for signature in signatures.filter(can_match) {
    for byte_test in signature.tests { highest = max(highest, byte_test.offset) }
    for search in signature.searches {
      for i in 0..search.values.size { highest = max(highest, search.last + i) }
    }
  }

  highest + 1
}

// Returns the size of a plain list, worked out from the format's description.
pub fn list_size(signatures: [Signature]) -> Int {
  possible = signatures.filter(can_match)
  fixed = records_size(possible.filter(signature => signature.searches.is_empty()))
  searchers = possible.filter(signature => not signature.searches.is_empty())
  if searchers.is_empty() { return fixed }

  searches = searchers.flat_map(signature => signature.searches)
  entries = 4 + 16 * searchers.size + searches.sum(search => 14 + 2 * search.values.size)
  32 + fixed + records_size(searchers) + entries
}

// Returns the size of a list of just the names and the fixed tests.
fn records_size(possible: [Signature]) -> Int {
  if possible.is_empty() { return 20 }

  names = Set.of(possible.map(signature => signature.type_name)).keys()
  records = possible.sum(signature => 16 + 24 * word_count(signature))
  20 + names.sum(name => name.size) + records + (12 + 4 * possible.size)
}

fn can_match(signature: Signature) -> Bool {
  signature.tests.all(first => {
    rivals = signature.tests.filter(other => other.offset == first.offset)
    any byte in 0..256 {
      rivals.all(rival => u8(byte) & rival.mask == rival.value & rival.mask)
    }
  })
}

// Returns the fewest runs of eight bytes that cover all the tests.
fn word_count(signature: Signature) -> Int {
  var count = 0, covered = 0
  for offset in signature.tests.map(byte_test => byte_test.offset).sorted() {
    if offset >= covered { (count, covered) = (count + 1, offset + 8) }
  }

  count
}
