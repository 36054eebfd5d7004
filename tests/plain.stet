// The plain way to identify a file, written from SPEC.md. It calls none of the package's code.

import filetypes { ByteTest, Evidence, Signature }

// Tries every signature, and returns the position of the first with the largest priority.
pub fn best_signature(signatures: [Signature], file: [u8]) -> Int? {
  var best: Int? = none
  for index, signature in signatures {
    if not signature.tests.all(byte_test => passes(byte_test, file)) { continue }
    if best is some(rival) and signatures[rival].priority >= signature.priority { continue }
    best = index
  }

  best
}

fn passes(byte_test: ByteTest, file: [u8]) -> Bool {
  byte_test.offset < file.size
    and file[byte_test.offset] & byte_test.mask == byte_test.value & byte_test.mask
}

// Returns each byte of the file that the signature tests, with all the bits that it tests there.
pub fn evidence(signature: Signature, file: [u8]) -> List<Evidence> {
  var found = List<Evidence>()
  for offset, byte in file {
    tests = signature.tests.filter(byte_test => byte_test.offset == offset)
    var mask = u8(0)
    for byte_test in tests { mask |= byte_test.mask }
    if not tests.is_empty() { found.push(Evidence { offset, byte, mask }) }
  }

  found
}

// Returns the size of a plain list, worked out from the format's description.
pub fn list_size(signatures: [Signature]) -> Int {
  possible = signatures.filter(can_match)
  if possible.is_empty() { return 20 }

  names = Set.of(possible.map(signature => signature.type_name)).keys()
  records = possible.sum(signature => 16 + 24 * word_count(signature))
  20 + names.sum(name => name.size) + records + (12 + 4 * possible.size)
}

fn can_match(signature: Signature) -> Bool {
  signature.tests.all(first => {
    rivals = signature.tests.filter(other => other.offset == first.offset)
    any byte in 0..256 {
      rivals.all(rival => u8(byte) & rival.mask == rival.value & rival.mask)
    }
  })
}

// Returns the fewest runs of eight bytes that cover all the tests.
fn word_count(signature: Signature) -> Int {
  var count = 0, covered = 0
  for offset in signature.tests.map(byte_test => byte_test.offset).sorted() {
    if offset >= covered { (count, covered) = (count + 1, offset + 8) }
  }

  count
}
