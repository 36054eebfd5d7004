// The plain way to identify a file, written from SPEC.md. It calls none of the package's code.

import filetypes { ByteTest, Evidence, Signature }

// Tries every signature, and returns the position of the first with the largest priority.
pub fn best_signature(signatures: [Signature], file: [u8]) -> Int? {
  var best: Int? = none
  for index, signature in signatures {
    if not signature.tests.all(byte_test => passes(byte_test, file)) { continue }
    if best is some(rival) and signatures[rival].priority >= signature.priority { continue }
    best = index
  }

  best
}

fn passes(byte_test: ByteTest, file: [u8]) -> Bool {
  byte_test.offset < file.size
    and file[byte_test.offset] & byte_test.mask == byte_test.value & byte_test.mask
}

// Returns each byte of the file that the signature tests, with all the bits that it tests there.
pub fn evidence(signature: Signature, file: [u8]) -> List<Evidence> {
  var found = List<Evidence>()
  for offset, byte in file {
    tests = signature.tests.filter(byte_test => byte_test.offset == offset)
    var mask = u8(0)
    for byte_test in tests { mask |= byte_test.mask }
    if not tests.is_empty() { found.push(Evidence { offset, byte, mask }) }
  }

  found
}
