// The plain way to identify a file, written from SPEC.md. It calls none of the package's code.

import filetypes { ByteTest, Signature }

// Tries every signature, and returns the position of the first with the largest priority.
pub fn best_signature(signatures: [Signature], file: [u8]) -> Int? {
  var best: Int? = none
  for index, signature in signatures {
    if not signature.tests.all(byte_test => passes(byte_test, file)) { continue }
    if best is some(rival) and signatures[rival].priority >= signature.priority { continue }
    best = index
  }

  best
}

fn passes(byte_test: ByteTest, file: [u8]) -> Bool {
  byte_test.offset < file.size
    and file[byte_test.offset] & byte_test.mask == byte_test.value & byte_test.mask
}
