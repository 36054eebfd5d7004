// Signatures as callers write them, and the tidy form that the compiler works on.

// The limit is the packed format's, which keeps an offset in seven bytes.
pub type Offset = Int where 0 <= it < 1 << 56

// Expects the file to have a byte at this offset, which equals value in the bits that mask has set.
pub data ByteTest { offset: Offset, value: u8, mask: u8 = 0xff }

pub spec fn ByteTest.accepts(self, byte: u8) -> Bool { byte & @mask == @value & @mask }

// A file matches if it passes all the tests. Of the signatures that match, the one with the largest
// priority wins, and between equals, the earliest.
pub data Signature { type_name: Text, priority: Int = 0, tests: List<ByteTest> }

// A signature that some file can match. Its tests have rising offsets, and no bits outside their
// masks.
pub data Candidate { signature_index: Size, type_name: Text, tests: List<ByteTest> }

// A position in the list that rank_candidates returns. The lowest rank that matches is the answer.
pub type Rank = u32

pub fn rank_candidates(signatures: [Signature]) -> List<Candidate> {
  var candidates = List<Candidate>()
  for signature_index, signature in signatures {
    tests = merge_tests(signature.tests) else continue
    candidates.push(Candidate { signature_index, type_name: signature.type_name, tests })
  }

  // The sort is stable, so the earlier of two equals stays ahead.
  candidates.sort_with((a, b) => {
    signatures[a.signature_index].priority > signatures[b.signature_index].priority
  })

  candidates
}

// Returns one test for each offset, in order, or none if two tests contradict each other.
fn merge_tests(tests: [ByteTest]) -> List<ByteTest>? {
  var merged = List<ByteTest>()
  for next in tests.sorted_by(byte_test => byte_test.offset) {
    if merged.last() is some(last) and last.offset == next.offset {
      merged[merged.size - 1] = try combine(last, next)
    } else {
      merged.push(ByteTest { ..next, value: next.value & next.mask })
    }
  }

  merged
}

// Returns a test that accepts the bytes that both of these do, or none if there aren't any.
fn combine(a: ByteTest, b: ByteTest) -> ByteTest? {
  claim every byte: u8 {
    (a.accepts(byte) and b.accepts(byte)) == (result is some(both) and both.accepts(byte))
  }

  if (a.value ^ b.value) & a.mask & b.mask != 0 { return none }
  ByteTest { ..a, value: (a.value & a.mask) | (b.value & b.mask), mask: a.mask | b.mask }
}
