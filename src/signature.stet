// Signatures as callers write them.

// The limit is the packed format's, which keeps an offset in seven bytes.
pub type Offset = Int where 0 <= it < 1 << 56

// Expects the file to have a byte at this offset, which equals value in the bits that mask has set.
pub data ByteTest { offset: Offset, value: u8, mask: u8 = 0xff }

pub spec fn ByteTest.accepts(self, byte: u8) -> Bool { byte & @mask == @value & @mask }

// A file matches if it passes all the tests. Of the signatures that match, the one with the largest
// priority wins, and between equals, the earliest.
pub data Signature { type_name: Text, priority: Int = 0, tests: List<ByteTest> }

// Returns one test for each offset, in order, or none if two tests contradict each other.
pub fn merge_tests(tests: [ByteTest]) -> List<ByteTest>? {
  var merged = List<ByteTest>()
  for next in tests.sorted_by(byte_test => byte_test.offset) {
    if merged.last() is some(last) and last.offset == next.offset {
      merged[merged.size - 1] = try combine(last, next)
    } else {
      merged.push(ByteTest { ..next, value: next.value & next.mask })
    }
  }

  merged
}

// Returns a test that accepts the bytes that both of these do, or none if there aren't any.
fn combine(a: ByteTest, b: ByteTest) -> ByteTest? {
  claim every byte: u8 {
    (a.accepts(byte) and b.accepts(byte)) == (result is some(both) and both.accepts(byte))
  }

  if (a.value ^ b.value) & a.mask & b.mask != 0 { return none }
  ByteTest { ..a, value: (a.value & a.mask) | (b.value & b.mask), mask: a.mask | b.mask }
}
