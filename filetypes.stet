// Compiles file signatures into one decision graph, which identifies a file by looking at only a
// few of its bytes.

pub module

import ./src/signature

pub type Offset = signature.Offset
pub type ByteTest = signature.ByteTest
pub type Signature = signature.Signature

// Returns the tests for exactly these bytes, starting at an offset.
pub fn bytes_at(offset: Offset, values: [u8]) -> List<ByteTest> {
  require offset + values.size <= 1 << 56

  List.filled_by(values.size, i => ByteTest { offset: offset + i, value: values[i] })
}

// Like bytes_at, but each byte is compared only in the bits of its mask.
pub fn masked_bytes_at(offset: Offset, values: [u8], masks: [u8]) -> List<ByteTest> {
  require offset + values.size <= 1 << 56, masks.size == values.size

  List.filled_by(values.size, i => ByteTest {
    offset: offset + i,
    value: values[i],
    mask: masks[i],
  })
}
