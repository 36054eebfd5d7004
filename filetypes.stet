// Compiles file signatures into one decision graph, which identifies a file by looking at only a
// few of its bytes.

pub module

import ./src/layout
import ./src/pack
import ./src/signature
import ./src/walk

pub type Offset = signature.Offset
pub type ByteTest = signature.ByteTest
pub type Signature = signature.Signature

// Returns the tests for exactly these bytes, starting at an offset.
pub fn bytes_at(offset: Offset, values: [u8]) -> List<ByteTest> {
  require offset + values.size <= 1 << 56

  List.filled_by(values.size, i => ByteTest { offset: offset + i, value: values[i] })
}

// Like bytes_at, but each byte is compared only in the bits of its mask.
pub fn masked_bytes_at(offset: Offset, values: [u8], masks: [u8]) -> List<ByteTest> {
  require offset + values.size <= 1 << 56, masks.size == values.size

  List.filled_by(values.size, i => ByteTest {
    offset: offset + i,
    value: values[i],
    mask: masks[i],
  })
}

// Even a plain list of the signatures takes more bytes than the limit allows.
pub data TooLarge { needed: Int, limit: Size }

TooLarge is Shown {
  fn text(self) -> Text {
    "even a plain list of these signatures needs {@needed} bytes, and the limit is {@limit}"
  }
}

// A compiled set of signatures. Its packed bytes are all that it holds, names included.
pub type Graph { pub readonly bytes: List<u8> }

// Compiles the signatures into a graph of at most max_bytes. The format's own limit, one byte short
// of 4 GiB, applies if that's lower.
pub fn build(signatures: [Signature], max_bytes: Size) -> Graph fails TooLarge {
  limit = min(max_bytes, layout.max_graph_size)
  candidates = signature.rank_candidates(signatures)
  list_size = if candidates.is_empty() { 0 } else { layout.list_size(candidates.size) }
  needed = pack.size_without_nodes(candidates) + list_size
  if needed > limit { fail TooLarge { needed, limit } }
  Graph { bytes: pack.pack(candidates) }
}

// Returns the type of the best signature that the file matches.
pub fn Graph.type_of(self, file: [u8]) -> Str? {
  record = try walk.find_record(@bytes, word => walk.word_passes(word, file))
  walk.type_name(@bytes, record)
}
