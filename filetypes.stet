// Compiles file signatures into one decision graph, which identifies a file by looking at only a
// few of its bytes.

pub module

import ./src/build/catalog { Catalog }
import ./src/format/layout
import ./src/format/sections
import ./src/load/diagram_validation
import ./src/load/graph_validation { validate_graph }
import ./src/lookup/answer { is_right, is_right_type }
import ./src/lookup/evidence
import ./src/lookup/fixed_lookup
import ./src/lookup/reader { Reader }
import ./src/lookup/search_lookup
import ./src/lookup/source { WholeFile, answers_came_from }
import ./src/lookup/winner { Winner }
import ./src/reach
import ./src/signature { is_search, offset_limit }

pub type Offset = signature.Offset
pub type ByteTest = signature.ByteTest
pub type Search = signature.Search
pub type Signature = signature.Signature
pub type Damaged = diagram_validation.Damaged

// Returns the tests for exactly these bytes, starting at an offset. Each has to be at an Offset,
// which is below 2^56.
pub fn bytes_at(offset: Offset, values: [u8]) -> List<ByteTest> {
  require offset + values.size <= offset_limit
  claim result.size == values.size
  claim every i, made in result {
    (made.offset, made.value, made.mask) == (offset + i, values[i], 0xff)
  }

  List.filled_by(values.size, i => ByteTest { offset: offset + i, value: values[i] })
}

// Like bytes_at, but each byte is compared only in the bits of its mask.
pub fn masked_bytes_at(offset: Offset, values: [u8], masks: [u8]) -> List<ByteTest> {
  require offset + values.size <= offset_limit, masks.size == values.size
  claim result.size == values.size
  claim every i, made in result {
    (made.offset, made.value, made.mask) == (offset + i, values[i], masks[i])
  }

  List.filled_by(values.size, i => ByteTest {
    offset: offset + i,
    value: values[i],
    mask: masks[i],
  })
}

// Returns a search for exactly these bytes, starting anywhere from first to last, both included.
// It can have 1 to 256 bytes and 1 to 65,536 starts, and each byte has to be at an Offset.
pub fn search_in(first: Offset, last: Offset, values: [u8]) -> Search {
  require is_search(first, last, values.size)
  claim result.first == first and result.last == last and result.values == values
  claim every mask in result.masks { mask == 0xff }

  masked_search_in(first, last, values, List.filled(values.size, u8(0xff)))
}

// Like search_in, but each byte is compared only in the bits of its mask.
pub fn masked_search_in(first: Offset, last: Offset, values: [u8], masks: [u8]) -> Search {
  require is_search(first, last, values.size), masks.size == values.size
  claim result.first == first and result.last == last
  claim result.values == values and result.masks == masks

  Search { first, last, values, masks }
}

// Even a plain list of the signatures takes more bytes than the limit allows.
pub data TooLarge { needed: Int, limit: Size }

TooLarge is Shown {
  fn text(self) -> Text {
    "even a plain list of these signatures needs {@needed} bytes, and the limit is {@limit}"
  }
}

// A compiled set of signatures. Its packed bytes are all that it holds, names included.
pub type Graph { pub readonly bytes: List<u8> }
  claim sections.is_graph(@bytes)

// What build guarantees of its graph, and what the lookups' claims rest on. It depends only on the
// bytes, so it's still true after they've been saved and loaded.
pub spec fn Graph.stands_for(self, signatures: [Signature]) -> Bool {
  catalog.is_graph_of(@bytes, signatures)
}

pub type Growth = Int where it >= 1

// Compiles the signatures into a graph of at most max_bytes. The format's own limit, one byte short
// of 4 GiB, applies if that's lower.
//
// Signatures with loose masks can be divided almost without end, for ever less gain. So however
// much room is left, the graph falls back to lists at max_growth times the size of a plain list.
pub fn build(signatures: [Signature], max_bytes: Size, max_growth: Growth = 32) -> Graph
    fails TooLarge {
  claim if succeeds {
    result.bytes.size <= max_bytes and result.stands_for(signatures)
  }

  // It only refuses what a plain list can't hold, and says how large that list would be.
  claim fails == (Catalog.of(signatures).plain_size() > min(max_bytes, 0xffff_ffff))
  claim if fails TooLarge { needed: room, .. } {
    room == Catalog.of(signatures).plain_size() and room <= ample_room(signatures)
  }

  limit = min(max_bytes, layout.max_graph_size)
  candidates = Catalog.of(signatures)
  needed = candidates.plain_size()
  proof catalog.rooms_add_up(signatures)
  if needed > limit { fail TooLarge { needed, limit } }

  budget = if max_growth > limit / needed { limit } else { max_growth * needed }
  Graph { bytes: candidates.compile(budget) }
}

// This is enough even if no two signatures share a name, and no two tests share a word.
spec fn ample_room(signatures: [Signature]) -> Int {
  headers = if signatures.any(given => not given.searches.is_empty()) { 100 } else { 32 }
  headers + signatures.sum(given => signature.ample_room(given))
}

// Turns a graph's saved bytes back into the graph.
pub fn Graph.load(take bytes: List<u8>) -> Graph fails Damaged {
  claim never panics
  claim terminates
  claim if succeeds { result.bytes == bytes }

  validate_graph(bytes)
  Graph { bytes }
}

// Returns how many bytes from the start of a file are enough to identify it. That's one more than
// the highest offset that any signature could test, with any mask, or 0 if there's none. A
// signature whose fixed tests contradict each other doesn't count.
//
// It takes time in proportion to the graph's size, so ask once.
pub fn Graph.reach(self) -> Size {
  claim never panics
  claim terminates
  claim every signatures: List<Signature> {
    if @stands_for(signatures) { signature.is_reach(result, signatures) }
  }

  reach.of_graph(@bytes)
}

// The type_name and signature_index of the signature that won. Its evidence has each byte that it
// tests, once, in the order of their offsets. For a search, those are its earliest match.
pub type Match = answer.Match

// An offset, the file's byte there, and a mask of the bits that mattered.
pub type Evidence = evidence.Evidence

// Returns the best signature that the file matches, and the bytes that prove it.
pub fn Graph.identify(self, file: [u8]) -> Match? {
  claim never panics
  claim terminates
  claim every signatures: List<Signature> {
    if @stands_for(signatures) { is_right(result, signatures, file) }
  }

  // This much is true even of a forged graph.
  claim if result is some(shown) { evidence.is_in(shown.evidence, file) }

  record = fixed_lookup.in_memory(sections.load_fixed(@bytes), file)
  rank = search_lookup.in_memory(@bytes, record, file)
  Winner { record, rank }.describe(@bytes, WholeFile { bytes: file })
}

// Returns just the type that identify would, and allocates nothing.
pub fn Graph.type_of(self, file: [u8]) -> Str? {
  claim never panics
  claim terminates
  claim never allocates
  claim every signatures: List<Signature> {
    if @stands_for(signatures) { is_right_type(result, signatures, file) }
  }

  record = fixed_lookup.in_memory(sections.load_fixed(@bytes), file)
  rank = search_lookup.in_memory(@bytes, record, file)
  Winner { record, rank }.type_name(@bytes, file)
}

// Like identify, for a file that isn't in memory. byte_at returns the byte at an offset, or none if
// that's beyond the end. It's asked about each offset at most once, and its failure is passed on.
pub fn Graph.identify_with<E>(self, byte_at: fn(Offset) -> u8? fails E) -> Match? fails E {
  claim every file: List<u8> {
    every signatures: List<Signature> {
      if succeeds and answers_came_from(file) and @stands_for(signatures) {
        is_right(result, signatures, file)
      }
    }
  }

  claim every file: List<u8> {
    if succeeds and answers_came_from(file) and result is some(shown) {
      evidence.is_in(shown.evidence, file)
    }
  }

  var seen = Reader.new()
  record = fixed_lookup.on_demand(sections.load_fixed(@bytes), edit seen, byte_at)
  rank = search_lookup.on_demand(@bytes, record, edit seen, byte_at)
  Winner { record, rank }.describe(@bytes, seen)
}
