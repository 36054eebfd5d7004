// Helpers that make signatures, files that match them and their graphs, and made-up sets of
// signatures at full size, for bench/main.stet and test/full_size.stet.

import filetypes { ByteTest, Graph, Search, Signature, bytes_at, masked_bytes_at }
import random { Rng }

// Only typical resembles a real catalog. The others are hard cases:
//   scattered  signatures seldom share an offset, so no graph can avoid reading many bytes
//   loose      each test looks at one bit, so candidates are copied into half of a branch's arms
//   one_hot    signatures are all zeros but for one byte, so a branch only sets a few apart
pub type Shape = typical | scattered | loose | one_hot

const file_size = 4096

pub fn signatures(edit rng: Rng, shape: Shape, count: Size) -> List<Signature> {
  List.filled_by(count, index => {
    tests = match shape {
      :typical => typical_tests(edit rng)
      :scattered => random_run(edit rng, rng.below(file_size - 16))
      :loose => loose_tests(edit rng, 24)
      :one_hot => bytes_at(0, List.filled_by(64, at => if at == index % 64 {
        u8(1 + rng.below(255))
      } else {
        0
      }))
    }

    Signature { type_name: "application/x-format-{index}", priority: 10 * rng.below(10), tests }
  })
}

// Most start the file, some are kinds of one container, and the rest crowd toward low offsets.
fn typical_tests(edit rng: Rng) -> List<ByteTest> {
  match rng.below(100) {
    0..=69 => random_run(edit rng, 0)
    70..=74 => masked_bytes_at(0, rng.bytes(6), [0xdf; 6])
    75..=82 => bytes_at(0, "RIFF") + bytes_at(8, rng.bytes(4))
    83..=89 => bytes_at(4, "ftyp") + bytes_at(8, rng.bytes(4))
    else => {
      offset = (1 + rng.below(7)) << rng.below(9)
      random_run(edit rng, offset)
    }
  }
}

pub fn loose_tests(edit rng: Rng, count: Size) -> List<ByteTest> {
  List.filled_by(count, offset => ByteTest {
    offset,
    value: u8(rng.below(256)),
    mask: u8(1) << rng.below(8),
  })
}

fn random_run(edit rng: Rng, offset: Int) -> List<ByteTest> {
  size = 3 + rng.below(10)
  bytes_at(offset, rng.bytes(size))
}

// Returns noise, which four times in five has one of the signatures written over it.
pub fn file(edit rng: Rng, catalog: [Signature]) -> List<u8> {
  var bytes = rng.bytes(file_size)
  if rng.chance(0.8) { stamp(catalog[rng.below(catalog.size)], edit bytes) }
  bytes
}

pub fn stamp(signature: Signature, edit bytes: [u8]) {
  for wanted in signature.tests {
    bytes[wanted.offset] = (bytes[wanted.offset] & ~wanted.mask) | (wanted.value & wanted.mask)
  }
}

pub fn stamp_pattern(search: Search, start: Size, edit bytes: [u8]) {
  tests = masked_bytes_at(start, search.values, search.masks)
  stamp(Signature { type_name: "", tests }, edit bytes)
}

// The room that a build says it needs.
pub fn smallest_limit(signatures: [Signature]) -> Size {
  _ = filetypes.build(signatures, 0) catch refusal { return refusal.needed }
  panic("no graph fits in 0 bytes")
}

// Returns the smallest graph, and one with plenty of room.
pub fn tight_and_roomy(given: [Signature]) -> List<Graph> {
  [smallest_limit(given), 1 << 24].map(limit => filetypes.build(given, limit))
}

// Returns those two, and the same again with a second copy of each signature. A copy can never win,
// but gives every search a sieve to share.
pub fn graphs_of(given: [Signature]) -> List<Graph> {
  tight_and_roomy(given) + tight_and_roomy(given + given)
}

// Returns a signature with these searches. Its fixed tests are for the magic, at the file's start.
pub fn searcher(
  take searches: List<Search>,
  type_name: Str = "",
  priority: Int = 0,
  magic: [u8] = "",
) -> Signature {
  Signature { type_name, priority, tests: bytes_at(0, magic), searches }
}
