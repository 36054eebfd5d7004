// Where a lookup gets a file's bytes from.

import ./layout
import ./signature { Offset }

pub trait Source {
  // The byte at an offset, if it's at hand, and the most bytes that the file may have.
  spec known(self, offset: Int) -> u8?
  spec max_size(self) -> Int

  // Returns the byte at an offset, or none beyond the end. It may have to ask byte_at.
  get<E>(edit self, offset: Offset, byte_at: fn(Offset) -> u8? fails E) -> u8? fails E
    claim if succeeds { has_read_on(old self, self) }
    claim if succeeds and result is some(byte) { @known(offset) == byte }
    claim every file: List<u8> {
      if succeeds and reads(old self, file) { result == file.get(offset) }
    }

  // Returns a byte that's at hand.
  recall(self, offset: Offset) -> u8?
    claim result == @known(offset)

  // Returns eight bytes, if one load can fetch them.
  eight_at(self, offset: Offset) -> u64?
    claim if result is some(bytes) {
      every lane in 0..8 { @known(offset + lane) == layout.lane_of(bytes, lane) }
    }
}

// The caller's function is only called through this, so that claims can speak of its answers.
pub inline fn ask<E>(offset: Offset, byte_at: fn(Offset) -> u8? fails E) -> u8? fails E {
  byte_at(offset)
}

// Whether each answer that the caller's function has given is what this file has there.
pub spec fn answers_came_from(file: [u8]) -> Bool {
  every ask(offset, _) returned byte { byte == file.get(offset) }
}

pub spec fn agrees<S: Source>(source: S, file: [u8]) -> Bool {
  file.size <= source.max_size() and every offset: Int {
    if source.known(offset) is some(byte) { file.get(offset) == byte }
  }
}

// Whether this file fits what the source knew, and all the answers since.
pub spec fn reads<S: Source>(source: S, file: [u8]) -> Bool {
  agrees(source, file) and answers_came_from(file)
}

// Whether a source has forgotten nothing, and has only learned what it was told.
pub spec fn has_read_on<S: Source>(before: S, after: S) -> Bool {
  (every offset: Int {
    if before.known(offset) is some(byte) { after.known(offset) == byte }
  })
    and every file: List<u8> {
      if reads(before, file) { agrees(after, file) }
    }
}

// A file that's all in memory, and so never asks.
pub data WholeFile { bytes: [u8] }

pub WholeFile is Source {
  spec fn known(self, offset: Int) -> u8? { @bytes.get(offset) }
  spec fn max_size(self) -> Int { @bytes.size }

  inline fn get<E>(edit self, offset: Offset, _byte_at: fn(Offset) -> u8? fails E) -> u8? fails E {
    @bytes.get(offset)
  }

  inline fn recall(self, offset: Offset) -> u8? { @bytes.get(offset) }

  inline fn eight_at(self, offset: Offset) -> u64? {
    if offset + 8 <= @bytes.size { @bytes.load_le64(offset) } else { none }
  }
}
