// Where a lookup gets a file's bytes from.

import ../format/lane { lane_of }
import ../signature { Offset }

// This is a trait, and not a closure that hides its own state, so that claims can say what has been
// read. A closure can't be stored, so the caller's function is passed along beside it.
pub trait Source {
  // The byte at an offset, if it's at hand, and the most bytes that the file may have.
  spec known(self, offset: Int) -> u8?
  spec max_size(self) -> Int

  // Returns the byte at an offset, or none beyond the end. It may have to ask byte_at.
  get<E>(edit self, offset: Offset, byte_at: fn(Offset) -> u8? fails E) -> u8? fails E
    claim if succeeds { has_read_on(old self, self) }
    claim if succeeds and result is some(byte) { @known(offset) == byte }
    claim if succeeds and result is none { @max_size() <= offset }

  // Returns a byte that's at hand.
  recall(self, offset: Offset) -> u8?
    claim result == @known(offset)

  // Returns eight bytes, if one load can fetch them.
  eight_at(self, offset: Offset) -> u64?
    claim if result is some(bytes) {
      every lane in 0..8 { @known(offset + lane) == lane_of(bytes, lane) }
    }
}

// The caller's function is only called through this, so that claims can speak of its answers.
pub inline fn ask<E>(offset: Offset, byte_at: fn(Offset) -> u8? fails E) -> u8? fails E {
  byte_at(offset)
}

// Whether each answer that the caller's function has given is what this file has there.
pub spec fn answers_came_from(file: [u8]) -> Bool {
  every ask(offset, _) returned byte { byte == file.get(offset) }
}

// Whether this file fits all that the source knows.
pub spec fn agrees<S: Source>(source: S, file: [u8]) -> Bool {
  file.size <= source.max_size() and every offset: Int {
    if source.known(offset) is some(byte) { file.get(offset) == byte }
  }
}

// Whether a source has forgotten nothing.
pub spec fn has_read_on<S: Source>(before: S, after: S) -> Bool {
  claim every file: List<u8> {
    if result and agrees(after, file) { agrees(before, file) }
  }

  after.max_size() <= before.max_size() and every offset: Int {
    if before.known(offset) is some(byte) { after.known(offset) == byte }
  }
}

// Whether a source has only learned what the caller's function told it. This is the step from
// "right for a file that agrees with the source" to "right for the file that was read".
//
// Every function that's given a source to edit and a byte_at claims this, on a line of its own. The
// one exception is the trait's get, since an importer has to prove all of Source's claims, and
// can't prove this one if its function edits a variable (test/readers.sh). Reader.get claims it
// instead.
pub spec fn is_faithful<S: Source>(before: S, after: S) -> Bool {
  every file: List<u8> {
    if agrees(before, file) and answers_came_from(file) { agrees(after, file) }
  }
}

// A file that's all in memory, and so never asks.
pub data WholeFile { bytes: [u8] }

pub WholeFile is Source {
  spec fn known(self, offset: Int) -> u8? { @bytes.get(offset) }
  spec fn max_size(self) -> Int { @bytes.size }

  inline fn get<E>(edit self, offset: Offset, _byte_at: fn(Offset) -> u8? fails E) -> u8? fails E {
    @bytes.get(offset)
  }

  inline fn recall(self, offset: Offset) -> u8? { @bytes.get(offset) }

  inline fn eight_at(self, offset: Offset) -> u64? {
    if offset + 8 <= @bytes.size { @bytes.load_le64(offset) } else { none }
  }
}
