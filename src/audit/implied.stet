// What can be told of a file from the fact that it matches a record.

import ../format/lane { lane_of }
import ../format/layout
import ../format/word { Word }
import ../spec/paths { window }
import ../spec/shape

// The file has at least this size, and eight of its bytes equal the value under the mask.
pub data Implied { size: Int = 0, mask: u64 = 0, value: u64 = 0 }

pub spec fn Implied.holds(self, file: [u8], offset: Int) -> Bool {
  @size <= file.size and window(file, offset) & @mask == @value
}

// Returns what the record says of the eight bytes at an offset.
pub inline fn Implied.by_record(diagram: [u8], record: Size, offset: Size) -> Implied {
  claim every file: List<u8> {
    if shape.matches(diagram, record, file) { result.holds(file, offset) }
  }

  var implied = Implied {}
  for i in 0..Int(diagram.load_le32(record + layout.record_word_count)) {
    word = Word.load(diagram, record + layout.record_words + layout.word_size * i)
    prove word == shape.word(diagram, record, i)

    if word.offset >= offset + 8 { break }
    if word.offset > offset - 8 { implied = implied.joined(Implied.by_word(word, offset)) }
  }

  implied
}

inline fn Implied.by_word(word: Word, offset: Size) -> Implied {
  proved require offset - 8 < word.offset < offset + 8
  claim every file: List<u8> {
    if word.is_tidy() and word.passes(file) { result.holds(file, offset) }
  } by {
    passing_fixes_window(word, file)
    windows_overlap(file, word, offset)
  }

  Implied {
    size: if word.tested == 0 { 0 } else { word.end() },
    mask: moved(word.mask, word.offset - offset),
    value: moved(word.value, word.offset - offset),
  }
}

inline fn moved(bytes: u64, lanes: Int) -> u64 {
  require -8 < lanes < 8

  if lanes >= 0 { bytes <<% (8 * lanes) } else { bytes >> (-8 * lanes) }
}

inline fn Implied.joined(self, other: Implied) -> Implied {
  claim result.size == max(@size, other.size)
  claim every bytes: u64 {
    if bytes & @mask == @value and bytes & other.mask == other.value {
      bytes & result.mask == result.value
    }
  }

  Implied { size: max(@size, other.size), mask: @mask | other.mask, value: @value | other.value }
}

// Whether the file could have this key under the mask.
pub spec fn Implied.allows(self, mask: u64, key: u64) -> Bool {
  key & ~mask == 0 and key & @mask == @value & @mask & mask
}

// These two count down through all such keys.
pub inline fn Implied.last_key(self, mask: u64) -> u64 {
  claim @allows(mask, result) and every key: u64 {
    if @allows(mask, key) { key <= result }
  }

  (@value | ~@mask) & mask
}

pub inline fn Implied.key_before(self, mask: u64, key: u64) -> u64? {
  proved require @allows(mask, key)
  claim if result is some(lower) { lower < key and @allows(mask, lower) }
  claim every other: u64 {
    if other < key and @allows(mask, other) { result is some(lower) and other <= lower }
  }

  free = mask & ~@mask
  if key & free == 0 { return none }
  (((key & free) - 1) & free) | (key & @mask)
}

proof fn passing_fixes_window(word: Word, file: [u8]) {
  require word.is_tidy(), word.passes(file)
  claim window(file, word.offset) & word.mask == word.value
  claim word.tested == 0 or word.end() <= file.size

  prove word.accepts(window(file, word.offset))
}

proof fn windows_overlap(file: [u8], word: Word, offset: Int) {
  spec distance = word.offset - offset

  require -8 < distance < 8, window(file, word.offset) & word.mask == word.value

  claim window(file, offset) & moved(word.mask, distance) == moved(word.value, distance)

  moving_keeps_lanes(window(file, word.offset), distance)
  moving_keeps_lanes(word.mask, distance)
  moving_keeps_masking(window(file, word.offset), word.mask, distance)
  paths.same_lanes_are_equal(
    window(file, offset),
    moved(window(file, word.offset), distance),
    moved(word.mask, distance),
  )
}

proof fn moving_keeps_lanes(bytes: u64, distance: Int) {
  require -8 < distance < 8
  claim every lane in 0..8 {
    lane_of(moved(bytes, distance), lane)
      == if 0 <= lane - distance < 8 { lane_of(bytes, lane - distance) } else { 0 }
  }
}

proof fn moving_keeps_masking(bytes: u64, mask: u64, distance: Int) {
  require -8 < distance < 8
  claim moved(bytes & mask, distance) == moved(bytes, distance) & moved(mask, distance)
}
