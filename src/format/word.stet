// A word is the form that fixed tests take, in the builder and in a record.

import ../signature { ByteTest, Offset }
import ../spec/shape
import ./lane { Lane, has_lane, lane_of }
import ./layout

// The tests on eight neighboring bytes, which one comparison settles. Bit i of tested is set if the
// byte at offset + i has a test. The mask can't say that, since a test's own mask may be 0.
pub data Word { offset: Offset, tested: u8 = 0, mask: u64 = 0, value: u64 = 0 }

pub spec fn Word.tests(self, lane: Lane) -> Bool { has_lane(@tested, lane) }

// Whether a file that has this byte in the lane, or none there, passes any test on that lane.
pub spec fn Word.allows(self, lane: Lane, byte: u8?) -> Bool {
  not @tests(lane)
    or (byte is some(value) and value & lane_of(@mask, lane) == lane_of(@value, lane))
}

pub spec fn Word.passes(self, file: [u8]) -> Bool {
  every lane in 0..8 { @allows(lane, file.get(@offset + lane)) }
}

pub spec fn Word.is_in_range(self) -> Bool {
  every lane in 0..8 {
    if @tests(lane) { signature.is_below_limit(@offset + lane) }
  }
}

// Whether it has no bits in a lane that it doesn't test. Only a forged word does.
pub spec fn Word.is_tidy(self) -> Bool {
  every lane in 0..8 {
    @tests(lane) or (lane_of(@mask, lane) == 0 and lane_of(@value, lane) == 0)
  }
}

pub spec fn words_allow(words: [Word], offset: Int, byte: u8?) -> Bool {
  every word in words {
    if word.offset <= offset < word.offset + 8 { word.allows(offset - word.offset, byte) }
  }
}

pub spec fn are_in_order(words: [Word]) -> Bool {
  every j in 0..words.size {
    every i in 0..j { words[i].offset + 8 <= words[j].offset }
  }
}

// Whether the words are in order, and ask just what the tests do of each byte.
pub spec fn encode(words: [Word], tests: [ByteTest]) -> Bool {
  opaque
  (every word in words { word.is_tidy() and word.is_in_range() })
    and are_in_order(words)
    and every offset: Offset {
      every byte: u8? {
        words_allow(words, offset, byte) == signature.allow(tests, offset, byte)
      }
    }
}

// Groups tests with rising offsets into as few words as will hold them.
pub fn add_words(tests: [ByteTest], edit words: List<Word>) {
  proved require signature.are_rising(tests)
  claim (old words).is_prefix_of(words) and encode(words[old words.size..], tests)
  claim words.size <= old words.size + tests.size

  first = tests.first() else return
  var word = Word { offset: first.offset }
  for done, next in tests {
    spec added = words[old words.size..]

    invariant (old words).is_prefix_of(words)
    invariant added.size < done or (added.size == 0 and word.offset == first.offset)
    invariant word.is_tidy() and are_in_order(added)
    invariant every earlier in added {
      earlier.is_tidy() and earlier.is_in_range() and earlier.offset + 8 <= word.offset
    }

    invariant every lane in 0..8 {
      if word.tests(lane) { done > 0 and word.offset + lane <= tests[done - 1].offset }
    }

    invariant every offset: Offset {
      every byte: u8? {
        words_allow(added + [word], offset, byte) == signature.allow(tests[..done], offset, byte)
      }
    }

    if next.offset >= word.offset + 8 {
      words.push(replace(edit word, Word { offset: next.offset }))
    }

    word.add(next.offset - word.offset, next)
  }

  words.push(word)
}

inline fn Word.add(edit self, lane: Lane, wanted: ByteTest) {
  proved require @is_tidy() and not @tests(lane)
  claim @offset == old @offset and @is_tidy()
  claim every other in 0..8 { @tests(other) == (other == lane or (old self).tests(other)) }
  claim every other in 0..8 {
    lane_of(@mask, other) == if other == lane { wanted.mask } else { lane_of(old @mask, other) }
  }

  claim every other in 0..8 {
    lane_of(@value, other)
      == if other == lane { wanted.value & wanted.mask } else { lane_of(old @value, other) }
  }

  @tested |= u8(1) << lane
  @mask |= u64(wanted.mask) << (8 * lane)
  @value |= u64(wanted.value & wanted.mask) << (8 * lane)
}

// The offset after the last byte that it tests.
pub inline fn Word.end(self) -> Int { @offset + u64(@tested).bit_width() }

pub fn Word.write(self, edit diagram: List<u8>) {
  claim (old diagram).is_prefix_of(diagram) and diagram.size == old diagram.size + layout.word_size
  claim shape.word_at(diagram, old diagram.size) == self

  diagram.put_le64(layout.to_place(@offset, @tested))
  diagram.put_le64(@mask)
  diagram.put_le64(@value)
}

pub inline fn Word.load(diagram: [u8], at: Int) -> Word {
  bytes = diagram[at..at + layout.word_size]
  (offset, tested) = layout.from_place(bytes.load_le64(0))
  Word { offset, tested, mask: bytes.load_le64(8), value: bytes.load_le64(16) }
}

// Returns the test on one of the bytes that the word tests.
pub inline fn Word.test_at(self, lane: Lane) -> ByteTest {
  ByteTest {
    offset: @offset + lane,
    value: u8.wrap(@value >> (8 * lane)),
    mask: u8.wrap(@mask >> (8 * lane)),
  }
}

// Whether eight bytes pass all its tests.
pub inline fn Word.accepts(self, bytes: u64) -> Bool {
  spec each_passes = every lane in 0..8 { @allows(lane, lane_of(bytes, lane)) }

  claim if result { each_passes }
  claim if each_passes and @is_tidy() { result }

  bytes & @mask == @value
}
