// The bytes that proved a match.

import ../format/lane { has_lane, lane_of, pop_lane }
import ../format/layout
import ../format/word { Word, are_in_order, encode, words_allow }
import ../signature { ByteTest, Offset, Signature }
import ../spec/shape
import ./record as records { has_passed, is_confirmed }
import ./source { Source }

// A byte of the file, and the bits of it that mattered.
pub data Evidence { offset: Offset, byte: u8, mask: u8 }

pub spec fn is_in(found: [Evidence], file: [u8]) -> Bool {
  every shown in found { file.get(shown.offset) == shown.byte }
}

pub spec fn is_in_order(found: [Evidence]) -> Bool {
  every j in 0..found.size {
    every i in 0..j { found[i].offset < found[j].offset }
  }
}

// Whether this byte has the bits that are shown for an offset. A missing one only does if nothing
// is.
pub spec fn admits(found: [Evidence], offset: Int, byte: u8?) -> Bool {
  every shown in found {
    if shown.offset == offset {
      byte is some(other) and other & shown.mask == shown.byte & shown.mask
    }
  }
}

// Whether the evidence has each tested offset once, in order, and no other. Each mask has just the
// bits that another byte would have to share with the one that's shown, to pass in its place.
pub spec fn covers(found: [Evidence], winner: Signature, file: [u8]) -> Bool {
  is_in_order(found) and every offset: Offset {
    every byte: u8? {
      admits(found, offset, byte) == winner.allows(file, offset, byte)
    }
  }
}

// Whether this is a byte that passes one of the word's tests.
spec fn Evidence.is_for(self, word: Word) -> Bool {
  lane = @offset - word.offset
  0 <= lane < 8
    and word.tests(lane)
    and word.allows(lane, @byte)
    and @mask == lane_of(word.mask, lane)
}

spec fn has_offset(found: [Evidence], offset: Int) -> Bool {
  any shown in found { shown.offset == offset }
}

spec fn has_all_of(found: [Evidence], word: Word) -> Bool {
  every lane in 0..8 {
    if word.tests(lane) { has_offset(found, word.offset + lane) }
  }
}

// Like covers, for tests that have been packed into words.
pub spec fn covers_words(found: [Evidence], words: [Word]) -> Bool {
  (is_in_order(found) or not are_in_order(words))
    and (every word in words { has_all_of(found, word) })
    and every shown in found {
      any word in words { shown.is_for(word) }
    }
}

// Returns the bytes that passed a record's tests, in the order of their offsets.
pub fn gather<S: Source>(diagram: [u8], record: Size, input: S) -> List<Evidence> {
  proved require shape.has_header(diagram), is_confirmed(diagram, record, input)
  claim never panics
  claim terminates
  claim every shown in result { input.known(shown.offset) == shown.byte }
  claim covers_words(result, shape.words(diagram, record))
  claim result.size <= 8 * shape.word_count(diagram, record)

  words = records.words_of(diagram, record)
  var found = List<Evidence>()
  found.reserve(8 * (words.size / layout.word_size))
  for i in 0..words.size / layout.word_size {
    invariant covers_words(found, shape.words(diagram, record)[..i]) and found.size <= 8 * i

    word = Word.load(words, layout.word_size * i)
    prove word == shape.word(diagram, record, i)
    add_bytes(word, input, edit found)
  }

  found
}

inline fn add_bytes<S: Source>(word: Word, input: S, edit found: List<Evidence>) {
  proved require word.is_in_range(), has_passed(word, input)
  claim never panics
  claim terminates
  claim are_added(old found, found, word, input) and has_all_of(found, word)
  claim found.size <= old found.size + 8

  var lanes = word.tested
  while lanes != 0 {
    invariant lanes & ~word.tested == 0 and are_added(old found, found, word, input)
    invariant found.size - old found.size <= lanes.trailing_zeros()
    invariant every lane in 0..8 {
      if has_lane(lanes, lane) {
        every i in old found.size..found.size { found[i].offset < word.offset + lane }
      } else if word.tests(lane) {
        has_offset(found, word.offset + lane)
      }
    }

    decreases lanes

    passed = word.test_at(pop_lane(edit lanes))
    byte = input.recall(passed.offset) else panic("a record only matches bytes that were read")
    found.push(Evidence { offset: passed.offset, byte, mask: passed.mask })
  }
}

// Whether a list has only grown, by bytes that passed the word's tests, in order.
spec fn are_added<S: Source>(before: [Evidence], after: [Evidence], word: Word, input: S) -> Bool {
  before.is_prefix_of(after) and every j in before.size..after.size {
    after[j].is_for(word)
      and input.known(after[j].offset) == after[j].byte
      and every i in before.size..j { after[i].offset < after[j].offset }
  }
}

pub proof fn covers_what_words_encode(found: [Evidence], words: [Word], tests: [ByteTest]) {
  require covers_words(found, words), encode(words, tests)
  claim is_in_order(found)
  claim every offset: Offset {
    every byte: u8? {
      admits(found, offset, byte) == signature.allow(tests, offset, byte)
    }
  }

  prove every offset: Offset {
    every byte: u8? {
      admits(found, offset, byte) == words_allow(words, offset, byte)
    }
  }
}
