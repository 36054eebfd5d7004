// The packed graph's format. Numbers are little-endian, and an address is a u32 that counts bytes
// from the start of the graph.
//
//   header    the magic, and the address of the first node to visit
//   names     each different type name, in UTF-8
//   records   one for each candidate, best first, so the lower of two addresses outranks the other
//   nodes     a list of the records to try

import ./signature { ByteTest, Offset }

// As the address of a node, this says that the walk is over.
pub const no_node: u32 = 0

// As the address of a record, this is outranked by every real one.
pub const no_record: u32 = 0xffff_ffff

pub const max_graph_size = 0xffff_ffff

// The header.
pub const magic: [u8] = "FTG1"
pub const header_root = 4
pub const header_size = 8

// A record has four u32s, and then its words.
pub const record_word_count = 0
pub const record_signature_index = 4
pub const record_name = 8
pub const record_name_size = 12
pub const record_words = 16
pub const word_size = 24

// A list has a u32 count, and then the addresses of its records, best first.
pub const node_list_count = 0
pub const list_entries = 4

pub fn record_size(word_count: Size) -> Int { record_words + word_count * word_size }
pub fn list_size(entry_count: Size) -> Int { list_entries + entry_count * 4 }

// The tests on eight neighboring bytes, which one comparison settles. Bit i of tested is set if the
// byte at offset + i has a test. The mask can't say that, since a test's own mask may be 0.
pub data Word { offset: Offset, tested: u8, mask: u64, value: u64 }

// Groups a candidate's tests into as few words as will hold them.
pub fn to_words(tests: [ByteTest]) -> List<Word> {
  var words = List<Word>()
  for next in tests {
    if not (words.last() is some(last) and next.offset < last.offset + 8) {
      words.push(Word { offset: next.offset, tested: 0, mask: 0, value: 0 })
    }

    edit word = words[words.size - 1]
    lane = next.offset - word.offset
    word.tested |= u8(1) << lane
    word.mask |= u64(next.mask) << (8 * lane)
    word.value |= u64(next.value) << (8 * lane)
  }

  words
}

pub fn Word.write(self, edit packed: List<u8>) {
  packed.put_le64((u64(@offset) << 8) | u64(@tested))
  packed.put_le64(@mask)
  packed.put_le64(@value)
}

pub inline fn Word.load(packed: [u8], at: Int) -> Word {
  bytes = packed[at..at + word_size]
  place = bytes.load_le64(0)
  Word {
    offset: Int(place >> 8),
    tested: u8.wrap(place),
    mask: bytes.load_le64(8),
    value: bytes.load_le64(16),
  }
}

// Returns the test on one of the word's eight bytes, if it has one.
pub fn Word.test_in(self, lane: Int) -> ByteTest? {
  require 0 <= lane < 8

  if (@tested >> lane) & 1 == 0 { return none }
  ByteTest {
    offset: @offset + lane,
    value: u8.wrap(@value >> (8 * lane)),
    mask: u8.wrap(@mask >> (8 * lane)),
  }
}
