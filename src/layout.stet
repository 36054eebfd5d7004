// The packed graph's format. Numbers are little-endian, and an address is a u32 that counts bytes
// from the start of the graph.
//
//   header    the magic, a checksum, and the addresses of the records, the nodes and the root
//   names     each different type name, in UTF-8
//   records   one for each candidate, best first, so the lower of two addresses outranks the other
//   nodes     lists and branches, which only link to lower addresses, so that every walk ends

import crc
import ./signature { ByteTest, Offset }

// As the address of a node, this says that the walk is over.
pub const no_node: u32 = 0

// As the address of a record, this is outranked by every real one.
pub const no_record: u32 = 0xffff_ffff

pub const address_size = 4
pub const max_graph_size = 0xffff_ffff

// The header.
pub const magic: [u8] = "FTG1"
pub const header_checksum = 4
pub const header_records = 8
pub const header_nodes = 12
pub const header_root = 16
pub const header_size = 20

// The checksum is the CRC-32 of everything after it.
pub fn checksum(packed: [u8]) -> u32 {
  require packed.size >= header_size

  crc.crc32(0, packed[header_records..])
}

// A record has four u32s, and then its words.
pub const record_word_count = 0
pub const record_signature_index = 4
pub const record_name = 8
pub const record_name_size = 12
pub const record_words = 16
pub const word_size = 24

// Every node starts with three u32s: the best record that can be reached from it, the next node,
// and the number of entries in its list, which is 0 for a branch.
pub const node_best = 0
pub const node_next = 4
pub const node_list_count = 8
pub const node_head_size = 12

// A list goes on with the addresses of its records, best first.
pub const list_entries = node_head_size

// A branch has a bitmap of four u64s, with a bit for each key, and a target's address for each bit
// that's set. Each of the four counts is a byte that says how many bits are set in the earlier
// u64s.
pub const branch_counts = 12
pub const branch_place = 16
pub const branch_bitmap = 24
pub const branch_targets = 56

pub fn record_size(word_count: Size) -> Int { record_words + word_count * word_size }
pub fn list_size(entry_count: Size) -> Int { list_entries + entry_count * address_size }
pub fn branch_size(key_count: Size) -> Int { branch_targets + key_count * address_size }

// A place is a u64 with an offset above one byte, which is a branch's mask or a word's tested bits.
pub fn to_place(offset: Offset, low_byte: u8) -> u64 { (u64(offset) << 8) | u64(low_byte) }
pub inline fn from_place(place: u64) -> (Offset, u8) { (Int(place >> 8), u8.wrap(place)) }

// The tests on eight neighboring bytes, which one comparison settles. Bit i of tested is set if the
// byte at offset + i has a test. The mask can't say that, since a test's own mask may be 0.
pub data Word { offset: Offset, tested: u8 = 0, mask: u64 = 0, value: u64 = 0 }

// Groups tests with rising offsets into as few words as will hold them.
pub fn add_words(tests: [ByteTest], edit words: List<Word>) {
  first = tests.first() else return
  var word = Word { offset: first.offset }
  for next in tests {
    if next.offset >= word.offset + 8 {
      words.push(replace(edit word, Word { offset: next.offset }))
    }

    lane = next.offset - word.offset
    word.tested |= u8(1) << lane
    word.mask |= u64(next.mask) << (8 * lane)
    word.value |= u64(next.value & next.mask) << (8 * lane)
  }

  words.push(word)
}

// The offset after the last byte that it tests.
pub inline fn Word.end(self) -> Int { @offset + u64(@tested).bit_width() }

pub fn Word.write(self, edit packed: List<u8>) {
  packed.put_le64(to_place(@offset, @tested))
  packed.put_le64(@mask)
  packed.put_le64(@value)
}

pub inline fn Word.load(packed: [u8], at: Int) -> Word {
  bytes = packed[at..at + word_size]
  (offset, tested) = from_place(bytes.load_le64(0))
  Word { offset, tested, mask: bytes.load_le64(8), value: bytes.load_le64(16) }
}

// Returns the test on one of the word's eight bytes, if it has one.
pub fn Word.test_in(self, lane: Int) -> ByteTest? {
  require 0 <= lane < 8

  if (@tested >> lane) & 1 == 0 { return none }
  ByteTest {
    offset: @offset + lane,
    value: u8.wrap(@value >> (8 * lane)),
    mask: u8.wrap(@mask >> (8 * lane)),
  }
}
