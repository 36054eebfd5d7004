// Follows a packed graph to the best record that a file matches.

import ./layout { Word }
import ./signature { ByteTest }

// Returns the address of the best record whose words all pass.
pub inline fn find_record(packed: [u8], passes: fn(Word) -> Bool) -> u32? {
  node = Int(packed.load_le32(layout.header_root))
  if node == layout.no_node { return none }
  for i in 0..Int(packed.load_le32(node + layout.node_list_count)) {
    record = packed.load_le32(node + layout.list_entries + 4 * i)
    if all_words(packed, record, passes) { return record }
  }

  none
}

inline fn all_words(packed: [u8], record: Size, passes: fn(Word) -> Bool) -> Bool {
  for i in 0..word_count(packed, record) {
    if not passes(word_at(packed, record, i)) { return false }
  }

  true
}

inline fn word_count(packed: [u8], record: Size) -> Size {
  packed.load_le32(record + layout.record_word_count)
}

inline fn word_at(packed: [u8], record: Size, index: Size) -> Word {
  Word.load(packed, record + layout.record_words + index * layout.word_size)
}

// Whether the file has every byte that the word tests, and they all pass.
pub inline fn word_passes(word: Word, file: [u8]) -> Bool {
  if word.offset + 8 <= file.size { return file.load_le64(word.offset) & word.mask == word.value }
  if word.offset >= file.size { return false }

  // Near the end the load is padded with zeros, which mustn't be taken for the file's bytes.
  tail = file[word.offset..]
  word.tested >> tail.size == 0 and tail.load_le64_padded() & word.mask == word.value
}

pub fn type_name(packed: [u8], record: Size) -> Str {
  start = Int(packed.load_le32(record + layout.record_name))
  size = Int(packed.load_le32(record + layout.record_name_size))
  packed[start..start + size].utf8() else panic("a graph's names are UTF-8")
}

pub fn signature_index(packed: [u8], record: Size) -> Size {
  packed.load_le32(record + layout.record_signature_index)
}

// Returns what describe makes of each of a record's tests, in the order of their offsets.
pub fn map_tests<T: Owned>(packed: [u8], record: Size, describe: fn(ByteTest) -> T) -> List<T> {
  var described = List<T>()
  described.reserve(8 * word_count(packed, record))
  for i in 0..word_count(packed, record) {
    word = word_at(packed, record, i)
    for lane in 0..8 {
      if word.test_in(lane) is some(byte_test) { described.push(describe(byte_test)) }
    }
  }

  described
}
