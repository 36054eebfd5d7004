// Tries one of a diagram's records on a file, and reads what it has for an answer.

import ../format/lane { has_lane, pop_lane }
import ../format/layout
import ../format/word { Word }
import ../signature { Offset }
import ../spec/shape
import ./source { Source, agrees, has_read_on }

// Whether the source has every byte that the word tests, and they all pass.
pub spec fn has_passed<S: Source>(word: Word, input: S) -> Bool {
  every lane in 0..8 { word.allows(lane, input.known(word.offset + lane)) }
}

pub spec fn is_confirmed<S: Source>(diagram: [u8], record: Int, input: S) -> Bool {
  shape.is_record(diagram, record) and every i in 0..shape.word_count(diagram, record) {
    has_passed(shape.word(diagram, record, i), input)
  }
}

pub inline fn matches<S: Source, E>(
  diagram: [u8],
  record: Size,
  edit input: S,
  byte_at: fn(Offset) -> u8? fails E,
) -> Bool fails E {
  proved require shape.has_header(diagram), shape.is_record(diagram, record)
  claim if succeeds { source.is_faithful(old input, input) }
  claim if succeeds { has_read_on(old input, input) }
  claim if succeeds and result { is_confirmed(diagram, record, input) }
  claim every file: List<u8> {
    if succeeds and agrees(input, file) and shape.matches(diagram, record, file) { result }
  }

  var words = words_of(diagram, record)
  spec var done = 0
  while words.size >= layout.word_size {
    invariant 0 <= done <= shape.word_count(diagram, record)
    invariant words == diagram[shape.word_start(record, done)..shape.record_end(diagram, record)]
    invariant has_read_on(old input, input)
    invariant every i in 0..done { has_passed(shape.word(diagram, record, i), input) }

    word = Word.load(words, 0)
    prove word == shape.word(diagram, record, done)
    prove every file: List<u8> {
      if shape.matches(diagram, record, file) { word.is_tidy() and word.passes(file) }
    }

    if not word_passes(word, edit input, byte_at) { return false }
    words = words[layout.word_size..]
    spec done += 1
  }

  true
}

// Whether the file has every byte that the word tests, and they all pass.
pub inline fn word_passes<S: Source, E>(
  word: Word,
  edit input: S,
  byte_at: fn(Offset) -> u8? fails E,
) -> Bool fails E {
  proved require word.is_in_range()
  claim if succeeds { source.is_faithful(old input, input) }
  claim if succeeds { has_read_on(old input, input) }
  claim if succeeds and result { has_passed(word, input) }
  claim every file: List<u8> {
    if succeeds and agrees(input, file) and word.is_tidy() and word.passes(file) { result }
  }

  if input.eight_at(word.offset) is some(bytes) { return word.accepts(bytes) }

  var lanes = word.tested
  while lanes != 0 {
    invariant lanes & ~word.tested == 0 and has_read_on(old input, input)
    invariant every lane in 0..8 {
      has_lane(lanes, lane) or word.allows(lane, input.known(word.offset + lane))
    }

    decreases lanes

    wanted = word.test_at(pop_lane(edit lanes))
    byte = input.get(wanted.offset, byte_at) else return false
    if byte & wanted.mask != wanted.value { return false }
  }

  true
}

pub inline fn words_of(diagram: [u8], record: Size) -> [u8] {
  proved require shape.has_header(diagram), shape.is_record(diagram, record)
  claim never panics
  claim result == diagram[shape.word_start(record, 0)..shape.record_end(diagram, record)]

  size = layout.record_size(diagram.load_le32(record + layout.record_word_count))
  diagram[record + layout.record_words..record + size]
}

pub fn type_name(diagram: [u8], record: Size) -> Str {
  proved require shape.has_header(diagram), shape.is_record(diagram, record)
  claim never panics
  claim shape.name(diagram, record) == result.bytes

  start = Int(diagram.load_le32(record + layout.record_name))
  size = Int(diagram.load_le32(record + layout.record_name_size))
  diagram[start..start + size].utf8() else panic("a graph's names are UTF-8")
}

pub fn signature_index(diagram: [u8], record: Size) -> Size {
  diagram.load_le32(record + layout.record_signature_index)
}
