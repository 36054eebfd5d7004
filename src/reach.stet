// Works out how much of a file a graph's signatures can test. It reads only the records and the
// patterns, which every format has, and which are the same at any size limit.

import ./bundle
import ./layout { Word }
import ./searchers { Searcher, Searchers }
import ./sections
import ./shape

pub fn of_graph(packed: [u8]) -> Size {
  proved require sections.is_well_formed(packed)

  fixed = of_records(sections.load_fixed(packed))
  if not sections.is_labeled_with_searches(packed) { return fixed }
  max(fixed, of_searchers(sections.load_searchers(packed)))
}

fn of_records(packed: [u8]) -> Size {
  proved require shape.has_header(packed), shape.has_whole_records(packed)
  claim never panics

  var reach: Size = 0, record: Size = packed.load_le32(layout.header_records)
  while record < packed.load_le32(layout.header_nodes) {
    invariant every later: Int {
      if later >= record {
        shape.follows(packed, record, later)
          == shape.follows(packed, shape.records_start(packed), later)
      }
    }

    reach = max(reach, of_record(packed, record))
    record += layout.record_size(packed.load_le32(record + layout.record_word_count))
  }

  reach
}

// A byte counts even if its mask is 0, since a file that's cut off before it fails the test.
fn of_record(packed: [u8], record: Size) -> Size {
  proved require shape.has_header(packed), shape.is_record(packed, record)
  claim never panics

  var reach: Size = 0
  for i in 0..Int(packed.load_le32(record + layout.record_word_count)) {
    word = Word.load(packed, record + layout.record_words + layout.word_size * i)
    prove word == shape.word(packed, record, i)
    if word.tested != 0 { reach = max(reach, word.end()) }
  }

  reach
}

fn of_searchers(all: Searchers) -> Size {
  proved require all.is_well_formed()

  var reach: Size = 0
  for rank in 0..bundle.load_count(all.entries) { reach = max(reach, of_searcher(all.load(rank))) }

  reach
}

fn of_searcher(searcher: Searcher) -> Size {
  proved require searcher.is_well_formed()

  var reach = of_record(searcher.list, searcher.record)
  for i in 0..bundle.load_count(searcher.patterns) {
    pattern = searcher.load_pattern(i)
    reach = max(reach, pattern.last + pattern.values.size)
  }

  reach
}
