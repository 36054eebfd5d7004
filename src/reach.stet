// Works out how much of a file a graph's signatures can test. It reads only the records and the
// patterns, which every format has, and which are the same at any size limit.

import ./build/catalog
import ./format/bundle
import ./format/layout
import ./format/searcher_entries { Searcher, Searchers }
import ./format/sections
import ./format/word { Word, encode, words_allow }
import ./signature { Signature }
import ./spec/shape

pub fn of_graph(graph: [u8]) -> Size {
  proved require sections.is_graph(graph)
  claim every size: Size { (result <= size) == graph_fits(graph, size) }
  claim every signatures: List<Signature> {
    every size: Size {
      if catalog.is_graph_of(graph, signatures) {
        (result <= size) == signature.all_fit_in(signatures, size)
      }
    }
  } by {
    graphs_fit_alike(graph, signatures, size)
  }

  fixed = of_records(sections.load_fixed(graph))
  if not sections.is_labeled_with_searches(graph) { return fixed }
  max(fixed, of_searchers(sections.load_searchers(graph)))
}

fn of_records(diagram: [u8]) -> Size {
  proved require shape.has_header(diagram), shape.has_whole_records(diagram)
  claim never panics
  claim every size: Size {
    (result <= size) == records_fit(diagram, shape.nodes_start(diagram), size)
  }

  var reach: Size = 0, record: Size = diagram.load_le32(layout.header_records)
  while record < diagram.load_le32(layout.header_nodes) {
    // No record is stepped over.
    invariant every later: Int {
      if later >= record {
        shape.follows(diagram, record, later)
          == shape.follows(diagram, shape.records_start(diagram), later)
      }
    }

    invariant every size: Size { (reach <= size) == records_fit(diagram, record, size) }

    reach = max(reach, of_record(diagram, record))
    record += layout.record_size(diagram.load_le32(record + layout.record_word_count))
  }

  reach
}

// A byte counts even if its mask is 0, since a file that's cut off before it fails the test.
fn of_record(diagram: [u8], record: Size) -> Size {
  proved require shape.has_header(diagram), shape.is_record(diagram, record)
  claim never panics
  claim every size: Size { (result <= size) == record_fits(diagram, record, size) }

  var reach: Size = 0
  for i in 0..Int(diagram.load_le32(record + layout.record_word_count)) {
    invariant every size: Size {
      (reach <= size) == every k in 0..i { word_fits(shape.word(diagram, record, k), size) }
    }

    word = Word.load(diagram, record + layout.record_words + layout.word_size * i)
    prove word == shape.word(diagram, record, i)
    if word.tested != 0 { reach = max(reach, word.end()) }
  }

  reach
}

fn of_searchers(all: Searchers) -> Size {
  proved require all.is_well_formed()
  claim every size: Size { (result <= size) == searchers_fit(all, all.count(), size) }

  var reach: Size = 0
  for rank in 0..bundle.load_count(all.entries) { reach = max(reach, of_searcher(all.load(rank))) }

  reach
}

fn of_searcher(searcher: Searcher) -> Size {
  proved require searcher.is_well_formed()
  claim every size: Size { (result <= size) == searcher_fits(searcher, size) }

  var reach = of_record(searcher.list, searcher.record)
  for i in 0..bundle.load_count(searcher.patterns) {
    pattern = searcher.load_pattern(i)
    reach = max(reach, pattern.last + pattern.values.size)
  }

  reach
}

// For proofs: a part of a graph fits a size if a file of that size has every byte that it tests.

spec fn word_fits(word: Word, size: Int) -> Bool {
  opaque

  claim result == (word.tested == 0 or word.end() <= size)

  every lane in 0..8 {
    if word.tests(lane) { word.offset + lane < size }
  }
}

spec fn record_fits(diagram: [u8], record: Int, size: Int) -> Bool {
  opaque

  every i in 0..shape.word_count(diagram, record) {
    word_fits(shape.word(diagram, record, i), size)
  }
}

spec fn records_fit(diagram: [u8], end: Int, size: Int) -> Bool {
  every record in 0..end {
    if shape.is_record(diagram, record) { record_fits(diagram, record, size) }
  }
}

spec fn patterns_fit(searcher: Searcher, count: Int, size: Int) -> Bool {
  every i in 0..count {
    searcher.pattern(i).last + searcher.pattern(i).values.size <= size
  }
}

spec fn searcher_fits(searcher: Searcher, size: Int) -> Bool {
  opaque

  record_fits(searcher.list, searcher.record, size)
    and patterns_fit(searcher, searcher.pattern_count(), size)
}

spec fn searchers_fit(all: Searchers, count: Int, size: Int) -> Bool {
  every rank in 0..count { searcher_fits(all.at(rank), size) }
}

spec fn graph_fits(graph: [u8], size: Int) -> Bool {
  opaque

  (fixed, all) = (sections.fixed(graph), sections.searchers(graph))
  records_fit(fixed, shape.nodes_start(fixed), size)
    and if sections.has_searches(graph) { searchers_fit(all, all.count(), size) }
}

proof fn records_fit_alike(diagram: [u8], record: Int, given: Signature, size: Int) {
  spec words = shape.words(diagram, record)

  require encode(words, given.tests)

  claim record_fits(diagram, record, size) == every wanted in given.tests { wanted.offset < size }

  // An offset is tested just if a missing byte isn't allowed there.
  prove every wanted in given.tests { not words_allow(words, wanted.offset, none) }
  prove every word in words {
    every lane in 0..8 {
      if word.tests(lane) { not signature.allow(given.tests, word.offset + lane, none) }
    }
  }
}

// A graph has a copy of each signature that isn't impossible, and nothing else.
proof fn graphs_fit_alike(graph: [u8], signatures: [Signature], size: Int) {
  require catalog.is_graph_of(graph, signatures)
  claim graph_fits(graph, size) == signature.all_fit_in(signatures, size)

  spec fixed = sections.fixed(graph)
  prove every record: Int {
    if shape.is_record(fixed, record) {
      record_fits(fixed, record, size)
        == signatures[shape.signature_index(fixed, record)].fits_in(size)
    }
  } by {
    records_fit_alike(fixed, record, signatures[shape.signature_index(fixed, record)], size)
  }

  if sections.has_searches(graph) {
    spec all = sections.searchers(graph)
    prove every rank in 0..all.count() {
      searcher_fits(all.at(rank), size) == signatures[all.at(rank).signature_index()].fits_in(size)
    }
  }
}
