// A searcher is a signature that has searches. This reads them from a graph, and tries them in
// turn.

import ../lookup/record as records
import ../lookup/source { Source, agrees, has_read_on }
import ../signature { Offset, Signature }
import ../spec/contents
import ../spec/shape
import ./bundle
import ./layout
import ./pattern { Pattern }

// Their names and fixed tests are in a plain list, and the rest is in a bundle of entries. A rank
// is a position in that, and the lowest rank that matches is the best.
pub data Searchers { list: [u8], entries: [u8] }

// One of them, with its record in that list, and a bundle of its patterns. Of the records that have
// no searches, it outranks its rival and all those after it.
pub data Searcher { list: [u8], record: u32, rival: u32, patterns: [u8] }

pub spec fn Searchers.count(self) -> Int { bundle.count(@entries) }

pub spec fn unpacked(list: [u8], entry: [u8]) -> Searcher {
  Searcher {
    list,
    record: shape.u32_at(entry, layout.entry_record),
    rival: shape.u32_at(entry, layout.entry_rival),
    patterns: entry[min(layout.entry_patterns, entry.size)..],
  }
}

pub spec fn Searchers.at(self, rank: Int) -> Searcher {
  opaque

  claim result.list == @list

  unpacked(@list, bundle.part(@entries, rank))
}

pub spec fn Searcher.pattern_count(self) -> Int { bundle.count(@patterns) }

pub spec fn Searcher.pattern(self, index: Int) -> Pattern {
  pattern.unpacked(bundle.part(@patterns, index))
}

pub spec fn Searcher.is_well_formed(self) -> Bool {
  shape.has_header(@list)
    and shape.is_record(@list, @record)
    and bundle.is_bundle(@patterns)
    and every i in 0..@pattern_count() { @pattern(i).is_valid() }
}

pub spec fn Searchers.is_well_formed(self) -> Bool {
  bundle.is_bundle(@entries) and every rank in 0..@count() { @at(rank).is_well_formed() }
}

pub spec fn Searcher.matches(self, file: [u8]) -> Bool {
  opaque

  shape.matches(@list, @record, file) and every i in 0..@pattern_count() { @pattern(i).is_in(file) }
}

// Whether the file has its first few patterns, or all of them if it has fewer.
pub spec fn Searcher.has_first(self, count: Int, file: [u8]) -> Bool {
  every i in 0..min(count, @pattern_count()) { @pattern(i).is_in(file) }
}

pub spec fn Searcher.is_confirmed<S: Source>(self, input: S) -> Bool {
  records.is_confirmed(@list, @record, input)
    and every i in 0..@pattern_count() { @pattern(i).is_confirmed(input) }
}

pub spec fn Searcher.signature_index(self) -> Int { shape.signature_index(@list, @record) }

// Whether it has the name, the tests and the searches of the signature that it points to.
pub spec fn Searcher.is_copy(self, signatures: [Signature]) -> Bool {
  given = signatures.get(@signature_index()) else return false
  contents.is_copy(@list, @record, signatures, :searching)
    and @pattern_count() == given.searches.size
    and every i, search in given.searches { @pattern(i) == signature.pattern_of(search) }
}

// Whether they're copies of the signatures with searches, best first, and none is missing that a
// file can match.
pub spec fn Searchers.stand_for(self, signatures: [Signature]) -> Bool {
  (every rank in 0..@count() { @at(rank).is_copy(signatures) })
    and (every j in 0..@count() {
      every i in 0..j {
        signature.outranks(signatures, @at(i).signature_index(), @at(j).signature_index())
      }
    })
    and every index, given in signatures {
      given.is_impossible()
        or not given.has_searches()
        or any rank in 0..@count() { @at(rank).signature_index() == index }
    }
}

pub spec fn Searchers.have_rising_rivals(self) -> Bool {
  every j in 0..@count() {
    every i in 0..j { @at(i).rival <= @at(j).rival }
  }
}

pub spec fn Searchers.all_fail(self, first: Int, end: Int, file: [u8]) -> Bool {
  every rank in first..end { not @at(rank).matches(file) }
}

// Whether this is the lowest of some ranks that the file matches, or none if it matches none.
pub spec fn Searchers.is_first<S: Source>(
  self,
  found: Size?,
  first: Int,
  end: Int,
  input: S,
) -> Bool {
  (if found is some(rank) { first <= rank < end and @at(rank).is_confirmed(input) })
    and every file: List<u8> {
      if agrees(input, file) { @all_fail(first, found else end, file) }
    }
}

pub inline fn Searchers.load(self, rank: Size) -> Searcher {
  proved require @is_well_formed(), rank < @count()
  claim never panics
  claim result == @at(rank) and result.is_well_formed()

  entry = bundle.load_part(@entries, rank)
  Searcher {
    list: @list,
    record: entry.load_le32(layout.entry_record),
    rival: entry.load_le32(layout.entry_rival),
    patterns: entry[layout.entry_patterns..],
  }
}

pub inline fn Searcher.load_pattern(self, index: Size) -> Pattern {
  proved require @is_well_formed(), index < @pattern_count()
  claim never panics
  claim result == @pattern(index) and result.is_valid()

  Pattern.load(bundle.load_part(@patterns, index))
}

// Returns how many of them outrank a record that has no searches.
pub fn Searchers.count_ahead_of(self, record: u32) -> Size {
  proved require @is_well_formed()
  claim never panics
  claim result <= @count()
  claim every rank in 0..@count() {
    if @have_rising_rivals() { (rank < result) == (@at(rank).rival <= record) }
  }

  var low: Size = 0, high = bundle.load_count(@entries)
  while low < high {
    // The searcher before low outranks the record, and the one at high doesn't.
    invariant low <= high <= @count()
    invariant low == 0 or @at(low - 1).rival <= record
    invariant high == @count() or @at(high).rival > record
    decreases high - low

    middle = (low + high) / 2
    if @load(middle).rival <= record { low = middle + 1 } else { high = middle }
  }

  low
}

// Its fixed tests come first, so that nothing is read for its searches if they fail.
pub fn Searcher.passes<S: Source, E>(
  self,
  edit input: S,
  byte_at: fn(Offset) -> u8? fails E,
) -> Bool fails E {
  proved require @is_well_formed()
  claim if succeeds { source.is_faithful(old input, input) }
  claim if succeeds { has_read_on(old input, input) }
  claim if succeeds and result { @is_confirmed(input) }
  claim every file: List<u8> {
    if succeeds and agrees(input, file) and @matches(file) { result }
  }

  records.matches(@list, @record, edit input, byte_at)
    and @passes_first(bundle.load_count(@patterns), edit input, byte_at)
}

// Tries its first few searches, in order.
pub fn Searcher.passes_first<S: Source, E>(
  self,
  count: Size,
  edit input: S,
  byte_at: fn(Offset) -> u8? fails E,
) -> Bool fails E {
  proved require @is_well_formed()
  claim if succeeds { source.is_faithful(old input, input) }
  claim if succeeds { has_read_on(old input, input) }
  claim if succeeds and result {
    every i in 0..min(count, @pattern_count()) { @pattern(i).is_confirmed(input) }
  }

  claim every file: List<u8> {
    if succeeds and agrees(input, file) and @has_first(count, file) { result }
  }

  for i in 0..min(count, bundle.load_count(@patterns)) {
    invariant has_read_on(old input, input)
    invariant every k in 0..i { @pattern(k).is_confirmed(input) }

    if not @load_pattern(i).passes(edit input, byte_at) { return false }
  }

  true
}

// Returns the lowest of some ranks that the file matches.
pub fn Searchers.first_in_turn<S: Source, E>(
  self,
  first: Size,
  end: Size,
  edit input: S,
  byte_at: fn(Offset) -> u8? fails E,
) -> Size? fails E {
  proved require @is_well_formed(), first <= end <= @count()
  claim if succeeds { source.is_faithful(old input, input) }
  claim if succeeds {
    has_read_on(old input, input) and @is_first(result, first, end, input)
  }

  for rank in first..end {
    invariant has_read_on(old input, input) and @is_first(none, first, rank, input)

    if @load(rank).passes(edit input, byte_at) { return rank }
  }

  none
}
