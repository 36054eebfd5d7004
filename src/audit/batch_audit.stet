// Checks that a new batch's sieves can't hide a searcher from any file that matches it. As in
// audit.stet, each searcher's own bytes say what such a file has, so no file has to be tried.

import ../build/batch_plan { Hint }
import ../format/batch as batches { Batch }
import ../format/bundle
import ../format/lane { lane_of }
import ../format/layout
import ../format/pattern as patterns { Pattern }
import ../format/searcher_entries { Searcher, Searchers }
import ../format/sieve { Sieve }
import ../format/word { Word }
import ../lookup/record as records
import ../spec/paths { window }
import ../spec/shape
import ./implied { Implied }

// Whether every file that matches the member has its key in its span.
pub spec fn has_key(batch: Batch, index: Int) -> Bool {
  member = batch.member(index)
  sieve = batch.sieve(member.sieve)
  start = sieve.head.start
  member.sieve == layout.no_sieve or every file: List<u8> {
    if batch.searcher(index).matches(file) {
      any offset in start - member.span.before..start + member.span.after {
        sieve.catches(index, file, offset)
      }
    }
  }
}

// Whether a member's span is swept when its turn comes.
pub spec fn is_due(batch: Batch, index: Int, file: [u8]) -> Bool {
  (member, searcher) = (batch.member(index), batch.searcher(index))
  batch.sieve(member.sieve).head.is_for_tests
    or (shape.matches(batch.all.list, searcher.record, file)
      and searcher.has_first(member.prechecks, file))
}

pub spec fn covers(batch: Batch, cover: Int, index: Int) -> Bool {
  (wide, narrow) = (batch.member(cover), batch.member(index))
  narrow.sieve != layout.no_sieve
    and wide.sieve == narrow.sieve
    and wide.span.covers(narrow.span)
    and every file: List<u8> {
      if is_due(batch, index, file) { is_due(batch, cover, file) }
    }
}

pub spec fn is_covered(batch: Batch, index: Int, leader: Int) -> Bool {
  any cover in 0..=leader { covers(batch, cover, index) }
}

pub spec fn is_fair(batch: Batch, index: Int) -> Bool {
  end = min(index + 1 + batch.member(index).followers, batch.size())
  has_key(batch, index) and every follower in index + 1..end { is_covered(batch, follower, index) }
}

pub spec fn is_complete(batch: Batch) -> Bool {
  opaque

  every index in 0..batch.size() { is_fair(batch, index) }
}

pub spec fn are_complete(all: Searchers, section: [u8]) -> Bool {
  every number: u32 {
    if number < bundle.count(section) { is_complete(batches.at(all, section, number)) }
  }
}

pub fn passes(all: Searchers, section: [u8], hints: [Hint]) -> Bool {
  proved require batches.are_well_formed(all, section)
  claim if result { are_complete(all, section) }

  for number in 0..bundle.load_count(section) {
    invariant every earlier: u32 {
      if earlier < number { is_complete(batches.at(all, section, earlier)) }
    }

    batch = batches.load(all, section, u32(number))
    if not batch_passes(batch, hints[batch.first..]) { return false }
  }

  true
}

fn batch_passes(batch: Batch, hints: [Hint]) -> Bool {
  proved require batch.is_well_formed()
  claim if result { is_complete(batch) }

  size = batch.load_size()
  for index in 0..size {
    if not key_passes(batch, index, hints[index]) { return false }
    for follower in index + 1..min(index + 1 + batch.load_member(index).followers, size) {
      invariant every earlier in index + 1..follower { is_covered(batch, earlier, index) }

      cover = hints[follower].cover else return false
      if cover > index or not cover_passes(batch, cover, follower) { return false }
    }
  }

  true
}

fn cover_passes(batch: Batch, cover: Size, index: Size) -> Bool {
  proved require batch.is_well_formed(), cover < index < batch.size()
  claim if result { covers(batch, cover, index) }

  (wide, narrow) = (batch.load_member(cover), batch.load_member(index))
  if narrow.sieve == layout.no_sieve or wide.sieve != narrow.sieve { return false }
  if not wide.span.covers(narrow.span) { return false }

  (earlier, later) = (batch.load_searcher(cover), batch.load_searcher(index))
  batch.load_sieve(wide).head.is_for_tests
    or (asks_no_more(batch.all.list, earlier.record, later.record)
      and wide.prechecks <= narrow.prechecks
      and begin_alike(earlier, later, wide.prechecks))
}

// Whether two searchers have the same first few patterns.
fn begin_alike(searcher: Searcher, other: Searcher, count: Size) -> Bool {
  proved require searcher.is_well_formed(), other.is_well_formed()
  claim if result {
    count <= other.pattern_count()
      and every i in 0..count { searcher.pattern(i) == other.pattern(i) }
  }

  if count > min(bundle.load_count(searcher.patterns), bundle.load_count(other.patterns)) {
    return false
  }

  for i in 0..count {
    if searcher.load_pattern(i) != other.load_pattern(i) { return false }
  }

  true
}

// Whether a record's words, if it has any, are the first of another's.
fn asks_no_more(list: [u8], record: u32, other: u32) -> Bool {
  proved require shape.has_header(list), shape.is_record(list, record), shape.is_record(list, other)
  claim every file: List<u8> {
    if result and shape.matches(list, other, file) { shape.matches(list, record, file) }
  }

  (words, others) = (records.words_of(list, record), records.words_of(list, other))
  if words.size > others.size { return false }
  for i in 0..words.size / layout.word_size {
    invariant every k in 0..i { shape.word(list, record, k) == shape.word(list, other, k) }

    at = layout.word_size * i
    if Word.load(words, at) != Word.load(others, at) { return false }
  }

  true
}

fn key_passes(batch: Batch, index: Size, hint: Hint) -> Bool {
  proved require batch.is_well_formed(), index < batch.size()
  claim if result { has_key(batch, index) }

  member = batch.load_member(index)
  if member.sieve == layout.no_sieve { return true }

  (searcher, sieve) = (batch.load_searcher(index), batch.load_sieve(member))
  match hint.origin {
    :tests => member.span.after > 0 and catches_tests(sieve, index, searcher)
    :search(position, at) => {
      if position >= bundle.load_count(searcher.patterns) { return false }

      pattern = searcher.load_pattern(position)
      sieve.head.start - member.span.before <= pattern.first + at
        and pattern.last + at < sieve.head.start + member.span.after
        and catches_pattern(sieve, index, pattern, at)
    }
  }
}

fn catches_tests(sieve: Sieve, member: Size, searcher: Searcher) -> Bool {
  claim every file: List<u8> {
    if result and searcher.matches(file) { sieve.catches(member, file, sieve.head.start) }
  }

  (start, mask) = (sieve.head.start, sieve.head.mask)
  implied = Implied.by_record(searcher.list, searcher.record, start)
  sieve.selector(start).end() <= implied.size
    and mask & ~implied.mask == 0
    and sieve.has(implied.value & mask, member)
}

fn catches_pattern(sieve: Sieve, member: Size, pattern: Pattern, at: Size) -> Bool {
  proved require pattern.is_valid()
  claim every file: List<u8> {
    every start in pattern.first..=pattern.last {
      if result and pattern.matches_at(file, start) { sieve.catches(member, file, start + at) }
    }
  }

  mask = sieve.head.mask
  if mask & ~eight_from(pattern.masks, at) != 0 { return false }

  key = eight_from(pattern.values, at) & mask
  prove every file: List<u8> {
    every start in pattern.first..=pattern.last {
      if pattern.matches_at(file, start) {
        sieve.has_bytes(file, start + at) and window(file, start + at) & mask == key
      }
    }
  } by {
    match_fixes_key(pattern, file, start, at, mask)
  }

  sieve.has(key, member)
}

fn eight_from(bytes: [u8], at: Size) -> u64 {
  claim result == window(bytes, at)

  bytes[at..].load_le64_padded()
}

proof fn match_fixes_key(pattern: Pattern, file: [u8], start: Int, at: Size, mask: u64) {
  require pattern.is_valid(), pattern.matches_at(file, start)
  require mask & ~window(pattern.masks, at) == 0
  claim every lane in 0..8 {
    if lane_of(mask, lane) != 0 { start + at + lane < file.size }
  }

  claim window(file, start + at) & mask == window(pattern.values, at) & mask

  spec (found, values, masks) =
    (window(file, start + at), window(pattern.values, at), window(pattern.masks, at))

  fewer_bits_agree(found, values, masks, mask)
}

proof fn fewer_bits_agree(a: u64, b: u64, masks: u64, mask: u64) {
  require mask & ~masks == 0
  require every lane in 0..8 {
    lane_of(a, lane) & lane_of(masks, lane) == lane_of(b, lane) & lane_of(masks, lane)
  }

  claim a & mask == b & mask
  claim every lane in 0..8 {
    if lane_of(mask, lane) != 0 { lane_of(masks, lane) != 0 }
  }
}
