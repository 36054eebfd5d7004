// The signatures of one kind that some file can match, in the tidy form that the compiler works on.

import ../format/layout
import ../format/word { Word, add_words, encode }
import ../signature { ByteTest, Kind, Signature }

// A position in Candidates.ranked. The lowest rank that matches is the answer.
pub type Rank = u32

// Its name and its words are parts of the lists in Candidates.
pub data Candidate {
  priority: Int,
  signature_index: Size,
  name_start: Size,
  name_size: Size,
  words_start: Size,
  words_end: Size,
  expects_a_one: Bool,
}

// Each different name is here once. A candidate's words have rising offsets, and don't overlap.
pub data Candidates { ranked: List<Candidate>, names: Text, words: List<Word> }

// Whether the candidate has the name and the tests of the signature that it points to.
pub spec fn Candidate.is_copy(
  self,
  names: [u8],
  words: [Word],
  signatures: [Signature],
  kind: Kind,
) -> Bool {
  given = signatures.get(@signature_index) else return false
  @priority == given.priority
    and given.kind() == kind
    and not given.is_impossible()
    and @name_size == given.type_name.size
    and appears_at(names, given.type_name, @name_start)
    and @words_start <= @words_end <= words.size
    and encode(words[@words_start..@words_end], given.tests)
}

// Whether these are copies of the signatures of one kind, best first, and none is missing that a
// file can match.
pub spec fn Candidates.stand_for(self, signatures: [Signature], kind: Kind) -> Bool {
  (every candidate in @ranked { candidate.is_copy(@names, @words, signatures, kind) })
    and (every j in 0..@ranked.size {
      every i in 0..j {
        signature.outranks(signatures, @ranked[i].signature_index, @ranked[j].signature_index)
      }
    })
    and every index, given in signatures {
      given.is_impossible()
        or given.kind() != kind
        or any candidate in @ranked { candidate.signature_index == index }
    }
}

pub spec fn Candidate.word_count(self) -> Int { @words_end - @words_start }

pub spec fn word_total(ranked: [Candidate]) -> Int {
  ranked.sum(candidate => candidate.word_count())
}

pub spec fn Candidates.uses_all_words(self) -> Bool { word_total(@ranked) == @words.size }

pub spec fn search_total(ranked: [Candidate], signatures: [Signature]) -> Int {
  ranked.sum(candidate => search_room_at(signatures, candidate.signature_index))
}

spec fn search_room_at(signatures: [Signature], index: Int) -> Int {
  given = signatures.get(index) else return 0
  signature.search_room(given)
}

spec fn room_taken(
  ranked: [Candidate],
  names: [u8],
  words: [Word],
  signatures: [Signature],
) -> Int {
  (layout.record_words + layout.address_size) * ranked.size
    + names.size
    + layout.word_size * words.size
    + search_total(ranked, signatures)
}

pub spec fn ample_room(signatures: [Signature], kind: Kind) -> Int {
  signatures.sum(given => if given.kind() == kind { signature.ample_room(given) } else { 0 })
}

pub fn Candidates.of(signatures: [Signature], kind: Kind) -> Candidates {
  claim result.stand_for(signatures, kind)
  claim result.uses_all_words()
  claim room_taken(result.ranked, result.names, result.words, signatures)
    <= ample_room(signatures, kind)

  var ranked = List<Candidate>(), names = "", words = List<Word>(), name_starts = Map<Str, Size>()
  count = signatures.count(given => given.kind() == kind)
  ranked.reserve_exact(count)
  name_starts.reserve(count)
  for signature_index, given in signatures {
    // Each word belongs to one candidate, so the counts give the exact size of the records.
    invariant word_total(ranked) == words.size
    invariant room_taken(ranked, names, words, signatures)
      <= ample_room(signatures[..signature_index], kind)
    invariant every name, start in name_starts { appears_at(names, name, start) }
    invariant every candidate in ranked { candidate.is_copy(names, words, signatures, kind) }

    invariant every j in 0..ranked.size {
      ranked[j].signature_index < signature_index
        and every i in 0..j { ranked[i].signature_index < ranked[j].signature_index }
    }

    invariant every index in 0..signature_index {
      signatures[index].is_impossible()
        or signatures[index].kind() != kind
        or any candidate in ranked { candidate.signature_index == index }
    }

    if given.kind() != kind { continue }

    words_start = words.size
    if not add_tests(given, edit words) { continue }

    name_start = name_starts.get_or_insert(given.type_name, names.size)
    if name_start == names.size { names.add(given.type_name) }
    ranked.push(Candidate {
      priority: given.priority,
      signature_index,
      name_start,
      name_size: given.type_name.size,
      words_start,
      words_end: words.size,
      expects_a_one: words[words_start..].any(word => word.value != 0),
    })
  }

  // The sort is stable, so the earlier of two equals stays ahead.
  ranked.sort_by_int(candidate => -1 - candidate.priority)
  Candidates { ranked, names, words }
}

// Returns false, and adds nothing, if the signature's fixed tests contradict each other.
fn add_tests(given: Signature, edit words: List<Word>) -> Bool {
  claim result != given.is_impossible()
  claim (old words).is_prefix_of(words) and words.size <= old words.size + given.tests.size
  claim if result { encode(words[old words.size..], given.tests) } else { words == old words }

  if has_rising_offsets(given.tests) {
    proof signature.rising_tests_agree(given.tests)
    add_words(given.tests, edit words)
  } else {
    merged = signature.merge_tests(given.tests) else return false
    proof signature.rising_tests_agree(merged)
    add_words(merged, edit words)
  }

  true
}

fn has_rising_offsets(tests: [ByteTest]) -> Bool {
  claim if result { signature.are_rising(tests) }

  for i in 1..tests.size {
    if tests[i].offset <= tests[i - 1].offset { return false }
  }

  true
}

pub inline fn Candidates.words_of(self, rank: Rank) -> [Word] {
  @words[@ranked[rank].words_start..@ranked[rank].words_end]
}

// Like words_of, but empty for a rank that doesn't exist.
pub spec fn Candidates.words_for(self, rank: Int) -> [Word] {
  candidate = @ranked.get(rank) else return []
  if not candidate.words_start <= candidate.words_end <= @words.size { return [] }
  @words[candidate.words_start..candidate.words_end]
}
