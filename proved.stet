// This file is only here for its proofs, and the package's users can't import it.

import ./filetypes { Evidence, Graph, Match, Offset, Search, Signature }
import ./src/format/pattern as patterns
import ./src/format/word { Word }
import ./src/lookup/answer { is_right }
import ./src/lookup/evidence
import ./src/lookup/record
import ./src/lookup/source { WholeFile }
import ./src/signature

// From the signatures to the answer, by way of a saved graph.
pub fn answer_after_saving(
  signatures: List<Signature>,
  max_bytes: Size,
  max_growth: filetypes.Growth,
  file: [u8],
) -> ProofOnly<Bool> {
  claim if succeeds { result }

  graph = Graph.load(filetypes.build(signatures, max_bytes, max_growth).bytes)
  found = graph.identify(file)
  proof right_answers_show_earliest(found, signatures, file)
  proof_only(
    is_right(found, signatures, file)
      and does_no_harm(found, signatures, file)
      and shows_earliest(found, signatures, file)
  )
}

// A file that some signature matches is never unknown, and never gets a type of a lower priority,
// or one that depends on a byte beyond its end.
spec fn does_no_harm(found: Match?, signatures: [Signature], file: [u8]) -> Bool {
  every given in signatures {
    if given.matches(file) {
      found is some(chosen)
        and signatures.get(chosen.signature_index) is some(winner)
        and winner.priority >= given.priority
        and every wanted in winner.tests { wanted.offset < file.size }
    }
  }
}

// This spells a search out again, with none of the helpers that the main rule is stated in.
spec fn lies_at(search: Search, file: [u8], start: Int) -> Bool {
  0 <= start <= file.size - search.values.size and every i, value in search.values {
    file[start + i] & search.masks[i] == value & search.masks[i]
  }
}

// Each of the winner's patterns is wholly in the file, and I'm shown all of its first match in
// range.
spec fn shows_earliest(found: Match?, signatures: [Signature], file: [u8]) -> Bool {
  chosen = found else return true
  winner = signatures.get(chosen.signature_index) else return false
  every search in winner.searches { is_shown_first(search, chosen.evidence, file) }
}

spec fn is_shown_first(search: Search, found: [Evidence], file: [u8]) -> Bool {
  any start in search.first..=search.last {
    lies_at(search, file, start)
      and (every earlier in search.first..start { not lies_at(search, file, earlier) })
      and shows_all(found, start, start + search.values.size)
  }
}

spec fn shows_all(found: [Evidence], start: Int, end: Int) -> Bool {
  every offset in start..end {
    any shown in found { shown.offset == offset }
  }
}

// A pattern that's in its range is never overlooked.
pub proof fn patterns_in_range_match(given: Signature, file: List<u8>) {
  claim given.matches(file)
    == (given.passes_tests(file) and every search in given.searches {
      any start in search.first..=search.last { lies_at(search, file, start) }
    })
}

proof fn spellings_agree(search: Search, file: [u8]) {
  spec pattern = signature.pattern_of(search)

  claim every start in search.first..=search.last {
    lies_at(search, file, start) == pattern.matches_at(file, start)
  }
}

proof fn right_answers_show_earliest(found: Match?, signatures: [Signature], file: [u8]) {
  require is_right(found, signatures, file)
  claim shows_earliest(found, signatures, file)

  if found is some(chosen) {
    spec winner = signatures[chosen.signature_index]
    prove every search in winner.searches { is_shown_first(search, chosen.evidence, file) } by {
      spec pattern = signature.pattern_of(search)
      spellings_agree(search, file)
      patterns.some_match_is_earliest(pattern, file, search.last)
      prove every start in search.first..=search.last {
        every offset in start..start + search.values.size {
          if pattern.is_earliest(file, start) { not evidence.admits(chosen.evidence, offset, none) }
        }
      }
    }
  }
}

// A word never passes if a byte that it tests is beyond the end of the file, whatever its mask.
pub fn missing_bytes_never_pass(word: Word, file: [u8]) -> Bool {
  proved require word.is_in_range()
  claim every lane in 0..8 {
    if (word.tested >> lane) & 1 == 1 and word.offset + lane >= file.size { not result }
  }

  var whole = WholeFile { bytes: file }
  record.word_passes(word, edit whole, _ => none)
}

// A lookup on demand ends, and doesn't panic, whatever answers it's given. These claims can't go on
// identify_with itself, since a caller's function is free to wait or to panic.
pub fn reading_on_demand_is_safe<E>(graph: Graph, byte_at: fn(Offset) -> u8? fails E) fails E {
  claim never panics
  claim terminates

  _ = graph.identify_with(byte_at)
}

// Reading only as far as the reach gives the answer and the evidence that are right for the whole
// file. This doesn't rely on what the reach is said to be.
pub fn answer_from_the_start(
  signatures: List<Signature>,
  max_bytes: Size,
  max_growth: filetypes.Growth,
  file: [u8],
) -> ProofOnly<Bool> {
  claim if succeeds { result }

  graph = filetypes.build(signatures, max_bytes, max_growth)
  reach = graph.reach()
  found = graph.identify(file.first_items(reach))
  proof right_answers_carry_over(found, signatures, file, reach)
  proof_only(is_right(found, signatures, file))
}

proof fn right_answers_carry_over(found: Match?, signatures: [Signature], file: [u8], size: Size) {
  spec start = file.first_items(size)

  require signature.all_fit_in(signatures, size), is_right(found, signatures, start)

  claim is_right(found, signatures, file)

  // The same signatures match, so the same one wins, and its earliest matches are the same.
  prove every given in signatures { given.matches(start) == given.matches(file) } by {
    starts_match_alike(given, file, size)
  }

  if found is some(chosen) {
    starts_match_alike(signatures[chosen.signature_index], file, size)
  }
}

proof fn starts_match_alike(given: Signature, file: [u8], size: Size) {
  spec start = file.first_items(size)

  require given.is_impossible() or given.fits_in(size)

  claim given.matches(start) == given.matches(file)
  claim every offset: Int {
    every byte: u8? {
      if given.matches(start) {
        given.allows(start, offset, byte) == given.allows(file, offset, byte)
      }
    }
  }
}

// The reach doesn't depend on the limits.
pub fn reach_at_two_limits(
  signatures: List<Signature>,
  max_bytes: [Size; 2],
  max_growth: [filetypes.Growth; 2],
) -> Bool {
  claim if succeeds { result }

  first = filetypes.build(signatures, max_bytes[0], max_growth[0])
  second = filetypes.build(signatures, max_bytes[1], max_growth[1])
  first.reach() == second.reach()
}

// Nor does saving and loading change it.
pub fn reach_after_saving(graph: Graph) -> Bool {
  claim if succeeds { result }

  Graph.load(graph.bytes).reach() == graph.reach()
}
