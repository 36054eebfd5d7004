// This file is only here for its proofs, and the package's users can't import it.

import ./filetypes { Graph, Match, Offset, Signature }
import ./src/answer { is_right }
import ./src/layout { Word }
import ./src/record
import ./src/source { WholeFile }

// From the signatures to the answer, by way of a saved graph.
pub fn answer_after_saving(
  signatures: List<Signature>,
  max_bytes: Size,
  max_growth: filetypes.Growth,
  file: [u8],
) -> ProofOnly<Bool> {
  claim if succeeds { result }

  graph = Graph.load(filetypes.build(signatures, max_bytes, max_growth).bytes)
  found = graph.identify(file)
  proof_only(is_right(found, signatures, file) and does_no_harm(found, signatures, file))
}

// A file that some signature matches is never unknown, and never gets a type of a lower priority,
// or one that depends on a byte beyond its end.
spec fn does_no_harm(found: Match?, signatures: [Signature], file: [u8]) -> Bool {
  every given in signatures {
    if given.matches(file) {
      found is some(chosen)
        and signatures.get(chosen.signature_index) is some(winner)
        and winner.priority >= given.priority
        and every wanted in winner.tests { wanted.offset < file.size }
    }
  }
}

// A word never passes if a byte that it tests is beyond the end of the file, whatever its mask.
pub fn missing_bytes_never_pass(word: Word, file: [u8]) -> Bool {
  proved require word.is_in_range()
  claim every lane in 0..8 {
    if (word.tested >> lane) & 1 == 1 and word.offset + lane >= file.size { not result }
  }

  var whole = WholeFile { bytes: file }
  record.word_passes(word, edit whole, _ => none)
}

// A lookup on demand ends, and doesn't panic, whatever answers it's given. These claims can't go on
// identify_with itself, since a caller's function is free to wait or to panic.
pub fn reading_on_demand_is_safe<E>(graph: Graph, byte_at: fn(Offset) -> u8? fails E) fails E {
  claim never panics
  claim terminates

  _ = graph.identify_with(byte_at)
}
