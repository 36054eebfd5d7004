// A lookup's answer, and what it means for one to be right.

import ../format/layout
import ../format/word { Word, encode }
import ../signature { Signature }
import ../spec/paths
import ../spec/shape
import ./evidence { Evidence }
import ./record as records
import ./source { Source }

// The signature that won, with its position in the list that the graph was built from. The evidence
// has each byte that it tests, once, in the order of their offsets.
pub data Match { type_name: Str, signature_index: Size, evidence: List<Evidence> }

// The main rule. It speaks only of the signatures and the file, and not of any graph.
pub spec fn is_right(answer: Match?, signatures: [Signature], file: [u8]) -> Bool {
  found = answer else return every given in signatures { not given.matches(file) }
  winner = signatures.get(found.signature_index) else return false
  signature.wins(signatures, found.signature_index, file)
    and found.type_name == winner.type_name
    and evidence.is_in(found.evidence, file)
    and evidence.covers(found.evidence, winner, file)
}

pub spec fn is_right_type(answer: Str?, signatures: [Signature], file: [u8]) -> Bool {
  type_name = answer else return every given in signatures { not given.matches(file) }
  any index, winner in signatures {
    signature.wins(signatures, index, file) and type_name == winner.type_name
  }
}

pub spec fn Match.describes(self, diagram: [u8], record: Int) -> Bool {
  shape.name(diagram, record) == @type_name.bytes
    and @signature_index == shape.signature_index(diagram, record)
    and evidence.covers_words(@evidence, shape.words(diagram, record))
}

pub fn describe<S: Source>(diagram: [u8], record: u32, input: S) -> Match {
  from diagram
  proved require shape.has_header(diagram), records.is_confirmed(diagram, record, input)
  claim result.describes(diagram, record)
  claim result.evidence.size <= 8 * shape.word_count(diagram, record)
  claim every shown in result.evidence { input.known(shown.offset) == shown.byte }
  claim every file: List<u8> {
    if source.agrees(input, file) { evidence.is_in(result.evidence, file) }
  }

  Match {
    type_name: records.type_name(diagram, record),
    signature_index: records.signature_index(diagram, record),
    evidence: evidence.gather(diagram, record, input),
  }
}

// Whether this is the lowest record that the file matches, or none if there isn't any.
pub spec fn is_best(diagram: [u8], best: u32?, file: [u8]) -> Bool {
  record = best else return paths.is_unbeaten(diagram, layout.no_record, file)
  shape.is_record(diagram, record)
    and (every word in shape.words(diagram, record) { word.passes(file) })
    and paths.is_unbeaten(diagram, record, file)
}

// A record that has a signature's fixed tests is matched by just the files that pass those.
pub proof fn copies_match_alike(diagram: [u8], record: Int, given: Signature, file: [u8]) {
  spec words = shape.words(diagram, record)

  require shape.is_record(diagram, record), encode(words, given.tests)

  claim given.passes_tests(file) == every word in words { word.passes(file) }
  claim given.passes_tests(file) == shape.matches(diagram, record, file)

  encoded_tests_pass_alike(words, given, file)
}

proof fn encoded_tests_pass_alike(words: [Word], given: Signature, file: [u8]) {
  require encode(words, given.tests)
  claim every word in words { word.is_tidy() }
  claim given.passes_tests(file) == every word in words { word.passes(file) }

  if given.passes_tests(file) {
    prove every word in words {
      every lane in 0..8 { word.allows(lane, file.get(word.offset + lane)) }
    } by {
      prove signature.allow(given.tests, word.offset + lane, file.get(word.offset + lane))
    }
  }
}
