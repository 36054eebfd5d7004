// A lookup's answer, and what it means for one to be right.

import ./evidence { Evidence }
import ./layout
import ./paths
import ./record as records
import ./shape
import ./signature { Signature }
import ./source { Source }
import ./word { Word, encode }

// The signature that won, with its position in the list that the graph was built from. The evidence
// has each byte that it tests, once, in the order of their offsets.
pub data Match { type_name: Str, signature_index: Size, evidence: List<Evidence> }

// The main rule. It speaks only of the signatures and the file, and not of any graph.
pub spec fn is_right(answer: Match?, signatures: [Signature], file: [u8]) -> Bool {
  found = answer else return every given in signatures { not given.matches(file) }
  winner = signatures.get(found.signature_index) else return false
  signature.wins(signatures, found.signature_index, file)
    and found.type_name == winner.type_name
    and evidence.is_in(found.evidence, file)
    and evidence.covers(found.evidence, winner, file)
}

pub spec fn is_right_type(answer: Str?, signatures: [Signature], file: [u8]) -> Bool {
  type_name = answer else return every given in signatures { not given.matches(file) }
  any index, winner in signatures {
    signature.wins(signatures, index, file) and type_name == winner.type_name
  }
}

pub spec fn Match.describes(self, packed: [u8], record: Int) -> Bool {
  shape.name(packed, record) == @type_name.bytes
    and @signature_index == shape.signature_index(packed, record)
    and evidence.covers_words(@evidence, shape.words(packed, record))
}

pub fn describe<S: Source>(packed: [u8], record: u32, input: S) -> Match {
  from packed
  proved require shape.has_header(packed), records.is_confirmed(packed, record, input)
  claim result.describes(packed, record)
  claim result.evidence.size <= 8 * shape.word_count(packed, record)
  claim every shown in result.evidence { input.known(shown.offset) == shown.byte }
  claim every file: List<u8> {
    if source.agrees(input, file) { evidence.is_in(result.evidence, file) }
  }

  Match {
    type_name: records.type_name(packed, record),
    signature_index: records.signature_index(packed, record),
    evidence: evidence.gather(packed, record, input),
  }
}

// Whether this is the lowest record that the file matches, or none if there isn't any.
pub spec fn is_best(packed: [u8], best: u32?, file: [u8]) -> Bool {
  record = best else return paths.is_unbeaten(packed, layout.no_record, file)
  shape.is_record(packed, record)
    and (every word in shape.words(packed, record) { word.passes(file) })
    and paths.is_unbeaten(packed, record, file)
}

// A record that has a signature's fixed tests is matched by just the files that pass those.
pub proof fn copies_match_alike(packed: [u8], record: Int, given: Signature, file: [u8]) {
  spec words = shape.words(packed, record)

  require shape.is_record(packed, record), encode(words, given.tests)

  claim given.passes_tests(file) == every word in words { word.passes(file) }
  claim given.passes_tests(file) == shape.matches(packed, record, file)

  encoded_tests_pass_alike(words, given, file)
}

proof fn encoded_tests_pass_alike(words: [Word], given: Signature, file: [u8]) {
  require encode(words, given.tests)
  claim every word in words { word.is_tidy() }
  claim given.passes_tests(file) == every word in words { word.passes(file) }

  if given.passes_tests(file) {
    prove every word in words {
      every lane in 0..8 { word.allows(lane, file.get(word.offset + lane)) }
    } by {
      prove signature.allow(given.tests, word.offset + lane, file.get(word.offset + lane))
    }
  }
}
