// Makes an answer from the two halves of a lookup. The winner is the searcher that was found, if
// there is one, and otherwise the best fixed record.

import ../build/catalog { is_graph_of }
import ../format/layout
import ../format/searcher_entries { Searcher }
import ../format/sections
import ../signature { Signature }
import ../spec/contents
import ../spec/paths
import ../spec/shape
import ./answer { Match, is_right, is_right_type }
import ./evidence
import ./record as records
import ./search_evidence
import ./search_lookup
import ./source { Source, WholeFile, agrees }

// The address of the best fixed record, and the rank of the best searcher that outranks it.
pub data Winner { record: u32?, rank: Size? }

pub spec fn Winner.is_sound<S: Source>(self, graph: [u8], input: S) -> Bool {
  search_lookup.is_sound(graph, @rank, input)
    and if @record is some(best) { records.is_confirmed(sections.fixed(graph), best, input) }
}

pub spec fn Winner.is_unbeaten(self, graph: [u8], file: [u8]) -> Bool {
  fixed = sections.fixed(graph)
  search_lookup.is_unbeaten(graph, @record, @rank, file)
    and if paths.is_complete(fixed) {
      paths.is_unbeaten(fixed, @record else layout.no_record, file)
    }
}

pub inline fn Winner.describe<S: Source>(self, graph: [u8], input: S) -> Match? {
  from graph
  proved require sections.is_graph(graph), @is_sound(graph, input)
  claim every file: List<u8> {
    if agrees(input, file) and result is some(shown) { evidence.is_in(shown.evidence, file) }
  }

  claim every file: List<u8> {
    every signatures: List<Signature> {
      if agrees(input, file) and is_graph_of(graph, signatures) and @is_unbeaten(graph, file) {
        is_right(result, signatures, file)
      }
    }
  } by {
    wins_in_every_file(self, graph, input, signatures, file)
    if result is some(found) and @rank is none and @record is some(best) {
      fixed_match_is_shown(found, sections.fixed(graph), best, signatures, file)
    }
  }

  if @rank is some(rank) {
    return describe_searcher(sections.load_searchers(graph).load(rank), input)
  }

  @record.map(best => answer.describe(sections.load_fixed(graph), best, input))
}

pub inline fn Winner.type_name(self, graph: [u8], _file: [u8]) -> Str? {
  from graph
  proved require sections.is_graph(graph), @is_sound(graph, WholeFile { bytes: _file })
  claim every signatures: List<Signature> {
    if is_graph_of(graph, signatures) and @is_unbeaten(graph, _file) {
      is_right_type(result, signatures, _file)
    }
  } by {
    wins_in_every_file(self, graph, WholeFile { bytes: _file }, signatures, _file)
  }

  if @rank is some(rank) {
    searcher = sections.load_searchers(graph).load(rank)
    return records.type_name(searcher.list, searcher.record)
  }

  @record.map(best => records.type_name(sections.load_fixed(graph), best))
}

// Whether a match has the name and the evidence of the signature that it points to.
spec fn is_shown(found: Match, signatures: [Signature], file: [u8]) -> Bool {
  given = signatures.get(found.signature_index) else return false
  found.type_name == given.type_name and evidence.covers(found.evidence, given, file)
}

fn describe_searcher<S: Source>(searcher: Searcher, input: S) -> Match {
  from searcher
  proved require searcher.is_well_formed(), searcher.is_confirmed(input)
  claim result.signature_index == searcher.signature_index()
  claim every file: List<u8> {
    if agrees(input, file) { evidence.is_in(result.evidence, file) }
  }

  claim every file: List<u8> {
    every signatures: List<Signature> {
      if agrees(input, file) and searcher.is_copy(signatures) { is_shown(result, signatures, file) }
    }
  }

  fixed = answer.describe(searcher.list, searcher.record, input)
  joined = search_evidence.join(fixed.evidence, searcher, input)
  prove every file: List<u8> {
    every signatures: List<Signature> {
      if agrees(input, file) and searcher.is_copy(signatures) {
        evidence.covers(joined, signatures[searcher.signature_index()], file)
      }
    }
  } by {
    joined_evidence_covers(joined, fixed.evidence, searcher, signatures, file)
  }

  Match { ..fixed, evidence: joined }
}

proof fn joined_evidence_covers(
  joined: [evidence.Evidence],
  fixed: [evidence.Evidence],
  searcher: Searcher,
  signatures: [Signature],
  file: [u8],
) {
  spec words = shape.words(searcher.list, searcher.record)

  require searcher.is_copy(signatures), evidence.covers_words(fixed, words)
  require search_evidence.is_joined(joined, fixed, searcher, file)

  claim evidence.covers(joined, signatures[searcher.signature_index()], file)

  evidence.covers_what_words_encode(fixed, words, signatures[searcher.signature_index()].tests)
}

proof fn fixed_match_is_shown(
  found: Match,
  fixed: [u8],
  record: Int,
  signatures: [Signature],
  file: [u8],
) {
  require found.describes(fixed, record), contents.is_copy(fixed, record, signatures, :fixed)
  claim is_shown(found, signatures, file)

  evidence.covers_what_words_encode(
    found.evidence,
    shape.words(fixed, record),
    signatures[found.signature_index].tests,
  )
}

// Whether it's a copy of the signature at which trying them all in priority order would stop.
spec fn Winner.wins(self, graph: [u8], signatures: [Signature], file: [u8]) -> Bool {
  if @rank is some(rank) {
    searcher = sections.searchers(graph).at(rank)
    return searcher.is_copy(signatures)
      and signature.wins(signatures, searcher.signature_index(), file)
  }

  best = @record else return every given in signatures { not given.matches(file) }
  fixed = sections.fixed(graph)
  contents.is_copy(fixed, best, signatures, :fixed)
    and signature.wins(signatures, shape.signature_index(fixed, best), file)
}

proof fn wins_in_every_file<S: Source>(
  winner: Winner,
  graph: [u8],
  input: S,
  signatures: [Signature],
  file: List<u8>,
) {
  require is_graph_of(graph, signatures), agrees(input, file), file.size <= 1 << 48
  require winner.is_sound(graph, input), winner.is_unbeaten(graph, file)
  claim winner.wins(graph, signatures, file)

  spec (fixed, all) = (sections.fixed(graph), sections.searchers(graph))
  prove answer.is_best(fixed, winner.record, file)
  prove every record: Int {
    if shape.is_record(fixed, record) {
      signatures.get(shape.signature_index(fixed, record)) is some(given)
        and given.matches(file) == shape.matches(fixed, record, file)
    }
  } by {
    answer.copies_match_alike(fixed, record, signatures[shape.signature_index(fixed, record)], file)
  }

  if winner.record is some(best) {
    answer.copies_match_alike(fixed, best, signatures[shape.signature_index(fixed, best)], file)
    prove shape.matches(fixed, best, file)
  }

  if sections.has_searches(graph) {
    prove every rank in 0..all.count() {
      signatures.get(all.at(rank).signature_index()) is some(given)
        and given.matches(file) == all.at(rank).matches(file)
    } by {
      searchers_match_alike(all.at(rank), input, signatures, file)
    }

    if winner.rank is some(rank) { searchers_match_alike(all.at(rank), input, signatures, file) }
  }
}

proof fn searchers_match_alike<S: Source>(
  searcher: Searcher,
  input: S,
  signatures: [Signature],
  file: List<u8>,
) {
  spec given = signatures[searcher.signature_index()]

  require searcher.is_well_formed(), searcher.is_copy(signatures)
  require agrees(input, file), file.size <= 1 << 48

  claim given.matches(file) == searcher.matches(file)
  claim if searcher.is_confirmed(input) { searcher.matches(file) }

  answer.copies_match_alike(searcher.list, searcher.record, given, file)
}
