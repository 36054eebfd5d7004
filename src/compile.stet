// Turns candidates into a graph that's known to be right, and to fit.

import ./candidates { Candidates }
import ./contents
import ./layout
import ./pack { Packed }
import ./paths
import ./plan
import ./screen_audit
import ./shape
import ./signature { Signature }
import ./validate

pub spec fn is_graph_of(packed: [u8], signatures: [Signature]) -> Bool {
  shape.is_well_formed(packed)
    and contents.stand_for(packed, signatures)
    and paths.is_complete(packed)
}

// Returns a decision graph that has passed its audit. Only a bug in the builder makes this none.
pub fn audited_graph(candidates: Candidates, budget: Int, _signatures: [Signature]) -> List<u8>? {
  proved require candidates.stand_for(_signatures)
  claim if result is some(packed) { packed.size <= budget and is_graph_of(packed, _signatures) }

  grown = plan.grow(candidates, budget - pack.size_without_nodes(candidates))
  Packed { bytes, records, promises } = pack.pack(candidates, grown)
  proof contents.candidates_carry_over(bytes, candidates, records, _signatures)
  proof contents.no_other_records(bytes, candidates, records)

  if bytes.size > budget { return none }
  validate.validate(bytes) catch _ { return none }
  if screen_audit.is_complete(bytes, records, promises) { bytes } else { none }
}

// Returns the smallest graph, which tries each candidate in turn. It needs no audit.
pub fn plain_list(candidates: Candidates, _signatures: [Signature]) -> List<u8> {
  proved require candidates.stand_for(_signatures), candidates.uses_all_words()
  proved require pack.plain_size(candidates) <= layout.max_graph_size
  claim result.size == pack.plain_size(candidates) and is_graph_of(result, _signatures)

  (bytes, records) = pack.pack_plain(candidates)
  proof contents.candidates_carry_over(bytes, candidates, records, _signatures)
  proof contents.no_other_records(bytes, candidates, records)
  proof one_list_misses_nothing(bytes, records)
  bytes
}

proof fn one_list_misses_nothing(packed: [u8], records: [u32]) {
  require shape.has_header(packed), pack.has_plain_root(packed, records)
  require every j in 0..records.size {
    every i in 0..j { records[i] < records[j] }
  }

  require every record in records { shape.is_record(packed, record) }
  require contents.has_only(packed, records)
  claim shape.is_well_formed(packed)
  claim paths.is_complete(packed)
}
