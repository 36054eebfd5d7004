// Turns candidates into a diagram that's known to be right, and to fit.

import ../audit/screen_audit
import ../format/layout
import ../format/sections
import ../load/diagram_validation { validate_diagram }
import ../signature { Kind, Signature }
import ../spec/contents
import ../spec/paths
import ../spec/shape
import ./candidates { Candidates }
import ./pack { Packed }
import ./plan

pub spec fn is_diagram_of(diagram: [u8], signatures: [Signature], kind: Kind) -> Bool {
  shape.is_diagram(diagram)
    and contents.stand_for(diagram, signatures, kind)
    and paths.is_complete(diagram)
}

// A diagram's bytes, with the address of each candidate's record.
pub data Compiled { bytes: List<u8>, records: List<u32> }

pub spec fn Compiled.is_of(
  self,
  candidates: Candidates,
  signatures: [Signature],
  kind: Kind,
) -> Bool {
  is_diagram_of(@bytes, signatures, kind)
    and not sections.has_searches(@bytes)
    and candidates.stand_for(signatures, kind)
    and contents.has_only(@bytes, @records)
    and @records.size == candidates.ranked.size
    and every rank, record in @records {
      shape.is_record(@bytes, record)
        and shape.signature_index(@bytes, record) == candidates.ranked[rank].signature_index
    }
}

// Returns a diagram that has passed its audit. Only a bug in the builder makes this none.
pub fn audited_diagram(candidates: Candidates, budget: Int, _signatures: [Signature]) -> Compiled? {
  proved require candidates.stand_for(_signatures, :fixed)
  claim if result is some(made) {
    made.bytes.size <= budget and made.is_of(candidates, _signatures, :fixed)
  }

  grown = plan.grow(candidates, budget - pack.size_without_nodes(candidates))
  Packed { bytes, records, promises } = pack.pack(candidates, grown)
  proof contents.candidates_carry_over(bytes, candidates, records, _signatures, :fixed)
  proof contents.no_other_records(bytes, candidates, records)

  if bytes.size > budget { return none }
  validate_diagram(bytes) catch _ { return none }
  if not screen_audit.is_complete(bytes, records, promises) { return none }
  Compiled { bytes, records }
}

// Returns the smallest diagram, which tries each candidate in turn. It needs no audit.
pub fn plain_list(candidates: Candidates, _signatures: [Signature], _kind: Kind) -> Compiled {
  proved require candidates.stand_for(_signatures, _kind), candidates.uses_all_words()
  proved require pack.plain_size(candidates) <= layout.max_graph_size
  claim result.bytes.size == pack.plain_size(candidates)
  claim result.is_of(candidates, _signatures, _kind)

  (bytes, records) = pack.pack_plain(candidates)
  proof contents.candidates_carry_over(bytes, candidates, records, _signatures, _kind)
  proof contents.no_other_records(bytes, candidates, records)
  proof one_list_misses_nothing(bytes, records)
  Compiled { bytes, records }
}

proof fn one_list_misses_nothing(diagram: [u8], records: [u32]) {
  require shape.has_header(diagram), shape.has_whole_records(diagram)
  require pack.has_plain_root(diagram, records)
  require every j in 0..records.size {
    every i in 0..j { records[i] < records[j] }
  }

  require every record in records { shape.is_record(diagram, record) }
  require contents.has_only(diagram, records)
  claim shape.is_diagram(diagram)
  claim paths.is_complete(diagram)
}
