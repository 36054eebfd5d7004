// For proofs: when a diagram's records are those of a list of signatures.

import ../build/candidates { Candidates }
import ../format/layout
import ../format/word { encode }
import ../signature { Kind, Signature }
import ./shape

// Whether the record has the name and the tests of the signature that it points to, and that
// signature is of this kind.
pub spec fn is_copy(diagram: [u8], record: Int, signatures: [Signature], kind: Kind) -> Bool {
  given = signatures.get(shape.signature_index(diagram, record)) else return false
  shape.name(diagram, record) == given.type_name.bytes
    and given.kind() == kind
    and not given.is_impossible()
    and encode(shape.words(diagram, record), given.tests)
}

// Whether the records are copies of the signatures of one kind, best first, and none is missing
// that a file can match.
pub spec fn stand_for(diagram: [u8], signatures: [Signature], kind: Kind) -> Bool {
  (every record: Int {
    if shape.is_record(diagram, record) { is_copy(diagram, record, signatures, kind) }
  })
    and (every first: Int {
      every second: Int {
        if first < second and shape.is_record(diagram, first) and shape.is_record(diagram, second) {
          signature.outranks(
            signatures,
            shape.signature_index(diagram, first),
            shape.signature_index(diagram, second),
          )
        }
      }
    })
    and every index, given in signatures {
      given.is_impossible() or given.kind() != kind or has_record_for(diagram, index)
    }
}

spec fn has_record_for(diagram: [u8], index: Int) -> Bool {
  any record: u32 {
    shape.is_record(diagram, record) and shape.signature_index(diagram, record) == index
  }
}

// Whether a candidate has been written at this address.
pub spec fn has_record(diagram: [u8], record: Int, candidates: Candidates, rank: Int) -> Bool {
  opaque
  candidate = candidates.ranked.get(rank) else return false
  shape.signature_index(diagram, record) == candidate.signature_index
    and shape.u32_at(diagram, record + layout.record_name)
      == layout.header_size + candidate.name_start
    and shape.u32_at(diagram, record + layout.record_name_size) == candidate.name_size
    and shape.words(diagram, record) == candidates.words_for(rank)
}

// Whether the names and the first few candidates have been written, end to end, at these addresses.
pub spec fn has_records(diagram: [u8], candidates: Candidates, records: [u32], end: Int) -> Bool {
  start = layout.header_size + candidates.names.size
  start <= end <= diagram.size
    and diagram[layout.header_size..start] == candidates.names.bytes
    and (records.first() else end) == start
    and every rank, record in records {
      has_record(diagram, record, candidates, rank)
        and start <= record
        and shape.record_end(diagram, record) <= end
        and shape.record_end(diagram, record) == (records.get(rank + 1) else end)
        and every earlier in 0..rank { records[earlier] < record }
    }
}

// Whether they all have, and the header says where.
pub spec fn has_all(diagram: [u8], candidates: Candidates, records: [u32]) -> Bool {
  records.size == candidates.ranked.size
    and shape.records_start(diagram) == layout.header_size + candidates.names.size
    and has_records(diagram, candidates, records, shape.nodes_start(diagram))
}

// Whether nothing has changed between the header and this address.
pub spec fn is_kept(before: [u8], after: [u8], end: Int) -> Bool {
  layout.header_size <= end <= min(before.size, after.size)
    and before[layout.header_size..end] == after[layout.header_size..end]
}

pub proof fn records_are_kept(
  before: [u8],
  after: [u8],
  candidates: Candidates,
  records: [u32],
  end: Int,
) {
  require has_records(before, candidates, records, end), is_kept(before, after, end)
  claim has_records(after, candidates, records, end)

  prove every rank, record in records {
    has_record(after, record, candidates, rank)
      and shape.word_count(after, record) == shape.word_count(before, record)
  } by {
    record_is_kept(before, after, record, candidates, rank, end)
  }
}

proof fn record_is_kept(
  before: [u8],
  after: [u8],
  record: Int,
  candidates: Candidates,
  rank: Int,
  end: Int,
) {
  require has_record(before, record, candidates, rank), is_kept(before, after, end)
  require layout.header_size <= record, shape.record_end(before, record) <= end
  claim shape.word_count(after, record) == shape.word_count(before, record)
  claim has_record(after, record, candidates, rank)

  prove every at in layout.header_size..end - 7 {
    shape.u64_at(after, at) == shape.u64_at(before, at)
  }
}

// Whether the diagram has no records but these.
pub spec fn has_only(diagram: [u8], records: [u32]) -> Bool {
  every record: Int {
    if shape.is_record(diagram, record) {
      any written in records { written == record }
    }
  }
}

pub proof fn no_other_records(diagram: [u8], candidates: Candidates, records: [u32]) {
  require has_all(diagram, candidates, records)
  claim has_only(diagram, records)

  prove every record: Int {
    if shape.is_record(diagram, record) {
      any written in records { written == record }
    }
  } by {
    follow_records(diagram, candidates, records, 0, record)
  }
}

proof fn follow_records(
  diagram: [u8],
  candidates: Candidates,
  records: [u32],
  rank: Int,
  record: Int,
) {
  require has_all(diagram, candidates, records), 0 <= rank <= records.size
  decreases records.size - rank
  claim if record < shape.nodes_start(diagram)
      and shape.follows(diagram, records.get(rank) else shape.nodes_start(diagram), record) {
    any written in records { written == record }
  }

  if rank < records.size {
    follow_records(diagram, candidates, records, rank + 1, record)
  }
}

// Each one that was written can be reached from any earlier one.
proof fn records_follow(
  diagram: [u8],
  candidates: Candidates,
  records: [u32],
  first: Int,
  last: Int,
) {
  require has_all(diagram, candidates, records), 0 <= first <= last < records.size
  decreases last - first
  claim shape.follows(diagram, records[first], records[last])

  if first < last {
    records_follow(diagram, candidates, records, first + 1, last)
  }
}

proof fn record_is_copy(
  diagram: [u8],
  candidates: Candidates,
  records: [u32],
  signatures: [Signature],
  kind: Kind,
  rank: Int,
) {
  require has_all(diagram, candidates, records), 0 <= rank < records.size
  require candidates.ranked[rank].is_copy(candidates.names, candidates.words, signatures, kind)
  claim shape.signature_index(diagram, records[rank]) == candidates.ranked[rank].signature_index
  claim is_copy(diagram, records[rank], signatures, kind)
  claim shape.is_record(diagram, records[rank])

  records_follow(diagram, candidates, records, 0, rank)
}

pub proof fn candidates_carry_over(
  diagram: [u8],
  candidates: Candidates,
  records: [u32],
  signatures: [Signature],
  kind: Kind,
) {
  require has_all(diagram, candidates, records), candidates.stand_for(signatures, kind)
  claim stand_for(diagram, signatures, kind)
  claim every record in records { shape.is_record(diagram, record) }
  claim shape.has_whole_records(diagram)

  no_other_records(diagram, candidates, records)
  prove every rank, record in records {
    shape.is_record(diagram, record)
      and is_copy(diagram, record, signatures, kind)
      and shape.signature_index(diagram, record) == candidates.ranked[rank].signature_index
  } by {
    record_is_copy(diagram, candidates, records, signatures, kind, rank)
  }

  prove every at in 0..shape.nodes_start(diagram) {
    if shape.follows(diagram, shape.records_start(diagram), at) { shape.is_record(diagram, at) }
  } by {
    follow_records(diagram, candidates, records, 0, at)
  }
}
