// For proofs: when a packed graph's records are those of a list of signatures.

import ./candidates { Candidates }
import ./layout
import ./shape
import ./signature { Kind, Signature }
import ./word { encode }

// Whether the record has the name and the tests of the signature that it points to, and that
// signature is of this kind.
pub spec fn is_copy(packed: [u8], record: Int, signatures: [Signature], kind: Kind) -> Bool {
  given = signatures.get(shape.signature_index(packed, record)) else return false
  shape.name(packed, record) == given.type_name.bytes
    and given.kind() == kind
    and not given.is_impossible()
    and encode(shape.words(packed, record), given.tests)
}

// Whether the records are copies of the signatures of one kind, best first, and none is missing
// that a file can match.
pub spec fn stand_for(packed: [u8], signatures: [Signature], kind: Kind) -> Bool {
  (every record: Int {
    if shape.is_record(packed, record) { is_copy(packed, record, signatures, kind) }
  })
    and (every first: Int {
      every second: Int {
        if first < second and shape.is_record(packed, first) and shape.is_record(packed, second) {
          signature.outranks(
            signatures,
            shape.signature_index(packed, first),
            shape.signature_index(packed, second),
          )
        }
      }
    })
    and every index, given in signatures {
      given.is_impossible() or given.kind() != kind or has_record_for(packed, index)
    }
}

spec fn has_record_for(packed: [u8], index: Int) -> Bool {
  any record: u32 {
    shape.is_record(packed, record) and shape.signature_index(packed, record) == index
  }
}

// Whether a candidate has been written at this address.
pub spec fn has_record(packed: [u8], record: Int, candidates: Candidates, rank: Int) -> Bool {
  opaque
  candidate = candidates.ranked.get(rank) else return false
  shape.signature_index(packed, record) == candidate.signature_index
    and shape.u32_at(packed, record + layout.record_name)
      == layout.header_size + candidate.name_start
    and shape.u32_at(packed, record + layout.record_name_size) == candidate.name_size
    and shape.words(packed, record) == candidates.words_for(rank)
}

// Whether the names and the first few candidates have been written, end to end, at these addresses.
pub spec fn has_records(packed: [u8], candidates: Candidates, records: [u32], end: Int) -> Bool {
  start = layout.header_size + candidates.names.size
  start <= end <= packed.size
    and packed[layout.header_size..start] == candidates.names.bytes
    and (records.first() else end) == start
    and every rank, record in records {
      has_record(packed, record, candidates, rank)
        and start <= record
        and shape.record_end(packed, record) <= end
        and shape.record_end(packed, record) == (records.get(rank + 1) else end)
        and every earlier in 0..rank { records[earlier] < record }
    }
}

// Whether they all have, and the header says where.
pub spec fn has_all(packed: [u8], candidates: Candidates, records: [u32]) -> Bool {
  records.size == candidates.ranked.size
    and shape.records_start(packed) == layout.header_size + candidates.names.size
    and has_records(packed, candidates, records, shape.nodes_start(packed))
}

// Whether nothing has changed between the header and this address.
pub spec fn is_kept(before: [u8], after: [u8], end: Int) -> Bool {
  layout.header_size <= end <= min(before.size, after.size)
    and before[layout.header_size..end] == after[layout.header_size..end]
}

pub proof fn records_are_kept(
  before: [u8],
  after: [u8],
  candidates: Candidates,
  records: [u32],
  end: Int,
) {
  require has_records(before, candidates, records, end), is_kept(before, after, end)
  claim has_records(after, candidates, records, end)

  prove every rank, record in records {
    has_record(after, record, candidates, rank)
      and shape.word_count(after, record) == shape.word_count(before, record)
  } by {
    record_is_kept(before, after, record, candidates, rank, end)
  }
}

proof fn record_is_kept(
  before: [u8],
  after: [u8],
  record: Int,
  candidates: Candidates,
  rank: Int,
  end: Int,
) {
  require has_record(before, record, candidates, rank), is_kept(before, after, end)
  require layout.header_size <= record, shape.record_end(before, record) <= end
  claim shape.word_count(after, record) == shape.word_count(before, record)
  claim has_record(after, record, candidates, rank)

  prove every at in layout.header_size..end - 7 {
    shape.u64_at(after, at) == shape.u64_at(before, at)
  }
}

// Whether the graph has no records but these.
pub spec fn has_only(packed: [u8], records: [u32]) -> Bool {
  every record: Int {
    if shape.is_record(packed, record) {
      any written in records { written == record }
    }
  }
}

pub proof fn no_other_records(packed: [u8], candidates: Candidates, records: [u32]) {
  require has_all(packed, candidates, records)
  claim has_only(packed, records)

  prove every record: Int {
    if shape.is_record(packed, record) {
      any written in records { written == record }
    }
  } by {
    follow_records(packed, candidates, records, 0, record)
  }
}

proof fn follow_records(
  packed: [u8],
  candidates: Candidates,
  records: [u32],
  rank: Int,
  record: Int,
) {
  require has_all(packed, candidates, records), 0 <= rank <= records.size
  decreases records.size - rank
  claim if record < shape.nodes_start(packed)
      and shape.follows(packed, records.get(rank) else shape.nodes_start(packed), record) {
    any written in records { written == record }
  }

  if rank < records.size {
    follow_records(packed, candidates, records, rank + 1, record)
  }
}

// Each one that was written can be reached from any earlier one.
proof fn records_follow(
  packed: [u8],
  candidates: Candidates,
  records: [u32],
  first: Int,
  last: Int,
) {
  require has_all(packed, candidates, records), 0 <= first <= last < records.size
  decreases last - first
  claim shape.follows(packed, records[first], records[last])

  if first < last { records_follow(packed, candidates, records, first + 1, last) }
}

proof fn record_is_copy(
  packed: [u8],
  candidates: Candidates,
  records: [u32],
  signatures: [Signature],
  kind: Kind,
  rank: Int,
) {
  require has_all(packed, candidates, records), 0 <= rank < records.size
  require candidates.ranked[rank].is_copy(candidates.names, candidates.words, signatures, kind)
  claim shape.signature_index(packed, records[rank]) == candidates.ranked[rank].signature_index
  claim is_copy(packed, records[rank], signatures, kind)
  claim shape.is_record(packed, records[rank])

  records_follow(packed, candidates, records, 0, rank)
}

pub proof fn candidates_carry_over(
  packed: [u8],
  candidates: Candidates,
  records: [u32],
  signatures: [Signature],
  kind: Kind,
) {
  require has_all(packed, candidates, records), candidates.stand_for(signatures, kind)
  claim stand_for(packed, signatures, kind)
  claim every record in records { shape.is_record(packed, record) }
  claim shape.has_whole_records(packed)

  no_other_records(packed, candidates, records)
  prove every rank, record in records {
    shape.is_record(packed, record)
      and is_copy(packed, record, signatures, kind)
      and shape.signature_index(packed, record) == candidates.ranked[rank].signature_index
  } by {
    record_is_copy(packed, candidates, records, signatures, kind, rank)
  }

  prove every at in 0..shape.nodes_start(packed) {
    if shape.follows(packed, shape.records_start(packed), at) { shape.is_record(packed, at) }
  } by {
    follow_records(packed, candidates, records, 0, at)
  }
}
