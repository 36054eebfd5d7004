// Finds the best member of a batch that a file matches.
//
// The members take their turns in the order of their ranks, as in a plain list. Each one only
// sweeps what its sieve hasn't yet swept of its span, and is only tried if that has marked it. So
// nothing is read for a member until all the better ones have failed, and most have nothing left to
// do.

import ../audit/batch_audit as audit
import ../format/batch as batches { Batch, Member, Span }
import ../format/layout
import ../format/sieve as sieves { Marks, Sieve, marked }
import ../signature { Offset }
import ./record as records
import ./source { Source, agrees, has_read_on }

data Progress {
  marks: Marks = [0; layout.batch_size],
  swept: [Span; layout.max_sieves + 1] = [Span {}; layout.max_sieves + 1],
  debt: Debt = :nothing,
}

// The members whose sweeps stopped short at a mark. Until others have finished those, any follower
// may have some sweeping left to do.
type Debt = nothing | one(Member) | several

spec fn has_marked(sieve: Sieve, span: Span, marks: Marks, file: [u8]) -> Bool {
  sieve.has_marked(marks, file, sieve.head.start - span.before, sieve.head.start + span.after)
}

spec fn Progress.is_true(self, batch: Batch, file: [u8]) -> Bool {
  every number in 0..=layout.max_sieves {
    has_marked(batch.sieve(number), @swept[number], @marks, file)
  }
}

// Whether a member has swept all that its followers count on, as far as they still count on it.
spec fn Progress.has_swept(self, batch: Batch, index: Int, file: [u8]) -> Bool {
  member = batch.member(index)
  member.sieve == layout.no_sieve or not audit.is_due(batch, index, file) or @accounts_for(member)
}

inline fn Progress.covers(self, member: Member) -> Bool { @swept[member.sieve].covers(member.span) }

spec fn Progress.accounts_for(self, member: Member) -> Bool {
  @covers(member) or @debt == :one(member) or @debt is :several
}

spec fn Progress.is_after(self, before: Progress) -> Bool {
  every member: Member {
    if before.accounts_for(member) { @accounts_for(member) }
  }
}

// Whether the first few members have all done their sweeping, and failed.
spec fn Progress.has_settled(self, batch: Batch, count: Int, file: [u8]) -> Bool {
  @is_true(batch, file)
    and if audit.is_complete(batch) {
      batch.all.all_fail(batch.first, batch.first + count, file)
        and every index in 0..count { @has_swept(batch, index, file) }
    }
}

// Returns the rank of the best of the first few members that the file matches.
pub fn first_match<S: Source, E>(
  batch: Batch,
  count: Size,
  edit input: S,
  byte_at: fn(Offset) -> u8? fails E,
) -> Size? fails E {
  proved require batch.is_well_formed(), count <= batch.size()
  claim if succeeds { source.is_faithful(old input, input) }
  claim if succeeds { has_read_on(old input, input) }
  claim if succeeds and result is some(rank) {
    rank < batch.first + count and batch.all.at(rank).is_confirmed(input)
  }

  claim every file: List<u8> {
    if succeeds and agrees(input, file) and audit.is_complete(batch) {
      batch.all.all_fail(batch.first, result else (batch.first + count), file)
    }
  }

  var progress = Progress {}, index: Size = 0, next_leader: Size = 0
  spec var leader = -1
  while index < count {
    invariant leader < index <= next_leader <= count and has_read_on(old input, input)
    invariant index == next_leader or is_led(batch, leader, next_leader)

    // This is why a follower with no mark can be passed over: an earlier member has swept its span.
    invariant every file: List<u8> {
      if agrees(input, file) { progress.has_settled(batch, index, file) }
    }

    decreases count - index

    if index == next_leader {
      spec leader = index
      next_leader = min(index + 1 + batch.load_member(index).followers, count)
    }

    if progress.take_turn(batch, index, edit input, byte_at) { return batch.first + index }
    index = progress.next_turn(index + 1, next_leader, batch, proof_only(leader))
  }

  none
}

spec fn is_led(batch: Batch, leader: Int, end: Int) -> Bool {
  0 <= leader and end <= min(leader + 1 + batch.member(leader).followers, batch.size())
}

// Passes over the followers that have no mark.
inline fn Progress.next_turn(
  self,
  first: Size,
  end: Size,
  _batch: Batch,
  leader: ProofOnly<Int>,
) -> Size {
  proved require leader < first <= end, is_led(_batch, leader, end)
  claim never panics
  claim first <= result <= end
  claim every file: List<u8> {
    if @has_settled(_batch, first, file) { @has_settled(_batch, result, file) }
  }

  if @debt is :nothing { first + @marks[first..end].find_or_end(marked) } else { first }
}

// Returns whether the file matches the member.
inline fn Progress.take_turn<S: Source, E>(
  edit self,
  batch: Batch,
  index: Size,
  edit input: S,
  byte_at: fn(Offset) -> u8? fails E,
) -> Bool fails E {
  proved require batch.is_well_formed(), index < batch.size()
  claim if succeeds { source.is_faithful(old input, input) }
  claim if succeeds { has_read_on(old input, input) }
  claim if succeeds and result { batch.searcher(index).is_confirmed(input) }
  claim every file: List<u8> {
    if succeeds
        and not result
        and agrees(input, file)
        and (old self).has_settled(batch, index, file) {
      @has_settled(batch, index + 1, file)
    }
  }

  @may_match(batch, index, edit input, byte_at)
    and batch.load_searcher(index).passes(edit input, byte_at)
}

// Returns false if the member's sieve, its fixed tests or its prechecks rule it out.
inline fn Progress.may_match<S: Source, E>(
  edit self,
  batch: Batch,
  index: Size,
  edit input: S,
  byte_at: fn(Offset) -> u8? fails E,
) -> Bool fails E {
  proved require batch.is_well_formed(), index < batch.size()
  claim if succeeds { source.is_faithful(old input, input) }
  claim if succeeds { has_read_on(old input, input) and @is_after(old self) }
  claim every file: List<u8> {
    if succeeds and agrees(input, file) and (old self).is_true(batch, file) {
      @is_true(batch, file)
        and @has_swept(batch, index, file)
        and if audit.has_key(batch, index) and batch.searcher(index).matches(file) { result }
    }
  }

  member = batch.load_member(index)
  if member.sieve == layout.no_sieve { return true }

  if not @covers(member) {
    (searcher, sieve) = (batch.load_searcher(index), batch.load_sieve(member))
    if not sieve.head.is_for_tests {
      if not records.matches(searcher.list, searcher.record, edit input, byte_at) { return false }
      if not searcher.passes_first(member.prechecks, edit input, byte_at) { return false }
    }

    swept = widen(sieve, @swept[member.sieve], member.span, index, edit @marks, edit input, byte_at)
    @swept[member.sieve] = swept
    if @debt is :one(debtor) and @covers(debtor) { @debt = :nothing }
    if not @covers(member) {
      @debt = if @debt is :nothing { :one(member) } else { :several }
    }
  }

  @marks[index] == marked
}

// Sweeps the rest of a member's span, or until it's marked, and returns all that has been swept.
inline fn widen<S: Source, E>(
  sieve: Sieve,
  swept: Span,
  wanted: Span,
  member: Size,
  edit marks: Marks,
  edit input: S,
  byte_at: fn(Offset) -> u8? fails E,
) -> Span fails E {
  proved require sieve.is_well_formed(), member < marks.size
  proved require wanted.before <= sieve.head.start,
    sieve.is_in_range(sieve.head.start + wanted.after)
  claim if succeeds { source.is_faithful(old input, input) }
  claim if succeeds {
    has_read_on(old input, input) and sieves.are_kept(old marks, marks)
  }

  claim if succeeds {
    result.covers(swept) and (result.covers(wanted) or marks[member] == marked)
  }

  claim every file: List<u8> {
    if succeeds and agrees(input, file) and has_marked(sieve, swept, old marks, file) {
      has_marked(sieve, result, marks, file)
    }
  }

  start = sieve.head.start
  var wider = swept
  if swept.before < wanted.before {
    // Stopping short leaves a gap, so those offsets will be swept again. That can only happen once
    // for each of them, since it takes a new mark.
    end = start - swept.before
    if sieve.sweep(start - wanted.before, end, member, edit marks, edit input, byte_at) < end {
      return swept
    }

    wider.before = wanted.before
  }

  if swept.after < wanted.after {
    end = start + wanted.after
    swept_end = sieve.sweep(start + swept.after, end, member, edit marks, edit input, byte_at)
    wider.after = u32(swept_end - start)
  }

  wider
}
