// A batch is some searchers with consecutive ranks, called its members, and the sieves that they
// share. This reads one from a graph, and checks that it's safe to use.

import ../signature
import ../spec/shape
import ./bundle
import ./layout
import ./searcher_entries { Searcher, Searchers }
import ./sieve as sieves { Sieve }

// Its first member has this rank.
pub data Batch { all: Searchers, first: Size, bytes: [u8] }

// A range of offsets around a sieve's start, which is start - before..start + after.
pub data Span { before: u8 = 0, after: u32 = 0 }

// A span's before is less than this, which limits how far apart a sieve's ranges can begin.
pub const before_limit = 256

pub inline fn Span.covers(self, other: Span) -> Bool {
  @before >= other.before and @after >= other.after
}

// Its key is somewhere in its span. That's only swept once the file has passed its fixed tests and
// its prechecks, which are its first few searches. Its followers are the members right after it
// that need no more of the file to be swept than it and the earlier members do.
pub data Member {
  sieve: u8 = layout.no_sieve,
  span: Span = Span {},
  followers: u16 = 0,
  prechecks: u8 = 0,
}

pub fn Member.to_bits(self) -> u64 {
  (u64(@sieve) << layout.member_sieve_bit)
    | (u64(@span.before) << layout.member_before_bit)
    | (u64(@followers) << layout.member_followers_bit)
    | (u64(@span.after) << layout.member_after_bit)
    | (u64(@prechecks) << layout.member_prechecks_bit)
}

inline fn Member.from_bits(bits: u64) -> Member {
  Member {
    sieve: u8.wrap(bits >> layout.member_sieve_bit),
    span: Span {
      before: u8.wrap(bits >> layout.member_before_bit),
      after: u32(bits >> layout.member_after_bit) & layout.member_after_mask,
    },
    followers: u16.wrap(bits >> layout.member_followers_bit),
    prechecks: u8(bits >> layout.member_prechecks_bit),
  }
}

pub spec fn Batch.size(self) -> Int { min(@all.count() - @first, layout.batch_size) }
pub spec fn Batch.searcher(self, index: Int) -> Searcher { @all.at(@first + index) }
pub spec fn Batch.sieve(self, number: Int) -> Sieve { sieves.unpacked(bundle.part(@bytes, number)) }

pub spec fn Batch.member(self, index: Int) -> Member {
  opaque

  members = bundle.part(@bytes, layout.batch_members)
  Member.from_bits(shape.u64_at(members, layout.member_size * index))
}

pub spec fn Batch.has_members(self) -> Bool {
  bundle.is_bundle(@bytes)
    and bundle.count(@bytes) > layout.batch_members
    and bundle.part(@bytes, layout.batch_members).size == layout.member_size * @size()
}

pub spec fn Batch.can_sweep(self, member: Member) -> Bool {
  sieve = @sieve(member.sieve)
  member.sieve == layout.no_sieve
    or (member.sieve < bundle.count(@bytes)
      and sieves.is_sieve(bundle.part(@bytes, member.sieve))
      and member.span.before <= sieve.head.start
      and sieve.is_in_range(sieve.head.start + member.span.after))
}

pub spec fn Batch.is_well_formed(self) -> Bool {
  opaque

  claim if result { @all.is_well_formed() and @has_members() }

  @all.is_well_formed() and @has_members() and every i in 0..@size() { @can_sweep(@member(i)) }
}

pub inline fn Batch.load_member(self, index: Size) -> Member {
  proved require @has_members(), index < @size()
  claim never panics
  claim result == @member(index)

  members = bundle.load_part(@bytes, layout.batch_members)
  Member.from_bits(members.load_le64(layout.member_size * index))
}

pub inline fn Batch.load_searcher(self, index: Size) -> Searcher {
  proved require @all.is_well_formed(), index < @size()
  claim never panics
  claim result == @searcher(index) and result.is_well_formed()

  @all.load(@first + index)
}

pub inline fn Batch.load_sieve(self, member: Member) -> Sieve {
  proved require @has_members(), @can_sweep(member), member.sieve != layout.no_sieve
  claim never panics
  claim result == @sieve(member.sieve)

  Sieve.load(bundle.load_part(@bytes, member.sieve))
}

pub inline fn Batch.load_size(self) -> Int {
  proved require @all.is_well_formed()
  claim result == @size()

  min(bundle.load_count(@all.entries) - @first, layout.batch_size)
}

// No key is further than this from the first start of its search. A forged span could be millions.
const max_after = signature.max_starts + signature.max_pattern_size - 1

pub fn Batch.is_valid(self) -> Bool {
  proved require @all.is_well_formed()
  claim never panics
  claim if result { @is_well_formed() }

  part_count = bundle.valid_count(@bytes) else return false
  if part_count <= layout.batch_members { return false }
  if bundle.load_part(@bytes, layout.batch_members).size != layout.member_size * @load_size() {
    return false
  }

  for number in layout.first_sieve..part_count {
    invariant every earlier in layout.first_sieve..number {
      sieves.is_sieve(bundle.part(@bytes, earlier))
    }

    if not sieves.is_valid(bundle.load_part(@bytes, number)) { return false }
  }

  for i in 0..@load_size() {
    invariant every earlier in 0..i { @can_sweep(@member(earlier)) }

    member = @load_member(i)
    if member.sieve == layout.no_sieve { continue }
    if member.sieve >= part_count or member.span.after > max_after { return false }

    sieve = Sieve.load(bundle.load_part(@bytes, member.sieve))
    if member.span.before > sieve.head.start { return false }
    if not sieve.is_in_range(sieve.head.start + member.span.after) { return false }
  }

  true
}

// A graph's batches are in a bundle, in the order of their ranks. There may be too few for all the
// searchers.
pub spec fn at(all: Searchers, batches: [u8], number: u32) -> Batch {
  Batch { all, first: layout.batch_size * Int(number), bytes: bundle.part(batches, number) }
}

pub inline fn load(all: Searchers, batches: [u8], number: u32) -> Batch {
  proved require bundle.is_bundle(batches), number < bundle.count(batches)
  claim result == at(all, batches, number)

  Batch { all, first: layout.batch_size * Int(number), bytes: bundle.load_part(batches, number) }
}

pub spec fn are_well_formed(all: Searchers, batches: [u8]) -> Bool {
  bundle.is_bundle(batches) and every number: u32 {
    if number < bundle.count(batches) { at(all, batches, number).is_well_formed() }
  }
}

pub fn are_valid(all: Searchers, batches: [u8]) -> Bool {
  proved require all.is_well_formed()
  claim never panics
  claim if result { are_well_formed(all, batches) }

  count = bundle.valid_count(batches) else return false
  for number in 0..count {
    invariant every earlier: u32 {
      if earlier < number { at(all, batches, earlier).is_well_formed() }
    }

    if not load(all, batches, u32(number)).is_valid() { return false }
  }

  true
}
