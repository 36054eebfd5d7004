// A sieve lets many searchers share one pass over a file. Each has a key, which is a few bytes that
// any file it matches must have. At each offset, the sieve hashes the file's bytes under its mask,
// and marks the searchers with that key. Only those have to be tried.

import ../lookup/source { Source, agrees, has_read_on }
import ../lookup/walk
import ../signature { Offset, offset_limit }
import ../spec/paths
import ../spec/shape
import ./bundle
import ./lane { lane_of }
import ./layout
import ./selector { Selector, Shift }

// Its keys are from fixed tests, or else from patterns. Each member's range includes the start.
pub data Head { start: Offset, mask: u64, is_for_tests: Bool }

pub data Sieve { head: Head, shift: Shift, slots: [u8], keys: [u8] }

// A member is a searcher's position in its batch.
pub data Key { bytes: u64, member: Size }

// Each member has a byte for its mark, since a byte is quick to look for.
pub type Marks = [u8; layout.batch_size]
pub const marked: u8 = 1

const multiplier: u64 = 0x9e37_79b9_7f4a_7c15

inline fn slot_of(key: u64, shift: Shift) -> u64 {
  claim result <= last_slot(shift)

  (key *% multiplier) >> shift
}

inline fn last_slot(shift: Shift) -> u64 { u64.max_value() >> shift }

// Most slots are empty, so that the processor can predict that an offset has no key.
fn slot_bits(key_count: Size) -> Int { max(u64(8 * key_count).bit_width(), 7) }

pub fn packed_size(key_count: Size) -> Int {
  slots_size = layout.slot_size * ((1 << slot_bits(key_count)) + 1)
  content = layout.sieve_head_size + slots_size + layout.key_size * key_count
  bundle.size(layout.sieve_part_count, content)
}

pub fn pack(head: Head, take keys: List<Key>) -> List<u8> {
  shift = 64 - slot_bits(keys.size)
  keys.sort_by(key => slot_of(key.bytes, shift))

  var head_bytes = List<u8>(), slots = List<u8>(), key_bytes = List<u8>()
  head_bytes.put_le64(layout.to_place(head.start, u8(shift)))
  head_bytes.put_le64(head.mask)
  head_bytes.push(u8(head.is_for_tests))

  var earlier = 0
  for slot in 0..=last_slot(shift) + 1 {
    while earlier < keys.size and slot_of(keys[earlier].bytes, shift) < slot { earlier += 1 }
    slots.put_le16(u16(earlier))
  }

  for key in keys {
    key_bytes.put_le64(key.bytes)
    key_bytes.put_le16(u16(key.member))
  }

  bundle.join([head_bytes, slots, key_bytes])
}

// What a packed sieve's bytes say.
pub spec fn unpacked(bytes: [u8]) -> Sieve {
  opaque

  head = bundle.part(bytes, layout.sieve_head)
  (start, low_byte) = layout.from_place(shape.u64_at(head, layout.sieve_place))
  Sieve {
    head: Head {
      start,
      mask: shape.u64_at(head, layout.sieve_mask),
      is_for_tests: head.get(layout.sieve_is_for_tests) == 1,
    },
    shift: low_byte % 64,
    slots: bundle.part(bytes, layout.sieve_slots),
    keys: bundle.part(bytes, layout.sieve_keys),
  }
}

spec fn has_parts(bytes: [u8]) -> Bool {
  bundle.is_bundle(bytes)
    and bundle.count(bytes) == layout.sieve_part_count
    and bundle.part(bytes, layout.sieve_head).size == layout.sieve_head_size
}

pub inline fn Sieve.load(bytes: [u8]) -> Sieve {
  proved require has_parts(bytes)
  claim never panics
  claim result == unpacked(bytes)

  head = bundle.load_part(bytes, layout.sieve_head)
  (start, low_byte) = layout.from_place(head.load_le64(layout.sieve_place))
  Sieve {
    head: Head {
      start,
      mask: head.load_le64(layout.sieve_mask),
      is_for_tests: head[layout.sieve_is_for_tests] == 1,
    },
    shift: low_byte % 64,
    slots: bundle.load_part(bytes, layout.sieve_slots),
    keys: bundle.load_part(bytes, layout.sieve_keys),
  }
}

spec fn Sieve.first_key(self, slot: Int) -> Int { @slots.le16(layout.slot_size * slot) else 0 }
spec fn Sieve.key(self, index: Int) -> u64 { shape.u64_at(@keys, layout.key_size * index) }

spec fn Sieve.member(self, index: Int) -> Int {
  @keys.le16(layout.key_size * index + layout.key_member) else 0
}

pub spec fn Sieve.is_well_formed(self) -> Bool {
  opaque

  slot_count = @slots.size / layout.slot_size
  key_count = @keys.size / layout.key_size
  last_slot(@shift) + 2 == slot_count
    and (every slot in 0..slot_count { @first_key(slot) <= key_count })
    and every i in 0..key_count { @member(i) < layout.batch_size }
}

pub spec fn is_sieve(bytes: [u8]) -> Bool { has_parts(bytes) and unpacked(bytes).is_well_formed() }

pub fn is_valid(bytes: [u8]) -> Bool {
  claim never panics
  claim if result { is_sieve(bytes) }

  if bundle.valid_count(bytes) != layout.sieve_part_count { return false }
  if bundle.load_part(bytes, layout.sieve_head).size != layout.sieve_head_size { return false }

  sieve = Sieve.load(bytes)
  slot_count = sieve.slots.size / layout.slot_size
  key_count = sieve.keys.size / layout.key_size
  if u64.of(slot_count - 2) != last_slot(sieve.shift) { return false }

  for slot in 0..slot_count {
    invariant every earlier in 0..slot { sieve.first_key(earlier) <= key_count }

    if sieve.slots.load_le16(layout.slot_size * slot) > key_count { return false }
  }

  for i in 0..key_count {
    member = sieve.keys.load_le16(layout.key_size * i + layout.key_member)
    if member >= layout.batch_size { return false }
  }

  true
}

// Whether looking up this key finds the member.
pub spec fn Sieve.lists(self, key: u64, member: Int) -> Bool {
  opaque

  slot = Int(slot_of(key, @shift))
  any i in @first_key(slot)..@first_key(slot + 1) { @key(i) == key and @member(i) == member }
}

pub spec fn Sieve.has_bytes(self, file: [u8], offset: Int) -> Bool {
  every lane in 0..8 {
    if lane_of(@head.mask, lane) != 0 { offset + lane < file.size }
  }
}

// Whether the file has the member's key at this offset.
pub spec fn Sieve.catches(self, member: Int, file: [u8], offset: Int) -> Bool {
  opaque

  @has_bytes(file, offset) and @lists(paths.window(file, offset) & @head.mask, member)
}

// Whether each member is marked whose key the file has at one of some offsets.
pub spec fn Sieve.has_marked(self, marks: Marks, file: [u8], first: Int, end: Int) -> Bool {
  every offset in first..end {
    every member in 0..marks.size {
      if @catches(member, file, offset) { marks[member] == marked }
    }
  }
}

pub spec fn are_kept(before: Marks, after: Marks) -> Bool {
  every member in 0..before.size {
    if before[member] == marked { after[member] == marked }
  }
}

// Whether each byte that it would read, at the offsets before this one, is one that a file could
// have.
pub fn Sieve.is_in_range(self, end: Int) -> Bool {
  end <= offset_limit and end <= offset_limit - (@head.mask.bit_width() - 1) / 8
}

// Marks members from the first offset on, and returns how far it got. That's the end, unless the
// wanted member was marked sooner.
pub fn Sieve.sweep<S: Source, E>(
  self,
  first: Size,
  end: Size,
  wanted: Size,
  edit marks: Marks,
  edit input: S,
  byte_at: fn(Offset) -> u8? fails E,
) -> Size fails E {
  proved require @is_well_formed(), first <= end, @is_in_range(end)
  proved require wanted < marks.size
  claim if succeeds { source.is_faithful(old input, input) }
  claim if succeeds { has_read_on(old input, input) and are_kept(old marks, marks) }
  claim if succeeds {
    first <= result <= end and (result == end or marks[wanted] == marked)
  }

  claim every file: List<u8> {
    if succeeds and agrees(input, file) { @has_marked(marks, file, first, result) }
  }

  for offset in first..end {
    invariant has_read_on(old input, input) and are_kept(old marks, marks)
    invariant every file: List<u8> {
      if agrees(input, file) { @has_marked(marks, file, first, offset) }
    }

    if marks[wanted] == marked { return offset }
    @mark(@key_at(offset, edit input, byte_at) else break, edit marks)
  }

  end
}

pub inline fn Sieve.selector(self, offset: Offset) -> Selector {
  Selector { offset, mask: @head.mask, multiplier, shift: @shift }
}

// Returns none if the file ends too soon.
inline fn Sieve.key_at<S: Source, E>(
  self,
  offset: Offset,
  edit input: S,
  byte_at: fn(Offset) -> u8? fails E,
) -> u64? fails E {
  proved require @is_in_range(offset + 1)
  claim if succeeds { source.is_faithful(old input, input) }
  claim if succeeds { has_read_on(old input, input) }
  claim every file: List<u8> {
    if succeeds and agrees(input, file) {
      if result is some(key) {
        key == paths.window(file, offset) & @head.mask
      } else {
        not @has_bytes(file, offset)
      }
    }
  }

  bytes = try walk.selected_bytes(@selector(offset), edit input, byte_at)
  prove every file: List<u8> {
    if agrees(input, file) {
      bytes & @head.mask == paths.window(file, offset) & @head.mask
    }
  } by {
    paths.same_lanes_are_equal(bytes, paths.window(file, offset), @head.mask)
  }

  bytes & @head.mask
}

inline fn Sieve.mark(self, key: u64, edit marks: Marks) {
  proved require @is_well_formed()
  claim never panics
  claim are_kept(old marks, marks)
  claim every member in 0..marks.size {
    if @lists(key, member) { marks[member] == marked }
  }

  (first, end) = @keys_like(key)
  for i in first..end {
    invariant every k in first..i {
      if @key(k) == key { marks.get(@member(k)) == marked }
    }

    at = layout.key_size * i
    if @keys.load_le64(at) == key { marks[@keys.load_le16(at + layout.key_member)] = marked }
  }
}

pub fn Sieve.has(self, key: u64, member: Size) -> Bool {
  claim if result { @lists(key, member) }

  (first, end) = @keys_like(key)
  for i in first..end {
    at = layout.key_size * i
    if @keys.load_le64(at) == key and @keys.load_le16(at + layout.key_member) == member {
      return true
    }
  }

  false
}

// Returns the range of the keys that share this one's slot.
inline fn Sieve.keys_like(self, key: u64) -> (Size, Size) {
  at = layout.slot_size * Int(slot_of(key, @shift))
  (@slots.load_le16(at), @slots.load_le16(at + layout.slot_size))
}
