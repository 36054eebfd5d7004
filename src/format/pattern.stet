// Packs one search, and looks for its pattern in a file, a start at a time.

import ../lookup/source { Source, agrees, has_read_on }
import ../signature { Offset, Search }
import ../spec/shape
import ./layout

// A search whose bytes are borrowed, from a signature or from a graph.
pub data Pattern { first: Offset, last: Int, values: [u8], masks: [u8] }

// Whether a file that has this byte, or none, passes the test that's this far into the pattern.
pub spec fn Pattern.accepts(self, index: Int, byte: u8?) -> Bool {
  value = @values.get(index) else return false
  mask = @masks.get(index) else return false
  byte is some(found) and found & mask == value & mask
}

pub spec fn Pattern.matches_at(self, file: [u8], start: Int) -> Bool {
  every i in 0..@values.size { @accepts(i, file.get(start + i)) }
}

pub spec fn Pattern.is_in(self, file: [u8]) -> Bool {
  any start in @first..=@last { @matches_at(file, start) }
}

pub spec fn Pattern.is_earliest(self, file: [u8], start: Int) -> Bool {
  @first <= start <= @last
    and @matches_at(file, start)
    and every earlier in @first..start { not @matches_at(file, earlier) }
}

pub proof fn some_match_is_earliest(pattern: Pattern, file: [u8], last: Int) {
  require last <= pattern.last
  decreases max(last - pattern.first, 0)
  claim (every start in pattern.first..=last { not pattern.matches_at(file, start) })
    or any start in pattern.first..=last { pattern.is_earliest(file, start) }

  if last > pattern.first { some_match_is_earliest(pattern, file, last - 1) }
}

// Whether this byte, or none, would pass in place of the file's own, in the earliest match.
pub spec fn Pattern.allows(self, file: [u8], offset: Int, byte: u8?) -> Bool {
  every start in @first..=@last {
    if @is_earliest(file, start) and start <= offset < start + @values.size {
      @accepts(offset - start, byte)
    }
  }
}

pub spec fn Pattern.is_valid(self) -> Bool {
  1 <= @values.size <= signature.max_pattern_size
    and @masks.size == @values.size
    and @first <= @last < @first + signature.max_starts
    and signature.is_below_limit(@last + @values.size - 1)
}

// What a packed pattern's bytes say.
pub spec fn unpacked(bytes: [u8]) -> Pattern {
  opaque

  (first, low_byte) = layout.from_place(shape.u64_at(bytes, layout.pattern_place))
  size = Int(low_byte) + 1
  last = first + (bytes.le16(layout.pattern_spread) else 0)
  if bytes.size != layout.pattern_size(size) {
    return Pattern { first, last, values: [], masks: [] }
  }

  middle = layout.pattern_values + size
  Pattern { first, last, values: bytes[layout.pattern_values..middle], masks: bytes[middle..] }
}

pub fn pack(search: Search) -> List<u8> {
  claim unpacked(result) == signature.pattern_of(search) and signature.pattern_of(search).is_valid()
  claim result.size == layout.pattern_size(search.values.size)

  var bytes = List<u8>()
  bytes.put_le64(layout.to_place(search.first, u8(search.values.size - 1)))
  bytes.put_le16(u16(search.last - search.first))
  bytes.extend(search.values)
  bytes.extend(search.masks)
  bytes
}

pub fn is_valid(bytes: [u8]) -> Bool {
  claim never panics
  claim if result { unpacked(bytes).is_valid() }

  spread = bytes.le16(layout.pattern_spread) else return false
  (first, low_byte) = layout.from_place(bytes.load_le64(layout.pattern_place))
  size = Int(low_byte) + 1
  bytes.size == layout.pattern_size(size) and first + spread + size <= signature.offset_limit
}

pub inline fn Pattern.load(bytes: [u8]) -> Pattern {
  proved require unpacked(bytes).is_valid()
  claim never panics
  claim result == unpacked(bytes)

  (first, low_byte) = layout.from_place(bytes.load_le64(layout.pattern_place))
  middle = layout.pattern_values + Int(low_byte) + 1
  Pattern {
    first,
    last: first + bytes.load_le16(layout.pattern_spread),
    values: bytes[layout.pattern_values..middle],
    masks: bytes[middle..],
  }
}

// Whether the source has each byte of a match at this start.
pub spec fn Pattern.has_passed<S: Source>(self, start: Int, input: S) -> Bool {
  every i in 0..@values.size { @accepts(i, input.known(start + i)) }
}

// Whether it also has enough to show that no match is earlier.
pub spec fn Pattern.is_found_at<S: Source>(self, start: Int, input: S) -> Bool {
  @first <= start <= @last and @has_passed(start, input) and every file: List<u8> {
    if agrees(input, file) { @is_earliest(file, start) }
  }
}

pub spec fn Pattern.is_confirmed<S: Source>(self, input: S) -> Bool {
  any start in @first..=@last { @is_found_at(start, input) }
}

// Whether the pattern is in the file. It reads nothing beyond the earliest match.
pub fn Pattern.passes<S: Source, E>(self, edit input: S, byte_at: fn(Offset) -> u8? fails E) -> Bool
    fails E {
  proved require @is_valid()
  claim if succeeds { source.is_faithful(old input, input) }
  claim if succeeds { has_read_on(old input, input) }

  claim if succeeds and result { @is_confirmed(input) }
  claim every file: List<u8> {
    if succeeds and agrees(input, file) and @is_in(file) { result }
  }

  for start in @first..@last + 1 {
    invariant has_read_on(old input, input)
    invariant every file: List<u8> {
      every earlier in @first..start {
        if agrees(input, file) { not @matches_at(file, earlier) }
      }
    }

    if @passes_at(start, edit input, byte_at) else return false {
      prove @is_found_at(start, input)
      return true
    }
  }

  false
}

// Returns none if it comes to the end of the file, which rules out the later starts too.
inline fn Pattern.passes_at<S: Source, E>(
  self,
  start: Offset,
  edit input: S,
  byte_at: fn(Offset) -> u8? fails E,
) -> Bool? fails E {
  proved require @is_valid(), start <= @last
  claim if succeeds { source.is_faithful(old input, input) }
  claim if succeeds { has_read_on(old input, input) }

  claim if succeeds and result is none { input.max_size() < start + @values.size }
  claim if succeeds and result == true { @has_passed(start, input) }
  claim every file: List<u8> {
    if succeeds and result == false and agrees(input, file) { not @matches_at(file, start) }
  }

  for i, value in @values {
    invariant has_read_on(old input, input)
    invariant every k in 0..i { @accepts(k, input.known(start + k)) }

    byte = try input.get(start + i, byte_at)
    if byte & @masks[i] != value & @masks[i] { return false }
  }

  true
}

// Returns where a pattern that has passed was found, from the bytes that were read for it.
pub fn Pattern.recall_start<S: Source>(self, input: S) -> Offset {
  proved require @is_valid(), @is_confirmed(input)
  claim never panics
  claim @is_found_at(result, input)

  for start in @first..@last + 1 {
    if @is_recalled_at(start, input) { return start }
  }

  panic("a pattern only matches bytes that were read")
}

inline fn Pattern.is_recalled_at<S: Source>(self, start: Offset, input: S) -> Bool {
  proved require @is_valid(), start <= @last
  claim result == @has_passed(start, input)

  for i, value in @values {
    byte = input.recall(start + i) else return false
    if byte & @masks[i] != value & @masks[i] { return false }
  }

  true
}
