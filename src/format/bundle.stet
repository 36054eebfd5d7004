// A bundle is some runs of bytes, end to end, which are called its parts. It begins with a u32 for
// where each part starts, and one more for where the last ends. So parts can never overlap, and
// even a forged bundle can't use the same bytes twice.

import ../spec/shape { u32_at }
import ./layout { address_size }

pub spec fn count(bundle: [u8]) -> Int { Int(u32_at(bundle, 0)) / address_size - 1 }

spec fn bound(bundle: [u8], index: Int) -> Int { u32_at(bundle, address_size * index) }

pub spec fn part(bundle: [u8], index: Int) -> [u8] {
  opaque

  claim result.size <= bundle.size

  (start, end) = (bound(bundle, index), bound(bundle, index + 1))
  if start <= end <= bundle.size { bundle[start..end] } else { [] }
}

pub spec fn is_bundle(bytes: [u8]) -> Bool {
  opaque

  claim if result { 0 <= count(bytes) and table_size(count(bytes)) <= bytes.size }

  0 <= count(bytes)
    and table_size(count(bytes)) <= bytes.size
    and every i in 0..count(bytes) { bound(bytes, i) <= bound(bytes, i + 1) <= bytes.size }
}

pub spec fn table_size(part_count: Int) -> Int { address_size * (part_count + 1) }

// The size of a bundle, given how many parts it has and their total size.
pub inline fn size(part_count: Size, content_size: Int) -> Int {
  address_size * (part_count + 1) + content_size
}

// Returns the number of parts, or none if the bytes aren't a bundle.
pub fn valid_count(bytes: [u8]) -> Size? {
  claim never panics
  claim if result is some(found) { is_bundle(bytes) and found == count(bytes) }

  table_end = Int(try bytes.le32(0))
  if not address_size <= table_end <= bytes.size or table_end % address_size != 0 { return none }

  found = table_end / address_size - 1
  for i in 0..found {
    start = bytes.load_le32(address_size * i)
    if not start <= bytes.load_le32(address_size * (i + 1)) <= bytes.size { return none }
  }

  if bytes.load_le32(address_size * found) == bytes.size { found } else { none }
}

pub inline fn load_count(bundle: [u8]) -> Size {
  proved require is_bundle(bundle)
  claim never panics
  claim result == count(bundle)

  Int(bundle.load_le32(0)) / address_size - 1
}

// Returns where a part starts.
pub inline fn load_start(bundle: [u8], index: Size) -> Size {
  bundle.load_le32(address_size * index)
}

pub inline fn load_part(bundle: [u8], index: Size) -> [u8] {
  proved require is_bundle(bundle), index < count(bundle)
  claim never panics
  claim result == part(bundle, index)

  bundle[load_start(bundle, index)..load_start(bundle, index + 1)]
}

pub fn join(parts: [List<u8>]) -> List<u8> {
  claim is_bundle(result) and count(result) == parts.size
  claim every i in 0..parts.size { part(result, i) == parts[i] }
  claim result.size == table_size(parts.size) + parts.sum(bytes => bytes.size)

  var bounds: List<u32> = [u32(size(parts.size, 0))], content = List<u8>()
  for done, bytes in parts {
    spec start = table_size(parts.size)

    invariant bounds.size == done + 1 and bounds[0] == start
    invariant content.size == parts[..done].sum(earlier => earlier.size)
    invariant bounds[done] == start + content.size
    invariant every i in 0..done {
      start <= bounds[i] <= bounds[i + 1] <= start + content.size
        and content[bounds[i] - start..bounds[i + 1] - start] == parts[i]
    }

    content.extend(bytes)
    bounds.push(u32(size(parts.size, content.size)))
  }

  var joined = List<u8>()
  joined.put_le32s(bounds, end => end)
  joined.extend(content)
  prove every i in 0..bounds.size { bound(joined, i) == bounds[i] }
  joined
}
