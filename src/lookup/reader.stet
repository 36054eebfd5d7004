// Remembers what has been read of a file that isn't in memory, so that nothing is asked for twice.

import ../signature { Offset }
import ./source { Source }

// Nearly all tests are in a file's first page, which is remembered without hashing or allocating.
const near_size = 4096

pub type Reader {
  near: [u8; near_size] = [0; near_size],

  // This has a bit for each near byte that has been read.
  is_known: [u64; near_size / 64] = [0; near_size / 64],

  // These are the other blocks that have been read from, by their positions in the file.
  far: Map<Size, Block> = Map(),

  // The file is known to have no byte here, or anywhere after.
  pub readonly end: Size = signature.offset_limit,
}

// This is large enough that a scan shares the cost of a map's entry among many bytes, and small
// enough that a lone byte wastes little.
const block_size = 64

data Block { bytes: [u8; block_size] = [0; block_size], is_known: u64 = 0 }

type InBlock = Int where 0 <= it < block_size

inline fn Block.find(self, at: InBlock) -> u8? {
  if (@is_known >> at) & 1 == 1 { @bytes[at] } else { none }
}

inline fn Block.remember(edit self, at: InBlock, byte: u8) {
  claim @find(at) == byte
  claim every other: InBlock { other == at or @find(other) == (old self).find(other) }

  @bytes[at] = byte
  @is_known |= u64(1) << at
}

pub inline fn Reader.new() -> Reader { Reader {} }

pub Reader is Source {
  spec fn known(self, offset: Int) -> u8? {
    opaque

    if 0 <= offset and signature.is_below_limit(offset) { @find(offset) } else { none }
  }

  spec fn max_size(self) -> Int { @end }

  inline fn get<E>(edit self, offset: Offset, byte_at: fn(Offset) -> u8? fails E) -> u8? fails E {
    // It only asks about a byte that it doesn't have, and that the file may have.
    claim before source.ask(asked, _) {
      asked == offset and offset < old @end and (old self).find(offset) is none
    }

    claim source.ask.calls.size <= 1
    claim if succeeds { source.is_faithful(old self, self) }

    // Code that isn't generic can't see Source's claims on an inline member.
    claim if succeeds { source.has_read_on(old self, self) }
    claim if succeeds and result is some(byte) { @known(offset) == byte }
    claim if succeeds and result is none { @max_size() <= offset }

    if offset >= @end { return none }
    if @find(offset) is some(known) { return known }

    byte = source.ask(offset, byte_at) else {
      @end = offset
      return none
    }

    @remember(offset, byte)
    byte
  }

  inline fn recall(self, offset: Offset) -> u8? { @find(offset) }
  inline fn eight_at(self, _offset: Offset) -> u64? { none }
}

inline fn Reader.find(self, offset: Offset) -> u8? {
  if offset >= near_size {
    return @far.get(offset / block_size)?.find(offset % block_size)
  }

  if (@is_known[offset / 64] >> (offset % 64)) & 1 == 1 { @near[offset] } else { none }
}

inline fn Reader.remember(edit self, offset: Offset, byte: u8) {
  claim @end == old @end and @find(offset) == byte
  claim every other: Offset { other == offset or @find(other) == (old self).find(other) }

  if offset < near_size {
    @near[offset] = byte
    @is_known[offset / 64] |= u64(1) << (offset % 64)
  } else {
    @far.get_or_insert(offset / block_size, Block {}).remember(offset % block_size, byte)
  }
}
