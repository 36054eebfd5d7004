// A selector is how a branch, or a sieve, picks a slot for some of a file's bytes.

import ../signature { Offset }
import ../spec/shape
import ./lane { lane_of }
import ./layout

pub type Shift = Int where 0 <= it < 64

// It masks the eight bytes at the offset, and hashes what is left.
pub data Selector { offset: Offset, mask: u64, multiplier: u64, shift: Shift }

pub inline fn Selector.slot_of(self, bytes: u64) -> u64 {
  claim result < @slot_count()

  ((bytes & @mask) *% @multiplier) >> @shift
}

pub fn Selector.cell_count(self) -> Int {
  Int((u64.max_value() >> @shift) / layout.slots_per_cell) + 1
}

// The offset after the last byte that it looks at.
pub inline fn Selector.end(self) -> Int {
  claim every lane in 0..8 {
    if lane_of(@mask, lane) != 0 { @offset + lane < result }
  }

  @offset + (@mask.bit_width() + 7) / 8
}

pub spec fn Selector.slot_count(self) -> Int { layout.slots_per_cell * @cell_count() }

// Whether each byte that it looks at has an offset that a file could have.
pub spec fn Selector.is_in_range(self) -> Bool {
  every lane in 0..8 {
    if lane_of(@mask, lane) != 0 { signature.is_below_limit(@offset + lane) }
  }
}

// Writes what comes between a branch's head and its cells.
pub fn Selector.write(self, edit diagram: List<u8>) {
  diagram.put_le64(layout.to_place(@offset, u8(@shift)))
  diagram.put_le64(@mask)
  diagram.put_le64(@multiplier)
}

// The shift is the low six bits of its place.
pub inline fn Selector.load(diagram: [u8], node: Size) -> Selector {
  claim result == shape.selector(diagram, node)

  bytes = diagram[node..node + layout.branch_cells]
  (offset, low_byte) = layout.from_place(bytes.load_le64(layout.branch_place))
  Selector {
    offset,
    mask: bytes.load_le64(layout.branch_mask),
    multiplier: bytes.load_le64(layout.branch_multiplier),
    shift: low_byte % 64,
  }
}
