// A lane is one of the eight bytes of a u64, and a set of lanes is a u8 with a bit for each.

pub type Lane = Int where 0 <= it < 8

pub spec fn lane_of(bytes: u64, lane: Lane) -> u8 { u8.wrap(bytes >> (8 * lane)) }
pub spec fn has_lane(lanes: u8, lane: Lane) -> Bool { (lanes >> lane) & 1 == 1 }

// Removes the lowest of a set of lanes, and returns it.
pub inline fn pop_lane(edit lanes: u8) -> Lane {
  proved require lanes != 0
  claim never panics
  claim has_lane(old lanes, result) and lanes < old lanes and lanes & ~(old lanes) == 0
  claim every lane in 0..8 {
    has_lane(lanes, lane) == (has_lane(old lanes, lane) and lane != result)
  }

  claim every lane in 0..result { not has_lane(old lanes, lane) }

  lowest = lanes.trailing_zeros()
  lanes &= lanes - 1
  lowest
}

pub inline fn with_lane(bytes: u64, lane: Lane, byte: u8) -> u64 {
  proved require lane_of(bytes, lane) == 0
  claim every k in 0..8 {
    lane_of(result, k) == if k == lane { byte } else { lane_of(bytes, k) }
  }

  bytes | (u64(byte) << (8 * lane))
}
