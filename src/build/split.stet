// Turns the column that was chosen into a split, which looks at nearby bytes too if that's free.
//
// One load fetches eight bytes as quickly as one. So where nearly all of a column's candidates test
// a neighboring byte, the branch takes that in too, and does the work of several levels at once.

import ../format/lane { Lane }
import ../format/word { Word }
import ../signature { Offset }
import ./candidates { Candidates, Rank }
import ./columns { Probe }

// The candidates that a few bytes sort out. If the eight bytes at the offset equal an arm's key
// under the mask, only that arm's candidates can still match, and if there's no such arm, none can.
// The lead is the byte that was chosen first. Ranks and keys rise.
pub data Split { offset: Offset, mask: u64, lead: Lane, ranks: List<Rank>, arms: List<Arm> }
pub data Arm { key: u64, ranks: List<Rank> }

// Few keys are still alike after this many bytes, and each one more may have to be read on demand.
pub const max_width = 4

// A wide branch can have a key for each candidate, and a key takes up to this many bytes.
const most_bytes_per_key = 20

// Where a wide branch might not fit, one on a single byte does the most with the room.
pub fn affordable_width(group_size: Size, room: Int) -> Int {
  if group_size * most_bytes_per_key <= room { max_width } else { 1 }
}

// A row is one candidate's tests in the eight columns around the lead. Each byte of exact is 1 if
// the candidate tests all the bits of that byte, and otherwise 0.
data Row { rank: Rank, lead_mask: u8, value: u64, exact: u64 }

// At the root it also takes in bytes that all the candidates agree on, to turn other files away.
pub fn Split.of(
  candidates: Candidates,
  lead_offset: Offset,
  column: [Probe],
  is_root: Bool,
  width_limit: Int,
) -> Split {
  lead = min(lead_offset, 3)
  start = lead_offset - lead
  var rows = column.map(probe => Row.of(probe, candidates.words_of(probe.rank), start))
  neighbors = widen(edit rows, lead, is_root, width_limit)
  if neighbors != 0 { drop_loose_leads(edit rows) }

  var lead_mask = u8(0)
  for row in rows { lead_mask |= row.lead_mask }
  mask = neighbors | (u64(lead_mask) << (8 * lead))
  unused = mask.trailing_zeros() / 8

  // A candidate that ignores some bits of the lead goes in an arm for each setting of them.
  var keyed = List<(u64, Rank)>()
  keyed.reserve(rows.size)
  for row in rows {
    each_subset(lead_mask & ~row.lead_mask, bits => {
      key = (row.value & mask) | (u64(bits) << (8 * lead))
      keyed.push((key >> (8 * unused), row.rank))
    })
  }

  Split {
    offset: start + unused,
    mask: mask >> (8 * unused),
    lead: lead - unused,
    ranks: rows.map(row => row.rank),
    arms: to_arms(keyed),
  }
}

fn to_arms(take keyed: List<(u64, Rank)>) -> List<Arm> {
  keyed.sort_by_int(((key, _)) => Int.wrap(key ^ (1 << 63)))
  keyed
    .chunks_by(((key, _)) => key)
    .map(run => Arm { key: run[0].0, ranks: run.map(((_, rank)) => rank) })
}

const low_bits: u64 = 0x0101_0101_0101_0101

inline fn Row.of(probe: Probe, words: [Word], start: Offset) -> Row {
  var value = u64(0), mask = u64(0)
  for word in words {
    distance = word.offset - start
    if distance >= 8 { break }
    if distance >= 0 {
      value |= word.value <<% (8 * distance)
      mask |= word.mask <<% (8 * distance)
    } else if distance > -8 {
      value |= word.value >> (-8 * distance)
      mask |= word.mask >> (-8 * distance)
    }
  }

  for shift in [4, 2, 1] { mask &= mask >> shift }
  Row { rank: probe.rank, lead_mask: probe.mask, value, exact: mask & low_bits }
}

// Returns the mask of the neighbors to take in, and drops the rows that don't test them all.
fn widen(edit rows: List<Row>, lead: Lane, is_root: Bool, width_limit: Int) -> u64 {
  var neighbors = u64(0)
  for width in 1..width_limit {
    (lane, count) = best_neighbor(rows, neighbors | (u64(0xff) << (8 * lead)), is_root)
    if rows.size - count > most_dropped(rows.size, width, is_root) { break }

    lane_mask = u64(0xff) << (8 * lane)
    if count < rows.size { rows.retain(row => row.exact & lane_mask != 0) }
    neighbors |= lane_mask
  }

  neighbors
}

// Those that are dropped cost about one more branch, which is little beside a level of a large
// group. And at the root, a branch on a single byte would let in many other files.
fn most_dropped(row_count: Size, width: Int, is_root: Bool) -> Int {
  if is_root and width == 1 { return row_count / 2 }
  if row_count > 200 { row_count / 3 } else { row_count / 8 }
}

// A row that ignores much of the lead byte would multiply the keys. If most don't, it's better
// left to choose one of the neighbors.
fn drop_loose_leads(edit rows: List<Row>) {
  if 2 * rows.count(has_tight_lead) > rows.size { rows.retain(has_tight_lead) }
}

fn has_tight_lead(row: Row) -> Bool { row.lead_mask.count_ones() >= 6 }

// Returns the lane outside the mask that the most rows test exactly, and how many do.
fn best_neighbor(rows: [Row], mask: u64, is_root: Bool) -> (Lane, Int) {
  var counts = [0; 8], ones = u64(0), zeros = u64(0)
  for chunk in rows.chunks(255) {
    // Each of its bytes counts one lane.
    var sums = u64(0)
    for row in chunk {
      sums += row.exact
      ones |= (row.exact * 0xff) & row.value
      zeros |= (row.exact * 0xff) & ~row.value
    }

    for lane, sum in sums.le_bytes() { counts[lane] += sum }
  }

  useful = (if is_root { ones | zeros } else { ones & zeros }) & ~mask
  var best: (Lane, Int) = (0, 0)
  for lane, bits in useful.le_bytes() {
    if bits != 0 and counts[lane] > best.1 { best = (lane, counts[lane]) }
  }

  best
}

// Visits each byte that has some, all or none of these bits.
pub inline fn each_subset(free_bits: u8, visit: fn(u8)) {
  var bits = free_bits
  while bits > 0 {
    visit(bits)
    bits = (bits - 1) & free_bits
  }

  visit(0)
}
