// Chooses the offsets that best divide a group of candidates.
//
// Picture one file for each candidate, random in every bit that the candidate doesn't test, and one
// more that's all noise. The best offset is the one whose byte rules out the most candidates,
// summed over those files. It takes the candidates that test it, and the rest choose again.

import ./signature { Candidate, Offset, Rank }

// A list this short is as quick to try as a branch, and much smaller.
pub const short_list_size = 2

// The candidates that one byte sorts out. If the byte's bits under the mask equal an arm's key,
// only that arm's candidates can still match, and if there's no such arm, none can. Ranks and keys
// rise.
pub data Split { offset: Offset, ranks: List<Rank>, mask: u8, arms: List<Arm> }
pub data Arm { key: u8, ranks: List<Rank> }

// One candidate's test at one offset. Its gain is how many of the files fail it, in 256ths.
data Probe { offset: Offset, rank: Rank, value: u8, mask: u8, gain: Int = 0 }

// An offset's total gain when it was last counted. A column is all the probes at one offset.
data Bid { gain: Int, column: Size }

// Returns splits of the group, best first. A candidate is in at most one of them.
//
// An offset where one byte satisfies the whole group can only turn other files away. That's worth
// a branch at the root, which every file visits, but not in a group that a file has been sent to.
pub fn divide(candidates: [Candidate], group: [Rank], is_root: Bool) -> List<Split> {
  var columns = columns_of(candidates, group)
  columns.retain(column => is_root or column.size < group.size or has_conflict(column))
  for edit column in columns { set_gains(edit column, group.size) }

  bids = List.filled_by(columns.size, column => Bid { gain: total_gain(columns[column]), column })
  var queue = Heap.of(bids, outbids), taken = Set<Rank>(), splits = List<Split>()
  while queue.pop(outbids) is some(bid) {
    edit column = columns[bid.column]
    column.retain(probe => not taken.has(probe.rank))
    if column.size <= short_list_size { continue }

    // Gains only fall as candidates are taken, so a top bid that still stands is the best.
    gain = total_gain(column)
    if gain < bid.gain {
      queue.push(Bid { ..bid, gain }, outbids)
    } else {
      for probe in column { taken.add(probe.rank) }
      splits.push(to_split(column))
    }
  }

  splits
}

// Between equals the lower offset wins, since the start of a file is the cheapest part to read.
fn outbids(a: Bid, b: Bid) -> Bool { (a.gain, b.column) > (b.gain, a.column) }

fn total_gain(column: [Probe]) -> Int { column.sum(probe => probe.gain) }

// Returns the columns that are longer than a short list, in the order of their offsets. A test with
// an empty mask is left out, since its candidate would only be copied into every arm.
fn columns_of(candidates: [Candidate], group: [Rank]) -> List<List<Probe>> {
  var probes = List<Probe>()
  for rank in group {
    for next in candidates[rank].tests {
      if next.mask == 0 { continue }
      probes.push(Probe { offset: next.offset, rank, value: next.value, mask: next.mask })
    }
  }

  probes.sort_by_int(probe => probe.offset)
  var columns = List<List<Probe>>()
  for column in probes.chunks_by(probe => probe.offset) {
    if column.size > short_list_size { columns.push(column) }
  }

  columns
}

// Whether no byte passes all the probes, which is so if they want some bit both set and clear.
fn has_conflict(column: [Probe]) -> Bool {
  var ones = u8(0), zeros = u8(0)
  for probe in column {
    ones |= probe.value
    zeros |= probe.mask & ~probe.value
  }

  ones & zeros != 0
}

fn set_gains(edit column: [Probe], group_size: Size) {
  // A loose mask passes up to 128 bytes, so each different test is only worked out once.
  var counts = Map<(u8, u8), Int>()
  for probe in column { counts.increment((probe.value, probe.mask)) }

  // How many of the files have each byte here, in 256ths.
  file_count = group_size + 1
  var files_with = [file_count - column.size; 256]
  for (value, mask), count in counts {
    share = count << mask.count_ones()
    each_variant(value, ~mask, byte => { files_with[byte] += share })
  }

  var gains = Map<(u8, u8), Int>()
  for edit probe in column {
    probe.gain = gains.get_or_insert_by((probe.value, probe.mask), () => {
      var failing = 256 * file_count
      each_variant(probe.value, ~probe.mask, byte => { failing -= files_with[byte] })
      failing
    })
  }
}

fn to_split(column: [Probe]) -> Split {
  require column.size > 0

  var mask = u8(0)
  for probe in column { mask |= probe.mask }

  // A candidate that ignores some bits of the mask goes in an arm for each setting of them.
  var keyed = List<(u8, Rank)>()
  for probe in column {
    each_variant(probe.value, mask & ~probe.mask, key => keyed.push((key, probe.rank)))
  }

  keyed.sort_by_int(((key, _)) => key)
  arms = keyed
    .chunks_by(((key, _)) => key)
    .map(run => Arm { key: run[0].0, ranks: run.map(((_, rank)) => rank) })
  Split { offset: column[0].offset, ranks: column.map(probe => probe.rank), mask, arms }
}

// Visits each byte that can be made by setting some of the free bits in value.
inline fn each_variant(value: u8, free_bits: u8, visit: fn(u8)) {
  var bits = free_bits
  while bits > 0 {
    visit(value | bits)
    bits = (bits - 1) & free_bits
  }

  visit(value)
}
