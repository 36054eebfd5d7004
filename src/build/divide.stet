// Chooses the offsets that best divide a group of candidates.
//
// Picture one file for each candidate, random in every bit that the candidate doesn't test, and one
// more that's all noise. The best offset is the one whose byte rules out the most candidates,
// summed over those files. It takes the candidates that test it, and the rest choose again.

import ./candidates { Candidates, Rank }
import ./columns { Column, Columns, Probe }
import ./split { Split }

// A list this short is as quick to try as a branch, and much smaller.
pub const short_list_size = 2

// A column's total gain when it was last counted.
data Bid { gain: Int, column: Column }

// This only holds working space, which is kept from one group to the next.
pub type Divider { columns: Columns, is_taken: List<Bool>, with_value: [u32; 256] = [0; 256] }

pub fn Divider.new(candidates: Candidates) -> Divider {
  Divider { columns: Columns.new(candidates), is_taken: List.filled(candidates.ranked.size, false) }
}

// Returns splits of the group, best first. A candidate is in at most one of them.
//
// An offset where one byte satisfies the whole group can only turn other files away. That's worth
// a branch at the root, which every file visits, but not in a group that a file has been sent to.
pub fn Divider.divide(
  edit self,
  candidates: Candidates,
  group: [Rank],
  is_root: Bool,
  width_limit: Int = split.max_width,
) -> List<Split> {
  bids = @first_bids(candidates, group, is_root)
  for rank in group { @is_taken[rank] = false }
  var queue = Heap.of(bids, outbids), splits = List<Split>(), left = group.size
  while left > short_list_size and queue.pop(outbids) is some(bid) {
    column = @columns.narrow(bid.column, probe => not @is_taken[probe.rank])
    probes = @columns.probes[column.start..column.end]
    if probes.size <= short_list_size { continue }

    // Gains only fall as candidates are taken, so a top bid that still stands is the best.
    gain = total_gain(probes)
    if gain < bid.gain {
      queue.push(Bid { gain, column }, outbids)
      continue
    }

    if is_too_loose(probes) { continue }
    split = Split.of(candidates, column.offset, probes, is_root, width_limit)
    for rank in split.ranks { @is_taken[rank] = true }
    left -= split.ranks.size

    // A split may leave out some of the column, and those can still make another.
    if split.ranks.size < probes.size { queue.push(Bid { gain, column }, outbids) }
    splits.push(split)
  }

  splits
}

fn Divider.first_bids(
  edit self,
  candidates: Candidates,
  group: [Rank],
  is_root: Bool,
) -> List<Bid> {
  var bids = List<Bid>()
  for whole in @columns.gather(candidates, group) {
    // Files are full of zeros, and would get into many of the root's branches by them. That's no
    // loss if one branch takes every candidate.
    column = if is_root and whole.end - whole.start < group.size {
      @columns.narrow(whole, probe => not is_needless_zero(probe, candidates))
    } else {
      whole
    }

    edit probes = @columns.probes[column.start..column.end]
    if probes.size <= short_list_size { continue }
    if probes.size == group.size and not column.has_conflict and not is_root { continue }
    set_gains(edit probes, group.size, edit @with_value)
    bids.push(Bid { gain: total_gain(probes), column })
  }

  bids
}

// Whether the probe expects a zero, and its candidate could be found by something else.
inline fn is_needless_zero(probe: Probe, candidates: Candidates) -> Bool {
  probe.value == 0 and probe.mask == 0xff and candidates.ranked[probe.rank].expects_a_one
}

// Whether the column's masks would copy each candidate into more arms than a split is worth. A few
// flags in one byte would need an arm for each combination, and each arm would keep half of them.
// The longer the list, the more it's worth, so a column of 45 or more is never too loose.
fn is_too_loose(column: [Probe]) -> Bool {
  var mask = u8(0)
  for probe in column { mask |= probe.mask }
  copies = column.sum(probe => 1 << (mask & ~probe.mask).count_ones())
  copies / column.size > 2 + column.size * column.size / 16
}

// Between equals the lower offset wins, since the start of a file is the cheapest part to read.
fn outbids(a: Bid, b: Bid) -> Bool { (a.gain, b.column.offset) > (b.gain, a.column.offset) }

fn total_gain(column: [Probe]) -> Int { column.sum(probe => Int(probe.gain)) }

// The gain of a probe that every file fails.
const full_gain = 0xffff

// A probe's gain is about the share of the files that fail it. with_value is all zeros, before and
// after.
fn set_gains(edit column: [Probe], group_size: Size, edit with_value: [u32; 256]) {
  file_count = group_size + 1
  gain_per_file = (full_gain << 32) / file_count
  for probe in column { with_value[probe.value] += 1 }
  for edit probe in column {
    // A file with another value here is sure to fail an exact test, but may pass a masked one.
    others = file_count - with_value[probe.value]
    passing_by_chance = if probe.mask == 0xff {
      ((file_count - column.size) * gain_per_file) >> 8
    } else {
      (others * gain_per_file) >> probe.mask.count_ones()
    }

    probe.gain = u16((others * gain_per_file - passing_by_chance) >> 32)
  }

  for probe in column { with_value[probe.value] = 0 }
}
