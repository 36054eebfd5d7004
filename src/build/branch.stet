// Finds a hash function for a split's keys, so that a lookup reaches its arm in one step.

import bitset { BitSet }
import ../format/layout
import ../format/selector { Selector }
import ./candidates { Rank }
import ./split { Arm, Split }

// With this many slots for each key, few keys collide, and few other files land in an arm.
const slots_per_key = 32

// More keys than this would hardly ever all get slots of their own.
const most_keys_to_separate = 100
const max_attempts = 16
const golden_ratio: u64 = 0x9e37_79b9_7f4a_7c15

// Each arm's key is a slot of the selector's, and they rise. Keys that collide share an arm, which
// only costs time, since a record is always tested in full.
pub data Branch { ranks: List<Rank>, selector: Selector, arms: List<Arm> }

pub fn Branch.of(take split: Split) -> Branch {
  selector = choose_selector(split)
  var arms = take split.arms
  for edit arm in arms { arm.key = selector.slot_of(arm.key) }
  arms.sort_by_int(arm => Int(arm.key))

  var merged = List<Arm>()
  merged.reserve_exact(arms.size)
  for arm in take arms {
    if edit merged.last() is some(last) and last.key == arm.key {
      last.ranks.extend(arm.ranks)
      last.ranks.sort()
      last.ranks.dedup()
    } else {
      merged.push(arm)
    }
  }

  Branch { ranks: take split.ranks, selector, arms: merged }
}

// What a branch adds to the diagram, if it shares nothing with the nodes that are already there.
pub fn Branch.most_growth(self) -> Int {
  layout.branch_size(@selector, @arms.size)
    + @arms.sum(arm => target_size(arm.ranks))
    - layout.address_size * @ranks.size
}

pub fn target_size(ranks: [Rank]) -> Int {
  if ranks.size == 1 { 0 } else { layout.list_size(ranks.size) }
}

fn choose_selector(split: Split) -> Selector {
  slot_bits = u64(split.arms.size * slots_per_key - 1).bit_width()
  var selector = Selector {
    offset: split.offset,
    mask: split.mask,
    multiplier: golden_ratio,
    shift: 64 - slot_bits,
  }

  // A single byte can be its own slot.
  if split.mask <= 0xff and slot_bits >= 8 {
    return Selector { ..selector, multiplier: 1 << 56, shift: 56 }
  }

  if split.arms.size > most_keys_to_separate { return selector }

  for _ in 0..max_attempts {
    var used = BitSet.new()
    if split.arms.all(arm => used.add(Int(selector.slot_of(arm.key)))) { break }
    selector.multiplier = selector.multiplier *% golden_ratio
  }

  selector
}
