import random
import ./candidates { Rank }

test "every key's slot has its candidates, even where keys collide" (seed: u64, count: u8) {
  var rng = random.new(seed)
  mask = each(u64(0xff), 0xff00_0000_0000_ffff)
  keys = Set.of(List.filled_by(1 + 4 * Int(count), _ => rng.bytes(8).load_le64(0) & mask))
    .keys()
    .sorted()
  arms = List.filled_by(keys.size, i => Arm { key: keys[i], ranks: [0, Rank(keys.size - i)] })
  ranks = List.filled_by(keys.size + 1, rank => Rank(rank))
  branch = Branch.of(Split { offset: 0, mask, lead: 0, ranks, arms })

  by_slot = Map.of(branch.arms, arm => (arm.key, arm.ranks))
  expect by_slot.size == branch.arms.size and by_slot.keys().is_sorted()
  for arm in arms {
    found = by_slot.get(branch.selector.slot_of(arm.key)) else panic("a key has no arm")
    expect found[0] < found[1] and found.is_sorted() and found.has(arm.ranks[1])
  }
}
