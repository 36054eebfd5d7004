// An anchor is the few bytes by which a sieve looks for a searcher. This lists those that a
// searcher could have, and anchor_choice.stet picks one.

import ../format/word { Word }
import ../signature { Offset, Search }

// Any file that the searcher matches has the key under the mask, at some offset in first..end. It's
// only worth looking for once the searcher's first few searches, its prechecks, have passed.
pub data Anchor { origin: Origin, key: u64, mask: u64, first: Offset, end: Size, prechecks: u8 = 0 }

pub fn Anchor.width(self) -> Int { @end - @first }

// A mask, and a key under it.
pub type Bits = (u64, u64)

pub fn Anchor.bits(self) -> Bits { (@mask, @key) }

// A key is from the fixed tests, or from some search, and starts some way into its pattern.
pub type Origin = tests | search(Size, Size)

pub fn Anchor.search_index(self) -> Size? {
  if @origin is :search(index, _) { index } else { none }
}

// Every key from a pattern ignores letter case, so that searches which do can share a sieve with
// those which don't.
const caseless: u8 = 0xdf

// A key with this many bits is seldom in a file by chance.
const ample_bits = 21

// Estimates how often the key would be marked in vain, which is more if many searchers have it, or
// if it's short. One with gaps in its mask counts for more too, since it's less likely to find
// others to share a sieve with.
pub fn Anchor.marks(self, user_count: Int) -> Int {
  missing_bits = max(ample_bits - @mask.count_ones(), 0)
  has_gaps = @origin is :search(_, _) and @mask != caseless_mask(@mask.bit_width().ceil_div(8))
  user_count << (missing_bits / 2 + (if has_gaps { 2 } else { 0 }))
}

fn caseless_mask(width: Size) -> u64 { [caseless; 8][..width].load_le64_padded() }

// Half a word is enough to tell formats apart, and has fewer different masks than a whole one. A
// few flags would let too many files through.
pub fn anchors_in_word(word: Word) -> List<Anchor> {
  [0, 4].filter_map(lane => {
    mask = u64(u32.wrap(word.mask >> (8 * lane)))
    if mask.count_ones() < caseless.count_ones() { return none }

    first = word.offset + lane
    Anchor { origin: :tests, key: (word.value >> (8 * lane)) & mask, mask, first, end: first + 1 }
  })
}

pub fn anchors_in_search(search: Search, index: Size) -> List<Anchor> {
  var anchors = List<Anchor>(), start = 0
  runs = search.masks.split_where(mask => mask & caseless != caseless)
  for run in runs {
    add_anchors(search, index, start, run.size, edit anchors)
    start += run.size + 1
  }

  // Its loose bytes may leave no run that's long enough.
  if runs.size > 1 {
    add_anchors(search, index, 0, search.values.size, edit anchors)
  }

  anchors
}

// Adds an anchor for each place in a run of the pattern's bytes. Each width takes a pass of its
// own, so there are few of those.
fn add_anchors(search: Search, index: Size, start: Size, size: Size, edit anchors: List<Anchor>) {
  if size == 0 { return }

  width = if size >= 8 { 8 } else { min(size, 4) }
  for at in start..=start + size - width {
    mask = search.masks[at..].load_le64_padded() & caseless_mask(width)
    anchors.push(Anchor {
      origin: :search(index, at),
      key: search.values[at..].load_le64_padded() & mask,
      mask,
      first: search.first,
      end: search.last + at + 1,
    })
  }
}
