// What a graph's root does besides branching. Every file goes through it.
//
// A real catalog has a long tail of offsets that only one or two formats use. A branch for each
// would cost more than just comparing the bytes, so each of those formats gets a gate, which is one
// comparison.

import ./layout { Word }
import ./split { Split }

// A split with more arms than this is quicker as a branch.
pub const most_gates_per_split = 2

// Returns the word that a file passes if it has one of a split's keys.
pub fn key_word(split: Split, key: u64) -> Word {
  var tested = u8(0)
  for lane, bits in split.mask.le_bytes() { tested |= u8(bits != 0) << lane }
  Word { offset: split.offset, tested, mask: split.mask, value: key }
}

// Returns the word that's likeliest to turn other files away. Files are full of zeros, so that's
// the one with the most ones.
pub fn rarest_word(words: [Word]) -> Word? { words.max_by(word => word.value.count_ones()) }

const line_size = 64

// Returns offsets that together touch each cache line of the words at these offsets, however the
// file is aligned. If there are too many, it keeps the lowest.
pub fn prefetch_offsets(take word_offsets: List<Int>) -> [u16; layout.prefetch_count] {
  word_offsets.sort()

  // A line that has any of the bytes between two offsets has one of those, if they're close enough.
  var chosen = List<Int>(), last = 0
  for offset in word_offsets {
    if chosen.is_empty() or offset > last + line_size {
      if chosen.last() is some(latest) and latest < last { chosen.push(last) }
      chosen.push(offset)
    }

    last = offset + 7
    latest = chosen[chosen.size - 1]
    if last >= latest + line_size { chosen.push(latest + line_size) }
  }

  chosen.push(last)
  var offsets = [u16(0); layout.prefetch_count]
  for i, offset in chosen.first_items(layout.prefetch_count) {
    offsets[i] = u16.of(offset) else break
  }

  offsets
}
