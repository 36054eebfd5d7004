// This file is only here for its proofs, and the package's users can't import it.

import ./src/layout { Word }
import ./src/walk

// A word never passes if a byte that it tests is beyond the end of the file, whatever its mask, and
// however much of the file is in memory.
pub fn missing_bytes_never_pass(word: Word, file: [u8], size_in_memory: Size) -> Bool {
  require size_in_memory <= file.size
  claim every lane in 0..8 {
    if (word.tested >> lane) & 1 == 1 and word.offset + lane >= file.size { not result }
  }

  walk.word_passes(word, file[..size_in_memory], offset => file.get(offset))
}
