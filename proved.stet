// This file is only here for its proofs, and the package's users can't import it.

import ./filetypes { Graph, Offset }
import ./src/layout { Word }
import ./src/record
import ./src/source { WholeFile }

// A word never passes if a byte that it tests is beyond the end of the file, whatever its mask.
pub fn missing_bytes_never_pass(word: Word, file: [u8]) -> Bool {
  proved require word.is_in_range()
  claim every lane in 0..8 {
    if (word.tested >> lane) & 1 == 1 and word.offset + lane >= file.size { not result }
  }

  var whole = WholeFile { bytes: file }
  prove source.agrees(whole, file)
  record.word_passes(word, edit whole, _ => none)
}

// A lookup on demand ends, and doesn't panic, whatever answers it's given. These claims can't go on
// identify_with itself, since a caller's function is free to wait or to panic.
pub fn reading_on_demand_is_safe<E>(graph: Graph, byte_at: fn(Offset) -> u8? fails E) fails E {
  claim never panics
  claim terminates

  _ = graph.identify_with(byte_at)
}
