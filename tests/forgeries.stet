// For the tests that change a graph's bytes, and then try to get it loaded.

import filetypes { Graph }
import ../src/format/layout

pub fn with_right_checksum(take forged: List<u8>) -> List<u8> {
  forged.store_le32(layout.header_checksum, layout.checksum(forged))
  forged
}

// Whether all the evidence is in the file. A forged graph may give another answer on demand.
pub fn shows_only_real_bytes(graph: Graph, file: [u8]) -> Bool {
  [graph.identify(file), graph.identify_with(offset => file.get(offset))].all(answer => {
    found = answer else return true
    found.evidence.all(shown => file.get(shown.offset) == shown.byte)
  })
}
