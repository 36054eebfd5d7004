// Looks a file up in every way, and checks what all lookups have to do. A check that fails panics,
// so that the scripts in test/ can use these too.

import filetypes { Graph, Match, Offset, Signature }
import random { Rng }
import ./plain

// What a lookup on demand found, and the offsets that it asked about, in the order that it asked.
pub data Reading { found: Match?, offsets: List<Int> }

// Checks that no offset is asked about twice, or above one that's missing, and that the evidence
// only has bytes that were given.
fn read_with(graph: Graph, byte_at: fn(Offset) -> u8?) -> Reading {
  from graph

  var given = Map<Int, u8?>(), end = Int.max_value()
  found = graph.identify_with(offset => {
    if offset >= end or given.has(offset) { panic("offset {offset} was asked about needlessly") }
    byte = byte_at(offset)
    if byte is none { end = offset }
    given[offset] = byte
    byte
  })

  if found is some(winner) and winner.evidence.any(shown => given[shown.offset] != shown.byte) {
    panic("the evidence has a byte that wasn't given")
  }

  Reading { found, offsets: given.keys() }
}

// Looks a file up on demand. It has to get the same answer as it does in memory.
pub fn read(graph: Graph, file: [u8]) -> Reading {
  from graph

  reading = read_with(graph, offset => file.get(offset))
  if reading.found != graph.identify(file) or reading.found?.type_name != graph.type_of(file) {
    panic("a file's answer depends on how it's looked up")
  }

  reading
}

// Returns the type and the offsets that proved it, as in "pdf [0, 1, 2, 3, 4]".
pub fn answer(graph: Graph, file: [u8]) -> Text {
  winner = read(graph, file).found else return "unknown"
  "{winner.type_name} {winner.evidence.map(shown => shown.offset)}"
}

// Looks up a file that may turn out to end at any offset that's asked about.
pub fn read_shrinking(graph: Graph, file: [u8], edit rng: Rng, end_chance: F64) -> Reading {
  from graph

  read_with(graph, offset => if rng.chance(end_chance) { none } else { file.get(offset) })
}

// Whether each graph of these signatures gives the plain way's type, position and evidence.
pub fn agree_with_plain(graphs: [Graph], signatures: [Signature], file: [u8]) -> Bool {
  expected = plain.best_signature(signatures, file).map(index => Match {
    type_name: signatures[index].type_name,
    signature_index: index,
    evidence: plain.evidence(signatures[index], file),
  })

  graphs.all(graph => read(graph, file).found == expected)
}
