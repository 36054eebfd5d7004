// Checks how much memory a lookup takes, in large files of zeros that are made up on demand. A
// process only knows its peak, so the checks that allow the least come first.

import filetypes { Graph, Match, Search, Signature, bytes_at, search_in }
import random
import unix
import ../tests/catalogs { searcher }

const mib = 1 << 20

fn main() {
  check_any_density()
  check_scattered_bytes()
  check_whole_file()
}

// README.md allows 192 bytes for each block of 64 that's read, however the reads are spread. The
// runs get longer by small steps, so that some end just after a table has grown.
fn check_any_density() {
  var rng = random.new(4), starts = 1
  while starts < 12_000 {
    stride = starts + rng.below(1 << rng.below(30))
    graph = graph_of(2000, i => searcher([mark_search(stride * i, starts)]))
    if identify_zeros(graph, 1 << 56) is not none { panic("zeros should be unknown") }

    block_count = 2000 * (starts.ceil_div(64) + 1)
    check_peak(16 * mib + 192 * block_count)
    starts += 1 + rng.below(starts)
  }
}

fn check_scattered_bytes() {
  graph = graph_of(100_000, i => Signature { type_name: "", tests: bytes_at(65_536 * i, "M") })
  if identify_zeros(graph, 6_553_600_000) is not none { panic("zeros should be unknown") }
  check_peak(100 * mib)
}

fn check_whole_file() {
  graph = graph_of(2048, i => searcher([mark_search(65_536 * i, 65_536)]))
  size = 128 * mib
  if identify_zeros(graph, size) is not none { panic("zeros should be unknown") }

  found = identify_zeros(graph, size, ending: "MARK") else panic("the mark wasn't found")
  offsets = found.evidence.map(shown => Int(shown.offset))
  if found.signature_index != 2047 or offsets != [size - 4, size - 3, size - 2, size - 1] {
    panic("signature {found.signature_index} won, by {offsets}")
  }

  check_peak(3 * size)
}

fn mark_search(first: Size, starts: Size) -> Search { search_in(first, first + starts - 1, "MARK") }

fn graph_of(count: Size, signature_at: fn(Size) -> Signature) -> Graph {
  filetypes.build(List.filled_by(count, i => signature_at(i)), 1 << 30)
}

fn identify_zeros(graph: Graph, size: Size, ending: [u8] = "") -> Match? {
  from graph

  zero_count = size - ending.size
  graph.identify_with(offset => if offset < zero_count {
    0
  } else {
    ending.get(offset - zero_count)
  })
}

fn check_peak(allowed: Int) {
  :ok(_, _, peak) = Process.resource_usage() else panic("the peak memory isn't known")
  Console.print("took {peak / mib} MiB of {allowed / mib}")
  if peak > allowed { panic("a lookup took too much memory") }
}
