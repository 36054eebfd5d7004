// Writes a graph in the format that layout.stet describes.

import ./candidates { Candidates, Rank }
import ./layout
import ./plan { Fork, Plan }

// The size of everything but the nodes, which is the same whatever shape the graph has.
pub fn size_without_nodes(candidates: Candidates) -> Int {
  layout.header_size
    + candidates.names.size
    + candidates.ranked.size * layout.record_size(0)
    + candidates.words.size * layout.word_size
}

pub fn pack(candidates: Candidates, graph: Plan) -> List<u8> {
  var packed = List<u8>()
  packed.reserve_exact(size_without_nodes(candidates) + graph.size)
  packed.extend(layout.magic)
  packed.grow_to(layout.header_size, 0)
  packed.extend(candidates.names)

  packed.store_le32(layout.header_records, u32(packed.size))
  records = List.filled_by(
    candidates.ranked.size,
    rank => write_record(candidates, Rank(rank), edit packed),
  )
  packed.store_le32(layout.header_nodes, u32(packed.size))
  root = write_nodes(graph, records, edit packed)
  packed.store_le32(layout.header_root, root)
  packed.store_le32(layout.header_checksum, layout.checksum(packed))
  packed
}

fn write_record(candidates: Candidates, rank: Rank, edit packed: List<u8>) -> u32 {
  address = u32(packed.size)
  candidate = candidates.ranked[rank]
  words = candidates.words_of(rank)
  packed.put_le32(u32(words.size))
  packed.put_le32(u32(candidate.signature_index))
  packed.put_le32(u32(layout.header_size + candidate.name_start))
  packed.put_le32(u32(candidate.name_size))
  for word in words { word.write(edit packed) }
  address
}

// Returns the address of the root, which is the last node to be written.
fn write_nodes(graph: Plan, records: [u32], edit packed: List<u8>) -> u32 {
  var addresses = List.filled(graph.nodes.size, layout.no_node), last = layout.no_node
  for id in graph.leaves_first() {
    node = graph.nodes[id]
    var best = records[node.ranks[0]], next = layout.no_node
    if node.next is some(link) {
      next = addresses[graph.resolve(link)]
      best = min(best, packed.load_le32(next + layout.node_best))
    }

    last = u32(packed.size)
    addresses[id] = last
    packed.put_le32(best)
    packed.put_le32(next)
    if node.fork is some(fork) {
      packed.put_le32(layout.kind_branch)
      fork.selector.write(edit packed)
      write_cells(fork, edit packed)
      packed.put_le32s(fork.targets, target => match target {
        :record(rank) => records[rank]
        :node(link) => addresses[graph.resolve(link)]
      })
    } else {
      packed.put_le32(u32(node.ranks.size))
      for rank in node.ranks { packed.put_le32(records[rank]) }
    }
  }

  last
}

fn write_cells(fork: Fork, edit packed: List<u8>) {
  start = packed.size
  packed.grow_by(fork.selector.cell_count() * layout.cell_size, 0)
  for index, slot in reverse fork.slots {
    cell = start + layout.cell_size * Int(slot / layout.slots_per_cell)
    packed.store_le32(cell, packed.load_le32(cell) | (u32(1) << Int(slot % layout.slots_per_cell)))
    packed.store_le32(cell + 4, u32(layout.branch_size(fork.selector, index)))
  }
}
