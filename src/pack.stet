// Writes a graph in the format that layout.stet describes.

import ./audit { Promise }
import ./candidates { Candidates, Rank, word_total }
import ./contents
import ./layout
import ./plan { Fork, Node, NodeId, Plan, Target }
import ./screen_plan
import ./sections
import ./shape

// The size of everything but the nodes, which is the same whatever shape the graph has.
pub fn size_without_nodes(candidates: Candidates) -> Int {
  layout.header_size
    + candidates.names.size
    + candidates.ranked.size * layout.record_size(0)
    + candidates.words.size * layout.word_size
}

// The size of the smallest graph, which is one plain list.
pub fn plain_size(candidates: Candidates) -> Int {
  size_without_nodes(candidates) + plan.smallest_size(candidates.ranked.size)
}

// A graph's bytes, with the address of each candidate's record, and each node's promise.
pub data Packed { bytes: List<u8>, records: List<u32>, promises: List<Promise> }

pub fn pack(candidates: Candidates, graph: Plan) -> Packed {
  from graph
  claim contents.has_all(result.bytes, candidates, result.records)

  var packed = List<u8>()
  packed.reserve_exact(size_without_nodes(candidates) + graph.size)
  records = write_records(candidates, edit packed)

  nodes_start = u32(packed.size)
  spec without_nodes = packed
  (root, promises) = write_nodes(graph, records, edit packed)
  finish_header(u32(layout.header_size + candidates.names.size), nodes_start, root, edit packed)
  proof contents.records_are_kept(without_nodes, packed, candidates, records, nodes_start)
  Packed { bytes: packed, records, promises }
}

// Returns a graph that's one list of all the candidates, and the addresses of its records.
pub fn pack_plain(candidates: Candidates) -> (List<u8>, List<u32>) {
  proved require candidates.uses_all_words(), plain_size(candidates) <= layout.max_graph_size
  claim result.0.size == plain_size(candidates) and shape.has_header(result.0)
  claim contents.has_all(result.0, candidates, result.1)
  claim has_plain_root(result.0, result.1) and not sections.has_searches(result.0)

  var packed = List<u8>()
  records = write_records(candidates, edit packed)

  nodes_start = u32(packed.size)
  spec without_nodes = packed
  if not records.is_empty() { write_plain_list(records, edit packed) }

  root = if records.is_empty() { layout.no_node } else { nodes_start }
  spec without_header = packed
  finish_header(u32(layout.header_size + candidates.names.size), nodes_start, root, edit packed)
  proof contents.records_are_kept(without_nodes, packed, candidates, records, nodes_start)
  prove every at in layout.header_size..packed.size - 3 {
    shape.u32_at(packed, at) == shape.u32_at(without_header, at)
  }

  (packed, records)
}

pub spec fn has_plain_root(packed: [u8], records: [u32]) -> Bool {
  if records.is_empty() { return shape.root(packed) == layout.no_node }
  shape.root(packed) == shape.nodes_start(packed)
    and ends_in_list(packed, shape.root(packed), records)
}

spec fn ends_in_list(packed: [u8], list: Int, records: [u32]) -> Bool {
  packed.size == list + layout.list_entries + layout.address_size * records.size
    and records.first() == shape.u32_at(packed, list + layout.node_best)
    and shape.next(packed, list) == layout.no_node
    and shape.kind(packed, list) == records.size
    and every i, record in records { shape.entry(packed, list, i) == record }
}

fn write_plain_list(records: [u32], edit packed: List<u8>) {
  claim (old packed).is_prefix_of(packed) and ends_in_list(packed, old packed.size, records)

  packed.put_le32(records[0])
  packed.put_le32(layout.no_node)
  packed.put_le32(u32(records.size))
  packed.put_le32s(records, record => record)
}

fn finish_header(records_start: u32, nodes_start: u32, root: u32, edit packed: List<u8>) {
  claim contents.is_kept(old packed, packed, packed.size) and packed.size == old packed.size
  claim shape.records_start(packed) == records_start and shape.nodes_start(packed) == nodes_start
  claim shape.root(packed) == root
    and sections.has_searches(packed) == sections.has_searches(old packed)

  packed.store_le32(layout.header_records, records_start)
  packed.store_le32(layout.header_nodes, nodes_start)
  packed.store_le32(layout.header_root, root)
  packed.store_le32(layout.header_checksum, layout.checksum(packed))
}

// Writes a blank header, the names and the records, and returns the records' addresses.
fn write_records(candidates: Candidates, edit packed: List<u8>) -> List<u32> {
  proved require packed.is_empty()
  claim if candidates.uses_all_words() { packed.size == size_without_nodes(candidates) }
  claim result.size == candidates.ranked.size and not sections.has_searches(packed)
  claim contents.has_records(packed, candidates, result, packed.size)

  packed.extend(layout.magic)
  packed.grow_to(layout.header_size, 0)
  packed.extend(candidates.names)
  var records = List<u32>()
  records.reserve_exact(candidates.ranked.size)
  for rank in 0..candidates.ranked.size {
    invariant packed.size
      == layout.header_size
        + candidates.names.size
        + layout.record_words * rank
        + layout.word_size * word_total(candidates.ranked[..rank])

    spec before = packed
    address = write_record(candidates, Rank(rank), edit packed)
    proof contents.records_are_kept(before, packed, candidates, records, address)
    records.push(address)
  }

  records
}

fn write_record(candidates: Candidates, rank: Rank, edit packed: List<u8>) -> u32 {
  claim (old packed).is_prefix_of(packed) and result == old packed.size
  claim shape.record_end(packed, result) == packed.size
  claim packed.size == shape.word_start(result, candidates.ranked[rank].word_count())
  claim contents.has_record(packed, result, candidates, rank)

  address = u32(packed.size)
  candidate = candidates.ranked[rank]
  words = candidates.words_of(rank)
  packed.put_le32(u32(words.size))
  packed.put_le32(u32(candidate.signature_index))
  packed.put_le32(u32(layout.header_size + candidate.name_start))
  packed.put_le32(u32(candidate.name_size))
  spec head = packed
  for done, word in words {
    invariant head.is_prefix_of(packed) and packed.size == shape.word_start(address, done)
    invariant every i in 0..done { shape.word(packed, address, i) == words[i] }

    word.write(edit packed)
  }

  address
}

// Where each record and each node has been written.
data Addresses { records: [u32], nodes: List<u32> }

fn Addresses.of_link(self, graph: Plan, link: NodeId?) -> u32 {
  if link is some(id) { @nodes[graph.resolve(id)] } else { layout.no_node }
}

fn Addresses.of_target(self, graph: Plan, target: Target) -> u32 {
  match target {
    :record(rank) => @records[rank]
    :node(id) => @of_link(graph, id)
  }
}

// Returns the address of the root, which is the last node to be written, and the promises.
fn write_nodes(graph: Plan, records: [u32], edit packed: List<u8>) -> (u32, List<Promise>) {
  from graph
  claim (old packed).is_prefix_of(packed)

  var addresses = Addresses { records, nodes: List.filled(graph.nodes.size, layout.no_node) }
  var promises = List<Promise>()
  for id in graph.leaves_first() {
    addresses.nodes[id] = u32(packed.size)
    promises.push(Promise { node: addresses.nodes[id], ranks: graph.nodes[id].ranks })
    write_node(graph, graph.nodes[id], addresses, edit packed)
  }

  if graph.ways.is_empty() { return (addresses.of_link(graph, graph.rest), promises) }
  root = u32(packed.size)
  write_screen(graph, addresses, edit packed)
  (root, promises)
}

fn write_node(graph: Plan, node: Node, addresses: Addresses, edit packed: List<u8>) {
  claim (old packed).is_prefix_of(packed)

  next = addresses.of_link(graph, node.next)
  var best = addresses.records[node.ranks[0]]
  if next != layout.no_node { best = min(best, packed.load_le32(next + layout.node_best)) }

  packed.put_le32(best)
  packed.put_le32(next)
  if node.fork is some(fork) {
    packed.put_le32(layout.kind_branch)
    fork.selector.write(edit packed)
    write_cells(fork, edit packed)
    packed.put_le32s(fork.targets, target => addresses.of_target(graph, target))
  } else {
    packed.put_le32(u32(node.ranks.size))
    packed.put_le32s(node.ranks, rank => addresses.records[rank])
  }
}

fn write_screen(graph: Plan, addresses: Addresses, edit packed: List<u8>) {
  claim (old packed).is_prefix_of(packed)

  ways = graph.ways
  targets = graph.way_targets.map(target => addresses.of_target(graph, target))
  by_offset = ways.sorted_indexes((a, b) => a.filter.offset() < b.filter.offset())
  branches = by_offset.filter(index => ways[index].filter is :branch(_))
  prefetches = screen_plan.prefetch_offsets(ways.map(way => Int(way.filter.offset())))

  packed.put_le32(addresses.records[0])
  packed.put_le32(addresses.of_link(graph, graph.rest))
  packed.put_le32(layout.kind_screen)
  packed.put_le32(u32(branches.size))
  packed.put_le32(u32(ways.size - branches.size))
  packed.push(u8(prefetches.size))
  packed.put_le16s(prefetches, offset => offset)
  packed.grow_by(2 * (layout.max_prefetches - prefetches.size), 0)

  packed.put_le32s(branches, index => targets[index])
  for index in by_offset {
    :gate(word) = ways[index].filter else continue
    word.write(edit packed)
    packed.put_le32(targets[index])
  }

  for index in screen_plan.asking_order(ways) {
    packed.put_le32(addresses.records[ways[index].ranks[0]])
    packed.put_le32(targets[index])
    packed.put_le64(layout.to_place(ways[index].question.offset, 0))
    for bits in ways[index].question.answers { packed.put_le64(bits) }
  }
}

fn write_cells(fork: Fork, edit packed: List<u8>) {
  claim (old packed).is_prefix_of(packed)

  start = packed.size
  packed.grow_by(fork.selector.cell_count() * layout.cell_size, 0)
  for index, slot in reverse fork.slots {
    cell = start + layout.cell_size * Int(slot / layout.slots_per_cell)
    packed.store_le32(cell, packed.load_le32(cell) | (u32(1) << Int(slot % layout.slots_per_cell)))
    packed.store_le32(cell + 4, u32(layout.branch_size(fork.selector, index)))
  }
}
