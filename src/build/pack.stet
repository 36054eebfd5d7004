// Writes a diagram in the format that layout.stet describes.

import ../audit/audit { Promise }
import ../format/layout
import ../format/sections
import ../spec/contents
import ../spec/shape
import ./candidates { Candidates, Rank, word_total }
import ./plan { Fork, Node, NodeId, Plan, Target }
import ./screen_plan

// The size of everything but the nodes, which is the same whatever shape the diagram has.
pub fn size_without_nodes(candidates: Candidates) -> Int {
  layout.header_size
    + candidates.names.size
    + candidates.ranked.size * layout.record_size(0)
    + candidates.words.size * layout.word_size
}

// The size of the smallest diagram, which is one plain list.
pub fn plain_size(candidates: Candidates) -> Int {
  size_without_nodes(candidates) + plan.smallest_size(candidates.ranked.size)
}

// A diagram's bytes, with the address of each candidate's record, and each node's promise.
pub data Packed { bytes: List<u8>, records: List<u32>, promises: List<Promise> }

pub fn pack(candidates: Candidates, grown: Plan) -> Packed {
  from grown
  claim contents.has_all(result.bytes, candidates, result.records)

  var diagram = List<u8>()
  diagram.reserve_exact(size_without_nodes(candidates) + grown.size)
  records = write_records(candidates, edit diagram)

  nodes_start = u32(diagram.size)
  spec without_nodes = diagram
  (root, promises) = write_nodes(grown, records, edit diagram)
  finish_header(u32(layout.header_size + candidates.names.size), nodes_start, root, edit diagram)
  proof contents.records_are_kept(without_nodes, diagram, candidates, records, nodes_start)
  Packed { bytes: diagram, records, promises }
}

// Returns a diagram that's one list of all the candidates, and the addresses of its records.
pub fn pack_plain(candidates: Candidates) -> (List<u8>, List<u32>) {
  proved require candidates.uses_all_words(), plain_size(candidates) <= layout.max_graph_size
  claim result.0.size == plain_size(candidates) and shape.has_header(result.0)
  claim contents.has_all(result.0, candidates, result.1)
  claim has_plain_root(result.0, result.1) and not sections.has_searches(result.0)

  var diagram = List<u8>()
  records = write_records(candidates, edit diagram)

  nodes_start = u32(diagram.size)
  spec without_nodes = diagram
  if not records.is_empty() { write_plain_list(records, edit diagram) }

  root = if records.is_empty() { layout.no_node } else { nodes_start }
  spec without_header = diagram
  finish_header(u32(layout.header_size + candidates.names.size), nodes_start, root, edit diagram)
  proof contents.records_are_kept(without_nodes, diagram, candidates, records, nodes_start)
  prove every at in layout.header_size..diagram.size - 3 {
    shape.u32_at(diagram, at) == shape.u32_at(without_header, at)
  }

  (diagram, records)
}

pub spec fn has_plain_root(diagram: [u8], records: [u32]) -> Bool {
  if records.is_empty() { return shape.root(diagram) == layout.no_node }
  shape.root(diagram) == shape.nodes_start(diagram)
    and ends_in_list(diagram, shape.root(diagram), records)
}

spec fn ends_in_list(diagram: [u8], list: Int, records: [u32]) -> Bool {
  diagram.size == list + layout.list_entries + layout.address_size * records.size
    and records.first() == shape.u32_at(diagram, list + layout.node_best)
    and shape.next(diagram, list) == layout.no_node
    and shape.kind(diagram, list) == records.size
    and every i, record in records { shape.entry(diagram, list, i) == record }
}

fn write_plain_list(records: [u32], edit diagram: List<u8>) {
  claim (old diagram).is_prefix_of(diagram) and ends_in_list(diagram, old diagram.size, records)

  diagram.put_le32(records[0])
  diagram.put_le32(layout.no_node)
  diagram.put_le32(u32(records.size))
  diagram.put_le32s(records, record => record)
}

fn finish_header(records_start: u32, nodes_start: u32, root: u32, edit diagram: List<u8>) {
  claim contents.is_kept(old diagram, diagram, diagram.size) and diagram.size == old diagram.size
  claim shape.records_start(diagram) == records_start and shape.nodes_start(diagram) == nodes_start
  claim shape.root(diagram) == root
    and sections.has_searches(diagram) == sections.has_searches(old diagram)

  diagram.store_le32(layout.header_records, records_start)
  diagram.store_le32(layout.header_nodes, nodes_start)
  diagram.store_le32(layout.header_root, root)
  diagram.store_le32(layout.header_checksum, layout.checksum(diagram))
}

// Writes a blank header, the names and the records, and returns the records' addresses.
fn write_records(candidates: Candidates, edit diagram: List<u8>) -> List<u32> {
  proved require diagram.is_empty()
  claim if candidates.uses_all_words() { diagram.size == size_without_nodes(candidates) }
  claim result.size == candidates.ranked.size and not sections.has_searches(diagram)
  claim contents.has_records(diagram, candidates, result, diagram.size)

  diagram.extend(layout.magic)
  diagram.grow_to(layout.header_size, 0)
  diagram.extend(candidates.names)
  var records = List<u32>()
  records.reserve_exact(candidates.ranked.size)
  for rank in 0..candidates.ranked.size {
    invariant diagram.size
      == layout.header_size
        + candidates.names.size
        + layout.record_words * rank
        + layout.word_size * word_total(candidates.ranked[..rank])

    spec before = diagram
    address = write_record(candidates, Rank(rank), edit diagram)
    proof contents.records_are_kept(before, diagram, candidates, records, address)
    records.push(address)
  }

  records
}

fn write_record(candidates: Candidates, rank: Rank, edit diagram: List<u8>) -> u32 {
  claim (old diagram).is_prefix_of(diagram) and result == old diagram.size
  claim shape.record_end(diagram, result) == diagram.size
  claim diagram.size == shape.word_start(result, candidates.ranked[rank].word_count())
  claim contents.has_record(diagram, result, candidates, rank)

  address = u32(diagram.size)
  candidate = candidates.ranked[rank]
  words = candidates.words_of(rank)
  diagram.put_le32(u32(words.size))
  diagram.put_le32(u32(candidate.signature_index))
  diagram.put_le32(u32(layout.header_size + candidate.name_start))
  diagram.put_le32(u32(candidate.name_size))
  spec head = diagram
  for done, word in words {
    invariant head.is_prefix_of(diagram) and diagram.size == shape.word_start(address, done)
    invariant every i in 0..done { shape.word(diagram, address, i) == words[i] }

    word.write(edit diagram)
  }

  address
}

// Where each record and each node has been written.
data Addresses { records: [u32], nodes: List<u32> }

fn Addresses.of_link(self, grown: Plan, link: NodeId?) -> u32 {
  if link is some(id) { @nodes[grown.resolve(id)] } else { layout.no_node }
}

fn Addresses.of_target(self, grown: Plan, target: Target) -> u32 {
  match target {
    :record(rank) => @records[rank]
    :node(id) => @of_link(grown, id)
  }
}

// Returns the address of the root, which is the last node to be written, and the promises.
fn write_nodes(grown: Plan, records: [u32], edit diagram: List<u8>) -> (u32, List<Promise>) {
  from grown
  claim (old diagram).is_prefix_of(diagram)

  var addresses = Addresses { records, nodes: List.filled(grown.nodes.size, layout.no_node) }
  var promises = List<Promise>()
  for id in grown.leaves_first() {
    addresses.nodes[id] = u32(diagram.size)
    promises.push(Promise { node: addresses.nodes[id], ranks: grown.nodes[id].ranks })
    write_node(grown, grown.nodes[id], addresses, edit diagram)
  }

  if grown.ways.is_empty() { return (addresses.of_link(grown, grown.rest), promises) }
  root = u32(diagram.size)
  write_screen(grown, addresses, edit diagram)
  (root, promises)
}

fn write_node(grown: Plan, node: Node, addresses: Addresses, edit diagram: List<u8>) {
  claim (old diagram).is_prefix_of(diagram)

  next = addresses.of_link(grown, node.next)
  var best = addresses.records[node.ranks[0]]
  if next != layout.no_node { best = min(best, diagram.load_le32(next + layout.node_best)) }

  diagram.put_le32(best)
  diagram.put_le32(next)
  if node.fork is some(fork) {
    diagram.put_le32(layout.kind_branch)
    fork.selector.write(edit diagram)
    write_cells(fork, edit diagram)
    diagram.put_le32s(fork.targets, target => addresses.of_target(grown, target))
  } else {
    diagram.put_le32(u32(node.ranks.size))
    diagram.put_le32s(node.ranks, rank => addresses.records[rank])
  }
}

fn write_screen(grown: Plan, addresses: Addresses, edit diagram: List<u8>) {
  claim (old diagram).is_prefix_of(diagram)

  ways = grown.ways
  targets = grown.way_targets.map(target => addresses.of_target(grown, target))
  by_offset = ways.sorted_indexes((a, b) => a.filter.offset() < b.filter.offset())
  branches = by_offset.filter(index => ways[index].filter is :branch(_))
  prefetches = screen_plan.prefetch_offsets(ways.map(way => Int(way.filter.offset())))

  diagram.put_le32(addresses.records[0])
  diagram.put_le32(addresses.of_link(grown, grown.rest))
  diagram.put_le32(layout.kind_screen)
  diagram.put_le32(u32(branches.size))
  diagram.put_le32(u32(ways.size - branches.size))
  diagram.push(u8(prefetches.size))
  diagram.put_le16s(prefetches, offset => offset)
  diagram.grow_by(2 * (layout.max_prefetches - prefetches.size), 0)

  diagram.put_le32s(branches, index => targets[index])
  for index in by_offset {
    :gate(word) = ways[index].filter else continue
    word.write(edit diagram)
    diagram.put_le32(targets[index])
  }

  for index in screen_plan.asking_order(ways) {
    diagram.put_le32(addresses.records[ways[index].ranks[0]])
    diagram.put_le32(targets[index])
    diagram.put_le64(layout.to_place(ways[index].question.offset, 0))
    for bits in ways[index].question.answers { diagram.put_le64(bits) }
  }
}

fn write_cells(fork: Fork, edit diagram: List<u8>) {
  claim (old diagram).is_prefix_of(diagram)

  start = diagram.size
  diagram.grow_by(fork.selector.cell_count() * layout.cell_size, 0)
  for index, slot in reverse fork.slots {
    cell = start + layout.cell_size * Int(slot / layout.slots_per_cell)
    diagram.store_le32(
      cell,
      diagram.load_le32(cell) | (u32(1) << Int(slot % layout.slots_per_cell)),
    )
    diagram.store_le32(cell + 4, u32(layout.branch_size(fork.selector, index)))
  }
}
