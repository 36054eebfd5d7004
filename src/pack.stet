// Writes a graph in the format that layout.stet describes.

import ./layout
import ./plan { Branch, Plan }
import ./signature { Candidate }

// The size of everything but the nodes, which is the same whatever shape the graph has.
pub fn size_without_nodes(candidates: [Candidate]) -> Int {
  var size = layout.header_size, names = Set<Str>()
  for candidate in candidates {
    if names.add(candidate.type_name) { size += candidate.type_name.size }
    size += layout.record_size(layout.to_words(candidate.tests).size)
  }

  size
}

pub fn pack(candidates: [Candidate], graph: Plan) -> List<u8> {
  var packed = copy layout.magic
  packed.grow_to(layout.header_size, 0)
  names = write_names(candidates, edit packed)

  packed.store_le32(layout.header_records, u32(packed.size))
  records = List.filled_by(
    candidates.size,
    rank => write_record(candidates[rank], names[rank], edit packed),
  )
  packed.store_le32(layout.header_nodes, u32(packed.size))
  root = write_nodes(graph, records, edit packed)
  packed.store_le32(layout.header_root, root)
  packed.store_le32(layout.header_checksum, layout.checksum(packed))
  packed
}

// Writes each different name once, and returns the address of each candidate's.
fn write_names(candidates: [Candidate], edit packed: List<u8>) -> List<u32> {
  var addresses = Map<Text, u32>()
  candidates.map(candidate => addresses.get_or_insert_by(candidate.type_name, () => {
    address = u32(packed.size)
    packed.extend(candidate.type_name)
    address
  }))
}

fn write_record(candidate: Candidate, name: u32, edit packed: List<u8>) -> u32 {
  address = u32(packed.size)
  words = layout.to_words(candidate.tests)
  packed.put_le32(u32(words.size))
  packed.put_le32(u32(candidate.signature_index))
  packed.put_le32(name)
  packed.put_le32(u32(candidate.type_name.size))
  for word in words { word.write(edit packed) }
  address
}

// Returns the address of the root, which is the last node to be written.
fn write_nodes(graph: Plan, records: [u32], edit packed: List<u8>) -> u32 {
  var addresses = List.filled(graph.nodes.size, layout.no_node), last = layout.no_node
  for id in graph.leaves_first() {
    node = graph.nodes[id]
    var best = records[node.ranks[0]], next = layout.no_node
    if node.next is some(link) {
      next = addresses[graph.resolve(link)]
      best = min(best, packed.load_le32(next + layout.node_best))
    }

    last = u32(packed.size)
    addresses[id] = last
    packed.put_le32(best)
    packed.put_le32(next)
    if node.branch is some(branch) {
      packed.put_le32(0)
      write_branch_keys(branch, edit packed)
      for target in branch.targets { packed.put_le32(addresses[graph.resolve(target)]) }
    } else {
      packed.put_le32(u32(node.ranks.size))
      for rank in node.ranks { packed.put_le32(records[rank]) }
    }
  }

  last
}

fn write_branch_keys(branch: Branch, edit packed: List<u8>) {
  var bitmap = [u64(0); 4], earlier = 0
  for key in branch.keys { bitmap[key / 64] |= u64(1) << (key % 64) }
  for bits in bitmap {
    packed.push(u8(earlier))
    earlier += bits.count_ones()
  }

  packed.put_le64(layout.to_place(branch.offset, branch.mask))
  for bits in bitmap { packed.put_le64(bits) }
}
