// Writes a graph in the format that layout.stet describes.

import ./layout
import ./signature { Candidate }

// The size of everything but the nodes, which is the same whatever shape the graph has.
pub fn size_without_nodes(candidates: [Candidate]) -> Int {
  var size = layout.header_size, names = Set<Str>()
  for candidate in candidates {
    if names.add(candidate.type_name) { size += candidate.type_name.size }
    size += layout.record_size(layout.to_words(candidate.tests).size)
  }

  size
}

pub fn pack(candidates: [Candidate]) -> List<u8> {
  var packed = copy layout.magic
  packed.grow_to(layout.header_size, 0)
  names = write_names(candidates, edit packed)
  records = List.filled_by(
    candidates.size,
    rank => write_record(candidates[rank], names[rank], edit packed),
  )
  root = if records.is_empty() { layout.no_node } else { write_list(records, edit packed) }
  packed.store_le32(layout.header_root, root)
  packed
}

// Writes each different name once, and returns the address of each candidate's.
fn write_names(candidates: [Candidate], edit packed: List<u8>) -> List<u32> {
  var addresses = Map<Text, u32>()
  candidates.map(candidate => addresses.get_or_insert_by(candidate.type_name, () => {
    address = u32(packed.size)
    packed.extend(candidate.type_name)
    address
  }))
}

fn write_record(candidate: Candidate, name: u32, edit packed: List<u8>) -> u32 {
  address = u32(packed.size)
  words = layout.to_words(candidate.tests)
  packed.put_le32(u32(words.size))
  packed.put_le32(u32(candidate.signature_index))
  packed.put_le32(name)
  packed.put_le32(u32(candidate.type_name.size))
  for word in words { word.write(edit packed) }
  address
}

fn write_list(records: [u32], edit packed: List<u8>) -> u32 {
  address = u32(packed.size)
  packed.put_le32(u32(records.size))
  for record in records { packed.put_le32(record) }
  address
}
