// Checks a whole graph from outside, which may have searches.

import ../format/batch
import ../format/bundle
import ../format/layout
import ../format/pattern
import ../format/searcher_entries { Searchers }
import ../format/sections
import ../spec/shape
import ./diagram_validation { Damaged, valid_records, validate_diagram }

pub fn validate_graph(graph: [u8]) fails Damaged {
  claim never panics
  claim terminates
  claim if succeeds { sections.is_graph(graph) }

  if not sections.is_labeled_with_searches(graph) { return validate_diagram(graph) }

  if not layout.header_size <= graph.size <= layout.max_graph_size { fail :not_a_graph }
  if graph.load_le32(layout.header_checksum) != layout.checksum(graph) { fail :wrong_checksum }
  if bundle.valid_count(graph[layout.header_sections..]) != layout.section_count {
    fail :malformed(0)
  }

  index = faulty_section(graph) else return
  fail :malformed(
    layout.header_sections + bundle.load_start(graph[layout.header_sections..], index)
  )
}

fn faulty_section(graph: [u8]) -> Size? {
  proved require sections.has_searches(graph), bundle.is_bundle(sections.body(graph))
  proved require bundle.count(sections.body(graph)) == layout.section_count
  claim never panics
  claim if result is some(index) { index < layout.section_count } else { sections.is_graph(graph) }

  validate_diagram(sections.load(graph, layout.section_fixed)) catch _ {
    return layout.section_fixed
  }

  list = sections.load(graph, layout.section_list)
  validate_diagram(list) catch _ { return layout.section_list }

  all = Searchers { list, entries: sections.load(graph, layout.section_entries) }
  if not are_valid(all) { return layout.section_entries }

  batches = sections.load(graph, layout.section_batches)
  if batch.are_valid(all, batches) { none } else { layout.section_batches }
}

// The records have to rise, or a forged graph could have one long record tried again and again.
fn are_valid(all: Searchers) -> Bool {
  proved require shape.has_header(all.list)
  claim never panics
  claim if result { all.is_well_formed() }

  start = all.list.load_le32(layout.header_records)
  end = all.list.load_le32(layout.header_nodes)
  records = valid_records(all.list, start, end) catch _ { return false }
  count = bundle.valid_count(all.entries) else return false

  var last_record = u32(0)
  for rank in 0..count {
    invariant every earlier in 0..rank { all.at(earlier).is_well_formed() }

    entry = bundle.load_part(all.entries, rank)
    if not are_patterns(entry.slice(layout.entry_patterns, entry.size) else return false) {
      return false
    }

    record = entry.load_le32(layout.entry_record)
    if record <= replace(edit last_record, record) or not records.has(record) { return false }
  }

  true
}

fn are_patterns(bytes: [u8]) -> Bool {
  claim never panics
  claim if result {
    bundle.is_bundle(bytes)
      and every i in 0..bundle.count(bytes) { pattern.unpacked(bundle.part(bytes, i)).is_valid() }
  }

  count = bundle.valid_count(bytes) else return false
  for i in 0..count {
    invariant every k in 0..i { pattern.unpacked(bundle.part(bytes, k)).is_valid() }

    if not pattern.is_valid(bundle.load_part(bytes, i)) { return false }
  }

  true
}
