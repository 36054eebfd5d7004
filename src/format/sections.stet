// Finds the sections of a whole graph. One that has no searches is nothing but its fixed diagram.

import ../spec/shape
import ./batch
import ./bundle
import ./layout
import ./searcher_entries { Searchers }

pub spec fn has_searches(graph: [u8]) -> Bool { shape.u32_at(graph, 0) == layout.search_magic_bits }

pub spec fn body(graph: [u8]) -> [u8] { graph[min(layout.header_sections, graph.size)..] }

pub spec fn section(graph: [u8], index: Int) -> [u8] { bundle.part(body(graph), index) }

// The diagram of the signatures that have no searches.
pub spec fn fixed(graph: [u8]) -> [u8] {
  opaque

  if has_searches(graph) { section(graph, layout.section_fixed) } else { graph }
}

pub spec fn searchers(graph: [u8]) -> Searchers {
  opaque

  Searchers {
    list: section(graph, layout.section_list),
    entries: section(graph, layout.section_entries),
  }
}

pub spec fn batches(graph: [u8]) -> [u8] { section(graph, layout.section_batches) }

// Whether a whole graph is well formed, and so is safe to look a file up in.
pub spec fn is_graph(graph: [u8]) -> Bool {
  shape.is_diagram(fixed(graph))
    and if has_searches(graph) {
      bundle.is_bundle(body(graph))
        and bundle.count(body(graph)) == layout.section_count
        and searchers(graph).is_well_formed()
        and batch.are_well_formed(searchers(graph), batches(graph))
    }
}

pub inline fn is_labeled_with_searches(graph: [u8]) -> Bool {
  claim result == has_searches(graph)

  graph.le32(0) == layout.search_magic_bits
}

pub inline fn load_fixed(graph: [u8]) -> [u8] {
  proved require is_graph(graph)
  claim never panics
  claim result == fixed(graph)

  if is_labeled_with_searches(graph) { load(graph, layout.section_fixed) } else { graph }
}

pub inline fn load_searchers(graph: [u8]) -> Searchers {
  proved require is_graph(graph), has_searches(graph)
  claim never panics
  claim result == searchers(graph)

  Searchers { list: load(graph, layout.section_list), entries: load(graph, layout.section_entries) }
}

pub inline fn load(graph: [u8], index: Size) -> [u8] {
  proved require bundle.is_bundle(body(graph)), index < bundle.count(body(graph))
  claim never panics
  claim result == section(graph, index)

  bundle.load_part(graph[layout.header_sections..], index)
}
