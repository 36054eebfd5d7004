// Finds the sections of a whole graph. One that has no searches is nothing but its fixed section.

import ./batch
import ./bundle
import ./layout
import ./searcher_entries { Searchers }
import ./shape

pub spec fn has_searches(packed: [u8]) -> Bool {
  shape.u32_at(packed, 0) == layout.search_magic_bits
}

pub spec fn body(packed: [u8]) -> [u8] { packed[min(layout.header_sections, packed.size)..] }

pub spec fn section(packed: [u8], index: Int) -> [u8] { bundle.part(body(packed), index) }

// The decision graph of the signatures that have no searches.
pub spec fn fixed(packed: [u8]) -> [u8] {
  opaque

  if has_searches(packed) { section(packed, layout.section_fixed) } else { packed }
}

pub spec fn searchers(packed: [u8]) -> Searchers {
  opaque

  Searchers {
    list: section(packed, layout.section_list),
    entries: section(packed, layout.section_entries),
  }
}

pub spec fn batches(packed: [u8]) -> [u8] { section(packed, layout.section_batches) }

pub spec fn is_well_formed(packed: [u8]) -> Bool {
  shape.is_well_formed(fixed(packed))
    and if has_searches(packed) {
      bundle.is_bundle(body(packed))
        and bundle.count(body(packed)) == layout.section_count
        and searchers(packed).is_well_formed()
        and batch.are_well_formed(searchers(packed), batches(packed))
    }
}

pub inline fn is_labeled_with_searches(packed: [u8]) -> Bool {
  claim result == has_searches(packed)

  packed.le32(0) == layout.search_magic_bits
}

pub inline fn load_fixed(packed: [u8]) -> [u8] {
  proved require is_well_formed(packed)
  claim never panics
  claim result == fixed(packed)

  if is_labeled_with_searches(packed) { load(packed, layout.section_fixed) } else { packed }
}

pub inline fn load_searchers(packed: [u8]) -> Searchers {
  proved require is_well_formed(packed), has_searches(packed)
  claim never panics
  claim result == searchers(packed)

  Searchers {
    list: load(packed, layout.section_list),
    entries: load(packed, layout.section_entries),
  }
}

pub inline fn load(packed: [u8], index: Size) -> [u8] {
  proved require bundle.is_bundle(body(packed)), index < bundle.count(body(packed))
  claim never panics
  claim result == section(packed, index)

  bundle.load_part(packed[layout.header_sections..], index)
}
