// Compiles all of a caller's signatures into a whole graph, with searches or without.

import ../audit/batch_audit
import ../format/batch
import ../format/bundle
import ../format/layout
import ../format/pattern
import ../format/searcher_entries { Searcher, Searchers }
import ../format/sections
import ../signature { Signature }
import ../spec/shape
import ./batch_plan { Planned }
import ./candidates { Candidate, Candidates }
import ./compile { Compiled }
import ./pack

// The signatures that some file can match: those with only fixed tests, and those with searches.
// Each of the latter also needs an entry, and entry_bytes is the size of all those.
pub data Catalog {
  signatures: [Signature],
  fixed: Candidates,
  searching: Candidates,
  entry_bytes: Int,
}

pub spec fn Catalog.is_sound(self) -> Bool {
  @fixed.stand_for(@signatures, :fixed)
    and @fixed.uses_all_words()
    and @searching.stand_for(@signatures, :searching)
    and @searching.uses_all_words()
    and are_entries(@entry_bytes, @searching.ranked, @signatures)
}

pub fn Catalog.of(signatures: [Signature]) -> Catalog {
  claim result.signatures == signatures and result.is_sound()

  searching = Candidates.of(signatures, :searching)
  entry_bytes = entry_bytes_of(searching, signatures)
  Catalog { signatures, fixed: Candidates.of(signatures, :fixed), searching, entry_bytes }
}

spec fn are_entries(size: Int, ranked: [Candidate], signatures: [Signature]) -> Bool {
  layout.address_size * ranked.size + size == candidates.search_total(ranked, signatures)
}

fn entry_bytes_of(searching: Candidates, signatures: [Signature]) -> Int {
  proved require searching.stand_for(signatures, :searching)
  claim are_entries(result, searching.ranked, signatures)

  var size = 0
  for rank, candidate in searching.ranked {
    // The entries so far take just the room that their searches are said to need.
    invariant are_entries(size, searching.ranked[..rank], signatures)

    size += layout.entry_size(signatures[candidate.signature_index])
  }

  size
}

// The size of the smallest graph, which tries each signature in turn.
pub fn Catalog.plain_size(self) -> Int {
  if @searching.ranked.is_empty() { return pack.plain_size(@fixed) }

  entries = bundle.size(@searching.ranked.size, @entry_bytes)
  content = pack.plain_size(@fixed) + pack.plain_size(@searching) + entries + bundle.size(0, 0)
  layout.header_sections + bundle.size(layout.section_count, content)
}

pub proof fn rooms_add_up(signatures: [Signature]) {
  claim candidates.ample_room(signatures, :fixed) + candidates.ample_room(signatures, :searching)
    == signatures.sum(given => signature.ample_room(given))
}

pub spec fn is_graph_of(graph: [u8], signatures: [Signature]) -> Bool {
  sections.is_graph(graph)
    and compile.is_diagram_of(sections.fixed(graph), signatures, :fixed)
    and if sections.has_searches(graph) {
      sections.searchers(graph).stand_for(signatures)
        and know_their_rivals(sections.searchers(graph), sections.fixed(graph), signatures)
        and batch_audit.are_complete(sections.searchers(graph), sections.batches(graph))
    } else {
      every given in signatures { given.is_impossible() or not given.has_searches() }
    }
}

pub spec fn know_their_rivals(all: Searchers, fixed: [u8], signatures: [Signature]) -> Bool {
  all.have_rising_rivals() and every rank in 0..all.count() {
    is_rival(all.at(rank).rival, all.at(rank).signature_index(), fixed, signatures)
  }
}

pub spec fn is_rival(rival: Int, index: Int, fixed: [u8], signatures: [Signature]) -> Bool {
  (rival == layout.no_record or shape.is_record(fixed, rival)) and every record: Int {
    if shape.is_record(fixed, record) {
      signature.outranks(signatures, index, shape.signature_index(fixed, record))
        == (rival <= record)
    }
  }
}

pub fn Catalog.compile(self, budget: Int) -> List<u8> {
  proved require @is_sound(), @plain_size() <= budget <= layout.max_graph_size
  claim result.size <= budget and is_graph_of(result, @signatures)

  if @searching.ranked.is_empty() { return @fixed_diagram(budget).bytes }

  // Sieves have the first call on the room, since a search costs far more than a fixed test.
  spare = budget - @plain_size()
  planned = batch_plan.plan(@searching, @signatures, spare)
  left = spare - (planned.bytes.size - bundle.size(0, 0))
  does_fit = 0 <= left <= spare

  fixed = @fixed_diagram(pack.plain_size(@fixed) + (if does_fit { left } else { 0 }))
  list = compile.plain_list(@searching, @signatures, :searching)
  entries = @pack_entries(list, fixed)

  // Only a bug in the builder makes it do without the sieves.
  is_usable = does_fit and passes_audit(Searchers { list: list.bytes, entries }, planned)
  batches = if is_usable { take planned.bytes } else { bundle.join([]) }
  join_sections(take fixed.bytes, take list.bytes, entries, batches)
}

fn Catalog.fixed_diagram(self, budget: Int) -> Compiled {
  proved require @is_sound(), pack.plain_size(@fixed) <= budget <= layout.max_graph_size
  claim result.bytes.size <= budget and result.is_of(@fixed, @signatures, :fixed)

  compile.audited_diagram(@fixed, budget, @signatures)
    else compile.plain_list(@fixed, @signatures, :fixed)
}

fn passes_audit(all: Searchers, planned: Planned) -> Bool {
  proved require all.is_well_formed()
  claim if result {
    batch.are_well_formed(all, planned.bytes) and batch_audit.are_complete(all, planned.bytes)
  }

  batch.are_valid(all, planned.bytes) and batch_audit.passes(all, planned.bytes, planned.hints)
}

fn join_sections(
  take fixed: List<u8>,
  take list: List<u8>,
  take entries: List<u8>,
  take batches: List<u8>,
) -> List<u8> {
  spec content = old fixed.size + old list.size + old entries.size + old batches.size

  claim sections.has_searches(result) and bundle.is_bundle(sections.body(result))
  claim bundle.count(sections.body(result)) == layout.section_count
  claim sections.fixed(result) == old fixed and sections.batches(result) == old batches
  claim sections.searchers(result) == Searchers { list: old list, entries: old entries }
  claim result.size == layout.header_sections + bundle.table_size(layout.section_count) + content

  with_header(bundle.join([fixed, list, entries, batches]))
}

fn with_header(body: [u8]) -> List<u8> {
  claim sections.has_searches(result) and sections.body(result) == body
  claim result.size == layout.header_sections + body.size

  var graph = List<u8>()
  graph.put_le32(layout.search_magic_bits)
  graph.put_le32(0)
  graph.extend(body)
  graph.store_le32(layout.header_checksum, layout.checksum(graph))
  graph
}

fn Catalog.pack_entries(self, list: Compiled, fixed: Compiled) -> List<u8> {
  spec all = Searchers { list: list.bytes, entries: result }

  proved require @is_sound()
  proved require list.is_of(@searching, @signatures, :searching),
    fixed.is_of(@fixed, @signatures, :fixed)
  claim all.is_well_formed() and all.stand_for(@signatures)
  claim know_their_rivals(all, fixed.bytes, @signatures)
  claim result.size == bundle.table_size(@searching.ranked.size) + @entry_bytes

  var entries = List<List<u8>>()
  for rank, candidate in @searching.ranked {
    invariant entries.size == rank

    // The entries take just the room that was counted for them. An importer's proof needs this.
    invariant are_entries(entries.sum(bytes => bytes.size), @searching.ranked[..rank], @signatures)
    invariant every i, entry in entries {
      is_entry(
        searcher_entries.unpacked(list.bytes, entry),
        @searching.ranked[i].signature_index,
        fixed.bytes,
        @signatures,
      )
    }

    rival = @rival_of(candidate.signature_index, fixed)
    entries.push(pack_entry(@signatures[candidate.signature_index], list.records[rank], rival))
  }

  joined = bundle.join(entries)
  proof entries_carry_over(
    Searchers { list: list.bytes, entries: joined },
    @searching,
    fixed.bytes,
    @signatures,
  )
  joined
}

proof fn entries_carry_over(
  all: Searchers,
  searching: Candidates,
  fixed: [u8],
  signatures: [Signature],
) {
  require searching.stand_for(signatures, :searching), shape.has_header(fixed)
  require bundle.is_bundle(all.entries), all.count() == searching.ranked.size
  require every rank, candidate in searching.ranked {
    is_entry(all.at(rank), candidate.signature_index, fixed, signatures)
  }

  claim all.is_well_formed() and all.stand_for(signatures)
  claim know_their_rivals(all, fixed, signatures)

  prove every rank, candidate in searching.ranked {
    all.at(rank).signature_index() == candidate.signature_index
      and is_rival(all.at(rank).rival, candidate.signature_index, fixed, signatures)
  }

  prove every j in 0..all.count() {
    every i in 0..j { all.at(i).rival <= all.at(j).rival }
  } by {
    rivals_rise(all.at(i), all.at(j), fixed, signatures)
  }
}

// The better searcher outranks whatever the worse one does.
proof fn rivals_rise(better: Searcher, worse: Searcher, fixed: [u8], signatures: [Signature]) {
  require signature.outranks(signatures, better.signature_index(), worse.signature_index())
  require is_rival(better.rival, better.signature_index(), fixed, signatures)
  require is_rival(worse.rival, worse.signature_index(), fixed, signatures), shape.has_header(fixed)
  claim better.rival <= worse.rival
}

spec fn is_entry(made: Searcher, index: Int, fixed: [u8], signatures: [Signature]) -> Bool {
  opaque

  made.is_well_formed()
    and made.signature_index() == index
    and made.is_copy(signatures)
    and is_rival(made.rival, index, fixed, signatures)
}

// Returns the best of the fixed records that a signature with searches outranks.
fn Catalog.rival_of(self, index: Size, fixed: Compiled) -> u32 {
  proved require fixed.is_of(@fixed, @signatures, :fixed)
  claim is_rival(result, index, fixed.bytes, @signatures)

  priority = @signatures[index].priority
  ahead = @fixed.ranked.partition_point(other => {
    other.priority > priority or (other.priority == priority and other.signature_index <= index)
  })

  fixed.records.get(ahead) else layout.no_record
}

fn pack_entry(given: Signature, record: u32, rival: u32) -> List<u8> {
  spec made = searcher_entries.unpacked([], result)

  claim made.record == record and made.rival == rival
  claim if given.has_searches() {
    layout.address_size + result.size == signature.search_room(given)
  }

  claim bundle.is_bundle(made.patterns) and made.pattern_count() == given.searches.size
  claim every i, search in given.searches {
    made.pattern(i) == signature.pattern_of(search) and made.pattern(i).is_valid()
  }

  var entry = List<u8>()
  entry.put_le32(record)
  entry.put_le32(rival)
  entry.extend(bundle.join(given.searches.map(search => pattern.pack(search))))
  entry
}
