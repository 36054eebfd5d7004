// The second half of a lookup, which tries the searchers that outrank the best fixed match.

import ../audit/batch_audit
import ../format/batch
import ../format/bundle
import ../format/layout
import ../format/searcher_entries { Searchers }
import ../format/sections
import ../signature { Offset }
import ./batch_lookup
import ./reader { Reader }
import ./source { Source, WholeFile, agrees, has_read_on }

// Whether this is no searcher at all, or one that the file has been seen to match.
pub spec fn is_sound<S: Source>(graph: [u8], found: Size?, input: S) -> Bool {
  rank = found else return true
  all = sections.searchers(graph)
  sections.has_searches(graph) and rank < all.count() and all.at(rank).is_confirmed(input)
}

// Whether what was found outranks the best fixed match, and no searcher that matches beats both.
pub spec fn is_unbeaten(graph: [u8], best: u32?, found: Size?, file: [u8]) -> Bool {
  opaque

  all = sections.searchers(graph)
  if not (sections.has_searches(graph) and all.have_rising_rivals()) { return true }
  if not batch_audit.are_complete(all, sections.batches(graph)) { return true }

  record = best else layout.no_record
  (if found is some(rank) { all.at(rank).rival <= record })
    and every rank in 0..(found else all.count()) {
      if all.at(rank).rival <= record { not all.at(rank).matches(file) }
    }
}

// Returns the rank of the best searcher that a file matches, if that outranks the best record.
pub inline fn in_memory(graph: [u8], best: u32?, file: [u8]) -> Size? {
  proved require sections.is_graph(graph)
  claim never panics
  claim terminates
  claim is_sound(graph, result, WholeFile { bytes: file })
  claim is_unbeaten(graph, best, result, file)

  if not sections.is_labeled_with_searches(graph) { return none }

  var whole = WholeFile { bytes: file }
  best_searcher(graph, best, edit whole, _ => none)
}

// Like in_memory, for a file that's read on demand.
pub inline fn on_demand<E>(
  graph: [u8],
  best: u32?,
  edit seen: Reader,
  byte_at: fn(Offset) -> u8? fails E,
) -> Size? fails E {
  proved require sections.is_graph(graph)
  claim if succeeds { source.is_faithful(old seen, seen) }
  claim if succeeds {
    has_read_on(old seen, seen) and is_sound(graph, result, seen)
  }

  claim every file: List<u8> {
    if succeeds and agrees(seen, file) { is_unbeaten(graph, best, result, file) }
  }

  if not sections.is_labeled_with_searches(graph) { return none }
  best_searcher(graph, best, edit seen, byte_at)
}

fn best_searcher<S: Source, E>(
  graph: [u8],
  best: u32?,
  edit input: S,
  byte_at: fn(Offset) -> u8? fails E,
) -> Size? fails E {
  proved require sections.is_graph(graph), sections.has_searches(graph)
  claim if succeeds { source.is_faithful(old input, input) }
  claim if succeeds {
    has_read_on(old input, input) and is_sound(graph, result, input)
  }

  claim every file: List<u8> {
    if succeeds and agrees(input, file) { is_unbeaten(graph, best, result, file) }
  }

  all = sections.load_searchers(graph)
  count = all.count_ahead_of(best else layout.no_record)
  first_match(all, sections.load(graph, layout.section_batches), count, edit input, byte_at)
}

// Returns the best of the first few searchers that the file matches.
inline fn first_match<S: Source, E>(
  all: Searchers,
  batches: [u8],
  count: Size,
  edit input: S,
  byte_at: fn(Offset) -> u8? fails E,
) -> Size? fails E {
  proved require all.is_well_formed(), batch.are_well_formed(all, batches), count <= all.count()
  claim if succeeds { source.is_faithful(old input, input) }
  claim if succeeds { has_read_on(old input, input) }
  claim if succeeds and result is some(rank) { rank < count and all.at(rank).is_confirmed(input) }
  claim every file: List<u8> {
    if succeeds and agrees(input, file) and batch_audit.are_complete(all, batches) {
      all.all_fail(0, result else count, file)
    }
  }

  var done: Size = 0
  for number in 0..min(bundle.load_count(batches), count.ceil_div(layout.batch_size)) {
    invariant done == min(layout.batch_size * number, count) and has_read_on(old input, input)
    invariant every file: List<u8> {
      if agrees(input, file) and batch_audit.are_complete(all, batches) {
        all.all_fail(0, done, file)
      }
    }

    size = min(count - done, layout.batch_size)
    next = batch.load(all, batches, u32(number))
    if batch_lookup.first_match(next, size, edit input, byte_at) is some(rank) { return rank }
    done += size
  }

  all.first_in_turn(done, count, edit input, byte_at)
}
