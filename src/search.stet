// The second half of a lookup, which tries the searchers that outrank the best fixed match.

import ./layout
import ./reader { Reader }
import ./sections
import ./signature { Offset }
import ./source { Source, WholeFile, agrees, has_read_on }

// Whether this is no searcher at all, or one that the file has been seen to match.
pub spec fn is_sound<S: Source>(packed: [u8], found: Size?, input: S) -> Bool {
  rank = found else return true
  all = sections.searchers(packed)
  sections.has_searches(packed) and rank < all.count() and all.at(rank).is_confirmed(input)
}

// Whether what was found outranks the best fixed match, and no searcher that matches beats both.
pub spec fn is_unbeaten(packed: [u8], best: u32?, found: Size?, file: [u8]) -> Bool {
  opaque

  all = sections.searchers(packed)
  if not (sections.has_searches(packed) and all.have_rising_rivals()) { return true }

  record = best else layout.no_record
  (if found is some(rank) { all.at(rank).rival <= record })
    and every rank in 0..(found else all.count()) {
      if all.at(rank).rival <= record { not all.at(rank).matches(file) }
    }
}

// Returns the rank of the best searcher that a file matches, if that outranks the best record.
pub inline fn in_memory(packed: [u8], best: u32?, file: [u8]) -> Size? {
  proved require sections.is_well_formed(packed)
  claim never panics
  claim terminates
  claim is_sound(packed, result, WholeFile { bytes: file })
  claim is_unbeaten(packed, best, result, file)

  if not sections.is_labeled_with_searches(packed) { return none }

  var whole = WholeFile { bytes: file }
  best_searcher(packed, best, edit whole, _ => none)
}

// Like in_memory, for a file that's read on demand.
pub inline fn on_demand<E>(
  packed: [u8],
  best: u32?,
  edit seen: Reader,
  byte_at: fn(Offset) -> u8? fails E,
) -> Size? fails E {
  proved require sections.is_well_formed(packed)
  claim if succeeds { source.is_faithful(old seen, seen) }
  claim if succeeds {
    has_read_on(old seen, seen) and is_sound(packed, result, seen)
  }

  claim every file: List<u8> {
    if succeeds and agrees(seen, file) { is_unbeaten(packed, best, result, file) }
  }

  if not sections.is_labeled_with_searches(packed) { return none }
  best_searcher(packed, best, edit seen, byte_at)
}

fn best_searcher<S: Source, E>(
  packed: [u8],
  best: u32?,
  edit input: S,
  byte_at: fn(Offset) -> u8? fails E,
) -> Size? fails E {
  proved require sections.is_well_formed(packed), sections.has_searches(packed)
  claim if succeeds {
    has_read_on(old input, input) and is_sound(packed, result, input)
  }

  claim every file: List<u8> {
    if succeeds and agrees(input, file) { is_unbeaten(packed, best, result, file) }
  }

  all = sections.load_searchers(packed)
  all.first_in_turn(0, all.count_ahead_of(best else layout.no_record), edit input, byte_at)
}
