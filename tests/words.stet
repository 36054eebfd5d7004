// Made-up sets of signatures with searches, for bench/search.stet and test/full_size_searches.stet.

import filetypes { Search, Signature, bytes_at, masked_search_in, search_in }
import random { Rng }
import ./catalogs

// Each signature searches at 0 to 256 for its own eight letters, and:
//   exact      that's all
//   caseless   it ignores their case
//   ragged     it has a size, a range and masks of its own, which are near those
//   prefixed   they come after some text that all the others have too
//   twofold    it also searches for a word that all the others do
//   family     it has one of ten runs of fixed tests
//   marked     it has fixed tests of its own
pub type Shape = exact | caseless | ragged | prefixed | twofold | family | marked

pub fn signatures(edit rng: Rng, shape: Shape, count: Size) -> List<Signature> {
  List.filled_by(count, index => {
    word = letters(edit rng, 8)
    searches: List<Search> = match shape {
      :exact | :family | :marked => [search_in(0, 256, word)]
      :caseless => [masked_search_in(0, 256, word, [0xdf; 8])]
      :ragged => [ragged_search(edit rng)]
      :prefixed => [search_in(0, 256, "<!DOCTYPE ".bytes + word)]
      :twofold => [search_in(0, 256, "the"), search_in(0, 256, word)]
    }

    tests = match shape {
      :family => bytes_at(0, [u8('a' + index % 10)])
      :marked => bytes_at(0, letters(edit rng, 4))
      else => []
    }

    Signature { type_name: "text/x-{index}", priority: rng.below(10), tests, searches }
  })
}

fn ragged_search(edit rng: Rng) -> Search {
  size = 5 + rng.below(12)
  masks = List.filled_by(size, _ => if rng.chance(0.5) { u8(0xdf) } else { 0xff })
  (first, last) = (rng.below(17), 200 + rng.below(100))
  masked_search_in(first, last, letters(edit rng, size), masks)
}

// Returns a search for eight random letters, which no other signature and no file will have.
pub fn own_search(edit rng: Rng, first: Size, last: Size) -> Search {
  search_in(first, last, letters(edit rng, 8))
}

pub fn letters(edit rng: Rng, count: Size) -> List<u8> {
  List.filled_by(count, _ => u8('a' + rng.below(26)))
}

// Returns 4 KiB of made-up words.
pub fn text(edit rng: Rng) -> List<u8> {
  letters(edit rng, 4096).map(letter => if rng.chance(0.15) { ' ' } else { letter })
}

pub fn matching_text(edit rng: Rng, wanted: Signature) -> List<u8> {
  var file = text(edit rng)
  for search in wanted.searches {
    start = search.first + rng.below(search.last - search.first + 1)
    catalogs.stamp_pattern(search, start, edit file)
  }

  catalogs.stamp(wanted, edit file)
  file
}
