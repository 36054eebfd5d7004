// Random signatures that overlap a lot, and files that nearly match them.

import filetypes { ByteTest, Search, Signature }
import random { Rng }
import ./catalogs

// Each set has its own spread of offsets, values and masks, so some are crowded and some sparse.
pub fn random_signatures(edit rng: Rng, count: Size) -> List<Signature> {
  offsets = List.filled_by(1 + rng.below(16), _ => rng.below(24))
  values = rng.bytes(1 + rng.below(12)) + [0]
  masks = List.filled(1 + rng.below(30), u8(0xff)) + [0, 0xf0, 0xdf] + rng.bytes(2)
  fewest_tests = rng.below(3)
  List.filled_by(count, index => Signature {
    type_name: "type {index % 50}",
    priority: rng.below(5) - 2,
    tests: List.filled_by(fewest_tests + rng.below(5), _ => ByteTest {
      offset: offsets[rng.below(offsets.size)],
      value: values[rng.below(values.size)],
      mask: masks[rng.below(masks.size)],
    }),
  })
}

// Writes a few of the signatures over noise, and then may flip a bit or cut the file short.
pub fn random_file(edit rng: Rng, signatures: [Signature]) -> List<u8> {
  var file = rng.bytes(32)
  for _ in 0..min(rng.below(4), signatures.size) {
    catalogs.stamp(signatures[rng.below(signatures.size)], edit file)
  }

  if rng.chance(0.3) { file[rng.below(24)] ^= u8(1) << rng.below(8) }
  if rng.chance(0.4) { file.truncate(rng.below(25)) }
  file
}

const letters: [u8] = "abAc dBefghijklm"

// Most have searches, for words in so few letters that they overlap each other and themselves. Each
// set has its own spread of ranges, sizes and masks, and a few runs of fixed tests to share.
pub fn random_searchers(edit rng: Rng, count: Size) -> List<Signature> {
  alphabet = letters[..2 + rng.below(letters.size - 1)]
  masks = List.filled(1 + rng.below(30), u8(0xff)) + [0, 0xdf, 0xdf] + rng.bytes(1)
  firsts = List.filled_by(1 + rng.below(5), _ => rng.below([1, 8, 300][rng.below(3)]))
  (fewest_bytes, most_starts) = (1 + rng.below(8), 1 << rng.below(8))
  families = List.filled_by(1 + rng.below(12), _ => {
    offset = rng.below(3)
    filetypes.bytes_at(offset, random_word(edit rng, alphabet, 1))
  })

  List.filled_by(count, index => Signature {
    type_name: "type {index % 50}",
    priority: rng.below(5) - 2,
    tests: if index % 8 == 7 or rng.chance(0.4) { families[rng.below(families.size)] } else { [] },
    searches: List.filled_by([1, 1, 2, 1, 1, 3, 1, 0][index % 8], _ => {
      first = firsts[rng.below(firsts.size)]
      values = random_word(edit rng, alphabet, fewest_bytes)
      Search {
        first,
        last: first + rng.below(most_starts),
        masks: values.map(_ => masks[rng.below(masks.size)]),
        values,
      }
    }),
  })
}

fn random_word(edit rng: Rng, alphabet: [u8], fewest_bytes: Size) -> List<u8> {
  List.filled_by(fewest_bytes + rng.below(3), _ => alphabet[rng.below(alphabet.size)])
}

// Writes a few of the signatures over text. A pattern is often at an end of its range or just
// outside it, or has a wrong bit, and the file often ends with one, or just inside it.
pub fn random_text(edit rng: Rng, signatures: [Signature]) -> List<u8> {
  alphabet = letters[..1 + rng.below(letters.size)]
  var file = rng.bytes(450).map(byte => alphabet[byte % alphabet.size]), end = 0
  for _ in 0..min(rng.below(6), signatures.size) {
    wanted = signatures[rng.below(signatures.size)]
    for search in wanted.searches {
      inside = search.first + rng.below(search.last - search.first + 1)
      edges = [max(search.first - 1, 0), search.first, search.last, search.last + 1]
      start = if rng.chance(0.5) { inside } else { edges[rng.below(edges.size)] }
      catalogs.stamp_pattern(search, start, edit file)
      if rng.chance(0.2) { file[start + rng.below(search.values.size)] ^= 0x20 }
      end = start + search.values.size
    }

    catalogs.stamp(wanted, edit file)
  }

  if rng.chance(0.3) { file.truncate(max(end - rng.below(2), 0)) }
  file
}

// A staged signature's fixed tests and narrow searches all end before this offset.
pub const narrow_end = 100

// Each has some narrow searches, which few or many of the others have too, and then some wide ones.
pub fn staged_searchers(edit rng: Rng, count: Size) -> List<Signature> {
  narrow = List.filled_by(1 << rng.below(6), _ => random_search(edit rng, 40, rng.below(40)))
  first_count = [1, 100, 900][rng.below(3)]
  List.filled_by(count, index => {
    var searches = List.filled_by(1 + rng.below(3), _ => narrow[rng.below(narrow.size)])
    for _ in 0..[1, 1, 2, 1, 0][index % 5] {
      searches.push(random_search(edit rng, first_count, 512 + rng.below(500)))
    }

    tests = filetypes.bytes_at(0, ["", "", "a", "b"][rng.below(4)])
    Signature { type_name: "type {index}", priority: rng.below(3), tests, searches }
  })
}

fn random_search(edit rng: Rng, first_count: Size, spread: Size) -> Search {
  first = rng.below(first_count)
  filetypes.search_in(first, first + spread, random_word(edit rng, letters, 4))
}

// Writes the first few patterns of a few signatures over text, sometimes with a wrong letter case.
pub fn staged_text(edit rng: Rng, signatures: [Signature]) -> List<u8> {
  var file = List.filled(2000, letters[rng.below(3)])
  for _ in 0..min(rng.below(3), signatures.size) {
    searches = signatures[rng.below(signatures.size)].searches
    for search in searches[..1 + rng.below(searches.size)] {
      start = search.first + rng.below(search.last - search.first + 1)
      catalogs.stamp_pattern(search, start, edit file)
      if rng.chance(0.1) { file[start] ^= 0x20 }
    }
  }

  file
}

// Most generated signatures have searches, and so stay out of the decision graph.
pub fn without_searches(signatures: [Signature]) -> List<Signature> {
  signatures.map(given => Signature { ..given, searches: [] })
}
