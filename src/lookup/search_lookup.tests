import random { Rng }
import ../../filetypes { Signature, bytes_at, masked_bytes_at }
import ../../tests/catalogs
import ../../tests/words { own_search }

// A file that counts each look at one of its bytes, which measures work without a clock.
data Counted { bytes: [u8], looks: Int = 0 }

Counted is Source {
  spec fn known(self, offset: Int) -> u8? { @bytes.get(offset) }
  spec fn max_size(self) -> Int { @bytes.size }

  fn get<E>(edit self, offset: Offset, _byte_at: fn(Offset) -> u8? fails E) -> u8? fails E {
    @looks += 1
    @bytes.get(offset)
  }

  fn recall(self, offset: Offset) -> u8? { @bytes.get(offset) }
  fn eight_at(self, _offset: Offset) -> u64? { none }
}

fn work(signatures: [Signature], spare: Size, file: [u8]) -> Int {
  graph = filetypes.build(signatures, catalogs.smallest_limit(signatures) + spare)
  var counted = Counted { bytes: file }
  expect best_searcher(graph.bytes, none, edit counted, _ => none) is none
  counted.looks
}

// What else a signature with one of the alike searches may have.
data Extras { has_tests: Bool, has_lone_search: Bool, has_common_search: Bool }

fn alike_signatures(edit rng: Rng, extras: Extras, last: Size, file: [u8]) -> List<Signature> {
  (first_count, test_count) = (1 + rng.below(min(last, 256)), 1 + rng.below(300))
  List.filled_by(300, index => {
    first = rng.below(first_count)
    var given = Signature { type_name: "", searches: [own_search(edit rng, first, last)] }
    if extras.has_tests {
      given.tests = bytes_at(0, file[..4]) + masked_bytes_at(8 + index % test_count, [0], [0x80])
    }

    if extras.has_lone_search {
      given.searches.push(own_search(edit rng, 300 * index, 300 * index + 299))
    }

    if extras.has_common_search { given.searches.push(filetypes.search_in(0, 9, file[..4])) }
    rng.shuffle(edit given.searches)
    given
  })
}

test "alike searches take a few passes, whatever else is in their signatures or the catalog" (
  seed: u64,
  extras: Extras,
) {
  var rng = random.new(seed)
  file = words.letters(edit rng, 100_000)
  last = 100 + rng.below(1000)
  alike = alike_signatures(edit rng, extras, last, file)
  others = List.filled_by(1 + rng.below(200), _ => {
    (first, spread) = (rng.below(300), rng.below(4))
    Signature { type_name: "", searches: [own_search(edit rng, first, first + spread)] }
  })

  var all = alike + others
  rng.shuffle(edit all)

  // A pass looks at eight bytes for each start, where a plain list looks at about one.
  pass = 8 * (last + 1)
  expect work(all, 1 << 20, file) <= 4 * pass + 12 * alike.size + 8 * work(others, 0, file)
}
