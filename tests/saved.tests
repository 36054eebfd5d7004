import filetypes { Graph }
import random { Rng }
import ./catalogs
import ./lookups
import ./plain

// Returns files that have the signature, with each pattern at its last start. Some end just after
// its last fixed test, or just before.
fn files_for(edit rng: Rng, wanted: Signature) -> List<List<u8>> {
  end = (wanted.tests.last()?.offset else 0) + 1
  var whole = rng.bytes(end + 299)
  for search in wanted.searches { catalogs.stamp_pattern(search, search.last, edit whole) }
  catalogs.stamp(wanted, edit whole)
  [whole.size, end + 8, end, end - 1].map(size => copy whole[..size])
}

test "a saved graph gives the plain way's answers, in every format and at any limit" {
  expect graphs.size == 12
  (name, bytes) = graphs[each(0..12)]
  loaded = Graph.load(bytes)
  catalog = signatures_of(name)
  var rng = random.new(1)
  for wanted in catalog {
    for file in files_for(edit rng, wanted) {
      expect lookups.agree_with_plain([loaded], catalog, file)
    }
  }
}

test "a plain list is still written byte for byte as it was saved" {
  plain_list = graph("list.ftg2")
  expect filetypes.build(signatures(), plain_list.size).bytes == plain_list
}

test "a graph that was saved before there was a reach has its signatures' reach" {
  for (name, bytes) in graphs {
    expect Graph.load(bytes).reach() == plain.reach(signatures_of(name))
  }
}
