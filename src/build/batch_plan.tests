import random
import ../../filetypes { search_in }
import ../../tests/catalogs { searcher }
import ../../tests/samples

fn planned(signatures: [Signature], room: Int) -> Planned {
  plan(Candidates.of(signatures, :searching), signatures, room)
}

test "a plan stays within its room" (seed: u64, count: u8) {
  var rng = random.new(seed)
  signatures = samples.random_searchers(edit rng, count)
  for room in [0, rng.below(1000), rng.below(20_000)] {
    expect planned(signatures, room).bytes.size <= bundle.size(0, 0) + room
  }
}

test "searches with nothing to share take no more room" {
  apart = [
    searcher([search_in(0, 9, "near")]),
    searcher([search_in(10, 900, "next")]),
    searcher([search_in(266, 900, "late")]),
  ]
  expect planned(apart, 1 << 20).bytes == bundle.join([])
}

test "a member follows one that's swept as far, whenever it would be" {
  signatures = [
    searcher([search_in(0, 99, "<svg")], magic: "xml"),
    searcher([search_in(5, 50, "<rss")], magic: "xml"),
    searcher([search_in(0, 50, "<nzb")]),
    searcher([search_in(0, 50, "word")], magic: "zip"),
    searcher([search_in(0, 51, "epub")], magic: "zip"),
    searcher([search_in(0, 9, "!")]),
  ]

  expect planned(signatures, 1 << 20).hints.map(hint => hint.cover)
    == [none, 0, none, 2, none, none]
}

test "a narrow range doesn't keep wide ones apart" {
  signatures = [
    searcher([search_in(0, 900, "wide")]),
    searcher([search_in(1, 2, "thin")]),
    searcher([search_in(9, 900, "long")]),
    searcher([search_in(30, 31, "slim")]),
  ]

  searching = Candidates.of(signatures, :searching)
  anchors = choose(needs_of(searching, signatures, 0, 4))
  expect groups_of(anchors).map(group => group.members) == [[0, 2, 3], [1]]
}

test "a member only follows one with prechecks if it has the same ones" {
  signatures = List.filled_by(6, i => Signature {
    type_name: "",
    searches: [search_in(0, 9, ["xml", "rtf"][i % 2]), search_in(0, 9000, "tag{i}")],
  })

  expect planned(signatures, 1 << 20).hints.map(hint => hint.cover) == [none, none, 0, 1, 0, 1]
}
