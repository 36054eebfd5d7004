import ../../filetypes { search_in }

// Returns how many prechecks each member would have, if its last search were its key.
fn precheck_counts(members: [List<Search>]) -> List<Int> {
  anchor = Anchor { origin: :search(0, 0), key: 0, mask: 0xdf, first: 0, end: 1 }
  offers = members.map(searches => searches.map(search => Offer { search, anchor, marks: 1 }))
  census = Census.of(offers.map(own => own[..]))
  offers.map(own => Int(census.precheck_count(own, own.size - 1)))
}

fn apart(index: Size) -> Search { search_in(300 * index, 300 * index + 4, "apart") }

test "a narrow search is a precheck even if no other member has it" {
  var members = List<List<Search>>()
  for i in 0..500 {
    members.push([search_in(0, 16, "{i}"), search_in(0, 256, "{i}")])
  }

  expect precheck_counts(members).all(count => count == 1)
}

test "searches that would read more than the sweep aren't, but a common one before them is" {
  var members = List<List<Search>>()
  for i in 0..500 {
    members.push([search_in(0, 16, "xml"), apart(i), search_in(0, 256, "{i}")])
  }

  expect precheck_counts(members).all(count => count == 1)
  expect precheck_counts(members[..3]) == [2, 2, 2]
}

test "nor is one with nearly the same range, unless a narrow one comes after it" {
  (like, narrow, key) = (search_in(0, 250, "the"), search_in(0, 9, "xml"), search_in(0, 256, "key"))
  expect precheck_counts([[like, key], [like, narrow, key]]) == [0, 2]
}
