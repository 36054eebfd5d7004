// Catalogs that go just past a size which matters to the code, and the smallest catalogs of all.

import filetypes { Signature, search_in }
import ./catalogs { searcher, smallest_limit, tight_and_roomy }
import ./lookups { answer }

fn offsets(first: Int, last: Int) -> List<Int> { List.filled_by(last + 1 - first, i => first + i) }

test "a signature may have more searches than a sieve can count as prechecks" {
  run = List.filled_by(300, i => search_in(i, i, "a"))
  graph = each(tight_and_roomy([
    searcher(run + [search_in(300, 400, "END")], "end"),
    searcher(run + [search_in(300, 400, "FIN")], "fin"),
  ]))

  expect graph.reach() == 403
  expect answer(graph, "a".repeat(300) + "FIN") == "fin {offsets(0, 302)}"
  expect answer(graph, "a".repeat(300) + "FINEND") == "end {offsets(0, 299) + offsets(303, 305)}"
  expect answer(graph, "a".repeat(299) + "bFIN") == "unknown"
}

test "the last searcher of one batch outranks the first of the next" {
  signatures = List.filled_by(8193, i => searcher([search_in(0, 256, "w{i.zero_pad(5)}")], "{i}"))
  for graph in tight_and_roomy(signatures) {
    expect answer(graph, "w08192 w08191") == "8191 {offsets(7, 12)}"
    expect answer(graph, "w08192 w0819") == "8192 {offsets(0, 5)}"
  }
}

test "zeros are found across the end of a reader's first page, and of a later block" {
  graph = each(catalogs.graphs_of([searcher([search_in(4000, 4200, [0; 4])], "nul")]))
  for start in [4094, 4158] {
    text = "x".repeat(start)
    expect answer(graph, concat([text, [0; 4]])) == "nul {offsets(start, start + 3)}"
    expect answer(graph, concat([text, [0; 3]])) == "unknown"
  }
}

test "with no signatures, or one that tests nothing, no offset is asked about" {
  anything = Signature { type_name: "data" }
  expect smallest_limit([]) == 20 and smallest_limit([anything]) == 56
  for (graph, expected) in [
    (each(tight_and_roomy([])), "unknown"),
    (each(tight_and_roomy([anything])), "data []"),
  ] {
    expect answer(graph, "abc") == expected and lookups.read(graph, "abc").offsets.is_empty()
  }
}
