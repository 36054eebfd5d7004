// What a search matches, who wins, and which bytes are shown as evidence.

import filetypes {
  Evidence, Graph, Signature, TooLarge, bytes_at, masked_bytes_at, masked_search_in, search_in,
}
import ./catalogs { graphs_of, searcher, smallest_limit }
import ./lookups { answer }

fn spaces(count: Size) -> Text { " ".repeat(count) }

fn pdf(last: Int) -> List<Signature> { [searcher([search_in(0, last, "%PDF-")], "pdf")] }

fn expect_pdf_answers(graph: Graph) {
  expect answer(graph, "%PDF-1.7") == "pdf [0, 1, 2, 3, 4]"
  expect answer(graph, "x%PDF-%PDF-") == "pdf [1, 2, 3, 4, 5]"
  expect answer(graph, "{spaces(1024)}%PDF-") == "pdf [1024, 1025, 1026, 1027, 1028]"
  expect answer(graph, "{spaces(1025)}%PDF-") == "unknown"
  expect answer(graph, "xx%PDF") == "unknown" and answer(graph, "") == "unknown"
}

test "a pattern is found at its earliest start, up to the last one" {
  expect_pdf_answers(each(graphs_of(pdf(1024))))
}

test "a match may begin inside a near miss" {
  expect answer(each(graphs_of([searcher([search_in(0, 5, "aab")], "a")])), "aaab") == "a [1, 2, 3]"
}

test "a byte that may be anything still has to be in the file" {
  graph = each(graphs_of([searcher([masked_search_in(0, 9, "A?", [0xff, 0])], "a")]))
  expect answer(graph, "xxA") == "unknown" and answer(graph, "xxA!") == "a [2, 3]"
  expect graph.identify("xxA!") is some(found)
    and found.evidence
      == [Evidence { offset: 2, byte: 'A', mask: 0xff }, Evidence { offset: 3, byte: '!', mask: 0 }]
}

test "where a pattern was found doesn't affect who wins" {
  graph = each(graphs_of([
    Signature { type_name: "xml", priority: 40, tests: bytes_at(0, "<?xml") },
    searcher([search_in(0, 256, "<svg")], "svg", priority: 80),
    searcher([search_in(0, 256, "<rss")], "rss", priority: 80),
  ]))

  expect answer(graph, "<?xml <rss <svg") == "svg [11, 12, 13, 14]"
  expect answer(graph, "<?xml <rss") == "rss [6, 7, 8, 9]"
  expect answer(graph, "<?xml <sv") == "xml [0, 1, 2, 3, 4]"
}

test "between equals the earliest wins, whether or not it has a search" {
  graph = each(graphs_of([
    Signature { type_name: "first", tests: bytes_at(0, "a") },
    searcher([search_in(0, 9, "b")], "second"),
    Signature { type_name: "third", tests: bytes_at(2, "c") },
  ]))

  expect ["abc", ".bc", "..c"].map(file => answer(graph, file))
    == ["first [0]", "second [1]", "third [2]"]
}

test "tests and searches that overlap show each byte once, with all their bits" {
  graph = each(graphs_of([
    Signature {
      type_name: "a",
      tests: masked_bytes_at(1, " ", [0x20]),
      searches: [masked_search_in(0, 4, "AB", [0xdf, 0xdf]), search_in(0, 4, "x")],
    },
  ]))

  expect answer(graph, "xabAB") == "a [0, 1, 2]"
  expect graph.identify("xabAB") is some(found)
    and found.evidence == [
      Evidence { offset: 0, byte: 'x', mask: 0xff },
      Evidence { offset: 1, byte: 'a', mask: 0xff },
      Evidence { offset: 2, byte: 'b', mask: 0xdf },
    ]

  expect answer(graph, "xABab") == "unknown" and answer(graph, "yabAB") == "unknown"
}

test "a plain list needs the same room however wide a range is, and that's exactly enough" {
  needed = smallest_limit(pdf(1024))
  expect filetypes.build(pdf(65_535), 0) fails TooLarge { needed: needed, limit: 0 }
  expect filetypes.build(pdf(1024), needed - 1) fails TooLarge { .. }
  expect_pdf_answers(Graph.load(filetypes.build(pdf(1024), needed).bytes))
}
