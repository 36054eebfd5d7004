// The cases in the ticket for searches, and the edges of its rules.

import filetypes {
  Evidence, Graph, Search, Signature, TooLarge, bytes_at, masked_bytes_at, masked_search_in,
  search_in,
}
import ./catalogs { smallest_limit }
import ./lookups

// A test that calls this runs with the smallest graph, and with plenty of room. It also runs with a
// second copy of each signature, which can never win, but gives every search a sieve to share.
pub fn graph_of(signatures: [Signature]) -> Graph {
  given = if each(false, true) { signatures + signatures } else { copy signatures }
  filetypes.build(given, each(smallest_limit(given), 1 << 24))
}

pub fn searcher(type_name: Str, priority: Int, take search: Search) -> Signature {
  Signature { type_name, priority, searches: [search] }
}

fn spaces(count: Size) -> Text { " ".repeat(count) }

// Returns the type and the offsets that proved it, which every way of reading has to agree on.
fn answer(graph: Graph, file: [u8]) -> Text {
  winner = lookups.read(graph, file).found else return "unknown"
  "{winner.type_name} {winner.evidence.map(shown => shown.offset)}"
}

fn pdf(last: Int) -> List<Signature> { [searcher("pdf", 0, search_in(0, last, "%PDF-"))] }

fn expect_pdf_answers(graph: Graph) {
  expect answer(graph, "%PDF-1.7") == "pdf [0, 1, 2, 3, 4]"
  expect answer(graph, "x%PDF-%PDF-") == "pdf [1, 2, 3, 4, 5]"
  expect answer(graph, "{spaces(1024)}%PDF-") == "pdf [1024, 1025, 1026, 1027, 1028]"
  expect answer(graph, "{spaces(1025)}%PDF-") == "unknown"
  expect answer(graph, "xx%PDF") == "unknown" and answer(graph, "") == "unknown"
}

test "a pattern is found at its earliest start, up to the last one" {
  expect_pdf_answers(graph_of(pdf(1024)))
}

test "a match may begin inside a near miss" {
  expect answer(graph_of([searcher("a", 0, search_in(0, 5, "aab"))]), "aaab") == "a [1, 2, 3]"
}

test "a byte that may be anything still has to be in the file" {
  graph = graph_of([searcher("a", 0, masked_search_in(0, 9, "A?", [0xff, 0]))])
  expect answer(graph, "xxA") == "unknown" and answer(graph, "xxA!") == "a [2, 3]"
  expect graph.identify("xxA!") is some(found)
    and found.evidence
      == [Evidence { offset: 2, byte: 'A', mask: 0xff }, Evidence { offset: 3, byte: '!', mask: 0 }]
}

test "where a pattern was found doesn't affect who wins" {
  graph = graph_of([
    Signature { type_name: "xml", priority: 40, tests: bytes_at(0, "<?xml") },
    searcher("svg", 80, search_in(0, 256, "<svg")),
    searcher("rss", 80, search_in(0, 256, "<rss")),
  ])

  expect answer(graph, "<?xml <rss <svg") == "svg [11, 12, 13, 14]"
  expect answer(graph, "<?xml <rss") == "rss [6, 7, 8, 9]"
  expect answer(graph, "<?xml <sv") == "xml [0, 1, 2, 3, 4]"
}

test "between equals the earliest wins, whether or not it has a search" {
  graph = graph_of([
    Signature { type_name: "first", tests: bytes_at(0, "a") },
    searcher("second", 0, search_in(0, 9, "b")),
    Signature { type_name: "third", tests: bytes_at(2, "c") },
  ])

  expect ["abc", ".bc", "..c"].map(file => answer(graph, file))
    == ["first [0]", "second [1]", "third [2]"]
}

test "tests and searches that overlap show each byte once, with all their bits" {
  graph = graph_of([
    Signature {
      type_name: "a",
      tests: masked_bytes_at(1, " ", [0x20]),
      searches: [masked_search_in(0, 4, "AB", [0xdf, 0xdf]), search_in(0, 4, "x")],
    },
  ])

  expect answer(graph, "xabAB") == "a [0, 1, 2]"
  expect graph.identify("xabAB") is some(found)
    and found.evidence == [
      Evidence { offset: 0, byte: 'x', mask: 0xff },
      Evidence { offset: 1, byte: 'a', mask: 0xff },
      Evidence { offset: 2, byte: 'b', mask: 0xdf },
    ]

  expect answer(graph, "xABab") == "unknown" and answer(graph, "yabAB") == "unknown"
}

test "a plain list needs the same room however wide a range is, and that's exactly enough" {
  needed = smallest_limit(pdf(1024))
  expect filetypes.build(pdf(65_535), 0) fails TooLarge { needed: needed, limit: 0 }
  expect filetypes.build(pdf(1024), needed - 1) fails TooLarge { .. }
  expect_pdf_answers(Graph.load(filetypes.build(pdf(1024), needed).bytes))
}
