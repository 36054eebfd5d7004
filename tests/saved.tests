import filetypes { Graph, Match }
import random
import ./catalogs
import ./plain

// Each version that wrote a format saved these three: a plain list, a graph with 900 bytes more
// than that, and one with plenty of room. Add to them when the format changes, and replace none.
pub const graphs = embed "saved/"

test "a saved graph gives the plain way's answers, in either format and at any limit" {
  expect graphs.size == 6
  graph = Graph.load(graphs[each(0..6)].1)
  catalog = signatures()
  var rng = random.new(1)
  for wanted in catalog {
    end = (wanted.tests.last()?.offset else 0) + 1
    var whole = rng.bytes(end + 8)
    catalogs.stamp(wanted, edit whole)
    for file in [whole[..], whole[..end], whole[..end - 1]] {
      index = plain.best_signature(catalog, file) else panic("the last signature matches any file")
      expected = Match {
        type_name: catalog[index].type_name,
        signature_index: index,
        evidence: plain.evidence(catalog[index], file),
      }

      expect graph.identify(file) == expected
      expect graph.identify_with(offset => file.get(offset)) == expected
    }
  }
}

const plain_list: [u8] = embed "saved/list.ftg2"

test "a plain list is still written byte for byte as it was saved" {
  expect filetypes.build(signatures(), plain_list.size).bytes == plain_list
}

// The same three, from each version that wrote a format with searches.
const graphs_with_searches = embed "saved_searches/"

test "a saved graph with searches gives the plain way's answers, at any limit" {
  expect graphs_with_searches.size == 3
  expect_plain_answers(Graph.load(graphs_with_searches[each(0..3)].1), signatures_with_searches())
}

const graph_with_prechecks: [u8] = embed "prechecks.ftg3"

test "so does one with prechecks" {
  expect_plain_answers(Graph.load(graph_with_prechecks), signatures_with_prechecks())
}

fn expect_plain_answers(graph: Graph, catalog: [Signature]) {
  var rng = random.new(1)
  for wanted in catalog {
    var file = rng.bytes((wanted.tests.last()?.offset else 0) + 300)
    for search in wanted.searches { catalogs.stamp_pattern(search, search.last, edit file) }
    catalogs.stamp(wanted, edit file)
    expected = plain.best_signature(catalog, file).map(index => Match {
      type_name: catalog[index].type_name,
      signature_index: index,
      evidence: plain.evidence(catalog[index], file),
    })

    expect graph.identify(file) == expected
    expect graph.identify_with(offset => file.get(offset)) == expected
  }
}

test "a graph that was saved before there was a reach has its signatures' reach" {
  for (_, packed) in graphs {
    expect Graph.load(packed).reach() == plain.reach(signatures())
  }

  for (_, packed) in graphs_with_searches {
    expect Graph.load(packed).reach() == plain.reach(signatures_with_searches())
  }
}
