import ../../filetypes { bytes_at }

test "the largest priority ranks first, and equals keep their order" {
  priorities = [0, Int.min_value(), 7, Int.max_value(), 7, 0]
  signatures = priorities.map(priority => Signature { type_name: "", priority, tests: [] })
  expect Candidates.of(signatures, :fixed).ranked.map(candidate => candidate.signature_index)
    == [3, 2, 4, 0, 5, 1]
}

test "a signature that contradicts itself isn't a candidate" {
  impossible = Signature { type_name: "never", tests: bytes_at(0, "ab") + bytes_at(1, "c") }
  expect Candidates.of([impossible], :fixed) == Candidates { ranked: [], names: "", words: [] }
}

test "a name is kept once" {
  signatures = ["", "", "ab", "", "c", "ab"].map(type_name => Signature { type_name, tests: [] })
  expect Candidates.of(signatures, :fixed).names == "abc"
}
