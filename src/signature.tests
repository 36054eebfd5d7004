import ../filetypes { bytes_at }

test "the largest priority ranks first, and equals keep their order" {
  priorities = [0, Int.min_value(), 7, Int.max_value(), 7, 0]
  signatures = priorities.map(priority => Signature { type_name: "", priority, tests: [] })
  expect rank_candidates(signatures).map(candidate => candidate.signature_index)
    == [3, 2, 4, 0, 5, 1]
}

test "tests are sorted, merged and trimmed to their masks" {
  tests = [
    ByteTest { offset: 9, value: 0x1f, mask: 0xf0 },
    ByteTest { offset: 2, value: 0xff, mask: 0x03 },
    ByteTest { offset: 9, value: 0xf2, mask: 0x1f },
  ]

  expect merge_tests(tests)
    == [ByteTest { offset: 2, value: 0x03, mask: 0x03 }, ByteTest { offset: 9, value: 0x12 }]
}

test "a signature that contradicts itself isn't a candidate" {
  impossible = Signature { type_name: "never", tests: bytes_at(0, "ab") + bytes_at(1, "c") }
  expect rank_candidates([impossible]).is_empty()
}
