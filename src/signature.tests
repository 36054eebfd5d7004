test "tests are sorted, merged and trimmed to their masks" {
  tests = [
    ByteTest { offset: 9, value: 0x1f, mask: 0xf0 },
    ByteTest { offset: 2, value: 0xff, mask: 0x03 },
    ByteTest { offset: 9, value: 0xf2, mask: 0x1f },
  ]

  expect merge_tests(tests)
    == [ByteTest { offset: 2, value: 0x03, mask: 0x03 }, ByteTest { offset: 9, value: 0x12 }]
}
