test "a run of bytes becomes a test for each" {
  expect bytes_at(4, "ab")
    == [ByteTest { offset: 4, value: 'a' }, ByteTest { offset: 5, value: 'b' }]
  expect masked_bytes_at(1, [0xff, 0xe0], [0xff, 0xf0])
    == [ByteTest { offset: 1, value: 0xff }, ByteTest { offset: 2, value: 0xe0, mask: 0xf0 }]
}
