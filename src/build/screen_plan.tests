test "the prefetches touch every cache line that's read" (steps: [u8; 6], alignment: u8) {
  var offset = 0
  offsets = steps.map(step => {
    offset += step
    offset
  })

  fetched = prefetch_offsets(offsets).map(at => (Int(at) + alignment) / line_size)
  for start in offsets {
    for at in start..start + 8 { expect fetched.has((at + alignment) / line_size) }
  }
}

test "a word that reaches two lines past the last prefetch gets both" {
  expect prefetch_offsets([179, 247, 492, 548, 616, 680])
    == [179, 243, 254, 492, 556, 620, 684, 687]
}
