test "a bundle gives back the parts that were joined" (parts: List<List<u8>>) {
  joined = join(parts)
  expect valid_count(joined) == parts.size and load_count(joined) == parts.size
  expect joined.size == size(parts.size, parts.sum(bytes => bytes.size))
  for i, bytes in parts { expect load_part(joined, i) == bytes }
}

test "a bundle that's cut short, has bytes left over or uses some twice is refused" {
  joined = join([[1, 2], [], [3]])
  expect joined == [16, 0, 0, 0, 18, 0, 0, 0, 18, 0, 0, 0, 19, 0, 0, 0, 1, 2, 3]
  for end in 0..joined.size { expect valid_count(joined[..end]) is none }
  expect valid_count(joined + [0]) is none

  var overlapping = copy joined
  overlapping[8] = 16
  expect valid_count(overlapping) is none
}
