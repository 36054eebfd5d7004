test "it gives the file's bytes, and asks for none twice or after a missing one" (
  size: u8,
  steps: List<u8>,
) {
  // The offsets and the file's end fall on both sides of the first page's end.
  base = near_size - 20
  file = List.filled_by(base + size, offset => u8(offset % 251))
  var reader = Reader.new(), asked = List<Int>()
  for step in steps + steps {
    byte = reader.get(base + step, offset => {
      expect asked.all(earlier => earlier != offset and not file.size <= earlier < offset)
      asked.push(offset)
      file.get(offset)
    })

    expect byte == file.get(base + step)
  }
}
