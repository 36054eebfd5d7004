import system { FakeDisk }

with Fs, Disk, FileInfo, FileControl = FakeDisk.new()

test "it describes a file by its type and its evidence" {
  graph = filetypes.build(signatures(), max_bytes: 4096)
  expect describe(graph.identify("<HtMl>")) == "text/html (0=3c 1=48 2=74 3=4d 4=6c)"
  expect describe(graph.identify("RIFF....WAV")) == "unknown"
  expect graph.type_of("RIFF....WAVE") == "audio/wav"
}

test "it finds PDF and SVG anywhere in their ranges, but not inside another format" {
  graph = filetypes.build(signatures(), max_bytes: 4096)
  expect describe(graph.identify("<?xml?><svg>")) == "image/svg+xml (7=3c 8=73 9=76 10=67)"
  for (mark, last, type_name) in [
    ("%PDF-", 1024, "application/pdf"),
    ("<svg", 256, "image/svg+xml"),
  ] {
    expect graph.type_of(mark) == type_name and graph.type_of(" ".repeat(last) + mark) == type_name
    expect graph.type_of(" ".repeat(last + 1) + mark) is none
  }

  expect graph.type_of("<html><svg>") == "text/html"
  expect graph.type_of(concat(["PK", [3, 4], "%PDF-"])) == "application/zip"
}

test "it reads just the start of a large file, which is enough for the furthest format" {
  graph = filetypes.build(signatures(), max_bytes: 4096)
  Fs.write_file("disc.iso", " ".repeat(32_769) + "CD001" + " ".repeat(100_000))
  start = read_start("disc.iso", graph.reach())
  expect start.size == 32_774
  expect graph.type_of(start) == "application/x-iso9660-image"
}

test "it reads all of a short file, and adds nothing to it" {
  contents = each("", "GIF8")
  Fs.write_file("short", contents)
  expect read_start("short", 32_774) == contents.bytes
}
