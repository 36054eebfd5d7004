test "it describes a file by its type and its evidence" {
  graph = filetypes.build(signatures(), max_bytes: 4096)
  expect describe(graph.identify("<HtMl>")) == "text/html (0=3c 1=48 2=74 3=4d 4=6c)"
  expect describe(graph.identify("RIFF....WAV")) == "unknown"
  expect graph.type_of("RIFF....WAVE") == "audio/wav"
}
