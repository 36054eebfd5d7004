import ../../filetypes { bytes_at, masked_search_in, search_in }

// Returns each signature's key as text, with a dot for a byte that its mask leaves out.
fn keys_of(signatures: [Signature]) -> List<Text> {
  searching = Candidates.of(signatures, :searching)
  choose(needs_of(searching, signatures, 0, signatures.size)).map(anchor => {
    width = anchor.mask.bit_width().ceil_div(8)
    anchor.key.le_bytes()[..width].replace([0], ".").utf8_lossy()
  })
}

fn searching_for(words: [Str]) -> Signature {
  Signature {
    type_name: "",
    searches: words.map(word => {
      masked_search_in(0, 9, word, word.bytes.map(byte => if byte == '.' { u8(0) } else { 0xff }))
    }),
  }
}

test "a key ignores case, and is as wide as its pattern allows" {
  words = ["a", "bc", "def", "ghijklm", "nopqrstuvw", "x.yzzy.qq", "a.b.c.d.", ".."]
  expect keys_of(words.map(word => searching_for([word])))
    == ["A", "BC", "DEF", "GHIJ", "NOPQRSTU", "YZZY", "A.B.C.D", ""]
}

test "it avoids what other searchers have too" {
  expect keys_of([searching_for(["doctypehtml"]), searching_for(["doctypehtmx"])])
    == ["TYPEHTML", "TYPEHTMX"]
  expect keys_of([searching_for(["doctypes", "svg"]), searching_for(["doctypes", "rss"])])
    == ["SVG", "RSS"]
}

test "a searcher is found by its fixed tests, unless many others have the same ones" {
  signatures = [("box", "lid"), ("xml", "svg"), ("xml", "rss")].map(((magic, word)) => {
    Signature { type_name: "", tests: bytes_at(0, magic), searches: [search_in(0, 9, word)] }
  })

  expect keys_of(signatures) == ["box", "SVG", "RSS"]
}

test "nor is it found by them if one file could pass many others' too" {
  for (offset, keys) in [(20, "xml xml"), (21, "SVG RSS")] {
    signatures = [(20, u8(0), "svg"), (offset, u8(1), "rss")].map(((at, flag, word)) => Signature {
      type_name: "",
      tests: bytes_at(0, "xml") + filetypes.masked_bytes_at(at, [flag], [1]),
      searches: [search_in(0, 9, word)],
    })

    expect keys_of(signatures).join(" ") == keys
  }
}
