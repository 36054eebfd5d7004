// A small `file` command. It prints the type of each file that it's given, and the bytes that prove
// it, and reads a file only as far as the graph's reach.

import filetypes { ByteTest, Match, Signature, bytes_at, masked_bytes_at, search_in }
import io

fn signature(type_name: Str, priority: Int, take tests: List<ByteTest>) -> Signature {
  Signature { type_name, priority, tests }
}

fn signatures() -> List<Signature> {
  zip = bytes_at(0, ['P', 'K', 3, 4])
  riff = bytes_at(0, "RIFF")

  // A mask of 0xdf ignores a letter's case.
  html = bytes_at(0, "<") + masked_bytes_at(1, "html", [0xdf; 4])

  [
    signature("image/png", 50, bytes_at(0, [0x89, 'P', 'N', 'G'])),
    signature("image/jpeg", 50, bytes_at(0, [0xff, 0xd8, 0xff])),
    signature("image/gif", 50, bytes_at(0, "GIF8")),
    signature("image/webp", 50, riff + bytes_at(8, "WEBP")),
    signature("audio/wav", 50, riff + bytes_at(8, "WAVE")),
    signature("video/x-msvideo", 50, riff + bytes_at(8, "AVI ")),
    signature("audio/mpeg", 20, masked_bytes_at(0, [0xff, 0xe2], [0xff, 0xe6])),
    signature("text/html", 30, html),
    signature("application/x-elf", 50, bytes_at(0, [0x7f, 'E', 'L', 'F'])),
    signature("application/gzip", 50, bytes_at(0, [0x1f, 0x8b])),
    signature("application/zip", 50, zip),
    signature("application/epub+zip", 70, zip + bytes_at(30, "mimetypeapplication/epub+zip")),
    signature("application/x-tar", 60, bytes_at(257, "ustar")),
    signature("application/x-iso9660-image", 40, bytes_at(32_769, "CD001")),

    // A zip may have a PDF inside it, so this comes after its equals.
    Signature {
      type_name: "application/pdf",
      priority: 50,
      searches: [search_in(0, 1024, "%PDF-")],
    },

    // A web page may have an SVG inside it, so this has a lower priority.
    Signature { type_name: "image/svg+xml", priority: 25, searches: [search_in(0, 256, "<svg")] },
  ]
}

fn main() -> u8 {
  paths = Env.args()
  if paths.is_empty() { return io.report(2, "usage: demo FILE...") }

  graph = filetypes.build(signatures(), max_bytes: 4096)
  reach = graph.reach()
  var exit_code: u8 = 0
  for path in paths {
    start = read_start("{path}", reach) catch e {
      exit_code = io.report(1, "error: {e}")
      continue
    }

    Console.print("{path}: {describe(graph.identify(start))}")
  }

  exit_code
}

// Returns a file's first bytes, or all of a shorter one. This catalog's reach is small enough to
// allocate at once, and README.md shows how to read with any reach.
fn read_start(path: Path, reach: Size) -> List<u8> {
  var start = List.filled(reach, u8(0))
  size = io.open(path).read_at(0, edit start)
  start.truncate(size)
  start
}

fn describe(answer: Match?) -> Text {
  found = answer else return "unknown"
  bytes = found.evidence.map(shown => "{shown.offset}={shown.byte.hex(2)}")
  "{found.type_name} ({bytes.join(" ")})"
}
