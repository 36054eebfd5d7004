// Signatures of real formats, and the starts of real files.

import filetypes { ByteTest, Signature, bytes_at, masked_bytes_at }

fn signature(type_name: Str, priority: Int, take tests: List<ByteTest>) -> Signature {
  Signature { type_name, priority, tests }
}

pub fn signatures() -> List<Signature> {
  elf = bytes_at(0, [0x7f, 'E', 'L', 'F'])
  gzip = bytes_at(0, [0x1f, 0x8b])
  riff = bytes_at(0, "RIFF")
  [
    signature("elf", 50, elf),
    signature("elf object", 51, elf + bytes_at(16, [1, 0])),
    signature("elf executable", 51, elf + bytes_at(16, [2, 0])),
    signature("elf library", 51, elf + bytes_at(16, [3, 0])),
    signature("elf core", 51, elf + bytes_at(16, [4, 0])),
    signature("gzip", 30, gzip),
    signature("named gzip", 31, gzip + masked_bytes_at(3, [8], [8])),
    signature("riff", 50, riff),
    signature("wav", 51, riff + bytes_at(8, "WAVE")),
    signature("webp", 51, riff + bytes_at(8, "WEBP")),
    signature("avi", 51, riff + bytes_at(8, "AVI ")),
    signature("mp3", 20, masked_bytes_at(0, [0xff, 0xe2], [0xff, 0xe6])),
    signature("zlib", 10, masked_bytes_at(0, [0x08], [0x8f])),
    signature("html", 30, bytes_at(0, "<") + masked_bytes_at(1, "html", [0xdf; 4])),
    signature("icon", 20, bytes_at(0, [0, 0, 1, 0])),
    signature("sqlite", 90, bytes_at(0, "SQLite format 3")),
    signature("mp4", 60, bytes_at(4, "ftypisom")),
    signature("heic", 60, bytes_at(4, "ftypheic")),
    signature("avif", 60, bytes_at(4, "ftypavif")),
    signature("dicom", 50, bytes_at(128, "DICM")),
    signature("tar", 60, bytes_at(257, "ustar")),
    signature("ext2", 40, bytes_at(1080, [0x53, 0xef])),
    signature("iso 9660", 40, bytes_at(32_769, "CD001")),
  ]
}
