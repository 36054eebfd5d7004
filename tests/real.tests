import codec
import filetypes { Graph }
import ./lookups
import ./saved

fn from_hex(digits: Str) -> List<u8> { codec.from_hex(digits) else panic("that isn't hex") }
fn after_zeros(count: Size, bytes: [u8]) -> List<u8> { List.filled(count, u8(0)) + bytes }

fn files() -> List<(Str, List<u8>)> {
  [
    ("elf library", from_hex("7f454c4602010100000000000000000003003e0001000000")),
    ("elf object", from_hex("7f454c4602010100000000000000000001003e0001000000")),
    ("gzip", from_hex("1f8b0800000000000203")),
    ("named gzip", from_hex("1f8b08089a3c5e640003612e74787400")),
    ("wav", from_hex("524946462408000057415645666d742010000000")),
    ("mp3", from_hex("fffb906400000000")),
    ("zlib", from_hex("789c030000000001")),
    ("html", copy "<HTML><HEAD>".bytes),
    ("icon", from_hex("00000100010010100000010020006804")),
    ("sqlite", from_hex("53514c69746520666f726d617420330010000101")),
    ("heic", from_hex("000000186674797068656963000000006d696631")),
    ("dicom", after_zeros(128, from_hex("4449434d02000000554c"))),
    ("tar", "RIFF".bytes + after_zeros(253, "ustar  ")),
    ("ext2", after_zeros(1080, from_hex("53ef01000100000000"))),
    ("iso 9660", after_zeros(32_768, from_hex("0143443030310100"))),
  ]
}

test "real files get their types, from a new graph and from one saved in each format" {
  graph = each(
    filetypes.build(signatures(), 1 << 20),
    Graph.load(saved.graph("real.ftg1")),
    Graph.load(saved.graph("real.ftg2")),
  )
  expect graph.reach() == 32_774
  for (type_name, whole) in files() {
    expect graph.type_of(whole) == type_name
    for size in max(whole.size - 24, 0)..=whole.size {
      expect lookups.agree_with_plain([graph], signatures(), whole[..size])
    }
  }
}

test "a graph in the first format is loaded as it is" {
  first_format = saved.graph("real.ftg1")
  expect Graph.load(first_format).bytes == first_format
}
