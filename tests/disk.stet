// A made-up catalog that's shaped like libmagic's, and the files that a scan of a disk would meet.

import filetypes { ByteTest, Signature, bytes_at }
import random { Rng }
import ./catalogs

// A scan sees no more of a file than this.
const head_size = 4096

const prose: [u8] = "the quick brown fox jumps over a lazy dog, and then it rests in the shade.\n"
const letters: [u8] = "ABCDEFGHIJKLMNOPRSTUVWXaacdeeefghiilmnooprssttu  012#<"
const field_masks: [u8] = [0xf0, 0xf0, 0x0f, 0x0f, 0x7f, 0xfe, 0xdf, 0x0c, 0xc0, 0x01, 0x80]

// One format in seven is a family, whose members each add a field to its signature.
pub fn signatures(edit rng: Rng, count: Size) -> List<Signature> {
  var catalog = List<Signature>()
  while catalog.size < count {
    start = if rng.below(7) > 0 { 0 } else { later_offset(edit rng) }
    parent = Signature {
      type_name: "application/x-format-{catalog.size}",
      priority: 10 * rng.below(10),
      tests: bytes_at(start, magic_number(edit rng)),
    }

    catalog.push(parent)
    if rng.below(7) > 0 { continue }
    for _ in 0..=rng.below(3) { catalog.append(refinements(edit rng, parent)) }
  }

  catalog.truncate(count)
  catalog
}

fn later_offset(edit rng: Rng) -> Int {
  match rng.below(100) {
    0..=46 => 1 << rng.below(4)
    47..=69 => 1 + rng.below(64)
    70..=85 => 64 + rng.below(540)
    86..=91 => (1024 << rng.below(3)) - 20 + rng.below(80)
    else => 4096 + rng.below(100_000)
  }
}

fn magic_number(edit rng: Rng) -> List<u8> {
  size = match rng.below(10) {
    0 => 2 + rng.below(2)
    1..=4 => 4
    5..=7 => 5 + rng.below(4)
    else => 8 + rng.below(18)
  }

  is_text = rng.chance(0.6)
  List.filled_by(size, at => {
    if is_text { return letters[rng.below(letters.size)] }
    if at != 1 and rng.chance(0.3) { 0 } else { u8(rng.below(256)) }
  })
}

// Returns a signature for each of some values of one field after the parent's bytes.
fn refinements(edit rng: Rng, parent: Signature) -> List<Signature> {
  offset = parent.tests[0].offset + parent.tests.size + rng.below(24)
  mask = if rng.chance(0.32) { field_masks[rng.below(field_masks.size)] } else { 0xff }
  size = if mask == 0xff { 1 << rng.below(3) } else { 1 }
  most = if rng.below(30) == 0 { 80 } else { 4 }
  List.filled_by(1 + rng.below(most), index => Signature {
    type_name: "{parent.type_name}.{offset}.{index}",
    priority: parent.priority + 1 + rng.below(10),
    tests: parent.tests + List.filled_by(size, at => ByteTest {
      offset: offset + at,
      value: if at == 0 or rng.chance(0.4) { u8(rng.below(256)) } else { 0 },
      mask,
    }),
  })
}

// Four files in ten have a known format. The rest are text, mostly zeros, noise or short.
pub fn file(edit rng: Rng, catalog: [Signature]) -> List<u8> {
  match rng.below(20) {
    0..=7 => known_format(edit rng, catalog)
    8..=11 => rng.bytes(head_size).map(byte => prose[byte % prose.size])
    12..=14 => mostly_zeros(edit rng)
    15..=17 => rng.bytes(head_size)
    else => {
      whole = known_format(edit rng, catalog)
      copy whole[..rng.below(64)]
    }
  }
}

fn known_format(edit rng: Rng, catalog: [Signature]) -> List<u8> {
  var bytes = if rng.chance(0.3) { mostly_zeros(edit rng) } else { rng.bytes(head_size) }
  signature = catalog[rng.below(catalog.size)]
  if signature.tests.all(wanted => wanted.offset < head_size) {
    catalogs.stamp(signature, edit bytes)
  }

  bytes
}

fn mostly_zeros(edit rng: Rng) -> List<u8> {
  var bytes = List.filled(head_size, u8(0))
  for byte in rng.bytes(head_size / 20) { bytes[rng.below(head_size)] = byte }
  bytes
}
