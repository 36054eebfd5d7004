// Random signatures that overlap a lot, and files that nearly match them.

import filetypes { ByteTest, Signature }
import random { Rng }
import ./catalogs

// Each set has its own spread of offsets, values and masks, so some are crowded and some sparse.
pub fn random_signatures(edit rng: Rng, count: Size) -> List<Signature> {
  offsets = List.filled_by(1 + rng.below(16), _ => rng.below(24))
  values = rng.bytes(1 + rng.below(12)) + [0]
  masks = List.filled(1 + rng.below(30), u8(0xff)) + [0, 0xf0, 0xdf] + rng.bytes(2)
  fewest_tests = rng.below(3)
  List.filled_by(count, index => Signature {
    type_name: "type {index % 50}",
    priority: rng.below(5) - 2,
    tests: List.filled_by(fewest_tests + rng.below(5), _ => ByteTest {
      offset: offsets[rng.below(offsets.size)],
      value: values[rng.below(values.size)],
      mask: masks[rng.below(masks.size)],
    }),
  })
}

// Writes a few of the signatures over noise, and then may flip a bit or cut the file short.
pub fn random_file(edit rng: Rng, signatures: [Signature]) -> List<u8> {
  var file = rng.bytes(32)
  for _ in 0..min(rng.below(4), signatures.size) {
    catalogs.stamp(signatures[rng.below(signatures.size)], edit file)
  }

  if rng.chance(0.3) { file[rng.below(24)] ^= u8(1) << rng.below(8) }
  if rng.chance(0.4) { file.truncate(rng.below(25)) }
  file
}
