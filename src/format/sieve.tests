import random
import ../lookup/reader { Reader }
import ../lookup/source { WholeFile }

// Returns how far a sweep gets and whom it marks, which mustn't depend on how the file is read.
fn swept(bytes: [u8], file: [u8], first: Size, end: Size, wanted: Size) -> (Int, List<Int>) {
  expect is_valid(bytes)
  sieve = Sieve.load(bytes)
  var marks = [u8(0); layout.batch_size], whole = WholeFile { bytes: file }
  reached = sieve.sweep(first, end, wanted, edit marks, edit whole, _ => none)

  var again = [u8(0); layout.batch_size], seen = Reader.new()
  expect sieve.sweep(first, end, wanted, edit again, edit seen, at => file.get(at)) == reached
  expect again == marks
  (reached, List.filled_by(256, i => i).filter(member => marks[member] == marked))
}

test "a sweep marks the keys that it meets, and stops once the wanted one is marked" {
  words = ["AB", "CD", "AB", "EF"]
  keys = List.filled_by(4, member => Key { bytes: words[member].bytes.load_le16(0), member })
  bytes = pack(Head { start: 0, mask: 0xdfdf, is_for_tests: false }, keys)
  expect swept(bytes, ".ab.Cd.EF", 0, 20, 1) == (5, [0, 1, 2])
  expect swept(bytes, ".ab.Cd.EF", 2, 7, 0) == (7, [1])
  expect swept(bytes, ".ab.Cd.E", 5, 20, 3) == (20, [])
}

test "it marks just the members whose keys are in the file" (seed: u64, count: u8) {
  var rng = random.new(seed)
  keys = List.filled_by(count, member => Key { bytes: u64(rng.below(1 << 16)) & 0x0f1f, member })
  bytes = pack(Head { start: 0, mask: 0x0f1f, is_for_tests: false }, keys)
  expect bytes.size == packed_size(count)

  file = rng.bytes(100)
  met = keys.filter(key => any at in 0..99 { file.load_le16(at) & 0x0f1f == key.bytes })
  expect swept(bytes, file, 0, 200, 255) == (200, met.map(key => Int(key.member)))
}
