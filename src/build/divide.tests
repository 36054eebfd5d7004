import ../../filetypes { bytes_at, masked_bytes_at }
import ../signature { ByteTest, Offset, Signature }

fn splits_of(patterns: [List<ByteTest>], is_root: Bool = false) -> List<Split> {
  candidates = Candidates.of(patterns.map(tests => Signature { type_name: "", tests }), :fixed)
  var divider = Divider.new(candidates)
  divider.divide(candidates, List.filled_by(patterns.size, rank => Rank(rank)), is_root)
}

fn lead_offset(split: Split) -> Int { split.offset + split.lead }

fn words_at(offset: Offset, words: Str) -> List<List<ByteTest>> {
  words.words().map(word => bytes_at(offset, word))
}

test "it picks the offset that tells the most candidates apart" {
  expect splits_of(words_at(0, "Raax Rabx Rbcx Rbdy")).map(lead_offset) == [2]
}

test "between equally good offsets, it picks the lowest" {
  expect splits_of(words_at(5, "aa bb cc")).map(lead_offset) == [5]
}

test "the candidates that an offset says nothing about choose again" {
  splits = splits_of(words_at(0, "a b c") + words_at(9, "a b c d") + words_at(20, "a b"))
  expect splits.map(lead_offset) == [9, 0]
  expect splits[0].ranks == [3, 4, 5, 6] and splits[1].ranks == [0, 1, 2]
}

test "an offset gets no credit for candidates that are already taken" {
  // Offset 1 starts in second place, but most of its candidates go to offset 0.
  patterns = words_at(0, "aa bb cc dd e f g h") + words_at(1, "x y z") + words_at(2, "a b c d")
  expect splits_of(patterns).map(lead_offset) == [0, 2, 1]
}

test "a byte that the whole group agrees on is only used at the root" {
  expect splits_of(words_at(0, "a a a")).is_empty()
  expect splits_of(words_at(0, "a a a"), is_root: true).size == 1
}

test "at the root, a candidate isn't found by a zero if there are several branches anyway" {
  zeros = words_at(20, "x y z").map(tests => bytes_at(0, [0]) + tests)
  splits = splits_of(zeros + words_at(0, "a b c d") + words_at(40, "a"), is_root: true)
  expect splits.map(lead_offset) == [0, 20] and splits[1].ranks == [0, 1, 2]
}

test "a few flags in one byte stay in a list" {
  flags = List.filled_by(8, bit => masked_bytes_at(3, [0xff], [u8(1) << bit]))
  expect splits_of(flags).is_empty()
}

test "a split takes in the neighbors that tell its candidates apart" {
  [split] = splits_of(words_at(9, "a-x a-y b-x b-z")) else panic("there should be one split")
  expect (split.offset, split.mask, split.lead) == (9, 0xff00ff, 2)
  expect split.arms.map(arm => arm.key) == [0x78_0061, 0x78_0062, 0x79_0061, 0x7a_0062]
}

test "the few candidates that don't test a neighbor choose again" {
  pairs = List.filled_by(40, i => bytes_at(0, [u8(i), u8(i % 2)]))
  splits = splits_of(words_at(0, "a b c") + pairs)
  expect splits.map(split => (split.mask, split.ranks.size)) == [(0xffff, 40), (0xff, 3)]
}

test "a loose mask on the lead byte doesn't multiply a wide split's keys" {
  loose = masked_bytes_at(0, [1, 1], [0x01, 0xff])
  splits = splits_of([loose] + List.filled_by(40, i => bytes_at(0, [u8(i), u8(i % 2)])))
  expect splits.map(split => split.arms.size) == [40]
}

test "a byte's arm has exactly the candidates that it passes" (values: [u8; 5], masks: [u8; 5]) {
  // With ten of each, there are enough to be split however loose the masks are.
  patterns = List
    .filled_by(5, i => masked_bytes_at(0, [values[i] & masks[i]], [masks[i]]))
    .repeat(each(1, 10))
  for split in splits_of(patterns, is_root: true) {
    expect split.arms.map(arm => arm.key).is_sorted()
    for number in 0..256 {
      byte = u8(number)
      arms = split.arms.filter(arm => arm.key == u64(byte) & split.mask)
      expect arms.size <= 1
      expect arms.flat_map(arm => arm.ranks)
        == split.ranks.filter(rank => (byte ^ values[rank % 5]) & masks[rank % 5] == 0)
    }
  }
}
