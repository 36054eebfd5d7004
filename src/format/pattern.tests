import ../lookup/reader { Reader }

// Returns where a search matches once it's been packed, and the highest offset that it reads.
fn run(search: Search, file: [u8]) -> (Int?, Int) {
  bytes = pack(search)
  if not is_valid(bytes) { panic("a packed search is refused") }

  packed = Pattern.load(bytes)
  var seen = Reader.new(), highest = 0
  has_passed = packed.passes(edit seen, offset => {
    highest = max(highest, offset)
    file.get(offset)
  })

  (if has_passed { packed.recall_start(seen) } else { none }, highest)
}

test "it finds the earliest match, and reads no further" {
  search = Search { first: 1, last: 4, values: copy "aaB".bytes, masks: [0xff, 0xff, 0xdf] }
  expect run(search, "aaab") == (1, 3)
  expect run(search, ".aaBaab") == (1, 3)
  expect run(search, "aab.aab") == (4, 6)
  expect run(search, ".....aab") == (none, 4)
}

test "a pattern can't run past the file's end, whatever its masks" {
  search = Search { first: 0, last: 65_535, values: ['A', 0], masks: [0xff, 0] }
  expect run(search, "xxA") == (none, 3)
  expect run(search, "xxA!") == (2, 3)
}

test "the longest pattern in the widest range can end at the last offset, but no later" {
  last = (1 << 56) - 256
  ones = List.filled(256, u8(1))
  var bytes = pack(Search { first: last - 65_535, last, values: ones, masks: ones })
  expect is_valid(bytes) and not is_valid(bytes[..bytes.size - 1]) and not is_valid(bytes + [0])
  expect Pattern.load(bytes) == Pattern { first: last - 65_535, last, values: ones, masks: ones }

  bytes[1] += 1
  expect not is_valid(bytes)
}
