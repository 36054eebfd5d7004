// The graphs that earlier versions saved, and their signatures. The graphs can't be built again, so
// the signatures must never change.

import filetypes { ByteTest, Signature, bytes_at, masked_search_in, search_in }
import random
import ./real

// A file's extension is its format. Each version that wrote a new format saved a plain list, a
// tight graph with 900 bytes more than that, and a roomy one. Add to them when the format changes,
// and replace none.
pub const graphs = embed "saved/"

pub fn graph(file_name: Str) -> List<u8> {
  (_, bytes) = graphs.first_where(((name, _)) => name == file_name) else panic("it wasn't saved")
  bytes
}

pub fn signatures_of(file_name: Str) -> List<Signature> {
  match file_name {
    "real.ftg1" | "real.ftg2" => real.signatures()
    "prechecks.ftg3" => signatures_with_prechecks()
    else => if file_name.ends_with(".ftg3") { signatures_with_searches() } else { signatures() }
  }
}

const starts = [0, 0, 0, 0, 4, 60, 5000]
const masks: [u8] = [0xff, 0xff, 0xff, 0xff, 0xdf, 0xf0, 0]

// They come in families, with ties, masks and far offsets, so that every kind of node is needed.
pub fn signatures() -> List<Signature> {
  var rng = random.new(7), catalog = List<Signature>()
  for family in 0..20 {
    start = starts[family % starts.size]
    magic = bytes_at(start, rng.bytes(2 + family % 9))
    for member in 0..1 + family % 4 * 3 {
      fields = List.filled_by(member % 3, i => ByteTest {
        offset: start + 12 + 9 * i,
        value: u8(rng.below(256)),
        mask: masks[rng.below(masks.size)],
      })

      catalog.push(Signature {
        type_name: "é{family}.{member % 5}",
        priority: 2 * fields.size + rng.below(2),
        tests: magic + fields,
      })
    }
  }

  catalog + [Signature { type_name: "data", priority: -1, tests: [] }]
}

// Most of the first few get searches, and many of those lose their fixed tests.
fn signatures_with_searches() -> List<Signature> {
  var rng = random.new(8), catalog = copy signatures()[..40]
  for index, edit given in catalog {
    for _ in 0..[0, 1, 1, 1, 2][index % 5] {
      values = rng.bytes(3 + index % 8)
      (first, last) = (20 + rng.below(9), 40 + rng.below(200))
      given.searches.push(
        masked_search_in(first, last, values, values.map(_ => masks[rng.below(masks.size)]))
      )
      if index % 3 > 0 { given.tests.clear() }
    }
  }

  catalog
}

// Most of those get one of three narrow searches ahead of their own, which makes it a precheck.
fn signatures_with_prechecks() -> List<Signature> {
  var catalog = signatures_with_searches()
  for index, edit given in catalog {
    if index % 4 > 0 {
      given.searches.insert(0, search_in(10, 12, "pre{index % 4}"))
    }
  }

  catalog
}
