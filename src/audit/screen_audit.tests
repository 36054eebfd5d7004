import ../../filetypes { Graph }
import ../../tests/catalogs
import ../../tests/forgeries { with_right_checksum }
import ../../tests/plain
import ../../tests/real
import ../build/candidates { Candidates }
import ../build/pack
import ../build/plan

test "a wrong bit anywhere in the nodes fails the audit, or else changes no answer" {
  signatures = real.signatures()
  candidates = Candidates.of(signatures, :fixed)
  grown = plan.grow(candidates, each(600, 1 << 20))
  packed = pack.pack(candidates, grown)
  expect is_complete(packed.bytes, packed.records, packed.promises)

  samples = signatures.map(wanted => {
    var file = List.filled((wanted.tests.last()?.offset else 0) + 1, u8(0))
    catalogs.stamp(wanted, edit file)
    (plain.best_signature(signatures, file), file)
  })

  var refused = 0
  for bit in 8 * Int(packed.bytes.load_le32(layout.header_nodes))..8 * packed.bytes.size {
    var bytes = copy packed.bytes
    bytes[bit / 8] ^= u8(1) << (bit % 8)
    graph = Graph.load(with_right_checksum(bytes)) catch _ { continue }
    if not is_complete(graph.bytes, packed.records, packed.promises) {
      refused += 1
      continue
    }

    for (index, file) in samples {
      expect graph.identify(file)?.signature_index == index
      expect graph.identify_with(offset => file.get(offset))?.signature_index == index
    }
  }

  expect refused > 100
}
