#!/bin/sh
# Releases separate programs that import the package and read on demand, and then runs them. An
# importer proves some of the package's claims again for its own reader, so nothing inside the
# package can stand in for this.
set -eu

package=$(cd "$(dirname "$0")/.." && pwd)
folder=$(mktemp -d)
trap 'rm -rf "$folder"' EXIT
cd "$folder"

# Releases standard input as a program with this name.
release() (
  stet new "$1" tool empty > /dev/null < /dev/null
  cd "$1"
  cat > src/main.stet
  stet add "$package" local/filetypes > /dev/null
  stet needs src/main.stet --fix > /dev/null
  stet release
)

expect() {
  wanted=$1
  shift
  printed=$("$@")
  [ "$printed" = "$wanted" ] || { echo "$* printed '$printed', and not '$wanted'"; exit 1; }
}

release counter <<'END'
import local/filetypes { Signature, bytes_at }

fn main() {
  graph = filetypes.build([Signature { type_name: "png", tests: bytes_at(0, "PNG") }], 1000)
  var reads = 0
  found = graph.identify_with(offset => {
    reads += 1
    "PNG".get(offset)
  })

  Console.print("{found?.type_name else "unknown"} after {reads} reads")
}
END
expect "png after 3 reads" counter/out/main

release pager <<'END'
import io
import local/filetypes { Signature, bytes_at }

fn main() {
  graph = filetypes.build([Signature { type_name: "iso", tests: bytes_at(32_769, "CD001") }], 1000)
  for path in Env.args() {
    file = io.open("{path}")
    var page = [u8(0); 4096], start = -1, size = 0
    found = graph.identify_with(offset => {
      if start != offset - offset % page.size {
        start = offset - offset % page.size
        size = file.read_at(start, edit page)
      }

      page[..size].get(offset - start)
    })

    Console.print(found?.type_name else "unknown")
  }
}
END
{ head -c 32769 /dev/zero; printf CD001; } > disc
printf %%PDF-1.7 > paper
expect iso pager/out/main disc
expect unknown pager/out/main paper
