#!/bin/sh
# Follows README.md's example, step by step, and checks that it prints what README.md says.
set -eu

FILETYPES=$(cd "$(dirname "$0")/.." && pwd)
folder=$(mktemp -d)
trap 'rm -rf "$folder"' EXIT
cd "$folder"

# Prints README.md's first block of code, or its second, and so on.
block() {
  awk -v wanted="$1" '/^```/ { fences += 1; next } fences == 2 * wanted - 1' "$FILETYPES/README.md"
}

eval "$(block 1)" > /dev/null
block 2 > src/main.stet
eval "$(block 3)" > "$folder/printed"
block 4 > "$folder/shown"
tail -n "$(wc -l < "$folder/shown")" "$folder/printed" | diff "$folder/shown" -
