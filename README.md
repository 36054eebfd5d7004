# filetypes
This Stet package tells you what type a file is. You give it signatures, which say what bytes each type of file has, and it compiles them into one decision graph. Even with thousands of signatures, the graph usually identifies a file by looking at only a few of its bytes, and it shows you the bytes that proved the answer.

## Build, save, load and identify
Make a program and add the package to it, where `$FILETYPES` is this folder.

```sh
stet new identify tool empty
cd identify
stet add "$FILETYPES" local/filetypes
```

Put this in src/main.stet.

```stet
import io
import local/filetypes { Graph, Signature, bytes_at, masked_bytes_at, search_in }

fn save_graph() {
  riff = bytes_at(0, "RIFF")
  signatures = [
    Signature { type_name: "riff", priority: 10, tests: riff },
    Signature { type_name: "wav", priority: 50, tests: riff + bytes_at(8, "WAVE") },
    Signature { type_name: "mp3", tests: masked_bytes_at(0, [0xff, 0xe2], [0xff, 0xe6]) },
    Signature { type_name: "pdf", searches: [search_in(0, 1024, "%PDF-")] },
  ]

  graph = filetypes.build(signatures, max_bytes: 64_000)
  io.save("types.graph", graph.bytes)
}

fn main() {
  save_graph()

  // The rest could be another program, since a saved graph doesn't need its signatures.
  graph = Graph.load(io.read("types.graph"))
  reach = graph.reach()
  for path in Env.args() {
    var start = List<u8>()
    io.open("{path}").read_with(max_bytes: reach, chunk => start.extend(chunk))
    if graph.identify(start) is some(found) {
      offsets = found.evidence.map(shown => shown.offset)
      Console.print("{path}: {found.type_name}, by the bytes at {offsets}")
    } else {
      Console.print("{path}: unknown")
    }
  }
}
```

Let it use files, and run it on a few.

```sh
stet needs src/main.stet --fix
printf 'RIFF....WAVEfmt ' > sound
printf '\n%%PDF-1.7' > paper
printf 'Hello' > note
stet run src/main.stet -- sound paper note
```

It prints this.

```text
sound: wav, by the bytes at [0, 1, 2, 3, 8, 9, 10, 11]
paper: pdf, by the bytes at [1, 2, 3, 4, 5]
note: unknown
```

The demo is a small `file` command. In this folder, run `stet build demo/main.stet -o tmp/demo`, and then `tmp/demo /bin/sh SPEC.md`. It reads each file only as far as its graph's reach. If it can't read a path, it says so on standard error, goes on with the rest, and then exits with 1.

## Signatures
A file matches a signature if it passes all of that signature's tests and searches. The largest priority wins, and between equals, the signature that comes first.

`bytes_at(offset, bytes)` tests for those bytes at a fixed offset. `search_in(first, last, bytes)` passes if they start anywhere from `first` to `last`, both included. `masked_bytes_at` and `masked_search_in` also take a mask for each byte, and a mask of 0xdf ignores a letter's case.

A search has 1 to 256 bytes and 1 to 65,536 starts, and nothing can test an offset of 2^56 or more. Breaking those limits panics. A signature's searches are tried in order until one fails, so list a narrow one ahead of a wide one. NOTES.md has the finer rules.

## Calls
| Call | What it does |
|-|-|
| `build(signatures, max_bytes)` | It returns a `Graph` of at most that size. If even a plain list of the signatures won't fit, it fails with `TooLarge`, which says how much room that needs. |
| `graph.identify(file)` | It returns the type, the signature's position and the bytes that proved it, or none. |
| `graph.type_of(file)` | It returns just the type. |
| `graph.identify_with(byte_at)` | It's like `identify`, for a file that isn't in memory. Your function returns the byte at an offset, or none beyond the end. It may keep state, such as the last page that it read, and its failure is passed on. |
| `graph.reach()` | It returns how many bytes from the start of a file are enough to identify it, for any graph. This takes time in proportion to the graph's size, so ask once. |
| `Graph.load(bytes)` | It turns a saved `graph.bytes` back into a graph. It fails with `Damaged` if the checksum or the structure is wrong, or if a lookup would do the same work over and over. |

The reach is one more than the highest offset that any signature could test, or 0 if there's none. A search counts as if its pattern stood at its last start, so the example's reach is 1,029. A byte whose mask is 0 counts, and so does a signature that's outranked, or that only its searches keep from matching. A signature whose fixed tests contradict each other doesn't count, and nor do its searches.

## Limits and warnings
**A graph's size.** A graph has to be smaller than 4 GiB. With ordinary masks, it's usually under twice the size of a plain list. Very loose masks could fill any limit, so growth also stops at 32 times that size. Pass `max_growth:` to `build` to change that.

**A build's time.** A build of 6,000 ordinary signatures takes a few milliseconds, but there's no limit on a build's time or memory. If the signatures are nearly alike or their masks are loose, it can take time in proportion to the square of their length, which may be a minute. With loose masks, a lower `max_growth` makes it quicker.

**A large reach.** The reach isn't rounded up or capped, and can be 2^56. So don't allocate or read that many bytes for a graph that you don't know, as the example would of a large file. If it's too much to read, use `identify_with`.

**A lookup's memory.** `identify_with` remembers every byte that it's given, until it returns. In a native program the file's first 4 KiB are on the stack, and each other block of 64 bytes that it reads from takes about 100 bytes, or at most 192. So scanning a whole file takes up to three times its size. Nothing is read beyond the reach, but each search can add 100 KB, so a graph of 119 KB can take 200 MiB on a large file.

**A lookup's time.** A lookup makes at most about 65,536 comparisons for each byte of the graph, even a forged one, however large the file is. Searches come close to that if the file nearly matches at every start, as any long file does if a pattern begins with many masks of 0. So a graph of 1 MB that was made to be slow can take minutes on an ordinary file.

**Many searches.** Searches with like ranges and masks share one pass over the file, if the graph has room. Patterns from a small alphabet, such as digits, share less well, and NOTES.md says what else isn't shared.

**Other versions.** A graph that an earlier version saved still loads, but you have to build it again to get later gains in speed. A version from before searches refuses a graph that has any. Some versions with searches also refuse, as damaged, a newer graph in which a signature has several.

**Proofs in your program.** A program that says `must not panic` can't call this package. Importing it can add up to a minute to your first `stet prove`, which checks a few of its proofs again.

## What's proved, and what's only tested
These are proved for all signatures and limits, and for files of up to 256 TiB:
- `identify`, `type_of` and `identify_with` give the same answer as trying every signature in priority order, with each search at every start. That holds for any graph that `build` returns, and after it's been saved and loaded.
- A byte beyond the end of the file never satisfies a test or a pattern.
- The evidence has each offset that the winner tests, once and in order, and no other. For a search, those are its earliest match in the range. Each comes with the file's own byte, and a mask of just the bits that mattered.
- A graph is never larger than `max_bytes`. A build is refused just when a plain list won't fit in that limit, or in the format's 4 GiB, and it asks for exactly that list's size.
- A plain list takes at most 32 bytes, plus the names, 20 for each signature and 24 for each test. Searches add at most 68 bytes, plus 16 for each signature that has any, 14 for each search and 2 for each byte of a pattern, however wide the ranges are.
- The reach of a graph that `build` returns is exactly as described above, at any limit, and saving and loading don't change it. Given just a file's bytes up to that reach, `identify` gives the answer and the evidence that are right for the whole file.
- `Graph.load` ends, and doesn't panic, on any bytes. So do `reach` and every lookup, in any graph that was built or loaded. Even a forged graph only shows bytes that are in the file.

The proofs stop here:
- They cover the builds that return, and the graphs that load.
- The parts that make a graph fast, and their size, aren't proved, but are checked on every build. If the check fails, you get a plain list instead, and aren't told. The check and the plain list are proved.
- A lookup is proved to end, but not to end soon. The bounds on the time of a search and of `reach` are only reasoned.
- `identify_with` is proved right if the file doesn't change as it's read. One that changes may get a type that neither version has.
- `identify_with` is proved to end without a panic if your function does so too, and has no effects. That leaves out a function that reads a disk.
- If your function for `identify_with` changes a variable, Stet can't tie the answer to the bytes that it gave. So with a function that keeps state, count the answers as only tested.
- A graph that's forged with a right checksum may load, and then give any type and any reach.

These are only tested:
- A build ends without a panic, its graph passes that check, and `Graph.load` accepts the graph. Growth stops at `max_growth`, and a build that runs out of room wastes little time.
- A graph that's been cut short or changed by accident is refused. The exception is a change between the labels FTG1 and FTG2 in its first four bytes, which alters no answer.
- Twelve graphs that earlier versions saved still load, and give the right answers and reach.
- A plain list keeps each name once, leaves out signatures that can't match, and puts neighboring tests together.
- In any graph that loads, the work for signatures without searches is at most in proportion to the graph's size. The worst search is timed, and the forgeries that would break the bound on searching are refused.
- A lookup reads few bytes, unless the signatures test many different offsets or search wide ranges.
- A search is read only up to its earliest match, and only if its signature passes its fixed tests and isn't outranked by the winner. A wide range isn't scanned if a narrow search near the start, listed before it, has failed.
- 5,000 searches with like ranges and masks take at most ten times as long as 50, in several made-up catalogs.
- `identify_with` asks about no offset twice, or above one that's missing, and stays within the memory given above. It's right for a file of over 256 TiB. If a file changes size as it's read, the evidence only has bytes that your function gave.
- A program that imports the package proves with any kind of reader, and is released.

The tests also compare the answers with a plain version's, on real formats, on random signatures, files and limits, and on up to 20,000 signatures.

To change the package, start with DESIGN.md, which has a map of the modules and the benchmarks.
