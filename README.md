# filetypes
Compiles thousands of file signatures into one decision graph, which identifies a file by looking at only a few of its bytes. Add it to a Stet program with `stet add DIR local/filetypes`, where DIR is this folder. A program that forbids all panics, by `must not panic`, can't call it.

```stet
import local/filetypes { Signature, bytes_at, masked_bytes_at, search_in }

fn main() {
  riff = bytes_at(0, "RIFF")
  signatures = [
    Signature { type_name: "riff", priority: 10, tests: riff },
    Signature { type_name: "wav", priority: 50, tests: riff + bytes_at(8, "WAVE") },
    Signature { type_name: "mp3", tests: masked_bytes_at(0, [0xff, 0xe2], [0xff, 0xe6]) },
    Signature { type_name: "pdf", searches: [search_in(0, 1024, "%PDF-")] },
  ]

  graph = filetypes.build(signatures, max_bytes: 64_000)
  if graph.identify("RIFF....WAVEfmt ") is some(found) {
    // This prints: wav, by the bytes at [0, 1, 2, 3, 8, 9, 10, 11]
    Console.print("{found.type_name}, by the bytes at {found.evidence.map(shown => shown.offset)}")
  }
}
```

A file matches a signature if it passes all its tests and all its searches. The largest priority wins, and between equals, the signature that comes first.

`search_in(first, last, bytes)` passes if the file has all those bytes, starting anywhere from `first` to `last`, both included. `masked_search_in` also takes a mask for each byte, where 0xdf ignores a letter's case. A search has 1 to 256 bytes and 1 to 65,536 starts, and can't test an offset of 2^56 or more. Anything else panics. The bytes of its earliest match join the evidence. A signature stops at the first of its searches that fails, so list a narrow one ahead of a wide one.

| Call | What it does |
|-|-|
| `build(signatures, max_bytes)` | Returns a `Graph` of at most that size. If even a plain list won't fit, it fails with `TooLarge`, which says how much is needed. |
| `graph.identify(file)` | Returns the type, the signature's position and the bytes that proved it, or none. |
| `graph.type_of(file)` | Returns just the type. |
| `graph.identify_with(byte_at)` | Like `identify`, for a file that isn't in memory. It asks your function for each byte that it needs, once. |
| `graph.reach()` | Returns how many bytes from the start of a file are enough to identify it. |
| `graph.bytes` and `Graph.load(bytes)` | Save a graph, and use it again without the signatures. Loading fails with `Damaged` if the checksum or the structure is wrong, or if it would make a lookup do the same work over and over. |

The demo is a small `file` command: `stet build demo/main.stet -o tmp/demo`, and then `tmp/demo /bin/sh SPEC.md`. It reads each file only as far as its graph's reach. It reports a path that it can't read on standard error, goes on with the rest, and then exits with 1.

## How much of a file to read
Ask any graph for its reach, even one that an earlier version saved. Read that many bytes from the start of a file, or all of a shorter one, and you get the same answer and evidence as from the whole file.

```stet
import io
import local/filetypes { Graph }

fn main() {
  graph = Graph.load(io.read("types.graph"))
  reach = graph.reach()
  for path in Env.args() {
    var start = List<u8>()
    io.open("{path}").read_with(max_bytes: reach, chunk => start.extend(chunk))
    Console.print("{path}: {graph.type_of(start) else "unknown"}")
  }
}
```

The reach is one more than the highest offset that any signature could test, or 0 if there's none.
- A search counts as if its pattern stood at its last start, so the first example's reach is 1,029.
- A byte whose mask is 0 counts, since it still has to be in the file.
- A signature whose fixed tests contradict each other doesn't count, and nor do its searches. One that's merely outranked does.
- It isn't rounded up or capped, and can be 2^56. So don't allocate that many bytes for a graph that you don't know. If it's too much to read, use `identify_with`.

Asking takes time in proportion to the graph's size, so do it once. It takes 0.03 ms for 6,000 signatures, and about half a second for a graph of 4 GB.

## Reading on demand
Your function for `identify_with` may keep state, such as a count of its reads or the last page that it read.

A lookup remembers every byte that it's given, until it returns. The file's first 4 KiB are on the stack. Beyond those, each block of 64 bytes that it reads from takes about 100 bytes of memory, and at most 192 while the table of them grows. So scanning a whole file takes about 1.6 times its size and at most three times, and 100,000 scattered bytes take about 10 MB. Nothing is read beyond the reach, but each search can add 100 KB, so a graph of 119 KB can take 200 MiB on a large file. These figures are for native programs.

## How it works
The builder starts with one list of all the signatures. For as long as there's room, it takes the longest list and replaces it with branches, on the offsets that rule out the most candidates (src/build/divide.stet). A branch takes in up to three neighboring bytes if most of its candidates test them (src/build/split.stet), and finds its arm by a hash (src/build/branch.stet). Candidates that don't test a branch's bytes wait in one node that all its arms lead on to, and nodes with the same job are shared (src/build/plan.stet).

The root is a screen (src/build/screen_plan.stet), which tries each of its branches, and one comparison for each format at a rare offset. It first prefetches the parts of the file that those will read. For a file that's read on demand, it asks about one byte for each (src/lookup/fixed_lookup.stet). A lookup remembers its best match, and doesn't walk where nothing can beat it (src/lookup/walk.stet). src/format/layout.stet has the packed format, FTG2, which holds up to 4 GiB. A graph that was saved in FTG1 still loads, but has to be built again to get a screen.

Each new graph is then audited (src/audit/audit.stet and src/audit/screen_audit.stet). From each signature's own tests, the audit works out that every file which matches it will be led to it. A graph that failed, or was over its limit, would give way to a plain list (src/build/compile.stet), so a bug in the builder can cost speed but can't change an answer. The audit is about a seventh of a build's time, or nearly a third at 100,000 signatures.

Signatures with searches are kept beside that graph, in the format FTG3, which earlier versions refuse. A lookup walks the graph first. Those that outrank its answer then take turns, best first, and nothing is read for a search until its signature's turn has come and its fixed tests have passed (src/lookup/batch_lookup.stet).

Given room, they share their work through sieves (src/format/sieve.stet). The builder picks a rare few bytes of each signature as its key, ignoring letter case in a pattern (src/build/anchor.stet). One pass over the file hashes the bytes at each offset and marks the signatures with that key, and only those are tried. A sieve is for keys with one mask, whose ranges overlap and begin within 255 bytes of each other. Each 8,192 signatures can have 255 sieves, and a signature that's in none is searched by itself (src/build/batch_plan.stet). Sieves get the spare room before branches do, and are audited too (src/audit/batch_audit.stet).

If a signature has several searches, its key is from the one that should cost the least, given the others that could share its pass (src/build/census.stet). The searches before that one are its prechecks, and have to pass before anything is swept for it. They're left until after the sweep only where they'd read about as much as it does: if they have nearly its range, or each signature's are in a different part of the file. Earlier versions refuse a graph with prechecks, and one that they saved has to be built again to get them.

With ordinary masks, the whole graph is usually under twice the size of a plain list. Very loose masks could fill any limit, so growth also stops at 32 times that size. Pass `max_growth:` to `build` to change that.

## Speed
`stet build bench/scan.stet -o tmp/scan` and `tmp/scan tmp/graph` time the scan of a disk on one core. It has 6,000 signatures and the first 4 KiB of 100,000 files, and reads one file in ten on demand. bench/from_libmagic.py makes it a catalog from a magic.mgc, and bench/from_freedesktop.py from shared-mime-info's.

Apart from the last, the builds in both tables were timed before the audit was added. It adds about 0.4 ms for 6,000 signatures.

| Catalog | Build | Graph | Load | Scan | Scan, with the files in the cache |
|-|-:|-:|-:|-:|-:|
| Made up, and shaped like libmagic's | 2.7 ms | 629 KB | 0.2 ms | 29 ms | 14 ms |
| libmagic's fixed-offset signatures | 3.4 ms | 660 KB | 0.2 ms | 32 ms | 15 ms |

About half of a scan is waiting for the files' memory, so their order matters. If they're visited at random, the 32 ms becomes 40.

These are from `stet build bench/main.stet -o tmp/bench`, on other made-up signatures.

| Signatures | Build | Graph | Bytes needed | `identify` | Trying each in turn |
|-|-:|-:|-:|-:|-:|
| 5 | 0.04 ms | 0.8 KB | 7 | 0.03 µs | 0.01 µs |
| 5,000, mostly near the start of the file | 2 ms | 0.5 MB | 41 | 0.13 µs | 7 µs |
| 100,000 of the same kind | 70 ms | 9 MB | 94 | 0.23 µs | 250 µs |
| 5,000, scattered over 4,000 offsets | 2 ms | 0.6 MB | 837 | 1.7 µs | 7 µs |
| 5,000, with one-bit masks | 40 ms | 3.1 MB | 21 | 3 µs | 64 µs |

The last column tries every signature, even after a match. A plain list stops at the first, and with one-bit masks it takes only 5 µs.

A build can take time in proportion to the square of the signatures' length, if they're nearly alike or their masks are loose. 5,000 signatures of 512 bytes that each differ in one byte take 1.5 s, and 2,000 of 2,048 bytes take 9 s. With loose masks, a lower `max_growth` makes it quicker.

package.counts has the branch counts that builds are optimized by. After a change to the busy code, take them again with `stet build bench/scan.stet -o tmp/scan --profile --for-package -- tmp/scan tmp/graph`.

### Searches
These are from `stet build bench/search.stet -o tmp/search`. Each signature searches at 0 to 256 for its own eight letters, in 4 KiB of text that has none of them.

| Signatures | Build | Graph | `identify` | `identify_with` | `identify` in a plain list |
|-|-:|-:|-:|-:|-:|
| 50 | 0.04 ms | 6 KB | 0.46 µs | 3.7 µs | 14 µs |
| 5,000 | 2 ms | 605 KB | 0.56 µs | 3.9 µs | 1,250 µs |
| 50, ignoring case | 0.03 ms | 6 KB | 0.46 µs | 3.7 µs | 14 µs |
| 5,000, ignoring case | 2 ms | 605 KB | 0.57 µs | 3.8 µs | 1,230 µs |
| 5,000, with sizes, ranges and masks that differ a little | 3 ms | 598 KB | 2 µs | 7.5 µs | 1,250 µs |
| 5,000, each with fixed tests of its own too | 2 ms | 725 KB | 0.14 µs | 0.17 µs | 23 µs |

The freedesktop catalog's 909 signatures build in 0.7 ms, to 93 KB. The scan of a disk then takes 9.5 µs a file, and a lookup needs about 2,100 bytes, since a few of its ranges are wide.

**Where alike searches don't share.** Only the looking for one key of each signature is shared. That's up to eight bytes from one of its searches, ignoring case, or four of its fixed bytes if few others have them. So:
- A signature whose key is in the file is tried by itself. Patterns from a small alphabet, such as digits, share less well, since a file of digits has many of their keys.
- Fixed tests and prechecks are tried once for each different set of them. If the signatures' ranges differ, or a key has been found in vain, that can be once for each signature.
- Beyond 255 sieves for 8,192 signatures, or the room that you give, each is searched by itself.

**The most work that a lookup can take** doesn't depend on the file's size:
- For the signatures without searches, it reads no more of the graph than its size.
- A search is tried at most once, or twice if it's a precheck, and each try compares at most its starts times its bytes. The winner's are gone over again for the evidence, which is then sorted.
- A sieve hashes fewer than 100,000 offsets, and compares each with at most all its keys.

That's at most about 65,536 comparisons for each byte of the graph, even a forged one. A search comes close if the file nearly matches at every start, and any long file does that if the pattern begins with many masks of 0. The worst search, of 256 bytes at 65,536 starts, then makes 17 million comparisons, in 9 ms, or 80 ms on demand. A graph of 1.1 MB can hold 2,000 of those.

## What's proved, and what isn't
Proved, for all signatures and limits, and for files of up to 256 TiB:
- `identify`, `type_of` and `identify_with` give the same answer as trying every signature in priority order, with each search at every start. That holds for any graph that `build` returns, and after it's been saved and loaded. `is_right` in src/lookup/answer.stet states the rule.
- A byte beyond the end of the file never satisfies a test or a pattern.
- The evidence has each offset that the winner tests, once and in order, and no other. For a search, those are its earliest match in the range. Each comes with the file's own byte, and a mask of just the bits that mattered.
- A graph is never larger than `max_bytes`.
- A build is refused just when a plain list won't fit in the limit, or in the format's 4 GiB, and it asks for exactly that list's size.
- A plain list takes at most 32 bytes, plus the names, 20 for each signature and 24 for each test. Searches add at most 68 bytes, plus 16 for each signature that has any, 14 for each search and 2 for each byte of a pattern, however wide the ranges are.
- The reach of a graph that `build` returns is exactly what "How much of a file to read" says, and so is the same at any limit. Saving and loading a graph doesn't change its reach.
- Given just a file's bytes up to that reach, `identify` gives the answer and the evidence that are right for the whole file.
- `Graph.load` ends, and doesn't panic, on any bytes. So do `reach` and every lookup, in any graph that was built or loaded. Even a forged graph only shows bytes that are in the file.

Where those proofs stop:
- The builder's branches and sieves, and their size, are checked on every build. If the check fails, you get a plain list instead. The check and the plain list are proved. That the check passes, so that you get a fast graph, is only tested.
- The proofs cover the builds that return, and the graphs that load. It's only tested that a build ends without a panic, and that `Graph.load` accepts what was built.
- A lookup is proved to end, but not to end soon. With a graph of 1 MB that was made to be slow, one lookup of an ordinary file can take minutes.
- `identify_with` is proved right if the file doesn't change as it's read. One that changes may get a type that neither version has.
- `identify_with` is proved to end without a panic if your function does so too, and has no effects. So that proof leaves out a function that reads a disk.
- Your program's own proof doesn't repeat the step that ties an answer to the bytes that your function gave, since Stet can't make it there if the function changes a variable. So with a function that keeps state, count the answers of `identify_with` as only tested.
- A graph that's forged with a right checksum may load, and then give any type and any reach.

Only tested:
- A graph that's been cut short or changed by accident is refused. The exception is a change between the labels FTG1 and FTG2, which alters no answer.
- In any graph that loads, even a forged one, the walk's work is at most in proportion to the graph's size (src/load/cost.stet). The bound on searching is only reasoned, with tests of the worst search and of the forgeries that would break it. That `reach` takes time in proportion to the graph's size is also only reasoned, and timed by hand.
- Graphs that earlier versions saved still load, and give the right answers and reach. tests/saved/ keeps four in FTG1, four in FTG2 and four in FTG3.
- A plain list keeps each name once, leaves out signatures that can't match, and puts neighboring tests together. Its size is compared with a separate count (tests/plain.stet).
- `identify_with` is right for a file of over 256 TiB. If a file changes size as it's read, the evidence only has bytes that your function gave.
- A lookup reads few bytes, unless the signatures test many different offsets or search wide ranges.
- `identify_with` asks about no offset twice, or above one that's missing.
- A search is read only up to its earliest match, and only if its signature passes its fixed tests and isn't outranked by the winner. A wide range isn't scanned if a narrow search near the start, listed before it, has failed.
- A lookup on demand stays within the memory given above (test/memory.stet).
- A separate program proves with any kind of reader (test/readers.sh), and is released (slow/importers.sh, which is run by hand).
- Searches with like ranges and masks share their work, so that 5,000 take at most ten times as long as 50. That's tested on the catalogs in tests/words.stet. Mixed catalogs are timed in test/full_size_searches.stet, and their work is counted in src/lookup/search_lookup.tests.
- Growth stops at `max_growth`, and a build that runs out of room wastes little time.

The answers are also compared with a plain version's (tests/plain.stet), on real formats, on random signatures, files and limits, and on up to 20,000 signatures.

A program that imports the package checks a few of its proofs again, which adds 20 to 40 seconds to its first `stet prove`.
