# Design
This page is for someone who will change the package. README.md says how to use it and what's proved, and NOTES.md has its rules.

## Terms
- A **graph** is all the bytes that a caller saves and loads.
- A **diagram** is a decision diagram, which finds the best of some signatures by their fixed tests. A graph without searches is just one diagram. It has a **record** for each signature, and its root is a **screen**.
- A **candidate** is a signature that some file can match, in the builder's form. Its **rank** is its position among those of its kind, best first.
- A **searcher** is a signature that has searches. Searchers are kept in **batches** of 8,192, and are called a batch's **members**.
- A **sieve** is a hash table of **keys**, which are a few bytes from each of some members. One **sweep** of it over a file marks the members that could match. A member's **anchor** is its key, and where a file would have it.
- A member's **prechecks** are the searches that have to pass before anything is swept for it.

## Map of the modules
filetypes.stet has all that a caller can use, and proved.stet has the claims that span several calls. src/signature.stet has the signatures, and src/reach.stet works out a graph's reach. The rest are in a folder for each job.

| Folder | Module | What it does |
|-|-|-|
| **src/format** | layout | It describes a graph's bytes, and names their offsets and sizes. |
| | sections, bundle | They find the parts of a graph. |
| | word, lane | A word is the fixed tests on eight bytes, and a lane is one of those bytes. |
| | screen, selector, byte_branch | They read a diagram's root, a branch's hash, and the first format's branch. |
| | searcher_entries, pattern | They read the searchers and their patterns, and try them one at a time. |
| | batch, sieve | They read and check a batch and its sieves. A sieve also packs itself, and sweeps a file. |
| **src/build** | catalog | It builds a whole graph. Start here. |
| | candidates | It sorts the signatures of one kind, and tidies their tests. |
| | compile | It makes one diagram, which is either audited or a plain list. |
| | plan, screen_plan | They grow a diagram's nodes, and its screen. |
| | divide, columns, split, branch | They choose a list's best offsets, take in nearby bytes, and find a hash. |
| | pack | It writes a diagram. |
| | batch_plan | It puts searchers into sieves, and writes the batches. |
| | anchor, anchor_choice, census | They list each searcher's possible keys, choose one, and estimate what each would cost. |
| **src/audit** | audit, screen_audit | They check that a new diagram's nodes, and its screen, can't hide a match. |
| | batch_audit | It checks the same of new sieves. |
| | implied | It works out what a file must have if it matches a record. |
| **src/load** | graph_validation, diagram_validation | They check bytes from outside, as a whole graph and as one diagram. |
| | cost | It refuses a diagram that would make a lookup repeat its work. |
| **src/lookup** | fixed_lookup, walk, record | They're a lookup's first half, which goes through the screen, the nodes and the records. |
| | search_lookup, batch_lookup | They're its second half, which goes through the batches, and each batch's members. |
| | winner, answer | They make the answer. `is_right` in answer.stet states the main rule. |
| | evidence, search_evidence | They gather the bytes that proved it. |
| | source, reader | They supply a file's bytes, from memory or on demand. |
| **src/spec** | shape, paths, contents | These are only for proofs. They say what a diagram's bytes mean, where it leads a file, and when its records are those of some signatures. |

A module's own tests are beside it. In tests/, the .tests files try the package as a caller would, and the .stet files are the helpers that all tests share:

| Helper | What it has |
|-|-|
| plain | It's the slow, plain version, and must never call the package's code. |
| lookups | It records a lookup's reads, and compares its answer with the plain one. |
| catalogs, samples, disk, words, real | They make signatures, files and graphs. |
| forgeries | It mends a forged graph's checksum, and checks its evidence. |
| saved | It has the graphs in tests/saved/, which must never change, and their signatures. |

The scripts in test/ try the largest inputs, a lookup's memory, an importer's proofs and README.md's example. slow/importers.sh releases two importers, so run it by hand after a change to any claim.

## How it works
### Fixed tests
The builder starts with one list of all the signatures. For as long as there's room, it takes the longest list and replaces it with branches, on the offsets that rule out the most candidates. A branch takes in up to three neighboring bytes if most of its candidates test them, and finds its arm by a hash. Candidates that don't test a branch's bytes wait in one node that all its arms lead on to, and nodes with the same job are shared.

The screen tries each of its branches, and one comparison for each format at a rare offset. It first prefetches the parts of the file that those will read. For a file that's read on demand, it asks about one byte for each. A lookup remembers its best match, and doesn't walk where nothing can beat it. A diagram's format is FTG2. One in FTG1 still loads, but has no screen.

### Searches
A graph with searches is in the format FTG3, which keeps the searchers beside the diagram. A lookup walks the diagram first. The searchers that outrank its answer then take turns, best first, and nothing is read for a search until its signature's turn has come and its fixed tests have passed.

Given room, they share their work through sieves, which get the spare room before branches do. The builder picks a rare few bytes of each searcher as its key, ignoring letter case in a pattern. A sieve is for keys with one mask, whose ranges overlap and begin within 255 bytes of each other. A batch can have 255 sieves, and a member that's in none is searched by itself.

If a signature has several searches, its key is from the one that should cost the least, given the others that could share its pass. The searches before that one are its prechecks. They're left until after the sweep only where they'd read about as much as it does: if they have nearly its range, or each signature's are in a different part of the file. Fixed tests and prechecks are tried once for each different set of them. If the signatures' ranges differ, or a key has been found in vain, that can be once for each signature.

### The audit
The builder is all heuristics, so each new diagram and sieve is audited. From each signature's own tests, the audit works out that every file which matches it will be led to it. A diagram that fails, or is over its limit, gives way to a plain list, and sieves that fail are left out. So a bug in the builder can cost speed, but can't change an answer. The audit is about a seventh of a build's time, or nearly a third at 100,000 signatures.

### Claims about reading
A function that's given a source to edit and a `byte_at` should claim `is_faithful`, on a line of its own. Its comment in src/lookup/source.stet says why, and why the trait `Source` mustn't.

### The most work that a lookup can take
- For the signatures without searches, it reads no more of the graph than its size.
- A search is tried at most once, or twice if it's a precheck, and each try compares at most its starts times its bytes. The winner's are gone over again for the evidence, which is then sorted.
- A sieve hashes fewer than 100,000 offsets, and compares each with at most all its keys.

The worst search has 256 bytes and 65,536 starts, and makes 17 million comparisons. A graph of 1.1 MB can hold 2,000 of those.

## Benchmarks
These times are all from one core of one shared machine, and vary by up to twice from run to run. So judge a change by comparing two builds with `stet profile`.

package.counts has the branch counts that builds are optimized by. After you change the busy code or rename its modules, take them again with `stet build bench/scan.stet -o tmp/scan --profile --for-package -- tmp/scan tmp/graph`.

### The scan of a disk
Run `stet build bench/scan.stet -o tmp/scan`, and then `tmp/scan tmp/graph`. It looks up the first 4 KiB of 100,000 files, and reads one file in ten on demand. To give it a real catalog as a second argument, make one from a magic.mgc with bench/from_libmagic.py, or from shared-mime-info's with bench/from_freedesktop.py.

| Catalog | Build | Graph | Load | Scan | Scan, with the files in the cache |
|-|-:|-:|-:|-:|-:|
| 6,000 made up, and shaped like libmagic's | 4.7 ms | 629 KB | 0.5 ms | 50 ms | 30 ms |
| libmagic's 6,050 with fixed offsets | 5.8 ms | 660 KB | 0.5 ms | 49 ms | 30 ms |
| freedesktop's 909 | 1.1 ms | 93 KB | 0.1 ms | 1,800 ms | 1,900 ms |

Much of the first two scans is waiting for the files' memory, so their order matters. A lookup in freedesktop's needs about 2,100 bytes, since a few of its ranges are wide.

### Fixed tests
These are from `stet build bench/main.stet -o tmp/bench`. The last column tries every signature, even after a match.

| Signatures | Build | Graph | Bytes needed | `identify` | Trying each in turn |
|-|-:|-:|-:|-:|-:|
| 5 | 0.06 ms | 0.8 KB | 7 | 0.05 µs | 0.03 µs |
| 5,000, mostly near the start of the file | 3.4 ms | 0.5 MB | 41 | 0.28 µs | 12 µs |
| 100,000 of the same kind | 89 ms | 9 MB | 94 | 0.51 µs | 740 µs |
| 5,000, scattered over 4,000 offsets | 4.1 ms | 0.6 MB | 837 | 2.7 µs | 12 µs |
| 5,000, with one-bit masks | 59 ms | 3.1 MB | 21 | 4 µs | 94 µs |
| 5,000, all zeros but for one byte | 32 ms | 1.3 MB | 51 | 0.26 µs | 160 µs |

### Searches
These are from `stet build bench/search.stet -o tmp/search`. Each signature searches at 0 to 256 for its own eight letters, in 4 KiB of text that has none of them.

| Signatures | Build | Graph | `identify` | `identify_with` | `identify` in a plain list |
|-|-:|-:|-:|-:|-:|
| 50 | 0.09 ms | 6 KB | 1 µs | 5.4 µs | 22 µs |
| 5,000 | 4.2 ms | 605 KB | 1.1 µs | 5.9 µs | 2,000 µs |
| 50, ignoring case | 0.06 ms | 6 KB | 1 µs | 5.7 µs | 23 µs |
| 5,000, ignoring case | 3.6 ms | 605 KB | 1.2 µs | 6.7 µs | 2,200 µs |
| 5,000, with sizes, ranges and masks that differ a little | 5.5 ms | 598 KB | 3.4 µs | 12 µs | 2,100 µs |
| 5,000, each with fixed tests of its own too | 3.6 ms | 725 KB | 0.22 µs | 0.28 µs | 21 µs |
