# Reviews

## 2027-01-08, of 7fc9d39
I found no wrong answer, evidence or reach, no panic and no graph over its limit. I found one bug of speed, which needs an unusual catalog. This machine's times are about twice README.md's.

### Bug: alike searches are tried one at a time if their signatures' fixed tests differ
- **Input.** 5,000 signatures, with a limit of 1 GiB. Signature i has "<?xml" fixed at 0, a fixed test that the byte at 8 + i % 300 is ASCII (value 00, mask 80), and a search at 0 to 256 for its own eight random letters. The file is "<?xml" and 4,091 random letters, so it passes every fixed test and no search.
- **Right answer.** Unknown, in a few µs. The searches all have one range and one mask, so NOTES.md says that they share their work. README.md said that 5,000 take at most ten times as long as 50.
- **What it did.** `identify` said unknown in 2,900 µs. The plain list takes 2,400 µs, and 50 such signatures take 22 µs. For 100,000 such files, that comes to five minutes. With i % 30 in place of i % 300, a lookup takes 1 µs.

### For the owner to decide
1. **Is a lookup of minutes a hang (rule 6)?** Take 2,000 signatures that each search at 0 to 65,535 for 255 bytes with mask 00 and then the byte ff. At the smallest limit the graph is 1.1 MB, and it loads. On 70,000 random letters, `identify` took 45 s and `identify_with` 341 s. That's within README.md's bound, but it needs no special file, so anyone who supplies a graph can stall a scan.
2. **Should more room ever mean many more reads?** Take 5,000 signatures with "RIFF" at 0, and their own eight letters at 8 + 8 × (i / 3). Of 16 KiB of letters, `identify_with` asks for 1 byte in the plain list, and 1,669 with a generous limit. With 50 signatures it's 1 and 19.
3. **Should README.md's example for the reach have a cap?** One far signature, or a forged graph, makes it hold each whole file. With a reach of 2^56 it took 2 GiB of memory for a file of 2 GiB. The text below it does warn of a large reach.
4. **Should the demo go on after a path that it can't read?** `demo a.pdf FOLDER b` prints a.pdf's type and an error, and exits with 1 without looking at b. So `demo *` stops at the first folder.
5. **A file that's replaced during `identify_with` can get a type that neither version has.** "Ax", replaced by "xB" after one read, matches "AB". Only the caller could notice the change.
6. **A build can still take a minute,** which you have settled. 60 signatures of 8,000 one-bit tests took 66 s, and 2,000 nearly alike ones of 2,048 bytes took 21 s.

### What I tried
- About 980,000 generated catalogs of up to 20,000 signatures, each saved and loaded at four limits, against my own plain version. They had ties, extreme priorities, contradictions, zero and loose masks, patterns of up to 256 bytes, and offsets around 4,096, 65,536, 2^32 and 2^56. Files were made from the signatures, and some were cut short, or at the reach. Answers, evidence and reach all agreed. No offset was asked for twice, past a known end or for a search that couldn't win, and I saw no build fall back after its audit.
- 20,000 graphs saved by four earlier versions, in FTG1, FTG2 and FTG3. All load, and have the answers and reach of a new build.
- Every cut and one-bit change of several hundred small graphs. All were refused. With the checksum mended, 750,000 loaded, and none panicked or showed a byte that wasn't in the file.
- The times of 20 shapes of catalog, at 50, 5,000 and most at 50,000 signatures. Text that has the two best signatures' words in the wrong case makes 5,000 searches take 8 to 12 times as long as 50, but that's only about 25 µs.
- The open question in NOTES.md. "AB" with masks ff and 00 matches "Ax" and not "A", so its reach does have to be 2.
- Both of README.md's examples, and a reader of real files on demand, in a separate project that imports the package. The reader proves there.
- The demo, on the edges of PDF and ISO, a PDF in a zip and in a tar, a link, a name that isn't UTF-8, devices, slow and endless pipes, and a file of 100 GiB.

## 2027-01-08, a second review, of 3239073
I looked where the first review didn't, and also found no wrong answer, evidence or reach. I found four bugs. Limits are generous unless they're given, and "own" letters are eight random ones for each search.

### Bugs, worst first
1. **A program can't be released if its function for `identify_with` changes one of its variables.**
   - **Input.** A new tool that adds the package as README.md says, and has this `main`:
     ```stet
     graph = filetypes.build([Signature { type_name: "png", tests: bytes_at(0, "PNG") }], 1000)
     var reads = 0
     found = graph.identify_with(offset => {
       reads += 1
       "PNG".get(offset)
     })

     Console.print("{found?.type_name else "unknown"} after {reads} reads")
     ```
   - **Right answer.** It's released. SPEC.md asks for a package that other programs import, and README.md allows such a function.
   - **What it did.** It runs, but `stet release` and `stet prove --thorough` fail with "the claim at deps/local.filetypes/src/source.stet:16 isn't proved", which Stet says may be a gap of its own. Without `reads += 1`, it's released. `stet prove` also fails for a reader of real files that keeps its last 4 KiB page, or just reuses a buffer of one byte.
2. **Scanning goes on after every signature has lost.**
   - **Input.** Three signatures each search first for "<?xml" at 0 to 16. One has nothing else, and the highest priority. The others also search at 0 to 65,535, for "<svg xmlns" and for "<rss version". The file is 70,000 "x"s, read on demand.
   - **Right answer.** Unknown, after about 17 reads. Once "<?xml" hasn't been found, no unfinished search could change the answer, so NOTES.md says that scanning stops.
   - **What it did.** It asked for 65,543 bytes, in 4,600 µs. At the smallest limit it asks for 17, in under 1 µs.
3. **A small graph can make `identify_with` run out of memory.** This needs an unusual or hostile catalog.
   - **Input.** 2,048 signatures, where signature i searches for "MARK" at 65,536 × i to 65,536 × i + 65,535. The graph is 128 KB. The file is 128 MiB of zeros.
   - **Right answer.** Unknown, with no crash (rule 6). README.md offers `identify_with` for a reach that's too much to read.
   - **What it did.** It took 3.1 GiB, or 25 bytes for each one read, and 13 s. With 2 GiB allowed, it ended with "The program ran out of memory". Reading the whole file for `identify` takes 129 MiB and 0.3 s.
4. **Alike searches stop sharing their work in two more ways,** which need no fixed tests. NOTES.md says that they share if their ranges overlap and begin within 255 bytes.
   - **Input.** 5,000 signatures, where signature i searches at i % 256 to 4,000 for its own letters. Another 128 each search at 2j to 2j + 1. The file is 4 KiB of random letters.
   - **Right answer.** Unknown, in about 25 µs, since the 5,000 alone take 20 µs and the 128 alone take 3.
   - **What it did.** Together they took 2,000 to 4,000 µs.
   - **Likewise,** take 5,000 signatures that each have two searches for their own letters, at 0 to 256 and at 300i to 300i + 64. On 1.6 MB of letters, a lookup takes 1 µs, or 264 reads. With the same two searches listed the other way round, it takes 1,400 µs, or 325,209 reads.

### For the owner to decide
1. **Should an importer be able to rely on the no-panic proofs?** In a module that says `must not panic`, `stet prove` rejects calls of `Graph.load`, `reach` and `identify`, as "may panic". The proofs do pass in the package itself.
2. **Is the demo's catalog good enough?** `<!DOCTYPE html>` and then `<html><body><svg>` is SVG, though a comment there means a web page to win. `<html><p>A PDF starts with %PDF-1.7` is PDF. The demo also prints a newline in a file's name as it is, so a name can forge a line.
3. **Should "at most ten times as long" hold for patterns of digits?** With seven random digits each, at 0 to 256 in a file of digits, 5,000 searches take 100 µs, and 50 take 1.6.
4. **Does a build's memory matter?** 8,192 signatures with four searches of 256 letters take about 780 MiB, for a graph of 18 MB.

### What I tried
- The real freedesktop and libmagic catalogs, each saved and loaded at 16 limits, against a model in Python. Each had 3,000 real files, and one made from each signature, some cut short or mixed with another. Answers and evidence agreed in every way of reading, and nothing was asked for beyond the reach.
- The same for 8,191 to 8,193, 16,385 and 70,000 tied searches, and for 254 to 257 groups of ranges.
- Graphs of exactly 4 GiB less a byte, with searches and without. They build, load and answer, and one byte more is refused.
- 500 lookups in small catalogs of overlapping searches. None read past the last byte that a search which could win might need.
- In an importer, both native and as JavaScript: 200 tasks on one graph with readers that wait, a lookup inside a reader, a reader that fails at each of 4,099 reads, a match at offset 2^56 - 1, and names that are empty, not ASCII or 70,000 bytes long. All were right.
- The times of about 30 more shapes of catalog, and the memory of builds with loose masks. The package's own `stet release` passes.
