# Reviews

## 2027-01-08, of 7fc9d39
I found no wrong answer, evidence or reach, no panic and no graph over its limit. I found one bug of speed, which needs an unusual catalog. This machine's times are about twice README.md's.

### Bug: alike searches are tried one at a time if their signatures' fixed tests differ
- **Input.** 5,000 signatures, with a limit of 1 GiB. Signature i has "<?xml" fixed at 0, a fixed test that the byte at 8 + i % 300 is ASCII (value 00, mask 80), and a search at 0 to 256 for its own eight random letters. The file is "<?xml" and 4,091 random letters, so it passes every fixed test and no search.
- **Right answer.** Unknown, in a few µs. The searches all have one range and one mask, so NOTES.md says that they share their work. README.md said that 5,000 take at most ten times as long as 50.
- **What it did.** `identify` said unknown in 2,900 µs. The plain list takes 2,400 µs, and 50 such signatures take 22 µs. For 100,000 such files, that comes to five minutes. With i % 30 in place of i % 300, a lookup takes 1 µs.

### For the owner to decide
1. **Is a lookup of minutes a hang (rule 6)?** Take 2,000 signatures that each search at 0 to 65,535 for 255 bytes with mask 00 and then the byte ff. At the smallest limit the graph is 1.1 MB, and it loads. On 70,000 random letters, `identify` took 45 s and `identify_with` 341 s. That's within README.md's bound, but it needs no special file, so anyone who supplies a graph can stall a scan.
2. **Should more room ever mean many more reads?** Take 5,000 signatures with "RIFF" at 0, and their own eight letters at 8 + 8 × (i / 3). Of 16 KiB of letters, `identify_with` asks for 1 byte in the plain list, and 1,669 with a generous limit. With 50 signatures it's 1 and 19.
3. **Should README.md's example for the reach have a cap?** One far signature, or a forged graph, makes it hold each whole file. With a reach of 2^56 it took 2 GiB of memory for a file of 2 GiB. The text below it does warn of a large reach.
4. **Should the demo go on after a path that it can't read?** `demo a.pdf FOLDER b` prints a.pdf's type and an error, and exits with 1 without looking at b. So `demo *` stops at the first folder.
5. **A file that's replaced during `identify_with` can get a type that neither version has.** "Ax", replaced by "xB" after one read, matches "AB". Only the caller could notice the change.
6. **A build can still take a minute,** which you have settled. 60 signatures of 8,000 one-bit tests took 66 s, and 2,000 nearly alike ones of 2,048 bytes took 21 s.

### What I tried
- About 980,000 generated catalogs of up to 20,000 signatures, each saved and loaded at four limits, against my own plain version. They had ties, extreme priorities, contradictions, zero and loose masks, patterns of up to 256 bytes, and offsets around 4,096, 65,536, 2^32 and 2^56. Files were made from the signatures, and some were cut short, or at the reach. Answers, evidence and reach all agreed. No offset was asked for twice, past a known end or for a search that couldn't win, and I saw no build fall back after its audit.
- 20,000 graphs saved by four earlier versions, in FTG1, FTG2 and FTG3. All load, and have the answers and reach of a new build.
- Every cut and one-bit change of several hundred small graphs. All were refused. With the checksum mended, 750,000 loaded, and none panicked or showed a byte that wasn't in the file.
- The times of 20 shapes of catalog, at 50, 5,000 and most at 50,000 signatures. Text that has the two best signatures' words in the wrong case makes 5,000 searches take 8 to 12 times as long as 50, but that's only about 25 µs.
- The open question in NOTES.md. "AB" with masks ff and 00 matches "Ax" and not "A", so its reach does have to be 2.
- Both of README.md's examples, and a reader of real files on demand, in a separate project that imports the package. The reader proves there.
- The demo, on the edges of PDF and ISO, a PDF in a zip and in a tar, a link, a name that isn't UTF-8, devices, slow and endless pipes, and a file of 100 GiB.
