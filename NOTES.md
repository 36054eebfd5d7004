# Notes

## Rules that must always hold
1. I get the same answer as I would by trying every signature in priority order, and each search at every start, whatever size limit I chose and however I read the file: whole, on demand, or only as far as the graph's reach.
2. A byte beyond the end of my file never satisfies a test or a pattern, even one that would accept any byte.
3. My graph has all that its searches need, and is never larger than the limit that I gave. My build is refused only if even a plain list won't fit, and I'm told how much room that needs.
4. The bytes that I'm shown as proof are really in my file, and are just those that the winning signature tests. Those for a search are its earliest match.
5. No file, and no damaged or forged saved graph, can crash or hang my program. A slow lookup within README.md's bound isn't a hang.
6. A graph that I saved with an earlier version still loads, and gives the same answers.
7. My signatures have the same reach at any size limit, and after their graph has been saved and loaded.

## Other rules
- An expected bit outside its mask is ignored, in a pattern as in a fixed test.
- A signature with no tests and no searches matches every file, even an empty one.
- A signature may test one offset several times, and all of those tests have to pass. If its fixed tests contradict each other, it matches nothing.
- A pattern may run past the last offset of its range, and a range past the end of my file.
- A signature's searches are independent of each other and of its fixed tests. Where a pattern was found never affects who wins.
- A list is only divided if a whole branch fits, so a tight limit may leave long lists.
- More room may mean more reads for fixed tests.
- Scanning stops once no unfinished search could change the answer.
- A shared pass for one of a signature's later searches only goes ahead of its earlier ones if those would read about as much, counting all the signatures in the pass.
- Searches are alike if their ranges overlap and begin within 255 bytes of each other, and their masks are alike over a few bytes, apart from letter case. Given room, alike searches share a pass, and there can be 255 passes for each 8,192 signatures. The others may be tried one at a time.
- Only the looking for one key of each signature is shared. That's up to eight bytes from one of its searches, ignoring case, or four of its fixed bytes if few others have them. A signature whose key is in my file is tried by itself. Its fixed tests, and the searches that it lists before its key's, may be tried by themselves too.
- Sharing is worth a few µs on other files. If 5,000 signatures have "<?xml" in 300 different sets of fixed tests, their searches share a pass, although a file without "<?xml" then has to try all 300 sets.
