# Notes

## Open questions
- Is sharing worth a few µs on other files? If 5,000 signatures have "<?xml" in 300 different sets of fixed tests, their searches share a pass, but every file has to try those 300 sets. So a file without "<?xml" takes about 2 µs, where finding them by that mark would take 0.1 µs, and 2,000 µs for a file that has it. Sharing wins today.

## Rules that must always hold
1. I get the same answer as I would by trying every signature in priority order, and each search at every start, whatever size limit I chose and however I read the file: whole, on demand, or only as far as the graph's reach.
2. A byte beyond the end of my file never satisfies a test or a pattern, even one that would accept any byte.
3. My graph is never larger than the limit that I gave, and has all that its searches need.
4. My build is refused only if even a plain list won't fit, and I'm told how much room that needs.
5. The bytes that I'm shown as proof are really in my file, and are all that the winning signature tests. Those for a search are its earliest match.
6. No file, and no damaged or forged saved graph, can crash or hang my program, with searches or without.
7. A graph that I saved with an earlier version still loads, and gives the same answers.
8. My signatures have the same reach whatever size limit I chose.
9. Saving and loading my graph doesn't change its reach.

## Other rules
- An expected bit outside its mask is ignored, in a pattern as in a fixed test.
- The bytes that I'm shown don't include those that ruled out the winner's rivals.
- A signature with no tests and no searches matches every file, even an empty one.
- A signature may test one offset several times, and all of those tests have to pass. If its fixed tests contradict each other it matches nothing, and takes no room in the graph.
- Once my function has told `identify_with` that an offset is beyond the end, it isn't asked about any higher one.
- `max_growth` never causes a refusal.
- A list is only divided if a whole branch fits, so a tight limit may leave long lists.
- A build has no limit on its time or memory, and a slow lookup within README.md's bound isn't a hang.
- More room may mean more reads for fixed tests.
- A bug in the builder gives me a right plain list and no panic, and I'm not told.
- A pattern has 1 to 256 bytes, and a range 1 to 65,536 starts. Every offset that a search could test must be one that a fixed test could have. Anything else is my mistake, and panics.
- A pattern may run past the last offset of its range, and a range past the end of my file.
- A signature's searches are independent of each other and of its fixed tests. Where a pattern was found never affects who wins.
- No byte is read for a search whose signature fails its fixed tests, or is outranked by a matching signature that has no search. Scanning stops once no unfinished search could change the answer.
- A signature's searches are tried in the order that I listed them, up to the first that fails. A shared pass for a later one only goes first if the earlier ones would read about as much, all its signatures together. A graph that an earlier version saved keeps its own order until I build it again.
- The room that a plain list needs doesn't grow with a range's width.
- A version from before searches refuses a graph that has any. One from before prechecks refuses a graph that has those, as damaged.
- A program that takes a `Signature` apart by a pattern has to name `searches`, or add `..`.
- Searches are alike if their ranges overlap and begin within 255 bytes of each other, and their masks are alike over a few bytes, apart from letter case. Given room, alike searches share a pass, and there can be 255 passes for each 8,192 signatures. The others may be tried one at a time.
- Only the looking for one key of each signature is shared. That's up to eight bytes from one of its searches, ignoring case, or four of its fixed bytes if few others have them. A signature whose key is in my file is tried by itself, so patterns from a small alphabet, such as digits, share less well. Its fixed tests, and the searches that it lists before its key's, may be tried by themselves too.
- A graph's reach is one more than the highest offset that any signature could test, or 0 if there's none. A search counts as if its pattern stood at its last start. The reach isn't rounded up or capped, so it can be 2^56.
- A signature whose fixed tests contradict each other adds nothing to the reach, and nor do its searches. One that's merely outranked counts, and so does one that can't match only because of its searches.
- Any graph tells me its reach, even one that an earlier version saved. Asking may take time in proportion to the graph's size.
- The demo reads each file only as far as its graph's reach.
