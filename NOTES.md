# Notes

## Open questions
- The ticket for searches says that programs which use none compile as they are. `Signature` has a new field with a default, so one kind doesn't: a program that takes a `Signature` apart by a pattern of just its three old fields has to add `..`. The alternative is a second type of signature, and a second `build`.
- That ticket doesn't say how alike searches have to be to share their work. They do if their ranges overlap and begin within 255 bytes of each other, and their masks are alike over a few bytes, apart from letter case. The others are right, but are searched one at a time.

## Rules that must always hold
1. I get the same answer as I would by trying every signature in priority order, and each search at every start, whatever size limit I chose and however I read the file.
2. A byte beyond the end of my file never satisfies a test or a pattern, even one that would accept any byte.
3. My graph is never larger than the limit that I gave, and has all that its searches need.
4. My build is refused only if even a plain list won't fit, and I'm told how much room that needs.
5. The bytes that I'm shown as proof are really in my file, and are all that the winning signature tests. Those for a search are its earliest match.
6. No file, and no damaged or forged saved graph, can crash or hang my program, with searches or without.
7. A graph that I saved with an earlier version still loads, and gives the same answers.

## Other rules
- An expected bit outside its mask is ignored, in a pattern as in a fixed test.
- The bytes that I'm shown don't include those that ruled out the winner's rivals.
- A signature with no tests and no searches matches every file, even an empty one.
- A signature may test one offset several times, and all of those tests have to pass. If its fixed tests contradict each other it matches nothing, and takes no room in the graph.
- Once my function has told `identify_with` that an offset is beyond the end, it isn't asked about any higher one.
- `max_growth` never causes a refusal.
- A list is only divided if a whole branch fits, so a tight limit may leave long lists.
- A build has no limit on its work.
- A bug in the builder gives me a right plain list and no panic, and I'm not told.
- A pattern has 1 to 256 bytes, and a range 1 to 65,536 starts. Every offset that a search could test must be one that a fixed test could have. Anything else is my mistake, and panics.
- A pattern may run past the last offset of its range, and a range past the end of my file.
- A signature's searches are independent of each other and of its fixed tests. Where a pattern was found never affects who wins.
- No byte is read for a search whose signature fails its fixed tests, or is outranked by a matching signature that has no search. Scanning stops once no unfinished search could change the answer.
- The room that a plain list needs doesn't grow with a range's width.
- A version from before searches refuses a graph that has any.
