# Notes

## Open questions
- SPEC.md doesn't say which way priorities run, or how ties end. The larger number wins, and between equals, the signature that was given first.
- SPEC.md doesn't say what an expected bit outside its mask means. It's ignored, as in shared-mime-info. In libmagic such a test could never pass.
- "The bytes that proved it" are taken to be those that the winning signature tests, and not those that ruled out its rivals.
- SPEC.md doesn't say when a graph is "too large". It falls back to lists at the caller's limit, or at 32 times the size of a plain list if that comes first. The caller can change the 32, and it never causes a refusal.
- SPEC.md doesn't say whether a saved graph may come from an attacker. One that's forged with a right checksum can't crash or hang a lookup, but can give any type. Only a signed graph would stop that.

## Rules that must always hold
1. I get the same answer as I would by trying every signature in priority order, whatever size limit I chose.
2. A byte beyond the end of my file never satisfies a test, even one that would accept any byte.
3. My graph is never larger than the limit that I gave.
4. My build is refused only if even a plain list won't fit, and I'm told how much room that needs.
5. The bytes that I'm shown as proof are really in my file, and are all that the winning signature tests.
6. No file, and no damaged or forged saved graph, can crash or hang my program.
7. A graph that I saved with an earlier version still loads, and gives the same answers.

## Other rules
- If a bug in the builder makes a graph that's wrong or too large, I get a plain list in its place. The answers are the same but slower, and I'm not told.
- A signature with no tests matches every file, even an empty one.
- A signature may test one offset several times, and all of those tests have to pass. If they contradict each other it matches nothing, and takes no room in the graph.
- Once my function has told `identify_with` that an offset is beyond the end, it isn't asked about any higher one.
