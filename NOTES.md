# Notes

## Open questions
- SPEC.md doesn't say which way priorities run, or how ties end. The larger number wins, and between equals, the signature that was given first.
- SPEC.md doesn't say what an expected bit outside its mask means. It's ignored, as in shared-mime-info. In libmagic such a test could never pass.
- "The bytes that proved it" are taken to be those that the winning signature tests, and not those that ruled out its rivals.
- SPEC.md doesn't say when a graph is "too large". It falls back to lists at the caller's limit, or at 32 times the size of a plain list if that comes first. The caller can change the 32, and it never causes a refusal.
- SPEC.md speaks of falling back to "short lists", but doesn't say how short. A list is only divided if a whole branch fits, so a tight limit can leave thousands in one. With 16 KB more than a plain list, libmagic's signatures take 5 µs a lookup, and with 48 KB more, 0.3. The alternative is a smaller branch on just some of a byte's bits.
- SPEC.md doesn't say how long a build may take. It has no limit on its work, so signatures that are thousands of bytes long, and nearly alike or loosely masked, can take minutes. The alternative is to stop early and leave longer lists.
- SPEC.md doesn't say what a bug in the builder should do. If one makes a graph that's wrong or too large, I get a plain list in its place, and I'm not told. The answers are the same, but about 25 times slower for 6,000 signatures. The alternative is a panic.
- SPEC.md doesn't say whether a saved graph may come from an attacker. One that's forged with a right checksum can't crash or hang a lookup, but can give any type. Only a signed graph would stop that.

## Rules that must always hold
1. I get the same answer as I would by trying every signature in priority order, whatever size limit I chose.
2. A byte beyond the end of my file never satisfies a test, even one that would accept any byte.
3. My graph is never larger than the limit that I gave.
4. My build is refused only if even a plain list won't fit, and I'm told how much room that needs.
5. The bytes that I'm shown as proof are really in my file, and are all that the winning signature tests.
6. No file, and no damaged or forged saved graph, can crash or hang my program.
7. A graph that I saved with an earlier version still loads, and gives the same answers.

## Other rules
- A signature with no tests matches every file, even an empty one.
- A signature may test one offset several times, and all of those tests have to pass. If they contradict each other it matches nothing, and takes no room in the graph.
- Once my function has told `identify_with` that an offset is beyond the end, it isn't asked about any higher one.
