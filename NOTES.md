# Notes

## Open questions about the spec
None.

## Rules that must always hold
1. The groups at a level are exactly those that I'd get by joining all my links at or below it.
2. Keys that are together at one level are together at every higher one.
3. The order in which my links arrive never changes an answer, nor the order of the keys in one.
4. A link is called redundant exactly when it changes no grouping at any level, so I can throw it away.
5. The level at which two keys meet, or that gives a number of groups, is the lowest that does.
6. Sizes and counts agree with the groups that are listed.
7. A link that's refused changes nothing.
8. At every level and least size, each key is either a stray or in exactly one large group. The totals, the profile, the stretches and the level at which a key stops being a stray all agree with those lists.
9. A key that isn't a stray at one level is never a stray at a higher one.
10. A group's original is one of its keys, and every key in the group gets the same one.
11. When groups merge at a higher level, the merged group's original is the original of one of them.
12. No group is empty, and a program that only panics explicitly can index any group's first key.
13. A proof of mine that doesn't rely on the package never stops my release, for the types that README.md lists.

## Other rules
- A key counts at every level once it has been added, even below its lowest link, where it's a group of one.
- A key that was never added is together with nothing, not even itself, and `meeting` says `:apart`. It's neither a stray nor in a large group.
- Infinities are ordinary levels. So are 0.0 and -0.0, which are the same level, and an answer may spell it with either sign.
- A tie that skips a count isn't broken. If tied links take the count from 5 straight to 3, then `cutoff` says that 4 is skipped, and 4 gets no stretch there.
- A link is judged redundant once, against the links before it. So that report is the one thing that does depend on arrival order.
- The seed is optional, and README.md has to keep its warning that links built against a known seed are slow.
- "Below every link" stands even when a link is at its type's lowest value, such as a `u8` distance of 0, though no level is then below it. That goes for cutoffs and stretches.
- Tied links that make one large group as they merge two others leave the number as it was, so they don't end a stretch.
- Asking when a key stops being a stray costs about as much as a group's size does. The other questions about strays cost about as much as listing all groups once, however many levels there are, and whatever the least size.
- A group's original is the key in it that was given to `add` first, and giving a key to `add` again doesn't move it. Only `add` gives a key its place, and keys that were only linked come after the others, lowest first. So the order of those calls matters to originals, and to no other answer.
- Asking for an original costs about as much as listing that key's group, and linking does no work for it.
