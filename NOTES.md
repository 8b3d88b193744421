# Notes

## Open questions about the spec
None.

## Rules that must always hold
1. The groups at a level are exactly those that I'd get by joining all my links at or below it.
2. As the level rises, keys that are together stay together, and no key becomes a stray.
3. The order in which my links arrive never changes the answer to a question, nor the order of the keys in one.
4. A link is called redundant exactly when, given the links before it, it changes no grouping at any level, so I can throw it away.
5. A link that's refused changes nothing.
6. The level at which two keys meet, or that gives a number of groups, is the lowest that does.
7. At every level and least size, each key is either a stray or in exactly one large group.
8. Sizes, counts, totals, the profile, the stretches and the level at which a key stops being a stray all agree with the groups and strays that are listed.
9. A group's original is one of its keys, and every key in the group gets the same one. When groups merge at a higher level, the merged group's original is the original of one of them.
10. No group is empty, and a program that only panics explicitly can index any group's first key.
11. A proof of mine that doesn't rely on the package never stops my release, for the types that README.md lists.

## Other rules
- A key counts at every level once it has been added or linked, even below its lowest link, where it's a group of one. Until then it's together with nothing, not even itself, so `meeting` says `:apart`, and it's neither a stray nor in a large group.
- Infinities are ordinary levels. So are 0.0 and -0.0, which are the same level, and an answer may spell it with either sign.
- Tied links act together. A number of groups that they jump past gets no stretch there, and if they make one large group as they merge two others, they don't end a stretch.
