# Notes

## Open questions about the spec
- **What if no level gives the chosen number of groups?** Links with equal levels can take the count from 5 straight to 3. Asked for 4, the package says that it's skipped, and gives that level and its count. It doesn't break the tie, since that would split keys that the spec puts together.
- **Is a link redundant if a later one makes it needless?** A link is judged once, against the links that came before it. So this report is the one thing that does depend on arrival order.
- **Must it be fast on hostile links without a secret seed?** The default seed is fixed, so the package needs no permissions and its times repeat. But links that are built against a known seed take quadratic time. The alternatives are to make the seed a required argument, or to draw it from `Random`.
- **Is an answer changed if only the sign of a zero is?** If some links are at 0.0 and others at -0.0, arrival order decides which one an answer gives. They're equal and print alike, so it takes `1.0 / level` or `bits()` to tell. Generic code can't see the sign, so the alternative is for callers to add 0.0 to each level.
- **What is the lowest level at which every key is alone?** `cutoff` says `:below_every_link`, even if a link is at the lowest level that its type has, such as a `u8` distance of 0. No level then gives that count, but generic code can't know a type's lowest value.

## Rules that must always hold
1. The groups at a level are exactly those that I'd get by joining all my links at or below it.
2. Keys that are together at one level are together at every higher one.
3. The order in which my links arrive never changes an answer, nor the order of the keys in one.
4. A link is called redundant exactly when it changes no grouping at any level, so I can throw it away.
5. The level at which two keys meet, or that gives a number of groups, is the lowest that does.
6. Sizes and counts agree with the groups that are listed.
7. A link that's refused changes nothing.

## Other rules
- A key counts at every level once it has been added, even below its lowest link, where it's a group of one.
- A key that was never added is together with nothing, not even itself, and `meeting` says `:apart`.
- Infinities are ordinary levels. So are 0.0 and -0.0, which are the same level, and an answer may spell it either way.
