# thresholds

This Stet package groups things that are linked, such as duplicate records or nearby places, and lets you try any cutoff without starting over. Each link joins two *keys* at a *level*, such as a distance or a date. The groups at a level are those that come from joining all the links at or below it.

## Getting started
Add the package to your program with `stet add PATH/TO/THIS/FOLDER local/thresholds`. Then give it links in any order, and ask about any level at any time.

```stet
import local/thresholds { Groups }

fn main() {
  var towns = Groups<Text, Int>.new()
  _ = towns.link("Ash", "Birch", 9)
  _ = towns.link("Birch", "Cedar", 4)
  Console.print("{towns.all_groups(5)}")  // [["Ash"], ["Birch", "Cedar"]]

  // A lower link can come later, and `link` says what it changed.
  Console.print("{towns.link("Ash", "Cedar", 2)}")  // lowered(9)
  Console.print("{towns.link("Ash", "Birch", 7)}")  // redundant

  // Ash and Birch now meet at level 4, and the lowest level that has two groups is 2.
  Console.print("{towns.meeting("Ash", "Birch")}")  // at(4)
  Console.print("{towns.cutoff(2)}")  // at(2)
}
```

There's a longer example in demo/main.stet.

| Call | What it does |
|-|-|
| `link(a, b, level)` | Puts two keys together from that level up, and adds them if they're new. Returns `:joined`, `:lowered(old_level)`, `:redundant`, or `:added_key` for a new key that's linked to itself. |
| `add(key)` | Adds a key without linking it, and gives it its place in the order that picks originals. |
| `has(key)`, `key_count()` | Say which keys are there. |
| `all_groups(level)`, `group_count(level)` | List every group, sorted and in the order of their first keys, or just count them. |
| `group(key, level)`, `group_size(key, level)` | List a key's group, sorted, or just count its keys. |
| `are_together(a, b, level)` | Says whether two keys are in one group. |
| `meeting(a, b)` | Returns the lowest level at which they are, as `:at(level)`, `:apart` or `:same_key`. |
| `growth(key)` | Lists each level at which a key's group grows, with its size there. |
| `original(key, level)` | Returns the key in a key's group that was added first. |
| `cutoff(count)` | Returns the lowest level that has that many groups, as `:at(level)`, or `:skipped(level, fewer)` if tied links jump past it. It's `:below_every_link` if the count is the number of keys, and `:out_of_reach` if it's more than that, or fewer than all the links leave. |

- Links can't be removed, and groups can't be saved (see [After a restart](#after-a-restart)).
- A key that was never added or linked is in no group, so `group`, `group_size`, `growth` and `original` return none for it.
- A call that's given NaN as a level fails with `UnorderedLevel`, and changes nothing.
- `:below_every_link` doesn't promise that such a level exists. `cutoff` and `stretches` give it even if a link is at its type's lowest value, such as a `u8` distance of 0.
- **If someone might choose your links to slow you down, give `Groups.new` a secret seed.** It changes no answer. Someone who knows the seed can make the time grow with the square of the number of keys, so that 30,000 links take 15 seconds.

## Keeping the original
To merge duplicates, `add` your records oldest first. `original` then names the one to keep from each group.

```stet
import local/thresholds { Groups }

fn main() {
  var records = Groups<Text, Int>.new()
  for id in ["m", "x", "a"] { records.add(id) }
  _ = records.link("a", "x", 1)
  _ = records.link("a", "m", 7)
  Console.print("{records.original("a", 1) else "unknown"}")  // x
  Console.print("{records.original("a", 7) else "unknown"}")  // m
}
```

A key gets its place the first time that you give it to `add`, and keeps it. **`link` gives no key a place,** so links can arrive in any order, even before their keys are added. Keys that were only linked come after all the others, and in a group that has no others, the lowest is the original.

## Picking a cutoff when there are strays
Scattered keys swamp the count of groups, so these calls take a least size. At a level, a group is *large* if it has at least that many keys, and every other key is a *stray*. A least size below 1 acts as 1, which leaves no strays.

| Call | What it does |
|-|-|
| `large_groups(level, least_size)` | Lists the large groups, in the order that `all_groups` has them. |
| `strays(level, least_size)` | Lists the strays, sorted. |
| `totals(level, least_size)` | Counts the large `groups` and the `keys` that they hold. |
| `profile(least_size)` | Lists each `level` at which either total changes, from the lowest, with the `groups` and `keys` there. |
| `stretches(count, least_size)` | Lists each whole, unbroken run of levels with exactly that many large groups, from the lowest. Its `start` is `:at(level)` or `:below_every_link`. Its `end` is `:at(level)`, the first level past it, or `:never`. Its `keys` are the most that large groups hold in it. |
| `large_from(key, least_size)` | Returns the lowest level at which a key isn't a stray, as `:at(level)`, `:always`, `:never` or `:unknown_key`. |

Choose a least size that's above any clump of strays and below your smallest real group. Then ask for the stretches with the number of groups that you expect. There may be several, so compare both their `keys` and how wide they are. An early stretch often has only fragments. **The last holds the most keys, but it can come after real groups have merged and strays have clumped.** Real groups usually last over a wider range of levels.

```stet
import local/thresholds { Groups }

fn main() {
  // Each key is a house's place on a road. The towns are at 0 to 7 and 30 to 42, among five farms.
  houses = [0, 1, 2, 5, 6, 7, 18, 30, 34, 38, 42, 70, 95, 120, 170]
  var road = Groups<Int, Int>.new()
  for i in 1..houses.size { _ = road.link(houses[i - 1], houses[i], houses[i] - houses[i - 1]) }

  stretches = road.stretches(2, least_size: 3).map(each => (each.start, each.end, each.keys))
  Console.print("{stretches}")  // [(at(1), at(3), 6), (at(4), at(12), 11), (at(25), at(28), 14)]

  // The second stretch is much the widest, and has the two towns.
  Console.print("{road.large_groups(4, 3)}")  // [[0, 1, 2, 5, 6, 7], [30, 34, 38, 42]]
  Console.print("{road.strays(4, 3)}")  // [18, 70, 95, 120, 170]

  // In the last, the towns have merged and three farms have clumped.
  Console.print("{road.large_groups(25, 3)}")  // [[0, 1, 2, 5, 6, 7, 18, 30, 34, 38, 42], [70, 95, 120]]
}
```

A stretch's start leaves the most strays. Higher levels take in the nearer ones, as level 11 takes in the farm at 18, and `profile` shows where.

## After a restart
Groups don't give back their links or the order of their keys. To get the same answers after a restart, keep these yourself and give them to a new `Groups`, which can have any seed:
- Keep every link that `link` didn't call `:redundant`, with its level. They can go back in any order.
- Keep the keys that you gave to `add`, in the order that you first gave them. Add just those again, in that order, or the originals may change.

## Speed
Links aren't stored, so memory depends only on the number of keys. With a million keys:
- A link takes about 7 microseconds on average in random order, and about 14 if each is lower than all before it. One that moves a large group may take much longer.
- `meeting`, `group_size` and `cutoff` take up to about 2 microseconds, and `large_from` costs about as much as `group_size`. A call that returns a list also takes time to fill and sort it.
- `original` takes about as long as `group`, so ask once for each group, and not for each of its keys.
- `large_groups` and `strays` take about as long as `all_groups`, and `totals` takes much less. `profile` and `stretches` take up to about three times as long, whatever the least size and however many levels there are.

Originals and strays add no work to linking. To measure these times, build test/large.stet and run it with a number of keys.

## What's proved
These hold for any links in any order, for the [types](#types) below. **The calls** are proved to do as follows:
- Two keys are together at a level exactly when joining all the links at or below it puts them together.
- Each question in the two tables gets the answer that they describe, with nothing missing, repeated or out of order.
- No listed group is empty, so you can take `group[0]`.
- A link that's called redundant changes nothing, and any other changes an answer. A link is refused only for NaN, and then changes nothing.
- Neither a link nor adding a key again changes any key's place.
- Every call ends, and none panics, unless it runs out of memory or stack. No recursion goes down a tree that's more than 113 nodes deep.

**The laws** that compare calls are proved too:
- A link's keys are together from its level up, and keys are apart unless a chain of links at or below the level connects them.
- As the level rises, keys that are together stay together, the number of groups never rises, and no key becomes a stray.
- Each key is either a stray or in exactly one large group. Sizes, counts, cutoffs and the answers about strays agree with the groups that are listed.
- Every key in a group gets the same original, which is one of them. A merged group's original is that of one of its parts.
- Neither the order of the links nor the seed changes the answer to any question, though one may say 0.0 where the other says -0.0. The order of `add` matters only to `original`. What `link` itself returns does depend on the links before it.

## What's only tested
- The speed is only tested and measured. It rests on random ranks that keep the package's trees shallow, even if your program draws its links from the same seed.
- Scripts check that a program can add the package, index a group, prove its own claims and be released, and that this page's examples print what they say. Those in slow/ try more types, and have to be run by hand.
- Every call is also compared with a slow model, on generated links with ties, cycles, infinities and NaN. Larger tests check the answers for 100,000 to a million keys.

## Types
Keys and levels can be of any types that have `<` and own their data, such as Text but not Str. A key can't be a float, or hold one. All types run the same code, but proofs are made separately for each.

| Keys | Levels | What's known |
|-|-|-|
| `Text` | `Int`, `F64`, `Date` or `(Int, F64)` | The calls and the laws are proved. |
| `Int` | `Int` | The calls and the laws are proved. |
| `Int` | `(F64, F64)`, `[Int; 3]`, `List<Int>` or `List<F64>` | Only the calls are proved. |
| `List<Text>` | `Int` | Only the calls are proved. |
| A record of a `List<Text>` and an `Int` | A record of two floats | Only the calls are proved. |
| Pairs, lists or arrays of bytes, `Char` or `Bool` | `Duration`, `Moment`, `Decimal`, `u8`, `F32`, `Text` or `(F64, Int)` | Nothing is proved here, but each type has been released in a program that has a claim. |

The prover searches afresh for each type, so with any other, try a release early.

## If your program has proofs
**A program that has anything of its own to prove repeats the package's proofs for its types,** even if that has nothing to do with the package. `stet prove` and `stet release` then take up to a minute or two the first time. That happens if the program has a `claim`, an `invariant`, a `prove` step, a lemma or a `proved require`, which may come with a starter or be on a library function that it calls. Under `must only panic explicitly`, it also happens if `stet check` leaves a guard for `stet prove`. A plain `require`, a `where`, a `tested claim` and indexing a group's first or last key don't count.

You can use `must only panic explicitly`, but a program that says `must not panic` or `must terminate` can't be released with this package.

Your own function that calls the package can say `claim terminates` or `claim never panics except ["deep recursion"]`. **With some list types, that `never panics` claim may not be proved.** It has failed for a function that calls `all_groups`, with keys such as `List<Text>` or `List<Int>`. It has also failed for one that links and then calls `profile` or `stretches`, with `List<Text>` keys and `List<F64>` levels.

`stet add` reports 4 calls of `panic`, 43 unproved guards and 9 loops that may not terminate, because it counts them without the package's claims. For the proved types, the claims rule out all but running out of stack. The guards stay in your build, so for other types, indexes and sums are checked at run time.
