# thresholds

Disjoint sets in which every union has a level, such as a distance or a date. Add links in any order, and ask at any time who is together at any level. To try another cutoff for duplicates or clusters, you just ask again.

Add it to a Stet program with `stet add PATH/TO/THIS/FOLDER local/thresholds`.

```stet
import local/thresholds { Groups }

fn main() {
  var towns = Groups<Text, Int>.new()
  _ = towns.link("Ash", "Birch", 9)
  _ = towns.link("Birch", "Cedar", 4)
  Console.print("{towns.all_groups(5)}")  // [["Ash"], ["Birch", "Cedar"]]

  Console.print("{towns.link("Ash", "Cedar", 2)}")  // lowered(9)
  Console.print("{towns.link("Ash", "Birch", 7)}")  // redundant
  Console.print("{towns.meeting("Ash", "Birch")}")  // at(4)
  Console.print("{towns.cutoff(2)}")  // at(2)
}
```

Keys and levels can be of any types that have `<` and own their data, such as Text but not Str. A key can't be a float, or hold one. demo/main.stet is a longer example.

| Call | What it does |
|-|-|
| `link(a, b, level)` | Puts two keys together from that level up, and adds them if they're new. Returns `:joined`, `:lowered(old_level)` or `:redundant`, or `:added_key` for a new key that's linked to itself. |
| `add(key)` | Adds a key, with no links if it's new, and gives it its place in the order that picks originals. `has(key)` and `key_count()` say what's there. |
| `are_together(a, b, level)` | Says whether two keys are in one group. |
| `meeting(a, b)` | The lowest level at which they are: `:at(level)`, `:apart` or `:same_key`. |
| `group(key, level)` | A key's group, sorted. |
| `group_size(key, level)` | Its size, without listing it. |
| `growth(key)` | Each level at which a key's group grows, with its size there. |
| `original(key, level)` | The key in a key's group that was added first. |
| `all_groups(level)` | Every group, sorted. |
| `group_count(level)` | How many there are, without listing them. |
| `cutoff(count)` | The lowest level that has that many groups: `:at(level)`, or `:skipped(level, fewer)` if tied links jump past it. It's `:below_every_link` if the count is the number of keys, and `:out_of_reach` if it's more than that, or fewer than all the links leave. |

A key that was never added or linked is in no group, so `group`, `group_size`, `growth` and `original` return none for it. A call that's given NaN as a level fails with `UnorderedLevel`, and changes nothing. No group is empty, so you can take `group[0]`. Links can't be removed.

## Keeping the original
To merge duplicates, `add` your records oldest first. `original` then names the one to keep from each group, whatever their ids.

```stet
import local/thresholds { Groups }

fn main() {
  var records = Groups<Text, Int>.new()
  for id in ["m", "x", "a"] { records.add(id) }
  _ = records.link("a", "x", 1)
  _ = records.link("a", "m", 7)
  Console.print("{records.original("a", 0) else "unknown"}")  // a
  Console.print("{records.original("a", 1) else "unknown"}")  // x
  Console.print("{records.original("a", 7) else "unknown"}")  // m
  Console.print("{records.original("z", 7) else "unknown"}")  // unknown
}
```

A key gets its place the first time that you give it to `add`, and keeps it. **`link` gives no key a place,** so links can arrive in any order, even before their keys are added, without changing an original. Keys that were only linked come after all the others, and in a group that has no others, the lowest is the original.

## Data with strays
Scattered keys swamp the count of groups, so these calls take a least size. At a level, a group is *large* if it has at least that many keys, and every other key is a *stray*. A least size below 1 acts as 1, so there are then no strays.

| Call | What it does |
|-|-|
| `large_groups(level, least_size)` | The large groups, in the order that `all_groups` has them. |
| `strays(level, least_size)` | The strays, sorted. |
| `totals(level, least_size)` | How many large `groups` there are and how many `keys` they hold, without listing them. |
| `profile(least_size)` | Each `level` at which either total changes, from the lowest, with the `groups` and `keys` there. |
| `stretches(count, least_size)` | Each unbroken run of levels with exactly that many large groups, from the lowest. Its `start` is `:at(level)` or `:below_every_link`. Its `end` is `:at(level)`, the first level past it, or `:never`. Its `keys` are those that large groups hold in its highest part. |
| `large_from(key, least_size)` | When a key stops being a stray: `:at(level)`, `:always`, `:never`, or `:unknown_key` if it was never added. |

To pick a cutoff, choose a least size that's above any clump of strays and below your smallest real group. Then ask for the stretches with the number of groups that you expect. That number can rise and fall, and an early stretch often has only fragments, so compare their `keys`. The last holds the most.

```stet
import local/thresholds { Groups }

fn main() {
  // Each key is a house's place along a road. There are two towns, and farms at 18, 70 and 120.
  houses = [0, 1, 2, 5, 6, 7, 18, 30, 34, 38, 42, 70, 120]
  var road = Groups<Int, Int>.new()
  for i in 1..houses.size { _ = road.link(houses[i - 1], houses[i], houses[i] - houses[i - 1]) }

  // Counting every group parts the farthest farm from all the rest.
  Console.print("{road.cutoff(2)}")  // at(28)

  // Two groups of three or more come twice. The first time, they're the halves of one town.
  stretches = road.stretches(2, least_size: 3)
  Console.print("{stretches.map(each => (each.start, each.end, each.keys))}")  // [(at(1), at(3), 6), (at(4), at(12), 11)]

  best = stretches.last() else return
  :at(level) = best.start else return
  Console.print("{road.large_groups(level, 3)}")  // [[0, 1, 2, 5, 6, 7], [30, 34, 38, 42]]
  Console.print("{road.strays(level, 3)}")  // [18, 70, 120]

  // The later a key stops being a stray, the farther out it is.
  Console.print("{road.strays(level, 3).map(farm => road.large_from(farm, 3))}")  // [at(11), at(28), at(50)]
}
```

Any level in a stretch gives that number of groups. Its start leaves the most strays, and higher levels take in the nearer ones, as level 11 takes in the farm at 18. `profile` shows where that happens.

## After a restart
Groups can't be saved, and they don't give back their links or the order of their keys. To get the same answers after a restart, keep these yourself, and give them to a new `Groups`:
- Every link that `link` didn't call `:redundant`, with its level. They can go back in any order.
- The keys that you gave to `add`, in the order that you first gave them. Give just those to `add` again, in that order, or the originals may change.

You don't need to keep the seed.

## Speed
The groups are kept as a forest with one node for each key, in which a lower link is spliced by zipping two paths together. Links aren't stored, so memory depends only on the number of keys.

With a million keys, a link takes about 7 microseconds on average if they come in random order, and about 14 if each is lower than all before it. `meeting`, `group_size` and `cutoff` take up to about 2. One link may take much longer, if it moves a large group. A call that returns a list also takes time to fill and sort it. To measure these, build test/large.stet and run it with a number of keys.

`original` takes about as long as `group`, so ask once for each group, and not for each of its keys. It needs one more number for each key, which only `add` writes.

`large_from` costs about as much as `group_size`. The other calls about strays visit each key once, however many levels there are. `large_groups` and `strays` take about as long as `all_groups`, and `totals` takes much less. `profile` and `stretches` take up to about three times as long, at every least size, and for a million keys with Int levels they usually take less than `all_groups` does. They keep nothing between calls, so they add no time or memory to linking.

The forest stays shallow because its nodes are ranked at random. If your links come from someone who might want to slow you down, give `Groups.new` a secret seed. It changes no answer. Someone who knows the seed can make the time grow with the square of the number of keys, so that 30,000 links take 15 seconds.

## What's proved
These are proved for Text keys with Int, F64, Date or `(Int, F64)` levels, and for Int keys with Int levels. [More types](#in-your-program) have each call's own claims proved, though not the rules that compare calls. The rest run the same code, but aren't proved here. For any links, in any order:
- Two keys are together at a level exactly when joining all the links at or below it puts them together. `meeting` gives the lowest such level.
- `group` lists exactly those keys, once each and sorted. `group_size` is their number, and `growth` has every level at which that changes.
- `all_groups` lists each such group once, in the order of their first keys. `group_count` is the number that it lists.
- No group from `group`, `all_groups` or `large_groups` is empty.
- For fewer groups than keys, `cutoff` gives the lowest level that has that many. It says that a count is skipped or out of reach only when it is.
- A link that's called redundant changes nothing, and any other changes an answer. A link is refused only for NaN, and then changes nothing.
- A link's keys are together from its level up, and keys are apart unless a chain of links at or below the level connects them.
- Keys that are together at one level are together at every higher one, and the number of groups never rises with the level.
- At every level and least size, each key is either in `strays` or in exactly one of the `large_groups`, as the size of its group decides. Both lists are sorted, and `totals` counts those groups and their keys.
- A key that isn't a stray at one level isn't one at a higher level, and it's a stray exactly below the level that `large_from` gives.
- `profile` has one step at each level where the totals change, with the totals there, and no other steps.
- The `stretches` cover exactly the levels that have that many large groups. They're in order, none could be longer, and each one's `keys` is the most that large groups hold in it.
- `original` gives the key in the group that was first given to `add`, or the lowest if none was. Neither a link nor adding a key again changes any key's place.
- A group's original is one of its keys, and every key in the group gets the same one. When groups merge at a higher level, the merged group's original is the original of one of them.
- Neither the order of the links nor the seed changes the answer to any question, though one answer may say 0.0 where the other says -0.0. The order in which you `add` keys matters only to `original`. What `link` itself returns does depend on the links before it.
- Every call ends, and none panics, unless it runs out of memory or stack. The only recursions go down balanced trees, which are never more than 113 nodes deep.

`:below_every_link` doesn't promise that such a level exists. If a link is at its type's lowest value, such as a `u8` distance of 0, `cutoff` and `stretches` still give that answer, though no level is below that link.

### In your program
`stet add` reports 4 calls of `panic`, 44 unproved guards and 9 loops that may not terminate, because it counts them without the package's claims. For the types above, the claims rule out all but running out of stack. The guards stay in your build, so for other types, indexes and sums are checked at run time.

A program that says `must not panic` or `must terminate` can't be released with this package. `must only panic explicitly` works, even if you index a group's first or last key. So does a `claim terminates` or `claim never panics except ["deep recursion"]` on your own function that calls it. That claim relies on more of the package's proofs, and with keys such as `List<Text>`, it isn't proved for a function that calls `all_groups`.

**A program that has anything of its own to prove repeats the package's proofs for its types,** even if that has nothing to do with the package. `stet prove` and `stet release` then take up to a minute or two the first time.
- That's any program with a `claim`, an `invariant`, a `prove` step, a lemma or a `proved require`, which may be on a library function that it calls. Some starters come with one.
- Under `must only panic explicitly`, it's also one with a guard that `stet check` leaves for `stet prove`. A group's first or last key isn't such a guard.
- Other programs repeat none of them. A plain `require`, a `where` or a `tested claim` doesn't count.

Each call's claims are proved here for these types too:
- Int keys, with levels that are `(F64, F64)`, `[Int; 3]`, `List<Int>` or `List<F64>`.
- `List<Text>` keys with Int levels.
- Keys that are a record of a `List<Text>` and an Int, with levels that are a record of two floats.

A program with a claim has also been released with levels of `Duration`, `Moment`, `Decimal`, `u8`, `F32`, `Text` and `(F64, Int)`, and with keys that are pairs, lists or arrays of bytes, `Char` or `Bool`. The prover searches afresh for each type, so with any other, try a release early.

## What's only tested
- That the forest stays shallow, which rests on its random ranks and is what makes the calls fast. That includes links that your program draws from the same seed. Times are only measured, including those of `original` and the calls about strays. test/profile_speed.stet holds `profile` and `stretches` to their limit on a million keys, at ten least sizes.
- That a program can add the package and release it with unusual types, index a group, or prove its own claims from the package's (test/importer*.sh). The scripts in slow/ try the rest of the types above, and have to be run by hand.
- That this page's examples print what they say (test/readme.sh).

Every call is also compared with a model that keeps all the links and starts over for each question, on generated links with ties, repeats and cycles. Those have Int and Text keys, and levels that are Ints, floats, pairs or lists, with both zeros, infinities and NaN. The calls about strays are compared at every least size and count. Inputs of 100,000 keys are compared with an ordinary union-find, and test/long_chain.stet asks about strays and originals on 200,000 keys with nearly as many levels.
