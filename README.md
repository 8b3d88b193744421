# thresholds

Disjoint sets in which every union has a level, such as a distance or a date. Add links in any order, and ask at any time who is together at any level. To try another cutoff for duplicates or clusters, you just ask again.

Add it to a Stet program with `stet add PATH/TO/THIS/FOLDER local/thresholds`.

```stet
import local/thresholds { Groups }

fn main() {
  var towns = Groups<Text, Int>.new()
  _ = towns.link("Ash", "Birch", 9)
  _ = towns.link("Birch", "Cedar", 4)
  Console.print("{towns.all_groups(5)}")  // [["Ash"], ["Birch", "Cedar"]]

  Console.print("{towns.link("Ash", "Cedar", 2)}")  // lowered(9)
  Console.print("{towns.link("Ash", "Birch", 7)}")  // redundant
  Console.print("{towns.meeting("Ash", "Birch")}")  // at(4)
  Console.print("{towns.cutoff(2)}")  // at(2)
}
```

Keys and levels can be of any types that have `<` and own their data, such as Text but not Str. A key can't be a float, or hold one. demo/main.stet is a longer example.

| Call | What it does |
|-|-|
| `link(a, b, level)` | Puts two keys together from that level up, and adds them if they're new. Returns `:joined`, `:lowered(old_level)` or `:redundant`, or `:added_key` for a new key that's linked to itself. |
| `add(key)` | Adds a key that has no links yet. `has(key)` and `key_count()` say what's there. |
| `are_together(a, b, level)` | Says whether two keys are in one group. |
| `meeting(a, b)` | The lowest level at which they are: `:at(level)`, `:apart` or `:same_key`. |
| `group(key, level)` | A key's group, sorted. |
| `group_size(key, level)` | Its size, without listing it. |
| `growth(key)` | Each level at which a key's group grows, with its size there. |
| `all_groups(level)` | Every group, sorted. |
| `group_count(level)` | How many there are, without listing them. |
| `cutoff(count)` | The lowest level that has that many groups: `:at(level)`, or `:skipped(level, fewer)` if tied links jump past it. It's `:below_every_link` if the count is the number of keys, and `:out_of_reach` if it's more than that, or fewer than all the links leave. |

A key that was never added is in no group, so `group`, `group_size` and `growth` return none for it. A call that's given NaN as a level fails with `UnorderedLevel`, and changes nothing. Links can't be removed.

## Speed
The groups are kept as a forest with one node for each key, in which a lower link is spliced by zipping two paths together. Links aren't stored, so memory depends only on the number of keys.

With a million keys, a link takes about 7 microseconds on average if they come in random order, and about 14 if each is lower than all before it. `meeting`, `group_size` and `cutoff` take up to about 2. One link may take much longer, if it moves a large group. A call that returns a list also takes time to fill and sort it. To measure these, build test/large.stet and run it with a number of keys.

The forest stays shallow because its nodes are ranked at random. If your links come from someone who might want to slow you down, give `Groups.new` a secret seed. It changes no answer. Someone who knows the seed can make the time grow with the square of the number of keys, so that 30,000 links take 15 seconds.

## What's proved
These are proved for Text keys with Int, F64, Date or `(Int, F64)` levels, and for Int keys with Int levels. For any links, in any order:
- Two keys are together at a level exactly when joining all the links at or below it puts them together. `meeting` gives the lowest such level.
- `group` lists exactly those keys, once each and sorted. `group_size` is their number, and `growth` has every level at which that changes.
- `all_groups` lists each such group once, in the order of their first keys. `group_count` is the number that it lists.
- For fewer groups than keys, `cutoff` gives the lowest level that has that many. It says that a count is skipped or out of reach only when it is.
- A link that's called redundant changes nothing, and any other changes an answer. A link is refused only for NaN, and then changes nothing.
- A link's keys are together from its level up, and keys are apart unless a chain of links at or below the level connects them.
- Keys that are together at one level are together at every higher one, and the number of groups never rises with the level.
- The same keys and links give equal answers to every question, whatever their order and the seed. Equal means `==`, so one answer may say 0.0 where the other says -0.0. What `link` itself returns does depend on the links before it.
- Every call ends, and none panics, unless it runs out of memory or stack. The only recursions go down balanced trees, which are never more than 113 levels high.

### In your program
`stet add` reports 4 calls of `panic`, 31 unproved guards and 8 loops that may not terminate, because it counts them without the package's claims. For the types above, the claims rule out all but running out of stack. The guards stay in your build, so for other types, indexes and sums are checked at run time.

A program that says `must not panic` or `must terminate` can't be released with this package. `must only panic explicitly` works, and so does a `claim terminates` or `claim never panics except ["deep recursion"]` on your own function that calls it.

A program with no claims about the package needs none of its proofs. If your claims rely on it, `stet prove` repeats the proofs for your types, which takes some tens of seconds. That has also passed for levels of `Duration`, `Moment`, `Decimal`, `u8`, `F32`, `Text` and `(F64, Int)`, for records as keys and levels, and for pairs and lists of bytes as keys. It fails for levels that are lists, so those are only tested.

## What's only tested
- That the forest stays shallow, which rests on its random ranks and is what makes the calls fast. That includes links that your program draws from the same seed. Times are only measured.
- That a program can add the package and release it with unusual types, or prove its own claims from the package's (test/importers.sh).

Every call is also compared with a model that keeps all the links and starts over for each question, on generated links with ties, repeats and cycles. Those have Int and Text keys, and levels that are Ints, floats, pairs or lists, with both zeros, infinities and NaN. Inputs of 100,000 keys are compared with an ordinary union-find.
