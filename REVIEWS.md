# Reviews

## 2027-01-09, at 8e31101
I found no wrong answer, panic or slow call. There's one bug, which stops some programs that import the package from being released.

### Bug: an unrelated claim stops a release, for some types of key or level
Add the package to an empty program (`stet new user tool empty`, then `stet add`), and run `stet release` with this as src/main.stet:

```stet
import local/thresholds { Groups }

pub fn double(x: u8) -> Int {
  claim result >= 0

  Int(x) * 2
}

fn main() {
  var groups = Groups<Int, (F64, F64)>.new()
  _ = groups.link(1, 2, (1.0, 2.0))
  Console.print("{groups.group_count((1.0, 2.0))} {double(1)}")
}
```

**The right answer:** it's released, and prints `1 2`, as it does without the `claim` line. The claim says nothing about the package. At this commit, README.md says that keys and levels "can be of any types that have `<` and own their data", and that "a program with no claims about the package needs none of its proofs".

**What it did:** `release: FAILED: the claim at deps/local.thresholds/forest.stet:44 isn't proved.` Nothing is released. These fail too, and each is released once the claim is deleted:

| Key | Level | What isn't proved, in the package |
|-|-|-|
| `Int` | `List<Int>` | forest.stet:44 and tally.stet:133. `stet prove` fails too. |
| `Int` | `[Int; 3]` | tally.stet:92, 98 and 133 |
| `List<Text>`, with a call of `all_groups` | `Int` | thresholds.stet:390 |
| `Int` | `List<F64>` | five claims, in forest.stet and tally.stet |

With list levels, I also moved `double` to a module that doesn't import the package, and it still failed. README.md warned only of list levels, and only for claims that rely on the package. The next commit makes it describe what happens today, which doesn't mend this.

### For the owner to decide
All three are deliberate and in NOTES.md, but could hurt a user.
1. **A key that was only linked loses to any key that was added, with no warning.** After `link("m", "x", 1)` and `link("x", "a", 1)`, the original is a, which came last. After `add("z")` and `link("z", "m", 1)` it's z, the newest of all. Someone who relies on `link` to add keys, and deletes the copies, keeps the wrong record. This is the open question in NOTES.md.
2. **"Below every link" may name no level.** With `u8` levels, link a–b at 0 and b–c at 5. `cutoff(3)` is `:below_every_link`, and `stretches(3, 1)` has a stretch from there to `:at(0)`, but no level has three groups. Exact duplicates at a distance of 0 are ordinary data, and a caller who takes that answer to mean level 0 gets two groups.
3. **The default seed is known.** A star of 30,000 links that I built against it took 9 s, and 20 ms with another seed. Only a caller who passes a secret seed is safe from that.

### What I tried
- Every call against a brute-force model of my own, from an importing program, for 23 mixes of types and data. They had many ties, repeats, self-links, `add` among the links, several seeds, odd text, the extremes of each integer type, infinities, and both zeros inside pairs, arrays, lists and records.
- NaN by itself and inside a Box, a Frozen, an array, a list and a record. Each was refused, and added no key.
- An empty structure, the extremes of Int as counts and least sizes, and editing a copy.
- 13 shapes of up to a million keys and five million links, such as tied and falling stars, moving hubs, grids and chains that are lowered again and again. Each was linked in under 9 s, and no question took half a second. test/large.stet at a million keys met the README's times. On 1,000 keys, memory was the same after 100,000 links and five million.
- An importer's claims or release with about 20 pairs of types, and the three `must` lines that the README names. All but the five pairs above passed, and the `must` lines did as it says.

## 2027-01-09, at dc9aae2
I looked where the review above didn't, and found no wrong answer, panic or lost data. Its bug is still there, and stops programs that README.md says are safe from it. One of README.md's times is also too low.

### Bug: a release fails with no claim at all, and for records
Add the package to an empty program as above, and run `stet release` with this as src/main.stet:

```stet
must only panic explicitly

import local/thresholds { Groups }

fn main() {
  var groups = Groups<Int, (F64, F64)>.new()
  _ = groups.link(1, 2, (1.0, 2.0))
  for group in groups.all_groups((1.0, 2.0)) { Console.print("{group[0]}") }
}
```

**The right answer:** it prints `1`, as it does without the first line, or else the release asks only about the program's own index. README.md says that "`must only panic explicitly` works", and that "a program with no claims needs none of the package's proofs".

**What it did:** `release: FAILED: the claim at deps/local.thresholds/forest.stet:44 isn't proved.` With the same types and no `claim` line, these fail in the same way:
- A program with an unrelated `invariant` in a loop, or an unrelated `proved require`.
- The starter from `stet new DIR server no-accounts`, with one more route that calls `link` and `group_count`. It comes with a `proved require`. With `F64` levels, it's released.

README.md also says that the proofs have passed "for records as keys and levels". That depends on their fields. With the unrelated claim from the review above, these two fail, and each is released once it's deleted. Both records say `is Ordered`.

| Key | Level | What isn't proved, in the package |
|-|-|-|
| `Int` | `data Score { km: F64, cost: F64 }` | forest.stet:44 |
| `data Who { names: List<Text>, born: Int }`, with a call of `all_groups` | `Int` | thresholds.stet:390 |

### Small bug: with a large least size, `profile` is slower than README.md says
With Int keys and levels, for each i from 1 to 999,999, link i to a random lower key at a random level below a million. Then call `profile(333_333)`.

**The right answer:** README.md says "up to about three times as long" as `all_groups`, or "about a second for a million keys".

**What it did:** in four runs it took 1.9 to 3.7 s, which was 5 to 8 times as long as `all_groups(500_000)`. `profile(5)` took 0.6 to 1.4 s.

### For the owner to decide
The three points above still stand. These aren't bugs, but README.md mentions neither.
1. **Groups can't be saved.** A record that holds one is refused if it says `is Bytes`, and no call gives back the links or the order of the added keys. To survive a restart, a program has to keep both itself, so it still needs the second table that the ticket on originals wanted to drop.
2. **Under `must only panic explicitly`, `group[0]` isn't proved** for a group from `all_groups`, even with `F64` levels, though the package claims that none is empty. With `group.first() else …`, the program is released.

### What I tried
- A library that wraps the package, released for JavaScript, Wasm and Python. The first two matched a brute-force model of mine on about 1,500 runs, with ties, infinities, both zeros, NaN, extreme seeds, and keys that UTF-8 and UTF-16 sort differently. All three did the ticket's chain of 200,000 keys in under a second.
- One structure behind a locked port, with 32 tasks on four cores linking and counting at once, and answers written as JSON.
- An importer's unoptimized tests and `stet run` on 200,000 keys, and `stet prove deps`, which passed in three minutes without the saved proofs.
- Importers that have a claim and ask every question about groups, with 19 pairs of types. They included ranged and distinct types, Uuid, `[u8; 32]`, Frozen, Char, Bool and records. All but the two above were released, and gave the right answers.
- Five shapes of up to a million keys, with long paths, pairs and multiples of 2^40 as keys, Text levels, and questions between the links. Linking took at most 15 s, and no question but that `profile` took over 1.5 s.
