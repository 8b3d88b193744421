# Reviews

## 2027-01-09, at 8e31101
I found no wrong answer, panic or slow call. There's one bug, which stops some programs that import the package from being released.

### Bug: an unrelated claim stops a release, for some types of key or level
Add the package to an empty program (`stet new user tool empty`, then `stet add`), and run `stet release` with this as src/main.stet:

```stet
import local/thresholds { Groups }

pub fn double(x: u8) -> Int {
  claim result >= 0

  Int(x) * 2
}

fn main() {
  var groups = Groups<Int, (F64, F64)>.new()
  _ = groups.link(1, 2, (1.0, 2.0))
  Console.print("{groups.group_count((1.0, 2.0))} {double(1)}")
}
```

**The right answer:** it's released, and prints `1 2`, as it does without the `claim` line. The claim says nothing about the package. At this commit, README.md says that keys and levels "can be of any types that have `<` and own their data", and that "a program with no claims about the package needs none of its proofs".

**What it did:** `release: FAILED: the claim at deps/local.thresholds/forest.stet:44 isn't proved.` Nothing is released. These fail too, and each is released once the claim is deleted:

| Key | Level | What isn't proved, in the package |
|-|-|-|
| `Int` | `List<Int>` | forest.stet:44 and tally.stet:133. `stet prove` fails too. |
| `Int` | `[Int; 3]` | tally.stet:92, 98 and 133 |
| `List<Text>`, with a call of `all_groups` | `Int` | thresholds.stet:390 |
| `Int` | `List<F64>` | five claims, in forest.stet and tally.stet |

With list levels, I also moved `double` to a module that doesn't import the package, and it still failed. README.md warned only of list levels, and only for claims that rely on the package. The next commit makes it describe what happens today, which doesn't mend this.

### For the owner to decide
All three are deliberate and in NOTES.md, but could hurt a user.
1. **A key that was only linked loses to any key that was added, with no warning.** After `link("m", "x", 1)` and `link("x", "a", 1)`, the original is a, which came last. After `add("z")` and `link("z", "m", 1)` it's z, the newest of all. Someone who relies on `link` to add keys, and deletes the copies, keeps the wrong record. This is the open question in NOTES.md.
2. **"Below every link" may name no level.** With `u8` levels, link a–b at 0 and b–c at 5. `cutoff(3)` is `:below_every_link`, and `stretches(3, 1)` has a stretch from there to `:at(0)`, but no level has three groups. Exact duplicates at a distance of 0 are ordinary data, and a caller who takes that answer to mean level 0 gets two groups.
3. **The default seed is known.** A star of 30,000 links that I built against it took 9 s, and 20 ms with another seed. Only a caller who passes a secret seed is safe from that.

### What I tried
- Every call against a brute-force model of my own, from an importing program, for 23 mixes of types and data. They had many ties, repeats, self-links, `add` among the links, several seeds, odd text, the extremes of each integer type, infinities, and both zeros inside pairs, arrays, lists and records.
- NaN by itself and inside a Box, a Frozen, an array, a list and a record. Each was refused, and added no key.
- An empty structure, the extremes of Int as counts and least sizes, and editing a copy.
- 13 shapes of up to a million keys and five million links, such as tied and falling stars, moving hubs, grids and chains that are lowered again and again. Each was linked in under 9 s, and no question took half a second. test/large.stet at a million keys met the README's times. On 1,000 keys, memory was the same after 100,000 links and five million.
- An importer's claims or release with about 20 pairs of types, and the three `must` lines that the README names. All but the five pairs above passed, and the `must` lines did as it says.
