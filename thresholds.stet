// Disjoint sets in which every union has a level, such as a distance or a date.
//
// Links can arrive in any order, and questions can be asked between them. The groups at a level are
// those that come from joining all the links at or below it.

pub module

part strays, proofs/thresholds, proofs/strays, proofs/profile, proofs/stretches

import ./forest { Forest }
import ./joining { joined, lowest_joined, merge_count }

pub type Link<K, Level> = joining.Link<K, Level>

// A set of keys, and how they're grouped at every level. A key that was never added is in no group.
pub type Groups<K: Key + Ordered + Copy + Owned, Level: Ordered + Copy + Owned> {
  // A key's position here is the number of its node in the forest.
  keys: Map<K, ()>,
  forest: Forest<Level>,
  // Each node's place in the order that keys were given to `add`. Only `add` extends this list.
  places: List<Size?>,
  next_place: Size,
  // Every link that was accepted, even the redundant ones. Only the proofs keep these.
  pub readonly links: ProofOnly<List<Link<K, Level>>>,
}
  claim @forest.is_valid() and @forest.size() == @keys.size
  claim every link in @links { @keys.has(link.a) and @keys.has(link.b) }
  // The groups at any level equal those from joining all links at or below it.
  claim every a: K {
    every b: K {
      every level: Level { joined(@links, a, b, level) == @share_a_leader(a, b, level) }
    }
  }
  claim every level: Level { @forest.merges_up_to(level) == merge_count(@links, level) }
  claim @places.size <= @keys.size and @next_place == @places.count(place => place is not none)
  // No place is given out twice.
  claim every node, place in @places {
    if place is some(given) {
      given < @next_place and every other in 0..node { @places[other] != place }
    }
  }

// A caller's guards only get to use a claim that's short and quick to prove, so it takes this type
// to tell them that no listed group is empty.
type Group<K: Owned> = List<K> where it.size > 0

// What a link changed.
pub type Outcome<Level: Owned> =
  | joined          // Its keys had been apart at every level.
  | lowered(Level)  // Its keys had met at this higher level.
  | added_key       // It linked a new key to itself, which only added that key.
  | redundant       // It changed no grouping at any level.

// Where two keys meet.
pub type Meeting<Level: Owned> =
  | at(Level)  // They're together from this level up, and apart below it.
  | same_key   // A key is with itself at every level, so none is the lowest.
  | apart      // They're together at no level.

// Where to cut, to get a chosen number of groups.
pub type Cutoff<Level: Owned> =
  | at(Level)             // This is the lowest level that has exactly that many.
  | skipped(Level, Size)  // Tied links take the count past it, to this smaller one at this level.
  // It's the number of keys, so each has to be alone, and no level is the lowest.
  | below_every_link
  | out_of_reach  // It's more than there are keys, or fewer than all the links leave.

// From this level up, a group has at least this many keys.
pub data Growth<Level: Owned> { level: Level, size: Size }

// The level is a NaN, or holds one, so it's neither above nor below the others.
pub data UnorderedLevel {}

UnorderedLevel is Shown {
  fn text(self) -> Text { "a level can't be NaN" }
}

// The seed affects only speed. If the links come from someone who might want to slow you down, pass
// one that they can't guess.
pub fn Groups.new(seed: u64 = 0) -> Groups<K, Level> {
  claim never panics
  claim terminates
  claim result.key_count() == 0 and result.links.size == 0
  claim result.place_count() == 0 and every key: K { result.place_of(key) is none }

  Groups { keys: Map(), forest: Forest.new(seed), places: [], next_place: 0, links: proof_only([]) }
}

pub fn Groups.key_count(self) -> Size {
  claim never panics
  claim terminates

  @keys.size
}

pub fn Groups.has(self, key: K) -> Bool {
  claim never panics
  claim terminates

  @keys.has(key)
}

// Adds a key that's alone until it's linked, and gives it the next place in the order that picks
// originals. A key that a link brought in only gets its place, and one that has a place keeps it.
pub fn Groups.add(edit self, key: K) {
  claim never panics
  claim terminates
  claim every other: K { @has(other) == (other == key or (old self).has(other)) }
  claim identical(@links, old @links)
  claim @place_of(key) == ((old self).place_of(key) else (old self).place_count())
  claim @place_count() == (old self).place_count() + Int((old self).place_of(key) is none)
  claim every other: K {
    other == key or @place_of(other) == (old self).place_of(other)
  }

  node = @node_or_add(key)
  if @place(node) is not none { return }
  @places.grow_to(@keys.size, none)
  @places[node] = @next_place
  @next_place += 1
}

// Puts two keys together from the given level up, and adds either one that's new.
pub fn Groups.link(edit self, a: K, b: K, level: Level) -> Outcome<Level> fails UnorderedLevel {
  claim never panics except ["deep recursion"]
  claim terminates
  claim fails == (level != level)
  claim if fails { identical(self, old self) }
  claim if succeeds { identical(@links, old @links + [Link { a, b, level }]) }
  claim @has_same_places(old self)
  claim if succeeds {
    every key: K { @has(key) == (key == a or key == b or (old self).has(key)) }
  }

  // A redundant link leaves alone all that the answers come from, and any other changes one.
  claim if succeeds and result is :redundant {
    identical(@keys, old @keys) and identical(@forest, old @forest)
  }

  claim if succeeds and result is not :redundant {
    @are_together(a, b, level) and not (old self).are_together(a, b, level)
  }

  claim if succeeds {
    match result {
      :joined => every cut: Level { not joined(old @links, a, b, cut) }
      :lowered(met) => level < met
        and every cut: Level { joined(old @links, a, b, cut) == (met <= cut) }
      :added_key => a == b and not (old self).has(a)
      :redundant => (old self).has(a) and (old self).has(b) and joined(old @links, a, b, level)
    }
  }

  check_level(level)
  known = @keys.size
  first = @node_or_add(a)
  second = @node_or_add(b)
  @links = proof_only(@links + [Link { a, b, level }])
  if first == second {
    return if @keys.size > known { :added_key } else { :redundant }
  }

  proof @forest.groups_nest(first, second)
  if @forest.leader(first, level) == @forest.leader(second, level) { return :redundant }

  if @forest.join(first, second, level) is some(higher) { :lowered(higher) } else { :joined }
}

pub fn Groups.are_together(self, a: K, b: K, level: Level) -> Bool fails UnorderedLevel {
  claim never panics
  claim terminates
  claim fails == (level != level)
  claim if succeeds {
    result == (@has(a) and @has(b) and joined(@links, a, b, level))
  }

  check_level(level)
  first = @keys.position(a) else return false
  second = @keys.position(b) else return false
  @forest.leader(first, level) == @forest.leader(second, level)
}

// Returns the lowest level at which two keys are together.
pub fn Groups.meeting(self, a: K, b: K) -> Meeting<Level> {
  claim never panics
  claim terminates
  claim match result {
    :at(lowest) => a != b
      and lowest == lowest
      and every level: Level { joined(@links, a, b, level) == (lowest <= level) }
    :same_key => a == b and @has(a)
    :apart => every level: Level { not (@has(a) and joined(@links, a, b, level)) }
  }

  first = @keys.position(a) else return :apart
  second = @keys.position(b) else return :apart
  if first == second { return :same_key }
  if @forest.meeting_level(first, second) is some(level) { :at(level) } else { :apart }
}

// Returns the keys in a key's group, in ascending order, or none for an unknown key.
pub fn Groups.group(self, key: K, level: Level) -> List<K>? fails UnorderedLevel {
  claim never panics except ["deep recursion"]
  claim terminates
  claim fails == (level != level)
  claim if succeeds { (result is not none) == @has(key) }
  claim if succeeds and result is some(keys) { keys.size > 0 }
  claim if succeeds and result is some(keys) {
    @is_group_of(keys, key, level) and keys.size == @joined_count(key, level)
  }

  check_level(level)
  members = @forest.group(try @keys.position(key), level)
  var keys: List<K> = members.map(node => @keys.key_at(node))
  prove every other: K {
    keys.count_of(other) == Int(joined(@links, key, other, level))
  } by {
    keys_of_nodes(@keys, members, keys, other)
  }

  proof can_be_sorted(keys)
  keys.sort()
  proof @listed_keys_are_counted(keys, key, level)
  keys
}

// Returns the key in a key's group that was given to `add` first, or none for an unknown key. If
// the group's keys were only ever linked, it's the lowest, so the order of the links doesn't
// matter.
pub fn Groups.original(self, key: K, level: Level) -> K? fails UnorderedLevel {
  claim never panics except ["deep recursion"]
  claim terminates
  claim fails == (level != level)
  claim if succeeds { (result is not none) == @has(key) }
  claim if succeeds and result is some(original) { @is_original_of(original, key, level) }

  check_level(level)
  node = try @keys.position(key)
  members = @forest.group(node, level)
  var first = node
  for at, member in members {
    invariant first < @keys.size and @forest.are_together(node, first, level)
    invariant every seen in members[..at] {
      not @comes_before(@keys.key_at(seen), @keys.key_at(first))
    }

    if @precedes(member, first) { first = member }
  }

  @keys.key_at(first)
}

// Returns all the groups at a level. Each is in ascending order, and so are their first keys.
pub fn Groups.all_groups(self, level: Level) -> List<List<K>> fails UnorderedLevel {
  claim never panics
  claim terminates
  claim fails == (level != level)
  claim if succeeds { result.all(group => group.size > 0) }
  claim if succeeds {
    @are_all_groups(result, level) and result.size == @groups_left(level)
  }

  check_level(level)
  proof can_be_sorted(@keys.keys())
  keys = @keys.keys().sorted()
  proof keys_once(@keys, keys)
  by_leader = group_in_order(keys, key => @leader(key, level))
  prove every leader, group in by_leader {
    @has(group[0]) and @leader(group[0], level) == leader and @is_group_of(group, group[0], level)
  } by {
    @led_by(keys, leader, level, group)
  }

  groups = by_leader.values()
  prove every key, _ in @keys {
    by_leader.position(@leader(key, level)) is some(at) and groups[at].has(key)
  }

  proof @listed_groups_are_counted(groups, level)
  groups
}

// Returns the number of keys in a key's group, counting itself, or none for an unknown key.
pub fn Groups.group_size(self, key: K, level: Level) -> Size? fails UnorderedLevel {
  claim never panics except ["deep recursion"]
  claim terminates
  claim fails == (level != level)
  claim if succeeds { (result is not none) == @has(key) }
  claim if succeeds and result is some(size) { size == @joined_count(key, level) }

  check_level(level)
  node = try @keys.position(key)
  proof @counts_agree(key, node)
  @forest.group_size(node, level)
}

// Returns each level at which a key's group grows, from the lowest, with its size there. Below them
// all, the key is alone. Returns none for an unknown key.
pub fn Groups.growth(self, key: K) -> List<Growth<Level>>? {
  claim never panics except ["deep recursion"]
  claim terminates
  claim (result is not none) == @has(key)
  claim if result is some(steps) {
    @is_growth_so_far(key, steps)
      and every level: Level { @joined_count(key, level) <= size_after(steps) }
  }

  node = try @keys.position(key)
  proof @counts_agree(key, node)
  var steps = List<Growth<Level>>(), size: Size = 1
  while @forest.outgrowing_level(node, size) is some(level) {
    invariant @is_growth_so_far(key, steps) and size == size_after(steps) > 0
    decreases @keys.size - size

    size = @forest.group_size(node, level)
    steps.push(Growth { level, size })
  }

  steps
}

pub fn Groups.group_count(self, level: Level) -> Size fails UnorderedLevel {
  claim never panics except ["deep recursion"]
  claim terminates
  claim fails == (level != level)
  claim if succeeds { result == @groups_left(level) }

  check_level(level)
  @forest.group_count(level)
}

// Returns the lowest level at which there are `count` groups.
pub fn Groups.cutoff(self, count: Int) -> Cutoff<Level> {
  claim never panics except ["deep recursion"]
  claim terminates
  claim (result is :below_every_link) == (count == @key_count())
  claim match result {
    :at(lowest) => @groups_left(lowest) == count and @first_falls_to(count, lowest)
    :skipped(lowest, fewer) =>
      @groups_left(lowest) == fewer < count and @first_falls_to(count, lowest)
    :below_every_link => true
    :out_of_reach => not 0 <= count <= @key_count()
      or every level: Level { @groups_left(level) > count }
  }

  if not 0 <= count <= @keys.size { return :out_of_reach }
  if count == @keys.size { return :below_every_link }
  level = @forest.level_with_at_most(count) else return :out_of_reach
  reached = @forest.group_count(level)
  if reached == count { :at(level) } else { :skipped(level, reached) }
}

fn Groups.leader(self, key: K, level: Level) -> Size? {
  claim never panics
  claim terminates

  @forest.leader(try @keys.position(key), level)
}

fn Groups.place(self, node: Size) -> Size? { try @places.get(node) }

fn Groups.precedes(self, a: Size, b: Size) -> Bool {
  proved require max(a, b) < @keys.size
  claim result == @comes_before(@keys.key_at(a), @keys.key_at(b))

  match (@place(a), @place(b)) {
    (some(first), some(second)) => first < second
    (some(_), none) => true
    (none, some(_)) => false
    (none, none) => @keys.key_at(a) < @keys.key_at(b)
  }
}

fn Groups.node_or_add(edit self, key: K) -> Size {
  claim @keys.position(key) == result and identical(@links, old @links)
  claim @has_same_places(old self)
  claim every other: K {
    other == key or @keys.position(other) == (old @keys).position(other)
  }

  claim if (old self).has(key) {
    identical(self, old self)
  } else {
    @keys.size == old @keys.size + 1
  }

  known = @keys.size
  node = @keys.position_or_insert(key, ())
  if node == known { @forest.add_node() }
  node
}

// This is `group_by`, which doesn't claim the order of its groups.
fn group_in_order<K: Key + Ordered + Copy + Owned>(
  keys: [K],
  leader_of: pure fn(K) -> Size?,
) -> Map<Size?, Group<K>> {
  proved require is_ascending(keys)
  claim is_grouped(result, keys, leader_of)

  var groups = Map<Size?, Group<K>>()
  for at, key in keys {
    invariant is_grouped(groups, keys[..at], leader_of)

    leader = leader_of(key)
    if edit groups.get(leader) is some(group) { group.push(key) } else { groups[leader] = [key] }
  }

  groups
}

fn check_level<Level: Ordered>(level: Level) fails UnorderedLevel {
  if level != level { fail UnorderedLevel {} }
}

// The claims above are written in these terms, and those in joining.stet.

spec fn Groups.share_a_leader(self, a: K, b: K, level: Level) -> Bool {
  a == b
    or (@keys.position(a) is some(first)
      and @keys.position(b) is some(second)
      and @forest.are_together(first, second, level))
}

// The number of groups that's left after joining all the links at or below a level.
pub spec fn Groups.groups_left(self, level: Level) -> Int {
  @key_count() - merge_count(@links, level)
}

// There are at most `count` groups from this level up, and more below it.
pub spec fn Groups.first_falls_to(self, count: Int, lowest: Level) -> Bool {
  lowest == lowest and every level: Level { (@groups_left(level) <= count) == (lowest <= level) }
}

// The list has each key that's joined to `key`, just once, in ascending order.
pub spec fn Groups.is_group_of(self, keys: [K], key: K, level: Level) -> Bool {
  (every other: K {
    keys.count_of(other) == Int(joined(@links, key, other, level))
  }) and every i in 1..keys.size { keys[i - 1] <= keys[i] }
}

// The number of different keys that have been given to `add`.
pub spec fn Groups.place_count(self) -> Size { @next_place }

// How many of those came before this key, or none if it isn't one of them.
pub spec fn Groups.place_of(self, key: K) -> Size? { @place(try @keys.position(key)) }

pub spec fn Groups.has_same_places(self, other: Groups<K, Level>) -> Bool {
  @place_count() == other.place_count() and every key: K { @place_of(key) == other.place_of(key) }
}

// Keys come in the order that they were given to `add`, and then the others from the lowest.
pub spec fn Groups.comes_before(self, a: K, b: K) -> Bool {
  first = @place_of(a) else @place_count()
  second = @place_of(b) else @place_count()
  first < second or (first == second and a < b)
}

// It's joined to `key`, and no other such key comes before it.
pub spec fn Groups.is_original_of(self, original: K, key: K, level: Level) -> Bool {
  @has(original) and joined(@links, key, original, level) and every other: K {
    if joined(@links, key, other, level) { not @comes_before(other, original) }
  }
}

// The list has every group just once, in the order of their first keys.
pub spec fn Groups.are_all_groups(self, groups: [List<K>], level: Level) -> Bool {
  (every group in groups {
    group.size > 0 and @has(group[0]) and @is_group_of(group, group[0], level)
  })
    and (every key, _ in @keys {
      any group in groups { group.has(key) }
    })
    and every i in 0..groups.size {
      every j in 0..i { groups[j][0] < groups[i][0] }
    }
}

// The number of keys that are joined to a key, counting itself.
pub spec fn Groups.joined_count(self, key: K, level: Level) -> Int {
  opaque

  @keys.keys().count(other => joined(@links, key, other, level))
}

// Each step is at the lowest level where the group is larger than before, and has its size there.
pub spec fn Groups.is_growth_so_far(self, key: K, steps: [Growth<Level>]) -> Bool {
  every i, step in steps {
    step.size == @joined_count(key, step.level) > size_after(steps[..i]) and every level: Level {
      (@joined_count(key, level) > size_after(steps[..i])) == (step.level <= level)
    }
  }
}

pub spec fn size_after<Level: Owned>(steps: [Growth<Level>]) -> Int { steps.last()?.size else 1 }
