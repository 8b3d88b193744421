// Questions about just the groups that are big enough to matter.
//
// At a level, a group is large if it has at least `least_size` keys, and every other key is a
// stray. Every group has a key, so a least size below 1 acts as 1.

part of thresholds

// How many large groups there are, and how many keys they hold.
pub data Totals { groups: Size, keys: Size }

// The totals from this level up to the next step's.
pub data ProfileStep<Level: Owned> { level: Level, groups: Size, keys: Size }

// An unbroken run of levels that have one number of large groups. Those hold `keys` keys in its
// highest part, which is the most that they hold anywhere in it.
pub data Stretch<Level: Owned> { start: StretchStart<Level>, end: StretchEnd<Level>, keys: Size }

pub type StretchStart<Level: Owned> =
  | at(Level)         // This is its lowest level.
  | below_every_link  // It begins with every key alone.

pub type StretchEnd<Level: Owned> =
  | at(Level)  // This is the first level past it.
  | never      // It has every level from its start up.

// When a key stops being a stray.
pub type LargeFrom<Level: Owned> =
  | at(Level)    // Its group is large from this level up, and it's a stray below it.
  | always       // The least size is 1 or less, so it's large even when it's alone.
  | never        // It's a stray at every level.
  | unknown_key  // It was never added.

// What can happen to a key as the level rises, and what that adds to the totals. A large group is
// counted by its leader.
table Effect   | groups: Int | keys: Int {
  leads_large  | 1           | 1  // Its group becomes large, and it's the leader.
  enters_large | 0           | 1  // Its group becomes large, under another leader.
  steps_down   | -1          | 0  // The large group that it led becomes part of another.
}

data Change<Level: Owned> { level: Level, effect: Effect }

// Returns the large groups at a level, in the order that `all_groups` has them.
pub fn Groups.large_groups(self, level: Level, least_size: Int) -> List<List<K>>
    fails UnorderedLevel {
  claim never panics
  claim terminates
  claim fails == (level != level)
  claim if succeeds { result.all(group => group.size > 0) }
  claim if succeeds { @are_large_groups(result, level, least_size) }

  var groups = @all_groups(level)
  spec all = groups
  groups.retain(group => group.size >= least_size)
  proof @large_ones_are_kept(all, groups, level, least_size)
  groups
}

// Returns the keys that are in no large group at a level, in ascending order.
pub fn Groups.strays(self, level: Level, least_size: Int) -> List<K> fails UnorderedLevel {
  claim never panics except ["deep recursion"]
  claim terminates
  claim fails == (level != level)
  claim if succeeds { @are_strays(result, level, least_size) }

  check_level(level)
  var strays = List<K>()
  for node in 0..@keys.size {
    invariant strays.size <= node and every key: K {
      strays.count_of(key) == Int(
        @keys.position(key) is some(at) and at < node and not @is_large(key, level, least_size)
      )
    }

    proof @counts_agree(@keys.key_at(node), node)
    if @forest.group_size(node, level) < least_size { strays.push(@keys.key_at(node)) }
  }

  proof can_be_sorted(strays)
  strays.sort()
  strays
}

// Counts the large groups at a level and their keys, without listing them.
pub fn Groups.totals(self, level: Level, least_size: Int) -> Totals fails UnorderedLevel {
  claim never panics except ["deep recursion"]
  claim terminates
  claim fails == (level != level)
  claim if succeeds {
    (result.groups, result.keys) == @totals_at(level, least_size)
  }

  check_level(level)
  proof @large_nodes_are_large_keys(level, least_size)
  var totals = Totals { groups: 0, keys: 0 }
  for node in 0..@keys.size {
    invariant totals.groups == @forest.large_leaders(node, level, least_size)
    invariant totals.keys == @forest.led_by_large(node, level, least_size)

    proof @forest.one_more_leader(node, level, least_size)
    if not @forest.is_leader(node, level) { continue }
    size = @forest.group_size(node, level)
    if size >= least_size {
      totals = Totals { groups: totals.groups + 1, keys: totals.keys + size }
    }
  }

  totals
}

// Returns each level at which either total changes, from the lowest, with both totals there. Below
// them all, every key is alone.
pub fn Groups.profile(self, least_size: Int) -> List<ProfileStep<Level>> {
  claim never panics except ["deep recursion"]
  claim terminates
  claim @is_profile(result, least_size)

  var changes = @changes(least_size)
  spec unsorted = changes

  // A sort only promises an order if `<` is one. For levels that are lists of floats, that's slow
  // to find unless it's said.
  prove is_strict_weak_order(changes, (a, b) => a.level < b.level)
  changes.sort_by(change => change.level)
  proof @sorted_changes_add_up(unsorted, changes, least_size)

  alone = @totals_alone(least_size)
  var steps = List<ProfileStep<Level>>(), groups: Int = alone.groups, keys: Int = alone.keys
  for at, change in changes {
    invariant (groups, keys) == @totals_by(changes[..at], least_size)
    invariant @is_profile_up_to(changes.get(at)?.level, steps, least_size)
    invariant (groups, keys) == @totals_after(steps, least_size)
      or is_later(@totals_after(steps, least_size), (groups, keys))

    groups += change.effect.groups
    keys += change.effect.keys

    // Tied changes act together. They can't cancel out, since each adds a key or removes a group.
    if changes.get(at + 1) is some(next) and next.level == change.level {
      proof @holds_to_equal_level(change.level, next.level, steps, least_size)
      continue
    }

    prove (groups, keys)
      == @totals_by(changes[..at + 1], least_size)
      == @totals_at(change.level, least_size)
    steps.push(ProfileStep { level: change.level, groups, keys })
    proof @holds_to_next_change(changes, at, steps, least_size)
  }

  steps
}

// Returns every stretch of levels that has exactly `count` large groups, from the lowest. Each is
// as long as it can be.
pub fn Groups.stretches(self, count: Int, least_size: Int) -> List<Stretch<Level>> {
  claim never panics except ["deep recursion"]
  claim terminates
  claim @are_stretches(result, count, least_size)

  steps = @profile(least_size)
  alone = @totals_alone(least_size)
  var stretches = List<Stretch<Level>>(), keys = alone.keys
  var started: StretchStart<Level>? = if alone.groups == count { :below_every_link } else { none }
  proof @stretches_begin(steps, started, count, least_size)
  for at, step in steps {
    invariant keys == @totals_after(steps[..at], least_size).1
    invariant @are_stretches_so_far(steps, at, stretches, started, keys, count, least_size)

    spec (ended, open) = (stretches, started)
    if step.groups == count {
      if started is none { started = :at(step.level) }
    } else if started.take() is some(start) {
      stretches.push(Stretch { start, end: :at(step.level), keys })
    }

    proof @stretches_go_on(steps, at, ended, open, keys, stretches, started, count, least_size)
    keys = step.keys
  }

  proof @stretches_end(steps, stretches, started, keys, count, least_size)
  if started is some(start) { stretches.push(Stretch { start, end: :never, keys }) }
  stretches
}

// Returns the lowest level at which a key's group is large.
pub fn Groups.large_from(self, key: K, least_size: Int) -> LargeFrom<Level> {
  claim never panics except ["deep recursion"]
  claim terminates
  claim (result is :unknown_key) == not @has(key)
  claim (result is :always) == (@has(key) and least_size <= 1)
  claim match result {
    :at(lowest) => lowest == lowest
      and every level: Level { @is_large(key, level, least_size) == (lowest <= level) }
    :always => every level: Level { @is_large(key, level, least_size) }
    :never | :unknown_key => every level: Level { not @is_large(key, level, least_size) }
  }

  node = @keys.position(key) else return :unknown_key
  proof @counts_agree(key, node)
  proof @forest.no_group_is_empty(node)
  if least_size <= 1 { return :always }
  if least_size > @keys.size { return :never }
  if @forest.outgrowing_level(node, least_size - 1) is some(level) { :at(level) } else { :never }
}

// The totals below every link.
fn Groups.totals_alone(self, least_size: Int) -> Totals {
  count = if least_size <= 1 { @keys.size } else { 0 }
  Totals { groups: count, keys: count }
}

// Returns all that changes the totals, in no particular order. Each key makes at most two changes.
fn Groups.changes(self, least_size: Int) -> List<Change<Level>> {
  claim @are_changes(result, least_size)

  proof @totals_are_the_forests(least_size)
  if least_size > @keys.size { return [] }
  if least_size <= 1 {
    @changes_without_strays(least_size)
  } else {
    @changes_with_strays(least_size)
  }
}

// Every key starts as the leader of a large group, so all that it can do is step down.
fn Groups.changes_without_strays(self, least_size: Int) -> List<Change<Level>> {
  proved require least_size <= 1
  claim @are_changes_up_to(@keys.size, result, least_size)

  var changes = List<Change<Level>>()
  for node in 0..@keys.size {
    invariant @are_changes_up_to(node, changes, least_size)

    proof @forest.no_group_is_empty(node)
    level = @forest.leads_until(node) else continue
    changes.push(Change { level, effect: :steps_down })
  }

  changes
}

// Every key starts as a stray. If it's the leader when its group becomes large, it may step down
// later.
fn Groups.changes_with_strays(self, least_size: Int) -> List<Change<Level>> {
  proved require 1 < least_size <= @keys.size
  claim @are_changes_up_to(@keys.size, result, least_size)

  outgrowing_levels = @forest.all_outgrowing_levels(least_size - 1)
  var changes = List<Change<Level>>()
  for node in 0..@keys.size {
    invariant @are_changes_up_to(node, changes, least_size)

    level = outgrowing_levels[node] else continue
    proof @forest.steps_down_once(node, level)
    if not @forest.is_leader(node, level) {
      changes.push(Change { level, effect: :enters_large })
      continue
    }

    changes.push(Change { level, effect: :leads_large })
    if @forest.leads_until(node) is some(higher) {
      changes.push(Change { level: higher, effect: :steps_down })
    }
  }

  changes
}

// The claims above are written in these terms.

pub spec fn Groups.is_large(self, key: K, level: Level, least_size: Int) -> Bool {
  @has(key) and @joined_count(key, level) >= least_size
}

pub spec fn Groups.large_key_count(self, level: Level, least_size: Int) -> Int {
  opaque

  claim 0 <= result <= @key_count()

  @keys.keys().count(key => @is_large(key, level, least_size))
}

// Each large group is counted by its lowest key.
pub spec fn Groups.large_group_count(self, level: Level, least_size: Int) -> Int {
  opaque

  claim 0 <= result <= @key_count()

  @keys.keys()
    .count(key => @is_large(key, level, least_size) and lowest_joined(@links, key, level) == key)
}

pub spec fn Groups.totals_at(self, level: Level, least_size: Int) -> (Int, Int) {
  (@large_group_count(level, least_size), @large_key_count(level, least_size))
}

// The list has every large group just once, in the order of their first keys.
pub spec fn Groups.are_large_groups(
  self,
  groups: [List<K>],
  level: Level,
  least_size: Int,
) -> Bool {
  (every group in groups {
    group.size >= max(least_size, 1) and @has(group[0]) and @is_group_of(group, group[0], level)
  })
    and (every key: K {
      @is_large(key, level, least_size) == any group in groups { group.has(key) }
    })
    and every i in 0..groups.size {
      every j in 0..i { groups[j][0] < groups[i][0] }
    }
}

// The list has every stray just once, in ascending order.
pub spec fn Groups.are_strays(self, keys: [K], level: Level, least_size: Int) -> Bool {
  (every key: K {
    keys.count_of(key) == Int(@has(key) and not @is_large(key, level, least_size))
  }) and every i in 1..keys.size { keys[i - 1] <= keys[i] }
}

// The totals after some steps of a profile. Before the first, every key is alone.
pub spec fn Groups.totals_after(self, steps: [ProfileStep<Level>], least_size: Int) -> (Int, Int) {
  alone = if least_size <= 1 { @key_count() } else { 0 }
  if steps.last() is some(step) { (step.groups, step.keys) } else { (alone, alone) }
}

// The totals change at each step, and nowhere else.
pub spec fn Groups.is_profile(self, steps: [ProfileStep<Level>], least_size: Int) -> Bool {
  @is_profile_up_to(none, steps, least_size)
}

pub spec fn Groups.is_profile_up_to(
  self,
  end: Level?,
  steps: [ProfileStep<Level>],
  least_size: Int,
) -> Bool {
  @holds_until(end, steps, least_size) and every i, step in steps {
    @holds_until(step.level, steps[..i], least_size)
      and is_later(@totals_after(steps[..i], least_size), (step.groups, step.keys))
  }
}

// The last step is below `end`, and has the totals of every level from its own up to there.
pub spec fn Groups.holds_until(
  self,
  end: Level?,
  steps: [ProfileStep<Level>],
  least_size: Int,
) -> Bool {
  start = steps.last()?.level
  (end is not some(high) or (high == high and (start is not some(low) or low < high)))
    and every level: Level {
      if level == level
          and (start is not some(low) or low <= level)
          and (end is not some(high) or level < high) {
        @totals_at(level, least_size) == @totals_after(steps, least_size)
      }
    }
}

// As the level rises, the totals only change by gaining keys, or else by losing groups.
pub spec fn is_later(before: (Int, Int), after: (Int, Int)) -> Bool {
  after.1 > before.1 or (after.1 == before.1 and after.0 < before.0)
}

pub spec fn Stretch.covers<Level: Ordered + Owned>(self, level: Level) -> Bool {
  level == level
    and (@start is not :at(start) or start <= level)
    and (@end is not :at(end) or level < end)
}

// The list has every stretch just once, in order. Each ends at a level that has another number of
// large groups, and the next starts above that, so none could be longer.
pub spec fn Groups.are_stretches(
  self,
  stretches: [Stretch<Level>],
  count: Int,
  least_size: Int,
) -> Bool {
  (every stretch in stretches {
    @is_unbroken(stretch, count, least_size)
      and (stretch.end is not :at(end) or @large_group_count(end, least_size) != count)
  })
    and are_in_order(stretches)
    and (every level: Level {
      if level == level and @large_group_count(level, least_size) == count {
        any stretch in stretches { stretch.covers(level) }
      }
    })
    and (@totals_after([], least_size).0 != count
      or stretches.first()?.start is some(:below_every_link))
}

// The stretch has `count` large groups throughout, and its keys are the most that they hold.
pub spec fn Groups.is_unbroken(self, stretch: Stretch<Level>, count: Int, least_size: Int) -> Bool {
  opaque

  alone = @totals_after([], least_size)
  (if stretch.start is :at(start) {
    stretch.covers(start)
  } else {
    alone.0 == count and alone.1 <= stretch.keys
  })
    and (stretch.end is not :at(end) or end == end)
    and (every level: Level {
      if stretch.covers(level) {
        @large_group_count(level, least_size) == count
          and @large_key_count(level, least_size) <= stretch.keys
      }
    })
    and ((stretch.start is :below_every_link and stretch.keys == alone.1) or any level: Level {
      stretch.covers(level) and @large_key_count(level, least_size) == stretch.keys
    })
}

pub spec fn are_in_order<Level: Ordered + Owned>(stretches: [Stretch<Level>]) -> Bool {
  every i in 0..stretches.size {
    every j in 0..i {
      stretches[j].end is :at(end) and stretches[i].start is :at(start) and end < start
    }
  }
}
