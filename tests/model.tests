// The spec, done the slow and obvious way: keep every link, and start over for each question. It
// shares no code with the package, and takes from it only the types of the answers.
import thresholds {
  Cutoff, Growth, LargeFrom, Meeting, Outcome, ProfileStep, Stretch, StretchEnd, StretchStart,
  Totals,
}

pub data Link<K: Owned, Level: Owned> { a: K, b: K, level: Level }

pub data Model<K: Key + Ordered + Copy + Owned, Level: Ordered + Copy + Owned> {
  keys: Set<K> = Set(),
  links: List<Link<K, Level>> = [],
  // The key of each call of `add`, with repeats.
  added: List<K> = [],
}

pub fn Model.add(edit self, key: K) {
  @keys.add(key)
  @added.push(key)
}

pub fn Model.add_link(edit self, link: Link<K, Level>) {
  @keys.add(link.a)
  @keys.add(link.b)
  @links.push(link)
}

// The groups that come from joining all the links at or below a level, in sorted order.
pub fn Model.groups(self, level: Level) -> List<List<K>> {
  var groups: List<List<K>> = @keys.map(key => [key])
  for link in @links {
    if link.level > level { continue }
    merged = groups.filter(group => group.has(link.a) or group.has(link.b)).flat_map(group => group)
    groups.retain(group => not group.has(link.a) and not group.has(link.b))
    groups.push(merged.sorted())
  }

  groups.sorted()
}

// The key in a group that was added first, or its lowest if they were all only linked.
pub fn Model.original(self, group: [K]) -> K? {
  for key in @added {
    if group.has(key) { return key }
  }

  group.min()
}

// What it would change to add a link.
pub fn Model.outcome(self, link: Link<K, Level>) -> Outcome<Level> {
  var after = copy self
  after.add_link(link)

  // A link that changes nothing at its own level can't change anything at a higher one.
  if after.groups(link.level) == @groups(link.level) { return :redundant }
  if link.a == link.b { return :added_key }
  met = @levels().first_where(level => share_a_group(@groups(level), link.a, link.b))
  if met is some(level) { :lowered(level) } else { :joined }
}

// The levels at which something may change, in ascending order.
fn Model.levels(self) -> List<Level> {
  var levels = @links.map(link => link.level).sorted()
  levels.dedup()
  levels
}

// The groups at each of the links' levels and at some others, which give the other answers.
pub fn Model.layers(self, others: [Level]) -> Layers<K, Level> {
  Layers {
    alone: @keys.map(key => [key]),
    by_level: (@levels() + others).sorted().map(level => (level, @groups(level))),
  }
}

pub data Layers<K: Key + Ordered + Copy + Owned, Level: Ordered + Copy + Owned> {
  // The groups below every link.
  alone: List<List<K>>,
  // The groups at each level, from the lowest.
  by_level: List<(Level, List<List<K>>)>,
}

pub fn Layers.meeting(self, a: K, b: K) -> Meeting<Level> {
  (level, _) = @by_level.first_where(layer => share_a_group(layer.1, a, b)) else return :apart
  if a == b { :same_key } else { :at(level) }
}

pub fn Layers.cutoff(self, count: Int) -> Cutoff<Level> {
  if count > @alone.size { return :out_of_reach }
  if count == @alone.size { return :below_every_link }
  (level, groups) = @by_level.first_where(layer => layer.1.size <= count) else return :out_of_reach
  if groups.size == count { :at(level) } else { :skipped(level, groups.size) }
}

pub fn Layers.growth(self, key: K) -> List<Growth<Level>>? {
  var steps = List<Growth<Level>>()
  for (level, groups) in @by_level {
    group = try group_in(groups, key)
    if group.size > (steps.last()?.size else 1) { steps.push(Growth { level, size: group.size }) }
  }

  steps
}

pub fn Layers.large_from(self, key: K, least_size: Int) -> LargeFrom<Level> {
  for (level, groups) in @by_level {
    group = group_in(groups, key) else return :unknown_key
    if least_size <= 1 { return :always }
    if group.size >= least_size { return :at(level) }
  }

  :never
}

pub fn Layers.totals(self, least_size: Int) -> LayerTotals<Level> {
  LayerTotals {
    alone: totals_in(@alone, least_size),
    by_level: @by_level.map(((level, groups)) => (level, totals_in(groups, least_size))),
  }
}

// The totals of each layer, for one least size.
pub data LayerTotals<Level: Copy + Owned> { alone: Totals, by_level: List<(Level, Totals)> }

pub fn LayerTotals.profile(self) -> List<ProfileStep<Level>> {
  var steps = List<ProfileStep<Level>>()
  for at, (level, totals) in @by_level {
    before = if at == 0 { @alone } else { @by_level[at - 1].1 }
    if totals != before {
      steps.push(ProfileStep { level, groups: totals.groups, keys: totals.keys })
    }
  }

  steps
}

// Finds each level at which the number becomes `count`, and looks ahead for where that ends.
pub fn LayerTotals.stretches(self, count: Int) -> List<Stretch<Level>> {
  var parts: List<(StretchStart<Level>, Totals)> = [(:below_every_link, @alone)]
  for (level, totals) in @by_level { parts.push((:at(level), totals)) }

  var stretches = List<Stretch<Level>>()
  for at, (start, totals) in parts {
    if totals.groups != count or (at > 0 and parts[at - 1].1.groups == count) { continue }
    past = at + (parts[at..].find_where(part => part.1.groups != count) else parts.size - at)
    end: StretchEnd<Level> = if past < parts.size { :at(@by_level[past - 1].0) } else { :never }
    stretches.push(Stretch { start, end, keys: parts[past - 1].1.keys })
  }

  stretches
}

// These read an answer from the groups at one level.

fn share_a_group<K: Equal + Owned>(groups: [List<K>], a: K, b: K) -> Bool {
  groups.any(group => group.has(a) and group.has(b))
}

pub fn group_in<K: Equal + Owned>(groups: [List<K>], key: K) -> read List<K>? {
  groups.first_where(group => group.has(key))
}

pub fn large_groups_in<K: Copy + Owned>(groups: [List<K>], least_size: Int) -> List<List<K>> {
  groups.filter(group => group.size >= least_size)
}

pub fn strays_in<K: Ordered + Copy + Owned>(groups: [List<K>], least_size: Int) -> List<K> {
  groups.filter(group => group.size < least_size).flat_map(group => group).sorted()
}

pub fn totals_in<K: Copy + Owned>(groups: [List<K>], least_size: Int) -> Totals {
  large = large_groups_in(groups, least_size)
  Totals { groups: large.size, keys: large.sum(group => group.size) }
}
