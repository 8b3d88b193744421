// The spec, done the slow and obvious way: keep every link, and start over for each question. It
// shares no code with the package.

pub data Link<K: Owned, Level: Owned> { a: K, b: K, level: Level }

pub data Model<K: Key + Ordered + Copy + Owned, Level: Ordered + Copy + Owned> {
  keys: Set<K> = Set(),
  links: List<Link<K, Level>> = [],
  // The key of each call of `add`, with repeats.
  added: List<K> = [],
}

pub fn Model.add(edit self, key: K) {
  @keys.add(key)
  @added.push(key)
}

pub fn Model.add_link(edit self, link: Link<K, Level>) {
  @keys.add(link.a)
  @keys.add(link.b)
  @links.push(link)
}

// The groups that come from joining all the links at or below a level, in sorted order.
pub fn Model.groups(self, level: Level) -> List<List<K>> {
  var groups: List<List<K>> = @keys.map(key => [key])
  for link in @links {
    if link.level > level { continue }
    merged = groups.filter(group => group.has(link.a) or group.has(link.b)).flat_map(group => group)
    groups.retain(group => not group.has(link.a) and not group.has(link.b))
    groups.push(merged.sorted())
  }

  groups.sorted()
}

// The key in a group that was added first, or its lowest if they were all only linked.
pub fn Model.original(self, group: [K]) -> K? {
  for key in @added {
    if group.has(key) { return key }
  }

  group.min()
}

// The levels at which something may change, in ascending order.
pub fn Model.levels(self) -> List<Level> {
  var levels = @links.map(link => link.level).sorted()
  levels.dedup()
  levels
}

// The groups at each of the links' levels and at some others, from the lowest.
pub fn Model.layers(self, others: [Level]) -> List<(Level, List<List<K>>)> {
  (@levels() + others).sorted().map(level => (level, @groups(level)))
}

pub fn share_a_group<K: Equal + Owned>(groups: [List<K>], a: K, b: K) -> Bool {
  groups.any(group => group.has(a) and group.has(b))
}
