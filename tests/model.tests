// The spec, done the slow and obvious way: keep every link, and start over for each question. It
// shares no code with the package.

pub data Link { a: Int, b: Int, level: Int }
pub data Model { keys: Set<Int> = Set(), links: List<Link> = [] }

pub fn Model.add_link(edit self, link: Link) {
  @keys.add(link.a)
  @keys.add(link.b)
  @links.push(link)
}

// The groups that come from joining all the links at or below a level, in sorted order.
pub fn Model.groups(self, level: Int) -> List<List<Int>> {
  var groups: List<List<Int>> = @keys.map(key => [key])
  for link in @links {
    if link.level > level { continue }
    merged = groups.filter(group => group.has(link.a) or group.has(link.b)).flat_map(group => group)
    groups.retain(group => not group.has(link.a) and not group.has(link.b))
    groups.push(merged.sorted())
  }

  groups.sorted()
}

// The levels at which something may change, in ascending order.
pub fn Model.levels(self) -> List<Int> { Set.of(@links.map(link => link.level)).keys().sorted() }

// The groups at each level that's worth asking about, from one that's below every link.
pub fn Model.layers(self) -> List<(Int, List<List<Int>>)> {
  levels = @levels()
  ([(levels.first() else 0) - 1] + levels).map(level => (level, @groups(level)))
}

pub fn share_a_group(groups: [List<Int>], a: Int, b: Int) -> Bool {
  groups.any(group => group.has(a) and group.has(b))
}
