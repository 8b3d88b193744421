part of forest

// Proves that a splice leaves the recorded sizes right, that they add up to each group's size, and
// that a climb finds the level at which a group outgrows a size.

// Levels rise strictly along each path.
spec fn is_rising<Level: Ordered + Owned>(nodes: [Node<Level>]) -> Bool {
  every node in 0..nodes.size {
    if nodes[node].edge is some(edge) and nodes.get(edge.parent)?.edge is some(next) {
      edge.level < next.level
    }
  }
}

spec fn Forest.has_children_below(self, node: Int, level: Level) -> Bool {
  every child in 0..@nodes.size {
    if @nodes[child].edge is some(edge) and edge.parent == node { edge.level < level }
  }
}

// What holds of the levels in a node's list of children holds of their edges.
proof fn Forest.keeps_lower_children(self, node: Int, level: Level) {
  require @lists_its_edges(), 0 <= node < @size(), level == level
  require every key: (Level, Size) {
    if @children[node].weight_of(key) > 0 { not level <= key.0 }
  }

  claim @has_children_below(node, level)

  prove every child in 0..@size() {
    if @nodes[child].edge is some(edge) and edge.parent == node {
      @children[node].weight_of((edge.level, Size(child))) > 0
    }
  }
}

// The size that's recorded for a node is one more than those of its children.
spec fn Forest.has_right_size(self, node: Int) -> Bool {
  if 0 <= node < @nodes.size <= @children.size <= max_size
      and @nodes[node].edge is some(edge)
      and edge.parent < @nodes.size {
    @children[edge.parent].weight_of((edge.level, node)) == 1 + @children[node].total()
  } else {
    true
  }
}

spec fn Forest.is_sized(self) -> Bool {
  is_rising(@nodes) and every node in 0..@nodes.size { @has_right_size(node) }
}

// Only the sizes on two paths may be stale.
spec fn Forest.is_sized_off_paths(self, a: Int, b: Int) -> Bool {
  is_rising(@nodes) and every node in 0..@nodes.size {
    @has_right_size(node) or is_on_path(@nodes, a, node, none) or is_on_path(@nodes, b, node, none)
  }
}

// A node's size has been put right, and only its old and new parents' can have gone stale.
spec fn Forest.has_sized_since(self, before: Forest<Level>, node: Int) -> Bool {
  @has_right_size(node) and every other in 0..@nodes.size {
    @has_right_size(other)
      or not before.has_right_size(other)
      or before.nodes.get(node)?.edge?.parent == other
      or @nodes.get(node)?.edge?.parent == other
  }
}

proof fn top_is_on_path<Level: Ordered + Owned>(nodes: [Node<Level>], node: Int, level: Level) {
  require is_ranked(nodes), 0 <= node < nodes.size
  decreases headroom(nodes, node)
  claim is_on_path(nodes, node, top(nodes, node, level), none)
  claim if nodes[top(nodes, node, level)].edge is some(edge) { not edge.level <= level }

  if nodes[node].edge is some(edge) { top_is_on_path(nodes, edge.parent, level) }
}

proof fn higher_paths_stay<Level: Ordered + Owned>(
  before: [Node<Level>],
  after: [Node<Level>],
  moved: Int,
  start: Int,
) {
  require is_ranked(before), differ_only_at(before, after, moved), is_above(before, start, moved)
  decreases headroom(before, start)
  claim every node in 0..before.size {
    is_on_path(after, start, node, none) == is_on_path(before, start, node, none)
  }

  if before[start].edge is some(edge) { higher_paths_stay(before, after, moved, edge.parent) }
}

// After a node is reattached, the stale sizes are on the paths from its old parent and its target.
proof fn stays_sized<Level: Ordered + Copy + Owned>(
  before: Forest<Level>,
  after: Forest<Level>,
  node: Int,
  target: Int,
  level: Level,
  parent: Int,
) {
  require is_ranked(before.nodes), is_ranked(after.nodes), is_above(before.nodes, target, node)
  require is_reattached(before.nodes, after.nodes, node, target, level),
    after.has_sized_since(before, node)
  require parent == (before.nodes[node].edge?.parent else target)
  require before.is_sized_off_paths(node, target) or before.is_sized_off_paths(parent, target)
  require before.has_children_below(node, level)
  claim after.is_sized_off_paths(parent, target)

  top_is_on_path(before.nodes, target, level)
  higher_paths_stay(before.nodes, after.nodes, node, target)
}

// Each child's recorded size counts the climbs that come in by it.
proof fn Forest.children_count_climbs(self, node: Int, level: Level) {
  require @lists_its_edges(), @is_sized(), 0 <= node < @size()
  decreases room_below(@nodes, node)
  claim 1 + @children[node].sum_up_to((level, @nodes.size)) == subtree_size(@nodes, node, level)

  spec limit: (Level, Size) = (level, @nodes.size)
  spec all = range_list(0, @nodes.size)
  spec children = @children[node]
  prove every key: (Level, Size) {
    if key <= limit and children.weight_of(key) > 0 {
      all.count(i => entry(@nodes, i, node, level) is some(its) and its == key)
        == children.weight_of(key)
    }
  } by {
    @children_count_climbs(key.1, level)
    @child_size(node, key, level)
    subtree_enters_by_its_root(@nodes, node, key, level)
  }

  children.sum_is_count(limit, @nodes.size, i => entry(@nodes, i, node, level))
  prove every i in all {
    is_on_path(@nodes, i, node, level)
      == (i == node
        or (entry(@nodes, i, node, level) is some(key)
          and key <= limit
          and children.weight_of(key) > 0))
  } by {
    enters_by_a_child(@nodes, i, node, level)
  }

  enters_by_a_child(@nodes, node, node, level)
  count_differs_at(
    all,
    node,
    i => is_on_path(@nodes, i, node, level),
    i => entry(@nodes, i, node, level) is some(key)
      and key <= limit
      and children.weight_of(key) > 0,
  )
}

// Since levels rise, a child's whole subtree is in the group by the time that the child is.
proof fn Forest.child_size(self, node: Int, key: (Level, Size), level: Level) {
  require @lists_its_edges(), @is_sized(), has_edge(@nodes, key.1, node, key.0), key.0 <= level
  claim @children[node].weight_of(key) == 1 + @children[key.1].sum_up_to((level, @nodes.size))

  spec limit: (Level, Size) = (level, @nodes.size)

  // All of the child's own children are below the limit.
  prove every below: (Level, Size) {
    if @children[key.1].weight_of(below) > 0 { below <= limit }
  } by {
    // Levels rise along a path. Spelling that out keeps an importer's search short.
    prove has_edge(@nodes, below.1, key.1, below.0) and below.0 < key.0

    // So the first parts of the two keys settle it.
    prove below.0 < level
  }

  sum_bounds(@children[key.1], limit)
  equal_keys(@children[node], key)
}

proof fn Forest.size_is_recorded(self, node: Int, level: Level) {
  require @lists_its_edges(), @is_sized(), 0 <= node < @size()

  spec leader = top(@nodes, node, level)
  claim @member_count(node, level) == 1 + @children[leader].sum_up_to((level, @nodes.size))

  spec all = range_list(0, @nodes.size)
  top_is_on_path(@nodes, node, level)
  @children_count_climbs(leader, level)
  prove every i in all {
    is_on_path(@nodes, i, leader, level) == @are_together(node, i, level)
  } by {
    enters_by_a_child(@nodes, i, leader, level)
  }
}

internal proof fn Forest.groups_only_grow(self, a: Int, b: Int, low: Level, high: Level) {
  require is_ranked(@nodes),
    0 <= a < @size(),
    0 <= b < @size(),
    low <= high,
    @are_together(a, b, high)
  claim @member_count(a, low) <= @member_count(b, high)

  prove every i in 0..@size() {
    if @are_together(a, i, low) { @are_together(b, i, high) }
  } by {
    @groups_nest(a, i)
  }
}

// A group outgrows a size either by its own leader's children, or once it has followed its edge.
proof fn Forest.outgrows(self, at: Int, size: Int, reached: (Level, Size)?) {
  require @lists_its_edges(), @is_sized(), 0 <= at < @size(), size > 0
  require if reached is some(key) { @children[at].weight_of(key) > 0 }
  require every key: (Level, Size) {
    (@children[at].sum_up_to(key) >= size) == (reached is some(lowest) and lowest <= key)
  }

  claim every level: Level {
    (@member_count(at, level) > size)
      == if reached is some(key) {
        key.0 <= level
      } else {
        @nodes[at].edge is some(edge)
          and edge.level <= level
          and @member_count(edge.parent, level) > size
      }
  } by {
    if @nodes[at].edge is some(edge) and edge.level <= level {
      if reached is some(key) {
        prove has_edge(@nodes, key.1, at, key.0) and key.0 < edge.level
        prove key.0 == key.0 and key.0 <= level
        @outgrows_as_leader(at, size, reached, key.0)
        @groups_only_grow(at, at, key.0, level)
      } else {
        // It's in its parent's group by now.
        prove @member_count(at, level) == @member_count(edge.parent, level)
      }
    } else {
      // It still leads at this level.
      @outgrows_as_leader(at, size, reached, level)
    }
  }
}

// At a level where the node leads, only its own children count.
proof fn Forest.outgrows_as_leader(
  self,
  at: Int,
  size: Int,
  reached: (Level, Size)?,
  level: Level,
) {
  require @lists_its_edges(),
    @is_sized(),
    0 <= at < @size(),
    size > 0,
    parent_at(@nodes, at, level) < 0
  require if reached is some(key) { @children[at].weight_of(key) > 0 }
  require (@children[at].sum_up_to((level, @nodes.size)) >= size)
    == (reached is some(lowest) and lowest <= (level, @nodes.size))
  claim (@member_count(at, level) > size) == (reached is some(key) and key.0 <= level)

  @size_is_recorded(at, level)
}

// Either this is the level at which a node's group outgrows a size, or its own children never take
// it that far.
spec fn Forest.is_known_so_far(self, node: Int, size: Int, found: Level?) -> Bool {
  opaque

  if found is not none { return @outgrows_at(node, size, found) }
  every level: Level {
    (@member_count(node, level) > size)
      == (@nodes.get(node)?.edge is some(edge)
        and edge.level <= level
        and @member_count(edge.parent, level) > size)
  }
}

// A node's group outgrows a size when that of `at` does, or else when it enters that group.
spec fn Forest.has_climbed(self, node: Int, at: Int, entered: Level?, size: Int) -> Bool {
  opaque

  if entered is not some(later) { return at == node }
  later == later
    and (@nodes.get(at)?.edge is not some(edge) or later < edge.level)
    and every level: Level {
      (@member_count(node, level) > size) == (@member_count(at, level) > size and later <= level)
    }
}

proof fn Forest.climbs_on(self, node: Int, at: Int, entered: Level?, size: Int) {
  require @lists_its_edges(), @is_sized(), 0 <= at < @size()
  require @has_climbed(node, at, entered, size), @is_known_so_far(at, size, none)
  claim if @nodes[at].edge is some(edge) { @has_climbed(node, edge.parent, edge.level, size) }
}

proof fn Forest.climb_ends(self, node: Int, at: Int, entered: Level?, size: Int, found: Level?) {
  require 0 <= at < @size(), @has_climbed(node, at, entered, size)
  require @is_known_so_far(at, size, found), found is not none or @nodes[at].edge is none
  claim if entered is some(later) and found is some(level) {
    @outgrows_at(node, size, if level < later { later } else { level })
  } else {
    @outgrows_at(node, size, found)
  }
}
