part of forest

// Levels rise strictly along each path.
spec fn is_rising<Level: Ordered + Owned>(nodes: [Node<Level>]) -> Bool {
  every node in 0..nodes.size {
    if nodes[node].edge is some(edge) and nodes.get(edge.parent)?.edge is some(next) {
      edge.level < next.level
    }
  }
}

spec fn Forest.has_children_below(self, node: Int, level: Level) -> Bool {
  every child in 0..@nodes.size {
    if @nodes[child].edge is some(edge) and edge.parent == node { edge.level < level }
  }
}

// The size that's recorded for a node is one more than those of its children.
spec fn Forest.has_right_size(self, node: Int) -> Bool {
  if 0 <= node < @nodes.size <= @children.size <= 1 << 56
      and @nodes[node].edge is some(edge)
      and edge.parent < @nodes.size {
    @children[edge.parent].weight_of((edge.level, node)) == 1 + @children[node].total()
  } else {
    true
  }
}

spec fn Forest.is_sized(self) -> Bool {
  is_rising(@nodes) and every node in 0..@nodes.size { @has_right_size(node) }
}

spec fn is_on_path<Level: Owned>(nodes: [Node<Level>], start: Int, node: Int) -> Bool {
  decreases max(headroom(nodes, start), 0)

  node == start
    or (nodes.size <= 1 << 56
      and nodes.get(start)?.edge is some(edge)
      and is_above(nodes, edge.parent, start)
      and is_on_path(nodes, edge.parent, node))
}

// Only the sizes on two paths may be stale.
spec fn Forest.is_sized_off_paths(self, a: Int, b: Int) -> Bool {
  is_rising(@nodes) and every node in 0..@nodes.size {
    @has_right_size(node) or is_on_path(@nodes, a, node) or is_on_path(@nodes, b, node)
  }
}

// A node's size has been put right, and only its old and new parents' can have gone stale.
spec fn Forest.has_sized_since(self, before: Forest<Level>, node: Int) -> Bool {
  @has_right_size(node) and every other in 0..@nodes.size {
    @has_right_size(other)
      or not before.has_right_size(other)
      or before.nodes.get(node)?.edge?.parent == other
      or @nodes.get(node)?.edge?.parent == other
  }
}

proof fn top_is_on_path<Level: Ordered + Owned>(nodes: [Node<Level>], node: Int, level: Level) {
  require is_ranked(nodes), 0 <= node < nodes.size
  decreases headroom(nodes, node)
  claim is_on_path(nodes, node, top(nodes, node, level))
  claim if nodes[top(nodes, node, level)].edge is some(edge) { not edge.level <= level }

  if nodes[node].edge is some(edge) { top_is_on_path(nodes, edge.parent, level) }
}

proof fn higher_paths_stay<Level: Ordered + Owned>(
  before: [Node<Level>],
  after: [Node<Level>],
  moved: Int,
  start: Int,
) {
  require is_ranked(before), differ_only_at(before, after, moved), is_above(before, start, moved)
  decreases headroom(before, start)
  claim every node in 0..before.size {
    is_on_path(after, start, node) == is_on_path(before, start, node)
  }

  if before[start].edge is some(edge) { higher_paths_stay(before, after, moved, edge.parent) }
}

// After a node is reattached, the stale sizes are on the paths from its old parent and its target.
proof fn stays_sized<Level: Ordered + Copy + Owned>(
  before: Forest<Level>,
  after: Forest<Level>,
  node: Int,
  target: Int,
  level: Level,
  parent: Int,
) {
  require is_ranked(before.nodes), is_ranked(after.nodes), is_above(before.nodes, target, node)
  require is_reattached(before.nodes, after.nodes, node, target, level),
    after.has_sized_since(before, node)
  require parent == (before.nodes[node].edge?.parent else target)
  require before.is_sized_off_paths(node, target) or before.is_sized_off_paths(parent, target)
  require before.has_children_below(node, level)
  claim after.is_sized_off_paths(parent, target)

  top_is_on_path(before.nodes, target, level)
  higher_paths_stay(before.nodes, after.nodes, node, target)
  higher_paths_stay(before.nodes, after.nodes, node, parent)
  prove is_rising(after.nodes)
}
