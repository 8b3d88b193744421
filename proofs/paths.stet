part of forest

// Proves that a node's subtree is the node itself and the subtrees of its children, since each path
// from below comes in by just one child.
//
// Given a limit, a path stops at the first edge above that level, which is how sizes.stet counts a
// group. With none, it follows every edge, which is how bounds.stet counts a whole subtree.

spec fn is_within<Level: Ordered + Owned>(level: Level, limit: Level?) -> Bool {
  limit is not some(highest) or level <= highest
}

spec fn is_on_path<Level: Ordered + Owned>(
  nodes: [Node<Level>],
  start: Int,
  node: Int,
  limit: Level?,
) -> Bool {
  decreases max(headroom(nodes, start), 0)
  claim if result { node == start or is_above(nodes, node, start) }

  node == start
    or (nodes.size <= max_size
      and nodes.get(start)?.edge is some(edge)
      and is_within(edge.level, limit)
      and is_above(nodes, edge.parent, start)
      and is_on_path(nodes, edge.parent, node, limit))
}

// The entry, among a node's children, by which the path from `start` comes to it.
spec fn entry<Level: Ordered + Copy + Owned>(
  nodes: [Node<Level>],
  start: Int,
  node: Int,
  limit: Level?,
) -> (Level, Size)? {
  decreases max(headroom(nodes, start), 0)

  edge = try nodes.get(start)?.edge
  if not is_within(edge.level, limit) { return none }
  if not (nodes.size <= max_size and is_above(nodes, edge.parent, start)) { return none }
  if edge.parent == node {
    (edge.level, Size(start))
  } else {
    entry(nodes, edge.parent, node, limit)
  }
}

// The number of nodes whose paths pass through this one.
spec fn subtree_size<Level: Ordered + Owned>(
  nodes: [Node<Level>],
  node: Int,
  limit: Level?,
) -> Int {
  opaque

  claim 0 <= result <= nodes.size

  range_list(0, nodes.size).count(start => is_on_path(nodes, start, node, limit))
}

proof fn enters_by_a_child<Level: Ordered + Copy + Owned>(
  nodes: [Node<Level>],
  start: Int,
  node: Int,
  limit: Level?,
) {
  require is_ranked(nodes), 0 <= start < nodes.size
  decreases headroom(nodes, start)
  claim (entry(nodes, start, node, limit) is not none)
    == (start != node and is_on_path(nodes, start, node, limit))
  claim if entry(nodes, start, node, limit) is some(key) {
    is_above(nodes, node, start) and has_edge(nodes, key.1, node, key.0) and is_within(key.0, limit)
  }

  // The paths that pass through a leader are those of its group.
  claim if limit is some(level) and parent_at(nodes, node, level) < 0 {
    is_on_path(nodes, start, node, limit) == (top(nodes, start, level) == node)
  }

  if nodes[start].edge is some(edge) { enters_by_a_child(nodes, edge.parent, node, limit) }
}

proof fn enters_by_this_child<Level: Ordered + Copy + Owned>(
  nodes: [Node<Level>],
  start: Int,
  node: Int,
  key: (Level, Size),
  limit: Level?,
) {
  require is_ranked(nodes), 0 <= start < nodes.size
  require has_edge(nodes, key.1, node, key.0), is_within(key.0, limit)
  decreases headroom(nodes, start)
  claim (entry(nodes, start, node, limit) is some(way) and way == key)
    == is_on_path(nodes, start, key.1, limit)

  if nodes[start].edge is some(edge) { enters_by_this_child(nodes, edge.parent, node, key, limit) }
}

proof fn subtree_enters_by_its_root<Level: Ordered + Copy + Owned>(
  nodes: [Node<Level>],
  node: Int,
  key: (Level, Size),
  limit: Level?,
) {
  require is_ranked(nodes), has_edge(nodes, key.1, node, key.0), is_within(key.0, limit)

  spec all = range_list(0, nodes.size)
  claim all.count(i => entry(nodes, i, node, limit) is some(its) and its == key)
    == subtree_size(nodes, key.1, limit)

  // Each node in the subtree comes in by that child, and no other does.
  prove every i in all {
    (entry(nodes, i, node, limit) is some(its) and its == key) == is_on_path(nodes, i, key.1, limit)
  } by {
    enters_by_this_child(nodes, i, node, key, limit)
  }
}
