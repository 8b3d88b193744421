// The nested groups, as a forest of numbered nodes whose edges have levels.
//
// Each node has a random rank, and its edge leads to a node that outranks it. To find the leader of
// a node's group at some level, follow edges for as long as they're at or below that level. Two
// nodes are together exactly when they have the same leader.
import splitmix
import ./tally { Tally }

type Edge<Level: Owned> { parent: Size, level: Level }
type Node<Level: Owned> { rank: u64, edge: Edge<Level>? }

pub type Forest<Level: Ordered + Copy + Owned> {
  random_state: u64,
  nodes: List<Node<Level>>,
  // The number of edges at each level. Each edge makes one group out of two.
  merges: Tally<Level>,
}

pub fn Forest.new(seed: u64) -> Forest<Level> {
  Forest { random_state: seed, nodes: [], merges: Tally() }
}

// Adds a node that's alone at every level. Nodes are numbered from 0.
pub fn Forest.add_node(edit self) {
  @nodes.push(Node { rank: splitmix.next(edit @random_state), edge: none })
}

pub fn Forest.leader(self, node: Size, level: Level) -> Size {
  var at = node
  while @nodes[at].edge is some(edge) and edge.level <= level { at = edge.parent }
  at
}

// Returns the lowest level at which two different nodes are together, if there is one.
pub fn Forest.meeting_level(self, a: Size, b: Size) -> Level? {
  require a != b

  var lower = a, upper = b, highest: Level? = none
  while lower != upper {
    if @outranks(lower, upper) { swap(edit lower, edit upper) }
    edge = try @nodes[lower].edge
    if highest is not some(level) or level < edge.level { highest = edge.level }
    lower = edge.parent
  }

  highest
}

pub fn Forest.group_count(self, level: Level) -> Size { @nodes.size - @merges.total_up_to(level) }

// Returns the lowest level that has at most `count` groups, if there is one.
pub fn Forest.level_with_at_most(self, count: Size) -> Level? {
  require count < @nodes.size

  @merges.key_reaching(@nodes.size - count)
}

// Makes two nodes' groups one, at the given level and at all those above it. Returns the higher
// level at which they used to meet, if there was one.
pub fn Forest.join(edit self, a: Size, b: Size, level: Level) -> Level? {
  before = @splice(a, b, level)
  @merges.put(level, @merges.weight(level) + 1)
  if before is some(higher) { @merges.put(higher, @merges.weight(higher) - 1) }
  before
}

// Adds a link to the edges, and returns the level of the edge that's then left over, if any.
//
// This zips their paths together, from the bottom up. The link that's still pending moves along an
// edge that's no higher than itself. It takes the place of a higher one, which becomes pending.
fn Forest.splice(edit self, a: Size, b: Size, level: Level) -> Level? {
  var lower = a, upper = b, pending = level
  while lower != upper {
    if @outranks(lower, upper) { swap(edit lower, edit upper) }
    if @nodes[lower].edge is some(edge) and edge.level <= pending {
      lower = edge.parent
      continue
    }

    replacement = Edge { parent: @leader(upper, pending), level: pending }
    displaced = try replace(edit @nodes[lower].edge, replacement)
    (lower, pending) = (displaced.parent, displaced.level)
  }

  pending
}

fn Forest.outranks(self, a: Size, b: Size) -> Bool {
  @nodes[a].rank > @nodes[b].rank or (@nodes[a].rank == @nodes[b].rank and a > b)
}
