import random
import splitmix

// The answers are compared with a model in tests/. These tests are about the shape that they, and
// the speed, rely on.

fn forest_of(size: Size, links: [(Int, Int, Int)], seed: u64) -> Forest<Int> {
  var forest = Forest<Int>.new(seed)
  for _ in 0..size { forest.add_node() }
  for (a, b, level) in links {
    if forest.leader(a, level) != forest.leader(b, level) { _ = forest.join(a, b, level) }
  }

  forest
}

// The number of edges on the longest path.
fn depth_of(forest: Forest<Int>) -> Int {
  var deepest = 0
  for start in 0..forest.nodes.size {
    var at = start, depth = 0
    while forest.nodes[at].edge is some(edge) { (at, depth) = (edge.parent, depth + 1) }
    deepest = max(deepest, depth)
  }

  deepest
}

test "levels rise along each path, and each recorded size is right" (seed: u64, spread: u8) {
  var rng = random.new(seed), sizes = List.filled(60, 0)
  links = List.filled_by(150, _ => (rng.below(60), rng.below(60), rng.below(Int(spread) + 1)))
  forest = forest_of(60, links, seed)
  for start in 0..60 {
    var at = start
    sizes[at] += 1
    while forest.nodes[at].edge is some(edge) {
      if forest.nodes[edge.parent].edge is some(next) { expect edge.level < next.level }
      at = edge.parent
      sizes[at] += 1
    }
  }

  for node, size in sizes {
    expect forest.children[node].total() == size - 1
    edge = forest.nodes[node].edge else continue
    expect forest.children[edge.parent].weight((edge.level, node)) == size
  }
}

test "a long chain makes a shallow forest, whether its levels rise, fall or tie" {
  slope = each(1, -1, 0)
  forest = forest_of(2000, List.filled_by(1999, i => (i, i + 1, slope * i)), 0)
  expect depth_of(forest) <= 20
}

// Each cell has a random height, and joins its neighbors once the level covers them both.
test "a grid whose heights come from SplitMix makes a shallow forest" {
  side = 45
  var state: u64 = 0, links = List<(Int, Int, Int)>()
  heights = List.filled_by(side * side, _ => Int(splitmix.next(edit state) >> 1))
  for cell, height in heights {
    if cell % side > 0 { links.push((cell, cell - 1, max(height, heights[cell - 1]))) }
    if cell >= side {
      links.push((cell, cell - side, max(height, heights[cell - side])))
    }
  }

  expect depth_of(forest_of(side * side, links, 0)) <= 20
}

// The usual ways for a program to get one random number for each key from a seed.
type Source = split_mix | mixed_index | mixed_with_seed | rng | streams

fn draw(source: Source, seed: u64, count: Size) -> List<u64> {
  var state = seed, rng = random.new(seed)
  List.filled_by(count, i => match source {
    :split_mix => splitmix.next(edit state)
    :mixed_index => splitmix.mix(seed +% u64(i))
    :mixed_with_seed => splitmix.mix(seed ^ u64(i))
    :rng => rng.next()
    :streams => {
      var stream = random.stream(seed, i)
      stream.next()
    }
  })
}

// A program may use one seed for everything, so the ranks mustn't follow its own random numbers.
// Here one group takes in the nodes in the order of those. With independent ranks, a path has about
// 5 edges, and the odds that any has over 40 are below 1 in 10^18.
test "the forest is shallow when its links come from the same seed as its ranks" (drawn: u64) {
  seed = each(0, drawn)
  numbers = draw(each(Source.all), each(seed, splitmix.mix(seed)), 300)
  order = List.filled_by(300, node => node).sorted_by(node => numbers[node])
  for nodes in [order, order.reversed()] {
    links = List.filled_by(299, i => (nodes[i], nodes[i + 1], i))
    expect depth_of(forest_of(300, links, seed)) <= 40
  }
}
