// Compares every answer with that of the model, which is all in model.tests.
import random
import thresholds { Groups, Growth, UnorderedLevel }
import ./model { Layers, Link, Model, group_in, large_groups_in, strays_in, totals_in }

// A step picks its keys and its level from two short lists, so most runs have cycles, repeats and
// ties. Each list has one more item, which no step picks but the questions ask about.
type KeyChoice = Int where 0 <= it < 7
type LevelChoice = Int where 0 <= it < 6
type Step = add(KeyChoice) | link(KeyChoice, KeyChoice, LevelChoice)
type Steps = List<Step> where it.size <= 24

const numbers: List<Int> = [0, 1, 2, 3, 4, 5, 6, 7]
const names: List<Text> = ["b", "", "ab", "a", "é", "B", "a ", "aa"]

const int_levels: List<Int> = [-2, -1, 0, 1, 2, 3, -3]
const nan = 0.0 / 0.0
const zeros: List<F64> = [0.0, -0.0, 5e-324, -5e-324, -0.0, 0.0, -1.0]
const extremes: List<F64> = [-F64.infinity(), -0.0, 0.0, F64.max_value(), F64.infinity(), nan, 0.1]

const pairs: List<(Int, F64)> = [
  (0, 0.0),
  (0, -0.0),
  (0, F64.infinity()),
  (1, -F64.infinity()),
  (-1, 2.5),
  (0, nan),
  (-1, 0.0),
]

const lists: List<List<F64>> = [[], [0.0], [-0.0], [0.0, -1.0], [1.0], [0.0, nan], [-1.0]]

test "every answer is the model's after each step, for whole numbers" (steps: Steps, seed: u64) {
  compare_each_step(steps, seed, numbers, int_levels)
}

test "every answer is the model's for text keys and floats, with both zeros, infinities and NaN" (
  steps: Steps,
  seed: u64,
) {
  compare_each_step(steps, seed, names, each(zeros, extremes))
}

test "every answer is the model's for levels that hold a float" (steps: Steps, seed: u64) {
  compare_each_step(steps, seed, names, pairs)
  compare_each_step(steps, seed, numbers, lists)
}

test "any order of the same links gives the same answers, with or without the redundant ones" (
  steps: Steps,
  seed: u64,
) {
  compare_two_orders(steps, seed, numbers, int_levels)
  compare_two_orders(steps, seed, names, zeros)
}

test "no answer depends on whether a link arrives before or after its keys are added" (
  steps: Steps,
  seed: u64,
) {
  var model = Model<Int, Int> {}, groups = Groups<Int, Int>.new(seed), rng = random.new(seed)
  var moved = steps.filter(step => step is :add(_))
  for step in steps {
    match step {
      :add(key) => model.add(key)
      :link(a, b, level) => {
        model.add_link(Link { a, b, level })
        moved.insert(rng.below(moved.size + 1), :link(b, a, level))
      }
    }
  }

  for step in moved {
    match step {
      :add(key) => groups.add(key)
      :link(a, b, level) => _ = groups.link(a, b, level)
    }
  }

  expect_same_answers(groups, model, numbers, int_levels)
}

test "deeper forests agree with the model" {
  var rng = random.new(each(0..4))
  level_count = each(3, 12, 1000)
  var groups = Groups<Int, Int>.new(u64(rng.below(1000))), model = Model<Int, Int> {}
  for _ in 0..50 {
    link = Link { a: rng.below(24), b: rng.below(24), level: rng.below(level_count) }
    link_both(edit groups, edit model, link)
  }

  for _ in 0..12 {
    key = rng.below(24)
    groups.add(key)
    model.add(key)
  }

  expect_same_answers(groups, model, List.filled_by(25, key => key), [-1])
}

// Every way to spell the zeros of a triangle's links, which tie however they're spelled.
test "0.0 and -0.0 are one level" {
  var groups = Groups<Text, F64>.new(u64(each(0..6))), model = Model<Text, F64> {}
  link_both(edit groups, edit model, Link { a: "a", b: "b", level: each(0.0, -0.0) })
  link_both(edit groups, edit model, Link { a: "b", b: "c", level: each(0.0, -0.0) })
  expect groups.link("a", "c", each(0.0, -0.0)) == :redundant
  expect groups.cutoff(2) == :skipped(0.0, 1)
  expect groups.growth("a") == [Growth { level: 0.0, size: 3 }]
  expect_same_answers(groups, model, ["a", "b", "c"], zeros)

  // A lower link has to take one of them out of the count, under either spelling.
  link_both(edit groups, edit model, Link { a: "a", b: "c", level: -1.0 })
  expect groups.cutoff(2) == :at(-1.0) and groups.cutoff(1) == :at(0.0)
  expect_same_answers(groups, model, ["a", "b", "c"], zeros)
}

fn compare_each_step<K: Key + Ordered + Copy + Owned, Level: Ordered + Copy + Owned>(
  steps: [Step],
  seed: u64,
  keys: [K],
  levels: [Level],
) {
  var groups = Groups<K, Level>.new(seed), model = Model<K, Level> {}
  for step in steps {
    match step {
      :add(key) => {
        groups.add(keys[key])
        model.add(keys[key])
      }
      :link(a, b, level) =>
        link_both(edit groups, edit model, Link { a: keys[a], b: keys[b], level: levels[level] })
    }

    expect_same_answers(groups, model, keys, levels.filter(level => level == level))
  }
}

fn compare_two_orders<K: Key + Ordered + Copy + Owned, Level: Ordered + Copy + Owned>(
  steps: [Step],
  seed: u64,
  keys: [K],
  levels: [Level],
) {
  var first = Groups<K, Level>.new(), model = Model<K, Level> {}, needed = List<Link<K, Level>>()
  for step in steps {
    :link(a, b, level) = step else continue
    link = Link { a: keys[a], b: keys[b], level: levels[level] }
    model.add_link(link)
    if first.link(link.a, link.b, link.level) != :redundant { needed.push(link) }
  }

  var rng = random.new(seed), links = copy each(model.links, needed)
  rng.shuffle(edit links)
  var second = Groups<K, Level>.new(seed)
  for link in links { _ = second.link(link.b, link.a, link.level) }
  expect_same_answers(first, model, keys, levels)
  expect_same_answers(second, model, keys, levels)
}

fn link_both<K: Key + Ordered + Copy + Owned, Level: Ordered + Copy + Owned>(
  edit groups: Groups<K, Level>,
  edit model: Model<K, Level>,
  link: Link<K, Level>,
) {
  if link.level != link.level {
    expect groups.link(link.a, link.b, link.level) fails UnorderedLevel {}
    return
  }

  expect groups.link(link.a, link.b, link.level) == model.outcome(link)
  model.add_link(link)
}

// Asks about each of the keys, whether or not it was added, at these levels and the links' own.
fn expect_same_answers<K: Key + Ordered + Copy + Owned, Level: Ordered + Copy + Owned>(
  groups: Groups<K, Level>,
  model: Model<K, Level>,
  keys: [K],
  levels: [Level],
) {
  layers = model.layers(levels)
  expect groups.key_count() == model.keys.size
  for (level, listed) in layers.by_level {
    expect groups.all_groups(level) == listed and groups.group_count(level) == listed.size
  }

  for count in -1..=keys.size { expect groups.cutoff(count) == layers.cutoff(count) }
  for least_size in 0..=model.keys.size + 1 { expect_same_strays(groups, layers, keys, least_size) }

  for a in keys {
    expect groups.has(a) == model.keys.has(a)
    expect groups.growth(a) == layers.growth(a)
    for (level, listed) in layers.by_level {
      group = group_in(listed, a)
      expect groups.group(a, level) == group and groups.group_size(a, level) == group?.size
      expect groups.original(a, level) == model.original(group else [])
      for b in keys {
        expect groups.are_together(a, b, level) == (group?.has(b) else false)
      }
    }

    for b in keys { expect groups.meeting(a, b) == layers.meeting(a, b) }
  }
}

fn expect_same_strays<K: Key + Ordered + Copy + Owned, Level: Ordered + Copy + Owned>(
  groups: Groups<K, Level>,
  layers: Layers<K, Level>,
  keys: [K],
  least_size: Int,
) {
  for (level, listed) in layers.by_level {
    expect groups.large_groups(level, least_size) == large_groups_in(listed, least_size)
    expect groups.strays(level, least_size) == strays_in(listed, least_size)
    expect groups.totals(level, least_size) == totals_in(listed, least_size)
  }

  totals = layers.totals(least_size)
  expect groups.profile(least_size) == totals.profile()
  for count in -1..=layers.alone.size + 1 {
    expect groups.stretches(count, least_size) == totals.stretches(count)
  }

  for key in keys {
    expect groups.large_from(key, least_size) == layers.large_from(key, least_size)
  }
}
