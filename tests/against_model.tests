import random
import thresholds { Cutoff, Groups, Growth, Meeting, Outcome, UnorderedLevel }
import ./model { Link, Model, share_a_group }
import ./strays_model { expect_same_strays }

// A step picks its keys and its level from two short lists, so most runs have cycles, repeats and
// ties. Each list has one more item, which no step picks but the questions ask about.
type KeyChoice = Int where 0 <= it < 7
type LevelChoice = Int where 0 <= it < 6
type Step = add(KeyChoice) | link(KeyChoice, KeyChoice, LevelChoice)
type Steps = List<Step> where it.size <= 24

const numbers: List<Int> = [0, 1, 2, 3, 4, 5, 6, 7]
const names: List<Text> = ["b", "", "ab", "a", "é", "B", "a ", "aa"]

const int_levels: List<Int> = [-2, -1, 0, 1, 2, 3, -3]
const nan = 0.0 / 0.0
const zeros: List<F64> = [0.0, -0.0, 5e-324, -5e-324, -0.0, 0.0, -1.0]
const extremes: List<F64> = [-F64.infinity(), -0.0, 0.0, F64.max_value(), F64.infinity(), nan, 0.1]

const pairs: List<(Int, F64)> = [
  (0, 0.0),
  (0, -0.0),
  (0, F64.infinity()),
  (1, -F64.infinity()),
  (-1, 2.5),
  (0, nan),
  (-1, 0.0),
]

const lists: List<List<F64>> = [[], [0.0], [-0.0], [0.0, -1.0], [1.0], [0.0, nan], [-1.0]]

test "after each step, every answer is the model's" (steps: Steps, seed: u64) {
  compare_each_step(steps, seed, numbers, int_levels)
}

test "so it is for text keys and float levels, with both zeros, infinities and NaN" (
  steps: Steps,
  seed: u64,
) {
  compare_each_step(steps, seed, names, each(zeros, extremes))
}

test "so it is for levels that hold a float" (steps: Steps, seed: u64) {
  compare_each_step(steps, seed, names, pairs)
  compare_each_step(steps, seed, numbers, lists)
}

test "any order of the same links gives the same answers, with or without the redundant ones" (
  steps: Steps,
  seed: u64,
) {
  compare_two_orders(steps, seed, numbers, int_levels)
  compare_two_orders(steps, seed, names, zeros)
}

test "no answer depends on whether a link arrives before or after its keys are added" (
  steps: Steps,
  seed: u64,
) {
  var model = Model<Int, Int> {}, groups = Groups<Int, Int>.new(seed), rng = random.new(seed)
  var moved = steps.filter(step => step is :add(_))
  for step in steps {
    match step {
      :add(key) => model.add(key)
      :link(a, b, level) => {
        model.add_link(Link { a, b, level })
        moved.insert(rng.below(moved.size + 1), :link(b, a, level))
      }
    }
  }

  for step in moved {
    match step {
      :add(key) => groups.add(key)
      :link(a, b, level) => _ = groups.link(a, b, level)
    }
  }

  expect_same_answers(groups, model, numbers, int_levels)
}

test "deeper forests agree with the model" {
  var rng = random.new(each(0..4))
  level_count = each(3, 12, 1000)
  var groups = Groups<Int, Int>.new(u64(rng.below(1000))), model = Model<Int, Int> {}
  for _ in 0..50 {
    link = Link { a: rng.below(24), b: rng.below(24), level: rng.below(level_count) }
    link_both(edit groups, edit model, link)
  }

  for _ in 0..12 {
    key = rng.below(24)
    groups.add(key)
    model.add(key)
  }

  expect_same_answers(groups, model, List.filled_by(25, key => key), [-1])
}

// Every way to spell the zeros of a triangle's links, which tie however they're spelled.
test "0.0 and -0.0 are one level" {
  var groups = Groups<Text, F64>.new(u64(each(0..6))), model = Model<Text, F64> {}
  link_both(edit groups, edit model, Link { a: "a", b: "b", level: each(0.0, -0.0) })
  link_both(edit groups, edit model, Link { a: "b", b: "c", level: each(0.0, -0.0) })
  expect groups.link("a", "c", each(0.0, -0.0)) == :redundant
  expect groups.cutoff(2) == :skipped(0.0, 1)
  expect groups.growth("a") == [Growth { level: 0.0, size: 3 }]
  expect_same_answers(groups, model, ["a", "b", "c"], zeros)

  // A lower link has to take one of them out of the count, under either spelling.
  link_both(edit groups, edit model, Link { a: "a", b: "c", level: -1.0 })
  expect groups.cutoff(2) == :at(-1.0) and groups.cutoff(1) == :at(0.0)
  expect_same_answers(groups, model, ["a", "b", "c"], zeros)
}

fn compare_each_step<K: Key + Ordered + Copy + Owned, Level: Ordered + Copy + Owned>(
  steps: [Step],
  seed: u64,
  keys: [K],
  levels: [Level],
) {
  var groups = Groups<K, Level>.new(seed), model = Model<K, Level> {}
  for step in steps {
    match step {
      :add(key) => {
        groups.add(keys[key])
        model.add(keys[key])
      }
      :link(a, b, level) =>
        link_both(edit groups, edit model, Link { a: keys[a], b: keys[b], level: levels[level] })
    }

    expect_same_answers(groups, model, keys, levels.filter(level => level == level))
  }
}

fn compare_two_orders<K: Key + Ordered + Copy + Owned, Level: Ordered + Copy + Owned>(
  steps: [Step],
  seed: u64,
  keys: [K],
  levels: [Level],
) {
  var first = Groups<K, Level>.new(), model = Model<K, Level> {}, needed = List<Link<K, Level>>()
  for step in steps {
    :link(a, b, level) = step else continue
    link = Link { a: keys[a], b: keys[b], level: levels[level] }
    model.add_link(link)
    if first.link(link.a, link.b, link.level) != :redundant { needed.push(link) }
  }

  var rng = random.new(seed), links = copy each(model.links, needed)
  rng.shuffle(edit links)
  var second = Groups<K, Level>.new(seed)
  for link in links { _ = second.link(link.b, link.a, link.level) }
  expect_same_answers(first, model, keys, levels)
  expect_same_answers(second, model, keys, levels)
}

fn link_both<K: Key + Ordered + Copy + Owned, Level: Ordered + Copy + Owned>(
  edit groups: Groups<K, Level>,
  edit model: Model<K, Level>,
  link: Link<K, Level>,
) {
  if link.level != link.level {
    expect groups.link(link.a, link.b, link.level) fails UnorderedLevel {}
    return
  }

  before = copy model
  model.add_link(link)

  // A link that changes nothing at its own level can't change anything at a higher one.
  expected: Outcome<Level> = if before.groups(link.level) == model.groups(link.level) {
    :redundant
  } else if link.a == link.b {
    :added_key
  } else if before.levels()
        .first_where(level => share_a_group(before.groups(level), link.a, link.b))
      is some(level) {
    :lowered(level)
  } else {
    :joined
  }

  expect groups.link(link.a, link.b, link.level) == expected
}

// Asks about each of the keys, whether or not it was added, at these levels and the links' own.
fn expect_same_answers<K: Key + Ordered + Copy + Owned, Level: Ordered + Copy + Owned>(
  groups: Groups<K, Level>,
  model: Model<K, Level>,
  keys: [K],
  levels: [Level],
) {
  layers = model.layers(levels)
  expect groups.key_count() == model.keys.size
  for (level, expected) in layers {
    expect groups.all_groups(level) == expected and groups.group_count(level) == expected.size
  }

  for count in -1..=keys.size {
    expect groups.cutoff(count) == cutoff_in(layers, model.keys.size, count)
  }

  for least_size in 0..=model.keys.size + 1 { expect_same_strays(groups, layers, keys, least_size) }

  for a in keys {
    expect groups.has(a) == model.keys.has(a)
    expect groups.growth(a) == growth_in(layers, a)
    for (level, expected) in layers {
      group = expected.first_where(each => each.has(a))
      expect groups.group(a, level) == group and groups.group_size(a, level) == group?.size
      expect groups.original(a, level) == model.original(group else [])
    }

    for b in keys {
      var meeting: Meeting<Level> = :apart
      for _, (level, expected) in reverse layers {
        is_together = share_a_group(expected, a, b)
        expect groups.are_together(a, b, level) == is_together
        if is_together {
          meeting = if a == b { :same_key } else { :at(level) }
        }
      }

      expect groups.meeting(a, b) == meeting
    }
  }
}

fn cutoff_in<K: Owned, Level: Copy + Owned>(
  layers: [(Level, List<List<K>>)],
  key_count: Size,
  count: Int,
) -> Cutoff<Level> {
  if count > key_count { return :out_of_reach }
  if count == key_count { return :below_every_link }
  (level, groups) = layers.first_where(layer => layer.1.size <= count) else return :out_of_reach
  if groups.size == count { :at(level) } else { :skipped(level, groups.size) }
}

fn growth_in<K: Equal + Owned, Level: Copy + Owned>(
  layers: [(Level, List<List<K>>)],
  key: K,
) -> List<Growth<Level>>? {
  var steps = List<Growth<Level>>()
  for (level, groups) in layers {
    group = try groups.first_where(each => each.has(key))
    if group.size > (steps.last()?.size else 1) { steps.push(Growth { level, size: group.size }) }
  }

  steps
}
