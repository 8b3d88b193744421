import random
import thresholds { Cutoff, Groups, Growth, Meeting, Outcome }
import ./model { Link, Model, share_a_group }

// With so few keys and levels, most runs have cycles, repeats and ties.
type SmallKey = Int where 0 <= it < 7
type SmallLevel = Int where -2 <= it <= 3
type Step = add(SmallKey) | link(SmallKey, SmallKey, SmallLevel)
type Steps = List<Step> where it.size <= 24

test "after each step, every answer is the model's" (steps: Steps, seed: u64) {
  var groups = Groups<Int, Int>.new(seed), model = Model {}
  for step in steps {
    match step {
      :add(key) => {
        groups.add(key)
        model.keys.add(key)
      }
      :link(a, b, level) => link_both(edit groups, edit model, Link { a, b, level })
    }

    expect_same_answers(groups, model, 7)
  }
}

test "any order of the same links gives the same answers, with or without the redundant ones" (
  steps: Steps,
  seed: u64,
) {
  var first = Groups<Int, Int>.new(), model = Model {}, needed = List<Link>()
  for step in steps {
    :link(a, b, level) = step else continue
    model.add_link(Link { a, b, level })
    if first.link(a, b, level) != :redundant { needed.push(Link { a, b, level }) }
  }

  var rng = random.new(seed), links = copy each(model.links, needed)
  rng.shuffle(edit links)
  var second = Groups<Int, Int>.new(seed)
  for link in links { _ = second.link(link.b, link.a, link.level) }
  expect_same_answers(first, model, 7)
  expect_same_answers(second, model, 7)
}

test "deeper forests agree with the model" {
  var rng = random.new(each(0..4))
  level_count = each(3, 12, 1000)
  var groups = Groups<Int, Int>.new(u64(rng.below(1000))), model = Model {}
  for _ in 0..50 {
    link = Link { a: rng.below(24), b: rng.below(24), level: rng.below(level_count) }
    link_both(edit groups, edit model, link)
  }

  expect_same_answers(groups, model, 24)
}

fn link_both(edit groups: Groups<Int, Int>, edit model: Model, link: Link) {
  before = copy model
  model.add_link(link)

  // A link that changes nothing at its own level can't change anything at a higher one.
  expected: Outcome<Int> = if before.groups(link.level) == model.groups(link.level) {
    :redundant
  } else if link.a == link.b {
    :added_key
  } else if before.levels()
        .first_where(level => share_a_group(before.groups(level), link.a, link.b))
      is some(level) {
    :lowered(level)
  } else {
    :joined
  }

  expect groups.link(link.a, link.b, link.level) == expected
}

// Asks about each key from 0 to key_limit, whether or not it was added.
fn expect_same_answers(groups: Groups<Int, Int>, model: Model, key_limit: Int) {
  layers = model.layers()
  expect groups.key_count() == model.keys.size
  for (level, expected) in layers {
    expect groups.all_groups(level) == expected and groups.group_count(level) == expected.size
  }

  for count in -1..=key_limit + 1 { expect groups.cutoff(count) == cutoff_in(layers, count) }

  for a in 0..=key_limit {
    expect groups.has(a) == model.keys.has(a)
    expect groups.growth(a) == growth_in(layers, a)
    for (level, expected) in layers {
      group = expected.first_where(each => each.has(a))
      expect groups.group(a, level) == group and groups.group_size(a, level) == group?.size
    }

    for b in 0..=key_limit {
      var meeting: Meeting<Int> = :apart
      for _, (level, expected) in reverse layers {
        is_together = share_a_group(expected, a, b)
        expect groups.are_together(a, b, level) == is_together
        if is_together {
          meeting = if a == b { :same_key } else { :at(level) }
        }
      }

      expect groups.meeting(a, b) == meeting
    }
  }
}

fn cutoff_in(layers: [(Int, List<List<Int>>)], count: Int) -> Cutoff<Int> {
  if count > layers[0].1.size { return :out_of_reach }
  if count == layers[0].1.size { return :below_every_link }
  (level, groups) = layers.first_where(layer => layer.1.size <= count) else return :out_of_reach
  if groups.size == count { :at(level) } else { :skipped(level, groups.size) }
}

fn growth_in(layers: [(Int, List<List<Int>>)], key: Int) -> List<Growth<Int>>? {
  var steps = List<Growth<Int>>()
  for (level, groups) in layers {
    group = try groups.first_where(each => each.has(key))
    if group.size > (steps.last()?.size else 1) { steps.push(Growth { level, size: group.size }) }
  }

  steps
}
