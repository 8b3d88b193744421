// Builds large structures of awkward shapes, times them, and checks their answers against an
// ordinary union-find that's given the links in sorted order. The argument is the number of keys.
import random
import thresholds { Groups, Totals, UnorderedLevel }
import ./helpers/answers { Case }
import ./helpers/stopwatch { time }

type Shape = random | ties | falling | rising_chain | falling_chain | star | two_stars
data Link { a: Int, b: Int, level: Int }

fn links_for(shape: Shape, keys: Size) -> List<Link> {
  var rng = random.new(7)
  match shape {
    :random => List.filled_by(4 * keys, _ => random_link(edit rng, keys, 1_000_000_000))
    :ties => List.filled_by(4 * keys, _ => random_link(edit rng, keys, 10))
    // Each link is lower than all before it, so hardly any is redundant.
    :falling =>
      List.filled_by(4 * keys, i => Link { a: rng.below(keys), b: rng.below(keys), level: -i })
    :rising_chain => List.filled_by(keys - 1, i => Link { a: i, b: i + 1, level: i })
    :falling_chain => List.filled_by(keys - 1, i => Link { a: i, b: i + 1, level: -i })
    :star => List.filled_by(keys - 1, i => Link { a: 0, b: i + 1, level: rng.below(keys) })
    // Their levels interleave, and the link between their centers is lowered through them all.
    :two_stars => List.filled_by(keys - 2, i => Link { a: i % 2, b: i + 2, level: i })
      + List.filled_by(keys, i => Link { a: 0, b: 1, level: keys - i })
  }
}

fn random_link(edit rng: random.Rng, keys: Size, levels: Int) -> Link {
  Link { a: rng.below(keys), b: rng.below(keys), level: rng.below(levels) }
}

// The keys are shuffled, so that a group's original is seldom its lowest key.
fn adding_order(count: Size) -> List<Int> {
  var keys = List.filled_by(count, key => key), rng = random.new(11)
  rng.shuffle(edit keys)
  keys
}

type UnionFind { parents: List<Int>, sizes: List<Int>, count: Int }

fn UnionFind.root(self, key: Int) -> Int {
  var at = key
  while @parents[at] != at { at = @parents[at] }
  at
}

fn UnionFind.size_of(self, key: Int) -> Int { @sizes[@root(key)] }

fn UnionFind.join(edit self, a: Int, b: Int) {
  var small = @root(a), large = @root(b)
  if small == large { return }
  if @sizes[small] > @sizes[large] { swap(edit small, edit large) }
  @parents[small] = large
  @sizes[large] += @sizes[small]
  @count -= 1
}

// Compares the answers at ten levels, from the lowest link's to the highest's.
fn check(shape: Shape, groups: Groups<Int, Int>, links: [Link]) {
  keys = groups.key_count()
  sorted = links.sorted_by(link => link.level)
  var plain = UnionFind {
    parents: List.filled_by(keys, key => key),
    sizes: List.filled(keys, 1),
    count: keys,
  }

  growth = groups.growth(0) else panic("key 0 was added")
  var done = 0, last_merge = 0
  for step in 0..10 {
    level = sorted[(sorted.size - 1) * step / 9].level
    while sorted.get(done) is some(link) and link.level <= level {
      before = plain.count
      plain.join(link.a, link.b)
      if plain.count < before { last_merge = link.level }
      done += 1
    }

    case = Case { description: "{shape} at level {level}" }
    case.check("group_count", groups.group_count(level) == plain.count)
    case.check("cutoff", groups.cutoff(plain.count) == :at(last_merge))
    if step == 3 {
      case.check("all_groups", groups.all_groups(level).size == plain.count)
    }

    grown = growth.last_where(each => each.level <= level)?.size else 1
    case.check("growth", grown == plain.size_of(0))
    check_groups(case, groups, plain, level)
    check_originals(case, groups, plain, level)

    least_size = [2, 10, 1, keys / 3][step % 4]
    with_size = Case { description: "{case.description}, with a least size of {least_size}" }
    check_strays(with_size, groups, plain, level, least_size)
  }
}

fn check_groups(case: Case, groups: Groups<Int, Int>, plain: UnionFind, level: Int) {
  keys = List.filled_by(groups.key_count(), key => key)
  case.check(
    "group",
    groups.group(0, level) == keys.filter(key => plain.root(key) == plain.root(0)),
  )
  for key in 0..keys.size by 7 {
    root = plain.root(key)
    other = (key + 1) % keys.size
    is_together = plain.root(other) == root
    case.check("group_size", groups.group_size(key, level) == plain.size_of(key))
    case.check("are_together", groups.are_together(key, root, level))
    case.check("are_together", groups.are_together(key, other, level) == is_together)
    case.check("meeting", (groups.meeting(key, other) is :at(met) and met <= level) == is_together)
  }
}

fn check_originals(case: Case, groups: Groups<Int, Int>, plain: UnionFind, level: Int) {
  keys = adding_order(groups.key_count())
  for key in [0, keys.size / 2, keys.size - 1] {
    first = keys.first_where(other => plain.root(other) == plain.root(key))
    case.check("original", groups.original(key, level) == first)
  }
}

fn check_strays(
  case: Case,
  groups: Groups<Int, Int>,
  plain: UnionFind,
  level: Int,
  least_size: Int,
) {
  keys = List.filled_by(groups.key_count(), key => key)
  is_stray = keys.map(key => plain.size_of(key) < least_size)
  strays = keys.filter(key => is_stray[key])
  count = keys.count(key => plain.root(key) == key and not is_stray[key])
  totals = Totals { groups: count, keys: keys.size - strays.size }
  case.check("strays", groups.strays(level, least_size) == strays)
  case.check("large_groups", groups.large_groups(level, least_size).size == count)
  case.check("totals", groups.totals(level, least_size) == totals)

  step = groups.profile(least_size).last_where(each => each.level <= level)
  case.check("profile", Totals { groups: step?.groups else 0, keys: step?.keys else 0 } == totals)

  is_covered = groups.stretches(count, least_size).any(
    stretch => (stretch.start is not :at(start) or start <= level)
      and (stretch.end is not :at(end) or level < end)
  )
  case.check("stretches", is_covered)

  for key in keys {
    is_still_stray = match groups.large_from(key, least_size) {
      :at(lowest) => level < lowest
      :always => false
      :never | :unknown_key => true
    }

    case.check("large_from", is_still_stray == is_stray[key])
  }
}

// Returns the average time for one of `count` calls.
fn time_each(count: Size, call: fn(Int) -> Int fails UnorderedLevel) -> Text {
  elapsed = time(() => {
    var total = 0
    for i in 0..count { total += call(i) }
    total
  })

  share_of(elapsed, count)
}

// Returns each key's share of the time for one call.
fn time_per_key(keys: Size, call: fn() -> Int fails UnorderedLevel) -> Text {
  share_of(time(call), keys)
}

fn share_of(elapsed: Duration, count: Size) -> Text {
  "{(F64(elapsed.micros()) / F64(count)).to_fixed(2)} us"
}

// The times are for each key, so that the questions can be compared with listing all groups.
fn time_strays(groups: Groups<Int, Int>, level: Int) -> Text {
  keys = groups.key_count()
  all = time_per_key(keys, () => groups.all_groups(level).size)
  large = time_per_key(keys, () => groups.large_groups(level, 10).size)
  strays = time_per_key(keys, () => groups.strays(level, 10).size)
  totals = time_per_key(keys, () => groups.totals(level, 10).keys)
  profile = time_per_key(keys, () => groups.profile(10).size)
  stretches = time_per_key(keys, () => groups.stretches(1, 10).size)
  from = time_each(keys, key => Int(groups.large_from(key, 10) == :never))
  "all_groups {all}, large_groups {large}, strays {strays}, totals {totals}, profile {profile}, "
    + "stretches {stretches}, large_from {from}"
}

// At the highest level, a group has nearly every key.
fn time_original(groups: Groups<Int, Int>) -> Text {
  keys = groups.key_count()
  group = time_per_key(keys, () => groups.group(0, Int.max_value())?.size else 0)
  original = time_per_key(keys, () => groups.original(0, Int.max_value()) else 0)
  "group {group}, original {original}"
}

fn main() {
  keys = if Env.args() is [arg] {
    arg.to_int() else panic("expected a number of keys")
  } else {
    100_000
  }

  for shape in Shape.all {
    links = links_for(shape, keys)
    var groups = Groups<Int, Int>.new()
    for key in adding_order(keys) { groups.add(key) }
    link = time_each(
      links.size,
      i => Int(groups.link(links[i].a, links[i].b, links[i].level) == :joined),
    )
    meeting = time_each(keys, key => Int(groups.meeting(key, key * 7919 % keys) == :apart))
    size = time_each(keys, key => groups.group_size(key, links[key % links.size].level) else 0)
    cutoff = time_each(keys, key => Int(groups.cutoff(key * 7919 % keys) == :out_of_reach))
    Console.print("{shape}: link {link}, meeting {meeting}, group_size {size}, cutoff {cutoff}")
    Console.print("  for each key: {time_strays(groups, links[links.size / 2].level)}")
    Console.print("  for each key: {time_original(groups)}")
    check(shape, groups, links)
  }
}
