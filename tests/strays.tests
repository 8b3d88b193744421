import thresholds { Groups, Stretch, Totals, UnorderedLevel }

const links: List<(Text, Text, Int)> = [
  ("a", "b", 1),
  ("c", "d", 2),
  ("e", "f", 2),
  ("b", "c", 3),
  ("g", "h", 3),
  ("d", "e", 5),
  ("h", "i", 6),
  ("a", "i", 8),
]

// The keys a to j, of which j has no link. Each test tries several forests and both orders.
fn letters() -> Groups<Text, Int> {
  var groups = Groups<Text, Int>.new(u64(each(0..4)))
  groups.add("j")
  for (a, b, level) in each(links, links.reversed()) { _ = groups.link(a, b, level) }
  groups
}

fn profile_of<Level: Ordered + Copy + Owned>(
  groups: Groups<Text, Level>,
  least_size: Int,
) -> List<(Level, Size, Size)> {
  groups.profile(least_size).map(step => (step.level, step.groups, step.keys))
}

test "the least size parts the keys into large groups and strays" {
  groups = letters()
  expect groups.large_groups(3, 2) == [["a", "b", "c", "d"], ["e", "f"], ["g", "h"]]
  expect groups.strays(3, 2) == ["i", "j"]
  expect groups.totals(3, 2) == Totals { groups: 3, keys: 8 }
  expect groups.large_groups(3, 4) == [["a", "b", "c", "d"]]
  expect groups.strays(3, 4) == ["e", "f", "g", "h", "i", "j"]

  too_many = each(5, Int.max_value())
  expect groups.large_groups(3, too_many) == []
  expect groups.totals(3, too_many) == Totals { groups: 0, keys: 0 }
  expect groups.strays(3, too_many) == ["a", "b", "c", "d", "e", "f", "g", "h", "i", "j"]
}

test "with a least size of 1 or less, every group is large" {
  groups = letters()
  least_size = each(1, 0, -4, Int.min_value())
  expect groups.large_groups(2, least_size) == groups.all_groups(2)
  expect groups.large_groups(2, least_size).size == 7 and groups.strays(2, least_size) == []
  expect groups.totals(2, least_size) == Totals { groups: 7, keys: 10 }
  expect profile_of(groups, least_size)
    == [(1, 9, 10), (2, 7, 10), (3, 5, 10), (5, 4, 10), (6, 3, 10), (8, 2, 10)]
  expect groups.stretches(10, least_size)
    == [Stretch { start: :below_every_link, end: :at(1), keys: 10 }]
  expect groups.stretches(2, least_size) == [Stretch { start: :at(8), end: :never, keys: 10 }]
  expect groups.stretches(8, least_size) == []
}

test "the profile has one step for each level at which a total changes" {
  groups = letters()
  expect profile_of(groups, 2) == [(1, 1, 2), (2, 3, 6), (3, 3, 8), (5, 2, 8), (6, 2, 9), (8, 1, 9)]
  expect profile_of(groups, 3) == [(3, 1, 4), (5, 1, 6), (6, 2, 9), (8, 1, 9)]
  expect profile_of(groups, each(10, 11, Int.max_value())) == []
}

test "a number of large groups can come back, and each stretch is as long as it can be" {
  groups = letters()
  expect groups.stretches(1, 2) == [
    Stretch { start: :at(1), end: :at(2), keys: 2 },
    Stretch { start: :at(8), end: :never, keys: 9 },
  ]

  // The tie at 2 jumps past two groups, and level 3 leaves three.
  expect groups.stretches(2, 2) == [Stretch { start: :at(5), end: :at(8), keys: 9 }]
  expect groups.stretches(3, 2) == [Stretch { start: :at(2), end: :at(5), keys: 8 }]
  expect groups.stretches(0, 2) == [Stretch { start: :below_every_link, end: :at(1), keys: 0 }]
  expect groups.stretches(each(4, -1, Int.min_value(), Int.max_value()), 2) == []
}

test "a lower link changes the answers that were given before it" {
  var groups = letters()
  expect groups.large_from("i", 3) == :at(6) and groups.profile(3)[0].level == 3
  expect groups.stretches(1, 3) == [
    Stretch { start: :at(3), end: :at(6), keys: 6 },
    Stretch { start: :at(8), end: :never, keys: 9 },
  ]

  _ = groups.link("a", "i", 0)
  expect groups.stretches(1, 3) == [Stretch { start: :at(1), end: :never, keys: 9 }]
  expect profile_of(groups, 3) == [(1, 1, 3), (3, 1, 5), (5, 1, 7), (6, 1, 9)]
  expect groups.large_from("i", 3) == :at(1)
}

test "a key stops being a stray at the lowest level where its group is large" {
  groups = letters()
  expect groups.large_from("a", 3) == :at(3)
  expect groups.large_from("e", 3) == :at(5)
  expect groups.large_from("g", 3) == :at(6)
  expect groups.large_from("j", 3) == :never
  expect groups.large_from("j", each(1, 0, Int.min_value())) == :always
  expect groups.large_from("a", each(10, 11, Int.max_value())) == :never
  expect groups.large_from("z", each(3, 1, Int.max_value())) == :unknown_key
}

test "with no keys, there are no large groups and no strays" {
  groups = Groups<Text, F64>.new()
  expect groups.large_groups(0.0, 2) == [] and groups.strays(0.0, 2) == []
  expect groups.totals(0.0, 2) == Totals { groups: 0, keys: 0 }
  expect groups.profile(each(2, 1, 0)) == []
  expect groups.stretches(0, each(2, 1))
    == [Stretch { start: :below_every_link, end: :never, keys: 0 }]
}

test "a link at the lowest level of its type is still above the keys being alone" {
  var floats = Groups<Text, F64>.new(), bytes = Groups<Text, u8>.new()
  _ = floats.link("x", "y", -F64.infinity())
  expect profile_of(floats, 2) == [(-F64.infinity(), 1, 2)]
  expect floats.stretches(0, 2)
    == [Stretch { start: :below_every_link, end: :at(-F64.infinity()), keys: 0 }]
  _ = bytes.link("x", "y", 0)
  expect profile_of(bytes, 1) == [(0, 1, 2)]
  expect bytes.stretches(2, 1) == [Stretch { start: :below_every_link, end: :at(0), keys: 2 }]
}

test "a question about strays is refused at NaN, even if the least size settles it" {
  var groups = Groups<Text, F64>.new()
  if each(false, true) { _ = groups.link("x", "y", 1.0) }
  nan = 0.0 / 0.0
  least_size = each(0, 2, 3)
  expect groups.large_groups(nan, least_size) fails UnorderedLevel {}
  expect groups.strays(nan, least_size) fails UnorderedLevel {}
  expect groups.totals(nan, least_size) fails UnorderedLevel {}
}

test "the last stretch can come after real groups have merged and strays have clumped" {
  houses = [0, 1, 2, 20, 21, 22, 50, 75, 100]
  var road = Groups<Int, Int>.new(u64(each(0..4)))
  for i in 1..houses.size {
    _ = road.link(houses[i - 1], houses[i], houses[i] - houses[i - 1])
  }

  expect road.stretches(2, 3) == [
    Stretch { start: :at(1), end: :at(18), keys: 6 },
    Stretch { start: :at(25), end: :at(28), keys: 9 },
  ]

  expect road.large_groups(1, 3) == [[0, 1, 2], [20, 21, 22]] and road.strays(1, 3) == [50, 75, 100]
  expect road.large_groups(25, 3) == [[0, 1, 2, 20, 21, 22], [50, 75, 100]]
}
