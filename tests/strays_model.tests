// Works out each answer about strays from the model's lists of groups, and compares the package's.
import thresholds { Groups, LargeFrom, ProfileStep, Stretch, StretchEnd, StretchStart, Totals }

// The layers are all the groups at each link's level, and perhaps at others, from the lowest. The
// keys are those to ask about, whether or not they were added.
pub fn expect_same_strays<K: Key + Ordered + Copy + Owned, Level: Ordered + Copy + Owned>(
  groups: Groups<K, Level>,
  layers: [(Level, List<List<K>>)],
  keys: [K],
  least_size: Int,
) {
  for (level, listed) in layers {
    large = listed.filter(group => group.size >= least_size)
    strays = listed.filter(group => group.size < least_size).flat_map(group => group).sorted()
    expect groups.large_groups(level, least_size) == large
    expect groups.strays(level, least_size) == strays
    expect groups.totals(level, least_size) == totals_in(listed, least_size)
  }

  alone = layers[0].1.flat_map(group => group.map(key => List.filled(1, key)))
  below = totals_in(alone, least_size)
  by_level = layers.map(((level, listed)) => (level, totals_in(listed, least_size)))
  expect groups.profile(least_size) == profile_in(below, by_level)
  for count in -1..=alone.size + 1 {
    expect groups.stretches(count, least_size) == stretches_in(below, by_level, count)
  }

  for key in keys {
    expect groups.large_from(key, least_size) == large_from_in(layers, key, least_size)
  }
}

fn totals_in<K: Copy + Owned>(listed: [List<K>], least_size: Int) -> Totals {
  large = listed.filter(group => group.size >= least_size)
  Totals { groups: large.size, keys: large.sum(group => group.size) }
}

fn profile_in<Level: Copy + Owned>(
  below: Totals,
  by_level: [(Level, Totals)],
) -> List<ProfileStep<Level>> {
  var steps = List<ProfileStep<Level>>()
  for at, (level, totals) in by_level {
    before = if at == 0 { below } else { by_level[at - 1].1 }
    if totals != before {
      steps.push(ProfileStep { level, groups: totals.groups, keys: totals.keys })
    }
  }

  steps
}

// Finds each level at which the number becomes `count`, and looks ahead for where that ends.
fn stretches_in<Level: Copy + Owned>(
  below: Totals,
  by_level: [(Level, Totals)],
  count: Int,
) -> List<Stretch<Level>> {
  var parts: List<(StretchStart<Level>, Totals)> = [(:below_every_link, below)]
  for (level, totals) in by_level { parts.push((:at(level), totals)) }

  var stretches = List<Stretch<Level>>()
  for at, (start, totals) in parts {
    if totals.groups != count or (at > 0 and parts[at - 1].1.groups == count) { continue }
    past = at + (parts[at..].find_where(part => part.1.groups != count) else parts.size - at)
    end: StretchEnd<Level> = if past < parts.size { :at(by_level[past - 1].0) } else { :never }
    stretches.push(Stretch { start, end, keys: parts[past - 1].1.keys })
  }

  stretches
}

fn large_from_in<K: Equal + Owned, Level: Copy + Owned>(
  layers: [(Level, List<List<K>>)],
  key: K,
  least_size: Int,
) -> LargeFrom<Level> {
  for (level, listed) in layers {
    group = listed.first_where(each => each.has(key)) else return :unknown_key
    if least_size <= 1 { return :always }
    if group.size >= least_size { return :at(level) }
  }

  :never
}
