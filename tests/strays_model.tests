// Works out each answer about strays from the model's lists of groups, and compares the package's.
import thresholds { Groups, LargeFrom, ProfileStep, Totals }

// The layers are all the groups at each link's level, and perhaps at others, from the lowest. The
// keys are those to ask about, whether or not they were added.
pub fn expect_same_strays<K: Key + Ordered + Copy + Owned, Level: Ordered + Copy + Owned>(
  groups: Groups<K, Level>,
  layers: [(Level, List<List<K>>)],
  keys: [K],
  least_size: Int,
) {
  for (level, listed) in layers {
    large = listed.filter(group => group.size >= least_size)
    strays = listed.filter(group => group.size < least_size).flat_map(group => group).sorted()
    expect groups.large_groups(level, least_size) == large
    expect groups.strays(level, least_size) == strays
    expect groups.totals(level, least_size) == totals_in(listed, least_size)
  }

  alone = layers[0].1.flat_map(group => group.map(key => List.filled(1, key)))
  below = totals_in(alone, least_size)
  by_level = layers.map(((level, listed)) => (level, totals_in(listed, least_size)))
  expect groups.profile(least_size) == profile_in(below, by_level)

  for key in keys {
    expect groups.large_from(key, least_size) == large_from_in(layers, key, least_size)
  }
}

fn totals_in<K: Copy + Owned>(listed: [List<K>], least_size: Int) -> Totals {
  large = listed.filter(group => group.size >= least_size)
  Totals { groups: large.size, keys: large.sum(group => group.size) }
}

fn profile_in<Level: Copy + Owned>(
  below: Totals,
  by_level: [(Level, Totals)],
) -> List<ProfileStep<Level>> {
  var steps = List<ProfileStep<Level>>()
  for at, (level, totals) in by_level {
    before = if at == 0 { below } else { by_level[at - 1].1 }
    if totals != before {
      steps.push(ProfileStep { level, groups: totals.groups, keys: totals.keys })
    }
  }

  steps
}

fn large_from_in<K: Equal + Owned, Level: Copy + Owned>(
  layers: [(Level, List<List<K>>)],
  key: K,
  least_size: Int,
) -> LargeFrom<Level> {
  for (level, listed) in layers {
    group = listed.first_where(each => each.has(key)) else return :unknown_key
    if least_size <= 1 { return :always }
    if group.size >= least_size { return :at(level) }
  }

  :never
}
