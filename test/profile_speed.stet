// At any least size, the profile and the stretches take at most three times as long as listing all
// groups. It takes a million keys to tell, since the slow part is waiting for memory.
import thresholds { Groups, ProfileStep }
import ./helpers/answers { Case }
import ./helpers/stopwatch { time }

const key_count = 1_000_000

data TooSlow { least_size: Int, ms: Int, listing_ms: Int }

fn draw(edit state: Int) -> Int {
  state = state * 48_271 % 2_147_483_647
  state
}

// Each key is linked to a random lower one, at a random level.
fn random_tree() -> Groups<Int, Int> {
  var groups = Groups<Int, Int>.new(), state = 12_345
  for key in 1..key_count {
    other = draw(edit state) % key
    _ = groups.link(key, other, draw(edit state) % 1_000_000)
  }

  groups
}

fn check_steps(groups: Groups<Int, Int>, least_size: Int, count: Int, first: ProfileStep<Int>) {
  steps = groups.profile(least_size)
  last = ProfileStep { level: 999_998, groups: 1, keys: key_count }
  case = Case { description: "a least size of {least_size}" }
  case.check("profile", steps.size == count and steps.first() == first and steps.last() == last)
}

// Other scripts run beside this one, so the two calls take turns, and each one's best time counts.
fn check_time(groups: Groups<Int, Int>, least_size: Int, call: fn() -> Int) {
  var ms = Int.max_value(), listing_ms = Int.max_value()
  for _ in 0..3 {
    listing_ms = min(listing_ms, time(() => groups.all_groups(500_000).size).ms())
    ms = min(ms, time(call).ms())
  }

  if ms > 3 * listing_ms { fail TooSlow { least_size, ms, listing_ms } }
}

fn main() {
  groups = random_tree()
  case = Case { description: "level 500,000" }
  case.check("all_groups", groups.all_groups(500_000).size == 500_055)
  check_steps(groups, 333_333, 47_776, ProfileStep { level: 895_592, groups: 1, keys: 333_336 })
  check_steps(groups, 900_000, 7_429, ProfileStep { level: 987_910, groups: 1, keys: 900_028 })
  for least_size in [1, 2, 5, 20, 100, 1000, 30_000, 333_333, 900_000, key_count] {
    check_time(groups, least_size, () => groups.profile(least_size).size)
    check_time(groups, least_size, () => groups.stretches(1, least_size).size)
  }
}
