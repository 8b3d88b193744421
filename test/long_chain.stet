// Asks about strays and originals in a chain of 200,000 keys, which has nearly as many levels. If a
// question started over for each level or each key, this would take hours.
import random
import thresholds { Groups, ProfileStep, Stretch, Totals }
import ./helpers/answers { Case }

const key_count = 200_000
const least_size = 10

type Order = rising | falling | shuffled

// After some keys are added, the keys n - 1 and n are linked at level n.
fn chain(order: Order, added: [Int]) -> Groups<Int, Int> {
  var levels = List.filled_by(key_count - 1, i => i + 1), rng = random.new(7)
  match order {
    :rising => {}
    :falling => levels.reverse()
    :shuffled => rng.shuffle(edit levels)
  }

  var groups = Groups<Int, Int>.new()
  for key in added { groups.add(key) }
  for n in levels { _ = groups.link(n - 1, n, n) }
  groups
}

fn check_strays(case: Case, groups: Groups<Int, Int>) {
  keys = List.filled_by(key_count, key => key)
  steps = List.filled_by(199_991, i => ProfileStep { level: 9 + i, groups: 1, keys: 10 + i })
  stretch = Stretch<Int> { start: :at(9), end: :never, keys: key_count }
  case.check("profile", groups.profile(least_size) == steps)
  case.check("stretches", groups.stretches(1, least_size) == [stretch])
  for key in keys {
    case.check("large_from", groups.large_from(key, least_size) == :at(max(key, 9)))
  }

  case.check("large_groups", groups.large_groups(150_000, least_size) == [copy keys[..150_001]])
  case.check("strays", groups.strays(150_000, least_size) == keys[150_001..])
  case.check("totals", groups.totals(150_000, least_size) == Totals { groups: 1, keys: 150_001 })
}

// The keys were added from the highest down.
fn check_originals(case: Case, groups: Groups<Int, Int>) {
  case.check("original", groups.original(0, 10) == 10)
  case.check("original", groups.original(50, 10) == 50)
  case.check("original", groups.original(0, 199_999) == 199_999)
  for key in 0..key_count {
    case.check("original", groups.original(key, 10) == max(key, 10))
  }
}

fn main() {
  descending = List.filled_by(key_count, i => key_count - 1 - i)
  for order in Order.all {
    start = Clock.monotonic()
    case = Case { description: "a {order} chain" }
    check_strays(case, chain(order, added: []))
    check_originals(case, chain(order, added: descending))
    Console.print("{order}: {(Clock.monotonic() - start).ms()} ms")
  }
}
