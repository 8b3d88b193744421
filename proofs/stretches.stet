part of thresholds

// Proves that one pass over a profile finds every stretch, in order and as long as it can be.

// The stretch that's open, as it would be if it ended at the next step.
spec fn cut_short<Level: Copy + Owned>(
  steps: [ProfileStep<Level>],
  at: Int,
  start: StretchStart<Level>,
  keys: Size,
) -> Stretch<Level> {
  Stretch { start, end: if steps.get(at) is some(step) { :at(step.level) } else { :never }, keys }
}

// The stretches that have ended, and the one that's open, are right up to the next step.
spec fn Groups.are_stretches_so_far(
  self,
  steps: [ProfileStep<Level>],
  at: Int,
  ended: [Stretch<Level>],
  open: StretchStart<Level>?,
  keys: Size,
  count: Int,
  least_size: Int,
) -> Bool {
  opaque

  0 <= at <= steps.size
    and (every stretch in ended {
      @is_unbroken(stretch, count, least_size)
        and stretch.end is :at(end)
        and @large_group_count(end, least_size) != count
        and at > 0
        and end <= steps[at - 1].level
        and (open is none or (open is some(:at(start)) and end < start))
    })
    and are_in_order(ended)
    and (open is none
      or (open is some(start)
        and @is_unbroken(cut_short(steps, at, start, keys), count, least_size)))
    and (every level: Level {
      if level == level
          and (at == steps.size or level < steps[at].level)
          and @large_group_count(level, least_size) == count {
        (open is some(start) and cut_short(steps, at, start, keys).covers(level))
          or any stretch in ended { stretch.covers(level) }
      }
    })
    and (@totals_after([], least_size).0 != count
      or (if ended.size > 0 {
        ended[0].start is :below_every_link
      } else {
        open is some(:below_every_link)
      }))
}

proof fn Groups.stretches_begin(
  self,
  steps: [ProfileStep<Level>],
  open: StretchStart<Level>?,
  count: Int,
  least_size: Int,
) {
  spec alone = @totals_after([], least_size)

  require @is_profile(steps, least_size)
  require if alone.0 == count { open is some(:below_every_link) } else { open is none }

  claim @are_stretches_so_far(steps, 0, [], open, Size(alone.1), count, least_size)
}

proof fn Groups.stretches_go_on(
  self,
  steps: [ProfileStep<Level>],
  at: Int,
  ended: [Stretch<Level>],
  open: StretchStart<Level>?,
  keys: Size,
  now_ended: [Stretch<Level>],
  now_open: StretchStart<Level>?,
  count: Int,
  least_size: Int,
) {
  require @is_profile(steps, least_size), 0 <= at < steps.size
  require keys == @totals_after(steps[..at], least_size).1
  require @are_stretches_so_far(steps, at, ended, open, keys, count, least_size)
  require if steps[at].groups == count {
    identical(now_ended, ended)
      and now_open is some(start)
      and identical(start, open else :at(steps[at].level))
  } else {
    now_open is none
      and identical(
        now_ended,
        if open is some(start) { ended + [cut_short(steps, at, start, keys)] } else { ended },
      )
  }

  claim @are_stretches_so_far(steps, at + 1, now_ended, now_open, steps[at].keys, count, least_size)

  step = steps[at]

  // The step's totals hold up to the next one, and it has at least as many keys as any before it.
  prove @holds_until(steps.get(at + 1)?.level, steps[..at + 1], least_size) and keys <= step.keys
  prove step.level == step.level and (at == 0 or steps[at - 1].level < step.level)
  prove @large_group_count(step.level, least_size) == step.groups

  // Facts about order are slow to find for levels with parts, so they're spelled out.
  prove every stretch in now_ended { stretch.end is :at(end) and end <= step.level }
  prove are_in_order(now_ended)  // Any new one starts after the others end.

  // A level that isn't NaN is either below the step, or at or above it.
  prove every level: Level {
    if level == level and not level < step.level { step.level <= level }
  }

  if now_open is some(start) {
    longer = cut_short(steps, at + 1, start, step.keys)
    prove longer.covers(step.level)
    prove @is_unbroken(longer, count, least_size)
  }
}

proof fn Groups.stretches_end(
  self,
  steps: [ProfileStep<Level>],
  ended: [Stretch<Level>],
  open: StretchStart<Level>?,
  keys: Size,
  count: Int,
  least_size: Int,
) {
  require @are_stretches_so_far(steps, steps.size, ended, open, keys, count, least_size)
  claim @are_stretches(
    if open is some(start) { ended + [Stretch { start, end: :never, keys }] } else { ended },
    count,
    least_size,
  )
}
