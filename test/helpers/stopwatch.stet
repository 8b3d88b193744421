// The timer that the large tests share.

// Returns how long a call takes. The call returns a size or a count from its answer, so that its
// work can't be optimized away.
pub fn time<E>(call: fn() -> Int fails E) -> Duration fails E {
  start = Clock.monotonic()
  if call() < 0 { panic("a timed call returns a size or a count") }
  Clock.monotonic() - start
}
