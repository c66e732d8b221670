// What the programs in test/ use to check an answer, and to time a piece of work.

// The slowest work that they time takes about a second, and the faults that they look for would
// take minutes.
const time_limit = 10s

pub fn check(holds: Bool, what: Str) {
  if not holds { panic("wrong {what}") }
}

// Prints how long the work took, and panics if that's over the limit or the work fails.
pub fn timed<E>(title: Str, work: fn() fails E) {
  start = Clock.monotonic()
  work() catch _ { panic("unexpected cycle") }
  time = Clock.monotonic() - start
  Console.print("{title}: {time.ms()} ms")
  check(time < time_limit, "time")
}
