// The timer that the benchmarks share.

// Signups are made up this many at a time, between the timed parts.
pub const group = 50

// Adds the time that `work` takes to `total`.
pub fn timed<T: Owned, E>(edit total: Duration, work: fn() -> T fails E) -> T fails E {
  start = Clock.monotonic()
  answer = work()
  total += Clock.monotonic() - start
  answer
}

// Prints the time that `work` takes.
pub fn shown<T: Owned, E>(title: Str, work: fn() -> T fails E) -> T fails E {
  var time = 0s
  answer = timed(edit time, work)
  print_time(title, time)
  answer
}

pub fn print_time(title: Str, time: Duration) {
  Console.print("{title.pad_end(18)}{(F64(time.micros()) / 1000.0).to_fixed(2).pad_start(9)} ms")
}
