// Times the benchmarks' calls.

// Does the work, and prints how long it took.
pub fn timed<T: Owned, E>(label: Str, work: fn() -> T fails E) -> T fails E {
  var time = 0s
  value = add_time(edit time, () => work())
  report(label, time)
  value
}

// Does the work, and adds its time to a total.
pub fn add_time<T: Owned, E>(edit total: Duration, work: fn() -> T fails E) -> T fails E {
  start = Clock.monotonic()
  value = work()
  total += Clock.monotonic() - start
  value
}

// The scripts in test/ read these lines.
pub fn report(label: Str, time: Duration) {
  Console.print("{label.pad_end(18)}{"{time.ms()}".pad_start(6)} ms")
}
