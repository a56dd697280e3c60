// Runs `work`, which returns a number of keys, and panics if that's wrong or comes too late.
pub fn check_in_time<E>(name: Str, expected: Int, work: fn() -> Int fails E, limit: Duration = 5s) {
  start = Clock.monotonic()
  count = work()
  elapsed = Clock.monotonic() - start
  Console.print("{name}: {count.with_commas()} keys in {elapsed.ms()} ms")
  if count != expected { panic("that's the wrong number of keys") }
  if elapsed >= limit { panic("that took too long") }
}
