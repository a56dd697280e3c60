// Grows sets to their limits, each in a task that may use little more, and fails if a task is
// stopped. A task is charged for all the room that a set asks for, even if it's never written.
import exactset { ExactSet, Refusal }
import tasks

// Runs `work`, which returns a number of keys, and panics if that's wrong.
fn check<E: Copy>(name: Str, task_bytes: Int, expected: Int, work: fn() -> Int fails E) {
  Console.print("{name}, in a task of {task_bytes.with_commas()} bytes")
  count = tasks.isolated(limits: tasks.Limits { memory: task_bytes }, () => work())
  if count != expected { panic("that's the wrong number of keys") }
}

// Inserts keys until there are `count` or one is refused, and returns how many the set has.
fn fill(take set: ExactSet, count: Int) -> Int {
  for key in 0..count {
    set.insert(u64(key)) catch Refusal.full { break }
  }

  set.size()
}

// Reserves twice as many keys each time, and returns how many the set can hold.
fn grow(take set: ExactSet) -> Int {
  for doublings in 1..set.max_keys().bit_width() { set.reserve(1 << doublings) }
  set.reserve(set.max_keys())
  set.max_keys()
}

fn grow_copy(take original: ExactSet) -> Int {
  original.insert(7)
  grow(original.clone())
}

fn main() {
  check("grow a set", 303_000_000, 50_232_556, () => grow(ExactSet(64, 2, 300_000_000)))
  check("grow a copy", 303_000_000, 50_232_556, () => grow_copy(ExactSet(64, 2, 300_000_000)))
  check("grow a set", 1_010_000_000, 175_609_728, () => grow(ExactSet(64, 2, 1_000_000_000)))
  check("grow a copy", 1_010_000_000, 175_609_728, () => grow_copy(ExactSet(64, 2, 1_000_000_000)))
  check("fill a set", 21_000_000, 3_063_801, () => fill(ExactSet(64, 2, 20_000_000), 4_000_000))
  check("use a set with no limit", 50_000_000, 10_000, () => fill(ExactSet(64, 2), 10_000))
}
