// Grows sets to their limits, each in a task that may use little more, and fails if a task is
// stopped. A task is charged for all the room that a set asks for, even if it's never written.
import exactset { ExactSet, KeyBits, Refusal, ValueBits }
import tasks

// Runs `work`, which returns a number of keys, and panics if that's wrong.
fn check<E: Copy>(name: Str, task_bytes: Int, expected: Int, work: fn() -> Int fails E) {
  Console.print("{name}, in a task of {task_bytes.with_commas()} bytes")
  count = tasks.isolated(limits: tasks.Limits { memory: task_bytes }, () => work())
  if count != expected { panic("that's the wrong number of keys") }
}

// Inserts keys until there are `count` or one is refused, and returns how many the set has.
fn fill(take set: ExactSet, count: Int) -> Int {
  for key in 0..count {
    set.insert(u64(key)) catch Refusal.full { break }
  }

  set.size()
}

// Reserves twice as many keys each time, and returns how many the set can hold.
fn grow(take set: ExactSet) -> Int {
  for doublings in 1..set.max_keys().bit_width() { set.reserve(1 << doublings) }
  set.reserve(set.max_keys())
  set.max_keys()
}

fn grow_copy(take original: ExactSet) -> Int {
  original.insert(7)
  grow(original.clone())
}

// Goes from a table that holds `count` keys straight to the largest.
fn jump(take set: ExactSet, count: Int) -> Int {
  set.reserve(count)
  set.reserve(set.max_keys())
  set.max_keys()
}

// A task needs only the limit and 1% more, or 1 MB if that's more, however the set gets there.
fn check_limit(key_bits: KeyBits, value_bits: ValueBits, max_bytes: Size) {
  name = "{key_bits} + {value_bits} bits and {max_bytes.with_commas()} bytes"
  task_bytes = max_bytes + max(max_bytes / 100, 1_000_000)
  keys = ExactSet(key_bits, value_bits, max_bytes).max_keys()
  check("grow {name}", task_bytes, keys, () => grow(ExactSet(key_bits, value_bits, max_bytes)))
  check("grow a copy of {name}", task_bytes, keys, () => {
    grow_copy(ExactSet(key_bits, value_bits, max_bytes))
  })

  for count in [keys / 3000, keys / 150, keys / 8] {
    check("jump from {count.with_commas()} keys to {name}", task_bytes, keys, () => {
      jump(ExactSet(key_bits, value_bits, max_bytes), count)
    })
  }
}

fn main() {
  check("grow a set", 303_000_000, 50_232_556, () => grow(ExactSet(64, 2, 300_000_000)))
  check("grow a copy", 303_000_000, 50_232_556, () => grow_copy(ExactSet(64, 2, 300_000_000)))
  check("grow a set", 1_010_000_000, 175_609_728, () => grow(ExactSet(64, 2, 1_000_000_000)))
  check("grow a copy", 1_010_000_000, 175_609_728, () => grow_copy(ExactSet(64, 2, 1_000_000_000)))
  check("fill a set", 21_000_000, 3_063_801, () => fill(ExactSet(64, 2, 20_000_000), 4_000_000))
  check("use a set with no limit", 50_000_000, 10_000, () => fill(ExactSet(64, 2), 10_000))

  var max_bytes: Size = 1000
  while max_bytes < 500_000_000 {
    for (key_bits, value_bits) in [(64, 2), (36, 0), (24, 64)] {
      check_limit(key_bits, value_bits, max_bytes)
    }

    max_bytes = max_bytes * 5 / 3
  }
}
