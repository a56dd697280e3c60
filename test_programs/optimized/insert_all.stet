// Times adding one set to another, and fails if the time isn't in proportion to the added set.
import exactset { ExactSet }
import /test/support/sets { ranged }
import /test/support/timing { check_in_time }

const full_size = 3_912_998

fn add_often(edit set: ExactSet, other: ExactSet) -> Int {
  var added = 0
  for _ in 0..100_000 { added += set.insert_all(other) }
  added
}

fn main() {
  var set = ranged(64, 2, 0, 1_999_999, max_bytes: 25_000_000)
  large = ranged(64, 2, 1_000_000, 3_912_997)
  check_in_time("add a large set", 1_912_998, () => set.insert_all(large), limit: 10s)
  if set.size() != full_size { panic("the set has the wrong size") }

  small = ranged(64, 2, 7, 7)
  check_in_time("add a small set 100,000 times", 0, () => add_often(edit set, small))

  var empty = ExactSet(64, 2, 25_000_000)
  check_in_time(
    "add a full set to an empty one",
    full_size,
    () => empty.insert_all(set),
    limit: 10s,
  )

  // This table ends as one cluster from end to end.
  var dense = ExactSet(21, 2)
  every_key = ranged(64, 2, 0, (1 << 21) - 1)
  check_in_time("add every possible key", 1 << 21, () => dense.insert_all(every_key))
}
