// Times adding one set to another, and fails if the time isn't in proportion to the added set.
import exactset { ExactSet }
import ./timing { time }

const full_size = 3_912_998

fn ranged(first: u64, last: u64, max_bytes: Size = Size.largest()) -> ExactSet {
  var set = ExactSet(64, 2, max_bytes)
  for key in first..=last { set.insert(key) }
  set
}

fn add_often(edit set: ExactSet, other: ExactSet) -> Int {
  var added = 0
  for _ in 0..100_000 { added += set.insert_all(other) }
  added
}

fn main() {
  var set = ranged(0, 1_999_999, 25_000_000)
  large = ranged(1_000_000, 3_912_997)
  time("add a large set", 1_912_998, () => set.insert_all(large), limit: 10s)
  if set.size() != full_size { panic("the set has the wrong size") }

  small = ranged(7, 7)
  time("add a small set 100,000 times", 0, () => add_often(edit set, small))

  var empty = ExactSet(64, 2, 25_000_000)
  time("add a full set to an empty one", full_size, () => empty.insert_all(set), limit: 10s)

  // This table ends as one cluster from end to end.
  var dense = ExactSet(21, 2)
  every_key = ranged(0, (1 << 21) - 1)
  time("add every possible key", 1 << 21, () => dense.insert_all(every_key))
}
