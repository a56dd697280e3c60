// Times walks that change large sets, and fails if one takes 5 seconds. Each would take quadratic
// time if a walk came in the table's own order, or searched further than it had to.
import exactset { ExactSet }
import /test/support/timing { check_in_time }

const full_size = 617_126

fn copied_size(set: ExactSet) -> Int {
  var walk = set.walk(), second = ExactSet(64, 2)
  while walk.step(set) is some(entry) { second.insert(entry.key, entry.value) }
  second.size()
}

// Swaps each key that has the value 0 for a new one, and returns how many were given.
fn swap_keys(edit set: ExactSet) -> Int {
  var walk = set.walk(0), given = 0
  while walk.step(set) is some(entry) {
    set.remove(entry.key)
    set.insert(entry.key + 1_000_000, 1)
    given += 1
  }

  given
}

fn main() {
  var set = ExactSet(64, 2, 4_200_000)
  for key in 0..set.max_keys() { set.insert(u64(key)) }
  check_in_time("put each into a new set", full_size, () => copied_size(set))
  check_in_time("swap each for a new key", full_size, () => swap_keys(edit set))
  check_in_time("remove by a value that none has", 0, () => set.remove_by_value(0))
  check_in_time("remove by value", full_size, () => set.remove_by_value(1))

  var sparse = ExactSet(64, 2, 100_000_000)
  sparse.reserve(sparse.max_keys())
  sparse.insert(7)
  check_in_time("walk a large table that's nearly empty", 1, () => copied_size(sparse))

  // This table is one cluster from end to end.
  var dense = ExactSet(21, 2)
  for key in 0..1 << 21 { dense.insert(u64(key)) }
  check_in_time("remove every possible key by value", 1 << 21, () => dense.remove_by_value(0))
}
