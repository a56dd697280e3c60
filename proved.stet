// Rules about several calls, each proved of a function that makes them. Users can't import this.
import ./exactset { Entry, ExactSet, size_counts_keys }

// A whole listing has each of the set's keys once, with its value, and nothing else.
pub fn all_entries(set: ExactSet) -> List<Entry> {
  claim every entry in result { set.value_of(entry.key) == entry.value }
  claim every key: u64 {
    set.value_of(key) is none or result.any(entry => entry.key == key)
  }

  claim every j in 0..result.size {
    every i in 0..j { result[i].key != result[j].key }
  }

  var listed = List<Entry>()
  for entry in set.entries() {
    invariant every key: u64 {
      _rest.to_come(key)
        == if listed.any(seen => seen.key == key) { none } else { set.value_of(key) }
    }

    listed.push(entry)
  }

  listed
}

// The same goes for the keys alone, and there are `size()` of them.
pub fn all_keys(set: ExactSet) -> List<u64> {
  claim every key: u64 { result.has(key) == (set.value_of(key) is not none) }
  claim result.all_distinct(key => key) and result.size == set.size()

  var listed = List<u64>()
  for key in set.keys() {
    invariant every other: u64 {
      (set.value_of(other) is not none) == (listed.has(other) or _rest.will_give(other))
    }

    invariant every seen in listed { not _rest.will_give(seen) }

    listed.push(key)
  }

  proof size_counts_keys(set, listed)
  listed
}

// Starts a walk on one set, and makes a step on each of `later` in turn, until the walk ends. Those
// can be any sets of that key width, so they stand for whatever is done to a set between steps.
pub fn walk_through(start: ExactSet, later: [ExactSet], value: u64?) -> List<Entry> {
  proved require every set in later { set.key_bits() == start.key_bits() }

  // Each step gives a key and a value that the set has at that moment.
  claim result.size <= later.size and every i in 0..result.size {
    later[i].value_of(result[i].key) == result[i].value
      and (value is none or value == result[i].value)
  }

  // No key is given twice.
  claim every j in 0..result.size {
    every i in 0..j { result[i].key != result[j].key }
  }

  // If the walk ended, it gave each key that was there, with the right value, at every step.
  claim if result.size < later.size {
    every key: u64 {
      if every i in 0..=result.size { later[i].matches(key, value) } {
        result.any(entry => entry.key == key)
      }
    }
  }

  var walk = start.walk(value), given = List<Entry>()
  for steps, set in later {
    invariant given.size == steps and walk.value() == value
    invariant every entry in given { walk.has_passed(start, entry.key) }
    invariant every key: u64 {
      if walk.has_passed(start, key) and every i in 0..steps { later[i].matches(key, value) } {
        given.any(entry => entry.key == key)
      }
    }

    entry = walk.step(set) else break
    given.push(entry)
  }

  given
}

// Once `reserve` has succeeded, that many keys go in without a refusal, and without more memory.
pub fn fits_after_reserve(edit set: ExactSet, keys: [u64]) -> Bool {
  proved require every key in keys { set.refusal_of(key, 0) != :key_too_wide }
  claim result == (old set.size() + keys.size <= old set.max_keys())

  set.reserve(set.size() + keys.size) catch _ { return false }
  bytes = set.bytes()
  for done, key in keys {
    invariant set.bytes() == bytes and set.size() + keys.size - done <= set.room()

    set.insert(key) catch _ { return false }
  }

  set.bytes() == bytes
}
