// Makes sets and reads their keys, for the tests and for the programs that time a built set.
import exactset { ExactSet, KeyBits, ValueBits }

pub fn keys_below(count: Int) -> List<u64> { List.filled_by(count, key => u64(key)) }

// Returns a set of the keys below `count`, each with its remainder by 2^value_bits as its value.
pub fn numbered(
  key_bits: KeyBits,
  value_bits: ValueBits,
  count: Int,
  max_bytes: Size = Size.largest(),
) -> ExactSet {
  var set = ExactSet(key_bits, value_bits, max_bytes)
  for key in 0..count { set.insert(u64(key), u64(key % (1 << value_bits))) }
  set
}

// Returns a set of the keys from `first` to `last`, which all have the same value.
pub fn ranged(
  key_bits: KeyBits,
  value_bits: ValueBits,
  first: u64,
  last: u64,
  value: u64 = 0,
  max_bytes: Size = Size.largest(),
) -> ExactSet {
  var set = ExactSet(key_bits, value_bits, max_bytes)
  for key in first..=last { set.insert(key, value) }
  set
}

pub type Way = by_listing | by_walk

// Returns the first `count` keys of a new listing or walk, and panics if it gives fewer.
pub fn first_keys(set: ExactSet, way: Way, count: Int) -> List<u64> {
  var keys = List<u64>()
  match way {
    :by_listing => {
      var listing = set.keys()
      while keys.size < count and listing.next() is some(key) { keys.push(key) }
    }
    :by_walk => {
      var walk = set.walk()
      while keys.size < count and walk.step(set) is some(entry) { keys.push(entry.key) }
    }
  }

  if keys.size < count { panic("it ended early") }
  keys
}
