// Walks, and removing by value, which is done by a walk.
import random
import ./crowds { Crowd }
import ./exactset { ExactSet, Walk }
import ./test/support/sets { keys_below, numbered, ranged }

fn sorted_keys(entries: [Entry]) -> List<u64> { entries.map(entry => entry.key).sorted() }

// Steps to the end, and returns what was given.
fn Walk.finish(edit self, set: ExactSet) -> List<Entry> {
  var given = List<Entry>()
  while @step(set) is some(entry) { given.push(entry) }
  given
}

fn ExactSet.walked(self, value: u64? = none) -> List<Entry> {
  var walk = @walk(value)
  walk.finish(self)
}

test "a walk gives each entry once, and then stays ended" {
  var set = numbered(40, 4, 1000), walk = set.walk()
  expect walk.finish(set).sorted_by(entry => entry.key)
    == keys_below(1000).map(key => Entry { key, value: key % 16 })
  for key in 1000..2000 { set.insert(u64(key)) }
  expect walk.step(set) is none and walk.step(set) is none
}

test "a walk for a value gives just the keys that have it" {
  set = numbered(40, 4, 1000)
  expect sorted_keys(set.walked(7)) == keys_below(63).map(n => 16 * n + 7)
  expect set.walked(16).is_empty()
}

test "a walk gives no keys, every key, or the smallest and largest" {
  expect ExactSet(40, 4).walked().is_empty()
  key_bits = each(1, 5, 6, 7, 8)
  expect sorted_keys(numbered(key_bits, 0, 1 << key_bits).walked()) == keys_below(1 << key_bits)

  var set = ExactSet(64)
  set.insert(0)
  set.insert(u64.max_value())
  expect sorted_keys(set.walked()) == [0, u64.max_value()]
}

test "a walk gives the keys at both ends of each span of hashes" {
  var set = ExactSet(64, 0, each(500, 1400, 2000, 3300))
  set.reserve(set.max_keys())
  for span in 0..16 {
    set.insert(scramble.unscramble(u64(span) << 60, 64))
    set.insert(scramble.unscramble((u64(span) << 60) -% 1, 64))
  }

  expect set.size() == 32 and sorted_keys(set.walked()) == set.keys().list().sorted()
}

test "the only key of a large table is given once, wherever it is" {
  var set = ExactSet(64, 2, 1_000_000)
  set.reserve(141_120)
  expect set.bytes() == 999_600
  for key in keys_below(1000) {
    set.insert(key)
    expect set.keys().list() == [key] and sorted_keys(set.walked()) == [key]
    set.remove(key)
  }
}

// Changing the set between steps

test "two walks keep their places while the table grows a thousandfold" {
  var set = ranged(32, 1, 0, 49)
  var zeros = set.walk(0), given_zeros = List<Entry>()
  var all = set.walk(), given = List<Entry>()
  while zeros.step(set) is some(entry) {
    given_zeros.push(entry)
    for n in 0..1000 { set.insert(1000 * (entry.key + 1) + u64(n), 1) }
    if all.step(set) is some(other) { given.push(other) }
  }

  expect sorted_keys(given_zeros) == keys_below(50) and set.size() == 50_050
  keys = sorted_keys(given + all.finish(set))
  expect keys[..50] == keys_below(50) and Set.of(keys).size == keys.size
}

test "a walk keeps its place when a set is added" {
  var set = numbered(40, 4, 50), walk = set.walk()
  first = List.filled_by(10, _ => walk.step(set) else panic("it ended early"))
  expect set.insert_all(ranged(40, 4, 1000, 50_999)) == 50_000
  keys = sorted_keys(first + walk.finish(set))
  expect keys[..50] == keys_below(50) and Set.of(keys).size == keys.size
}

test "a walk doesn't give a key that has been removed" {
  var set = ranged(40, 1, 0, 999), pairs = List<u64>()
  var walk = set.walk()
  while walk.step(set) is some(entry) {
    pairs.push(entry.key / 2)
    set.remove(entry.key)
    set.remove(entry.key ^ 1)
  }

  expect pairs.sorted() == keys_below(500) and set.size() == 0
}

test "a walk whose keys all go before its first step ends, and stays ended" {
  var set = numbered(40, 4, 1000), walk = set.walk()
  for key in keys_below(1000) { set.remove(key) }
  expect walk.step(set) is none
  set.insert(5)
  expect walk.step(set) is none and sorted_keys(set.walked()) == [5] and set.bytes() == 8960
}

test "a walk goes by the value that a key has at that step" {
  var set = ranged(40, 1, 0, 999), counts = [0; 2]
  is_for_zero = each(false, true)
  var walk = if is_for_zero { set.walk(0) } else { set.walk() }
  while walk.step(set) is some(entry) {
    counts[Int(entry.value)] += 1
    set.put(entry.key ^ 1, 1)
  }

  expect counts == [500, if is_for_zero { 0 } else { 500 }]
}

test "a walk of a full set gives a key once, though it's removed and inserted again" {
  var set = numbered(40, 4, 576, 3000), walk = set.walk(), given = List<Entry>()
  while walk.step(set) is some(entry) {
    given.push(entry)
    expect set.insert(1 << 39) fails :full
    set.remove(entry.key)
    set.insert(entry.key, entry.value)
  }

  expect sorted_keys(given) == keys_below(576) and set.bytes() == 2960
}

// Stepping on another set

test "a copy of a walk goes on from the same place, in a copy of the set or in any other" {
  set = numbered(40, 4, 1000)
  var walk = set.walk()
  first = List.filled_by(100, _ => walk.step(set) else panic("it ended early"))
  var second = copy walk, stray = copy walk
  rest = walk.finish(set)
  expect rest.size == 900 and second.finish(set.clone()) == rest
  expect sorted_keys(first + rest) == keys_below(1000) and set.walked() == first + rest

  var unrelated = ExactSet(8)
  unrelated.insert(3)
  expect stray.finish(unrelated) is [] | [Entry { key: 3, value: 0 }]
}

test "a walk on an unrelated set ends, and gives only what that set has" (
  first_bits: KeyBits,
  second_bits: KeyBits,
  steps: u8,
  crowd: Crowd,
  seed: u64,
) {
  var first = ExactSet(first_bits), second = ExactSet(second_bits, 2), rng = random.new(seed)
  for _ in 0..rng.below(500) { first.insert(crowd.key(first_bits, edit rng)) }
  for n in 0..rng.below(500) { second.insert(crowd.key(second_bits, edit rng), u64(n % 4)) }
  var walk = first.walk()
  for _ in 0..steps { _ = walk.step(first) }
  for entry in walk.finish(second) { expect second.get(entry.key) == entry.value }
}

// Removing by value

test "removing by value takes just those keys, and frees their room" {
  var set = numbered(40, 4, 576, 3000), walk = set.walk()
  expect set.remove_by_value(5) == 36 and set.size() == 540 and set.bytes() == 2960
  expect not set.has(21) and set.get(22) == 6
  expect set.remove_by_value(5) == 0 and set.remove_by_value(16) == 0
  expect sorted_keys(walk.finish(set)) == keys_below(576).filter(key => key % 16 != 5)
  for key in 1000..1036 { expect set.insert(u64(key)) }
  expect set.insert(1036) fails :full
}

test "removing by value tells the two largest values apart" {
  var set = ExactSet(64, 64, 992)
  most = u64.max_value()
  for key in keys_below(57) { set.insert(key, most - key % 2) }
  expect set.size() == set.max_keys()
  expect set.remove_by_value(most) == 29 and set.size() == 28
  expect sorted_keys(set.walked(most - 1)) == keys_below(28).map(n => 2 * n + 1)
}

test "removing by 0 empties a set that has no values" {
  var set = numbered(each(10, 40), 0, 1000)
  expect set.remove_by_value(1) == 0 and set.remove_by_value(0) == 1000
  expect set.size() == 0 and set.keys().count() == 0
}
