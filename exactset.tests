import random
import ./crowds { Crowd }
import ./test/support/sets { first_keys, keys_below, numbered, ranged, Way }

// A set has no `==`, so this compares every field. A test, unlike a program, may `copy` a set.
pub fn are_same(set: ExactSet, other: ExactSet) -> Bool {
  ExactSet { table, largest, max_bytes, is_yet_to_move, seed } = other
  set.table == table
    and set.largest == largest
    and set.max_bytes == max_bytes
    and set.is_yet_to_move == is_yet_to_move
    and set.seed == seed
}

pub fn layout_of(set: ExactSet) -> Layout { set.table.layout }

test "a key is found with its first value, until put replaces it" {
  var moves = ExactSet(key_bits: 36, value_bits: 5, max_bytes: 4096)
  expect moves.insert(0x8_7654_3210, 7) and not moves.insert(0x8_7654_3210, 9)
  expect moves.get(0x8_7654_3210) == 7 and not moves.has(0x8_7654_3211)
  moves.put(0x8_7654_3210, 31)
  expect moves.get(0x8_7654_3210) == 31 and moves.size() == 1
}

test "the smallest and largest keys and values are ordinary ones" {
  var set = ExactSet(64, 64, 1000)
  expect not set.has(0)
  set.insert(0, u64.max_value())
  set.insert(u64.max_value(), 0)
  expect set.get(0) == u64.max_value() and set.get(u64.max_value()) == 0
}

test "a key or a value that's too wide is refused, and isn't cut to fit" {
  var set = ExactSet(20, 3, 1000)
  set.insert(5, 1)
  expect set.insert((1 << 20) + 5) fails :key_too_wide
  expect set.insert(6, 8) fails :value_too_wide
  expect set.put(5, 8) fails :value_too_wide
  set.prefetch(u64.max_value())
  expect set.remove((1 << 20) + 5) is none
  expect not set.has((1 << 20) + 5) and set.get(5) == 1 and set.size() == 1
}

test "a limit that's too low says what would do" {
  expect ExactSet(64, 4, 511) fails TooLittleMemory { max_bytes: 511, needed_bytes: 512 }
  expect ExactSet(64, 4, 512).max_keys() == 57
}

test "a failure's message names the setting to change" {
  expect "{TooLittleMemory { max_bytes: 9, needed_bytes: 16 }}"
    == "max_bytes is 9, but the smallest table takes 16"
  expect "{Refusal.full}".contains("max_bytes") and "{Refusal.key_too_wide}".contains("key_bits")
  expect "{Refusal.value_too_wide}".contains("value_bits")
}

test "a full set refuses a new key and is unchanged, but still takes one that it has" {
  var set = ExactSet(40, 4, 3000)
  for key in 0..set.max_keys() { expect set.insert(u64(key), 3) }
  before = copy set
  expect set.insert(1 << 39) fails :full
  expect set.put(1 << 39, 1) fails :full
  expect not set.insert(0)
  expect are_same(set, before)
  set.put(0, 15)
  expect set.get(0) == 15
}

test "removing a key from a full set makes room for one other" {
  var set = numbered(40, 4, 576, 3000)
  expect set.remove(21) == 5 and set.remove(21) is none and not set.has(21)
  expect set.insert(1 << 39)
  expect set.insert(21) fails :full
}

test "with enough memory, a set holds every key of its width" {
  key_bits = each(1, 5, 6, 7, 10)
  var set = ExactSet(key_bits, each(0, 2), 1000)
  expect set.max_keys() == 1 << key_bits
  for key in 0..1 << key_bits { expect not set.has(u64(key)) and set.insert(u64(key)) }
  for key in 0..1 << key_bits { expect set.has(u64(key)) and not set.insert(u64(key)) }
  expect set.keys().list().sorted() == keys_below(1 << key_bits)
  for key in 0..1 << key_bits { expect set.remove(u64(key)) == 0 and not set.has(u64(key)) }
}

test "a listing has the original keys and their values" {
  var set = ExactSet(64, 2, 5000)
  expect set.keys().count() == 0
  set.insert(0, 1)
  set.insert(u64.max_value(), 2)
  set.insert(12_345, 3)
  set.remove(0)
  expect set.entries().list().sorted_by(entry => entry.key)
    == [Entry { key: 12_345, value: 3 }, Entry { key: u64.max_value(), value: 2 }]
}

test "without a limit, a set starts small and keeps every key as it grows" {
  var set = ExactSet(64)
  expect set.bytes() == 480
  keys = List.filled_by(5000, n => u64(n) << 51)
  for key in keys { set.insert(key) }
  expect set.keys().list().sorted() == keys

  // There are 2^13 slots, so each has 51 bits of its key and two more.
  expect set.bytes() == 8192 * 53 / 8
}

test "reserve makes room at once, or refuses and changes nothing" {
  var set = ExactSet(32, 0, 4000)
  set.insert(7)
  before = copy set
  expect set.reserve(set.max_keys() + 1) fails :full
  set.reserve(-1)
  expect are_same(set, before)
  set.reserve(400)
  bytes = set.bytes()
  for key in 0..400 { set.insert(u64(key)) }
  expect before.bytes() < bytes and set.bytes() == bytes and set.size() == 400
}

test "a copy starts as its original is, and then each goes its own way" {
  var original = numbered(40, 4, 576, 3000)
  var second = original.clone()
  expect second.size() == 576 and second.max_keys() == 576 and second.bytes() == 2960
  expect second.entries().list() == original.entries().list()
  expect second.insert(1 << 39) fails :full
  expect second.insert(1 << 40) fails :key_too_wide
  expect second.put(0, 16) fails :value_too_wide

  expect second.remove(21) == 5
  original.put(0, 15)
  expect second.get(0) == 0 and original.get(21) == 5
  expect second.insert(1 << 39)
  expect original.insert(1 << 39) fails :full
}

test "a copy with no limit grows, and its original doesn't" {
  original = numbered(64, 0, 5000)
  var second = original.clone()
  expect second.bytes() == 54_272
  for key in 5000..100_000 { second.insert(u64(key)) }
  expect second.size() == 100_000 and second.bytes() == 802_816
  expect original.size() == 5000 and original.bytes() == 54_272
}

fn sorted_keys(entries: [Entry]) -> List<u64> { entries.map(entry => entry.key).sorted() }

// Steps to the end, and returns what was given.
fn Walk.finish(edit self, set: ExactSet) -> List<Entry> {
  var given = List<Entry>()
  while @step(set) is some(entry) { given.push(entry) }
  given
}

fn ExactSet.walked(self, value: u64? = none) -> List<Entry> {
  var walk = @walk(value)
  walk.finish(self)
}

test "a walk gives each entry once, and then stays ended" {
  var set = numbered(40, 4, 1000), walk = set.walk()
  expect walk.finish(set).sorted_by(entry => entry.key)
    == keys_below(1000).map(key => Entry { key, value: key % 16 })
  for key in 1000..2000 { set.insert(u64(key)) }
  expect walk.step(set) is none and walk.step(set) is none
}

test "a walk whose keys all go before its first step ends, and stays ended" {
  var set = numbered(40, 4, 1000), walk = set.walk()
  for key in keys_below(1000) { set.remove(key) }
  expect walk.step(set) is none
  set.insert(5)
  expect walk.step(set) is none and sorted_keys(set.walked()) == [5] and set.bytes() == 8960
}

test "a walk for a value gives just the keys that have it" {
  set = numbered(40, 4, 1000)
  expect sorted_keys(set.walked(7)) == keys_below(63).map(n => 16 * n + 7)
  expect set.walked(16).is_empty()
}

test "a walk gives no keys, every key, or the smallest and largest" {
  expect ExactSet(40, 4).walked().is_empty()
  key_bits = each(1, 5, 6, 7, 8)
  expect sorted_keys(numbered(key_bits, 0, 1 << key_bits).walked()) == keys_below(1 << key_bits)

  var set = ExactSet(64)
  set.insert(0)
  set.insert(u64.max_value())
  expect sorted_keys(set.walked()) == [0, u64.max_value()]
}

test "a walk gives the keys at both ends of each span of hashes" {
  var set = ExactSet(64, 0, each(500, 1400, 2000, 3300))
  set.reserve(set.max_keys())
  for span in 0..16 {
    set.insert(scramble.unscramble(u64(span) << 60, 64))
    set.insert(scramble.unscramble((u64(span) << 60) -% 1, 64))
  }

  expect set.size() == 32 and sorted_keys(set.walked()) == set.keys().list().sorted()
}

test "two walks keep their places while the table grows a thousandfold" {
  var set = ranged(32, 1, 0, 49)
  var zeros = set.walk(0), given_zeros = List<Entry>()
  var all = set.walk(), given = List<Entry>()
  while zeros.step(set) is some(entry) {
    given_zeros.push(entry)
    for n in 0..1000 { set.insert(1000 * (entry.key + 1) + u64(n), 1) }
    if all.step(set) is some(other) { given.push(other) }
  }

  expect sorted_keys(given_zeros) == keys_below(50) and set.size() == 50_050
  keys = sorted_keys(given + all.finish(set))
  expect keys[..50] == keys_below(50) and Set.of(keys).size == keys.size
}

test "a walk doesn't give a key that has been removed" {
  var set = ranged(40, 1, 0, 999), pairs = List<u64>()
  var walk = set.walk()
  while walk.step(set) is some(entry) {
    pairs.push(entry.key / 2)
    set.remove(entry.key)
    set.remove(entry.key ^ 1)
  }

  expect pairs.sorted() == keys_below(500) and set.size() == 0
}

test "a walk goes by the value that a key has at that step" {
  var set = ranged(40, 1, 0, 999), counts = [0; 2]
  is_for_zero = each(false, true)
  var walk = if is_for_zero { set.walk(0) } else { set.walk() }
  while walk.step(set) is some(entry) {
    counts[Int(entry.value)] += 1
    set.put(entry.key ^ 1, 1)
  }

  expect counts == [500, if is_for_zero { 0 } else { 500 }]
}

test "a walk of a full set gives a key once, though it's removed and inserted again" {
  var set = numbered(40, 4, 576, 3000), walk = set.walk(), given = List<Entry>()
  while walk.step(set) is some(entry) {
    given.push(entry)
    expect set.insert(1 << 39) fails :full
    set.remove(entry.key)
    set.insert(entry.key, entry.value)
  }

  expect sorted_keys(given) == keys_below(576) and set.bytes() == 2960
}

test "a copy of a walk goes on from the same place, in a copy of the set or in any other" {
  set = numbered(40, 4, 1000)
  var walk = set.walk()
  first = List.filled_by(100, _ => walk.step(set) else panic("it ended early"))
  var second = copy walk, stray = copy walk
  rest = walk.finish(set)
  expect rest.size == 900 and second.finish(set.clone()) == rest
  expect sorted_keys(first + rest) == keys_below(1000) and set.walked() == first + rest

  var unrelated = ExactSet(8)
  unrelated.insert(3)
  expect stray.finish(unrelated) is [] | [Entry { key: 3, value: 0 }]
}

test "a walk on an unrelated set ends, and gives only what that set has" (
  first_bits: KeyBits,
  second_bits: KeyBits,
  steps: u8,
  crowd: Crowd,
  seed: u64,
) {
  var first = ExactSet(first_bits), second = ExactSet(second_bits, 2), rng = random.new(seed)
  for _ in 0..rng.below(500) { first.insert(crowd.key(first_bits, edit rng)) }
  for n in 0..rng.below(500) { second.insert(crowd.key(second_bits, edit rng), u64(n % 4)) }
  var walk = first.walk()
  for _ in 0..steps { _ = walk.step(first) }
  for entry in walk.finish(second) { expect second.get(entry.key) == entry.value }
}

test "removing by value takes just those keys, and frees their room" {
  var set = numbered(40, 4, 576, 3000), walk = set.walk()
  expect set.remove_by_value(5) == 36 and set.size() == 540 and set.bytes() == 2960
  expect not set.has(21) and set.get(22) == 6
  expect set.remove_by_value(5) == 0 and set.remove_by_value(16) == 0
  expect sorted_keys(walk.finish(set)) == keys_below(576).filter(key => key % 16 != 5)
  for key in 1000..1036 { expect set.insert(u64(key)) }
  expect set.insert(1036) fails :full
}

test "removing by value tells the two largest values apart" {
  var set = ExactSet(64, 64, 992)
  most = u64.max_value()
  for key in keys_below(57) { set.insert(key, most - key % 2) }
  expect set.size() == set.max_keys()
  expect set.remove_by_value(most) == 29 and set.size() == 28
  expect sorted_keys(set.walked(most - 1)) == keys_below(28).map(n => 2 * n + 1)
}

test "removing by 0 empties a set that has no values" {
  var set = numbered(each(10, 40), 0, 1000)
  expect set.remove_by_value(1) == 0 and set.remove_by_value(0) == 1000
  expect set.size() == 0 and set.keys().count() == 0
}

test "adding a set brings its new keys with their values, and leaves the old values" {
  var set = numbered(40, 4, 1000)
  other = ranged(40, 4, 500, 1499, 15)
  expect set.insert_all(other) == 500
  expect set.size() == 1500 and set.get(600) == 8 and set.get(1200) == 15
  expect other.size() == 1000 and other.get(600) == 15
  expect set.insert_all(other) == 0 and set.insert_all(ExactSet(40, 4)) == 0
}

test "a set of other widths can be added if its keys and values fit" {
  var wide = ExactSet(64, 2)
  expect wide.insert_all(numbered(8, 0, 256)) == 256
  expect keys_below(256).all(key => wide.get(key) == 0)

  var narrow = ExactSet(8, 2), other = ExactSet(64, 8)
  other.insert(0, 1)
  other.insert(255, 3)
  expect narrow.insert_all(other) == 2 and narrow.get(0) == 1 and narrow.get(255) == 3

  var widest = ExactSet(64, 64)
  most = u64.max_value()
  expect widest.insert_all(ranged(64, 64, most, most, most)) == 1 and widest.get(most) == most
}

test "adding a set is refused for a wide key, or a wide value even if its key is there" {
  var set = ranged(8, 2, 1, 1)
  expect set.insert_all(ranged(64, 8, 256, 256)) fails :key_too_wide
  expect set.insert_all(ranged(64, 8, 1, 1, 4)) fails :value_too_wide
  expect are_same(set, ranged(8, 2, 1, 1))
}

test "a full set takes a set of keys that it has, and no other" {
  var set = numbered(40, 4, 576, 3000)
  expect set.insert_all(ranged(40, 4, 0, 99)) == 0
  expect set.insert_all(ranged(40, 4, 576, 576)) fails :full
  expect are_same(set, numbered(40, 4, 576, 3000))
}

test "a set that's refused for one key adds none of the others, and doesn't grow the table" {
  var set = numbered(40, 4, 10, 3000), other = ranged(64, 8, 0, 574)
  before = copy set
  other.insert(1 << 40)
  expect set.insert_all(other) fails :key_too_wide
  other.remove(1 << 40)
  other.insert(575, 16)
  expect set.insert_all(other) fails :value_too_wide
  other.put(575, 15)
  other.insert(576)
  expect set.insert_all(other) fails :full
  expect are_same(set, before)
  other.remove(576)
  expect set.insert_all(other) == 566 and set.size() == set.max_keys()
}

test "adding a set grows the table only for the keys that are new" {
  var set = numbered(64, 0, 5000)
  expect set.bytes() == 54_272
  second = set.clone()
  expect set.insert_all(second) == 0 and set.bytes() == 54_272
  expect set.insert_all(numbered(64, 0, 100_000)) == 95_000 and set.bytes() == 802_816
}

test "a walk keeps its place when a set is added" {
  var set = numbered(40, 4, 50), walk = set.walk()
  first = List.filled_by(10, _ => walk.step(set) else panic("it ended early"))
  expect set.insert_all(ranged(40, 4, 1000, 50_999)) == 50_000
  keys = sorted_keys(first + walk.finish(set))
  expect keys[..50] == keys_below(50) and Set.of(keys).size == keys.size
}

test "the same calls give the same order, and a copy starts with its original's" {
  var sets: List<ExactSet> = [numbered(64, 2, 1000), numbered(64, 2, 1000)]
  for edit set in sets {
    for key in 0..100 { set.remove(u64(key)) }
  }

  sets.push(sets[0].clone())
  way = each(Way.all)
  order = first_keys(sets[0], way, 900)
  expect order.sorted() == keys_below(1000)[100..]
  for set in sets { expect first_keys(set, way, 900) == order }
}

test "replacing every value leaves the order as it was" {
  var set = numbered(40, 4, 1000)
  way = each(Way.all)
  order = first_keys(set, way, 1000)
  for key in keys_below(1000) { set.put(key, 9) }
  expect first_keys(set, way, 1000) == order
}

test "the only key of a large table is given once, wherever it is" {
  var set = ExactSet(64, 2, 1_000_000)
  set.reserve(141_120)
  expect set.bytes() == 999_600
  for key in keys_below(1000) {
    set.insert(key)
    expect set.keys().list() == [key] and sorted_keys(set.walked()) == [key]
    set.remove(key)
  }
}

// Otherwise, a caller that copied or changed them would pile keys up in one part of a table.
test "the first keys of a listing or a walk are spread over all the hashes" {
  set = numbered(32, 0, ExactSet(32, 0, 23_000).max_keys(), 23_000)
  var counts = [0; 4]
  for key in first_keys(set, each(Way.all), set.size() / 4) {
    counts[Int(scramble.scramble(key, 32) >> 30)] += 1
  }

  expect counts.all(count => count > set.size() / 20)
}

// So dropping the first keys thins out a crowd, and can't build one up. Each set here differs from
// the last by one key, as it might between two listings.
test "each key is among the first as often as any other, however they're crowded" {
  way = each(Way.all)
  crowd = each(Crowd.all)
  (size, count) = each((40, 1), (200, 4), (400, 100))
  var set = ExactSet(64), times_first = Map<u64, Int>(), rng = random.new(1)
  while set.size() < size {
    key = (if set.size() % 2 == 0 { crowd } else { Crowd.anywhere }).key(64, edit rng)
    set.insert(key)
    times_first[key] = 0
  }

  for _ in 0..100 * size / count {
    extra = rng.next()
    set.insert(extra)
    for key in first_keys(set, way, count) {
      if key != extra { times_first.increment(key) }
    }

    set.remove(extra)
  }

  // The mean is nearly 100, and by chance the deviation would be 10.
  expect times_first.all((_, times) => 50 <= times <= 150)
}

// So they don't pile up in a set that gathers them, which may have any size.
test "the first keys of many sets are spread evenly, at every scale" {
  way = each(Way.all)
  (size, room) = each((2, 0), (12, 0), (50, 0), (100, 0), (20, 1000))
  var hashes = List<u64>()
  for n in 0..1600 {
    var set = ExactSet(40)
    set.reserve(room)
    for key in size * n..size * (n + 1) { set.insert(u64(key)) }
    hashes.push(scramble.scramble(first_keys(set, way, 1)[0], 40))
  }

  for shift in 24..=38 by 2 {
    var counts = [0; 4]
    for hash in hashes { counts[Int((hash >> shift) & 3)] += 1 }

    // The mean is 400, and by chance the deviation would be 17.
    expect counts.all(count => 325 <= count <= 475)
  }
}
