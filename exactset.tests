// Examples of each call. Walks are in walking.tests, the order of listings and walks in laps.tests,
// and random calls in against_map.tests.
import ./test/support/sets { keys_below, numbered, ranged }

// A set has no `==`, so this compares every field. A test, unlike a program, may `copy` a set.
pub fn are_same(set: ExactSet, other: ExactSet) -> Bool {
  ExactSet { table, largest, max_bytes, is_yet_to_move, seed } = other
  set.table == table
    and set.largest == largest
    and set.max_bytes == max_bytes
    and set.is_yet_to_move == is_yet_to_move
    and set.seed == seed
}

pub fn layout_of(set: ExactSet) -> Layout { set.table.layout }

// Keys and values

test "a key is found with its first value, until put replaces it" {
  var moves = ExactSet(key_bits: 36, value_bits: 5, max_bytes: 4096)
  expect moves.insert(0x8_7654_3210, 7) and not moves.insert(0x8_7654_3210, 9)
  expect moves.get(0x8_7654_3210) == 7 and not moves.has(0x8_7654_3211)
  moves.put(0x8_7654_3210, 31)
  expect moves.get(0x8_7654_3210) == 31 and moves.size() == 1
}

test "the smallest and largest keys and values are ordinary ones" {
  var set = ExactSet(64, 64, 1000)
  expect not set.has(0)
  set.insert(0, u64.max_value())
  set.insert(u64.max_value(), 0)
  expect set.get(0) == u64.max_value() and set.get(u64.max_value()) == 0
}

test "a key or a value that's too wide is refused, and isn't cut to fit" {
  var set = ExactSet(20, 3, 1000)
  set.insert(5, 1)
  expect set.insert((1 << 20) + 5) fails :key_too_wide
  expect set.insert(6, 8) fails :value_too_wide
  expect set.put(5, 8) fails :value_too_wide
  set.prefetch(u64.max_value())
  expect set.remove((1 << 20) + 5) is none
  expect not set.has((1 << 20) + 5) and set.get(5) == 1 and set.size() == 1
}

test "a listing has the original keys and their values" {
  var set = ExactSet(64, 2, 5000)
  expect set.keys().count() == 0
  set.insert(0, 1)
  set.insert(u64.max_value(), 2)
  set.insert(12_345, 3)
  set.remove(0)
  expect set.entries().list().sorted_by(entry => entry.key)
    == [Entry { key: 12_345, value: 3 }, Entry { key: u64.max_value(), value: 2 }]
}

// Limits and growth

test "a limit that's too low says what would do" {
  expect ExactSet(64, 4, 511) fails TooLittleMemory { max_bytes: 511, needed_bytes: 512 }
  expect ExactSet(64, 4, 512).max_keys() == 57
}

test "a failure's message names the setting to change" {
  expect "{TooLittleMemory { max_bytes: 9, needed_bytes: 16 }}"
    == "max_bytes is 9, but the smallest table takes 16"
  expect "{Refusal.full}".contains("max_bytes") and "{Refusal.key_too_wide}".contains("key_bits")
  expect "{Refusal.value_too_wide}".contains("value_bits")
}

test "a full set refuses a new key and is unchanged, but still takes one that it has" {
  var set = ExactSet(40, 4, 3000)
  for key in 0..set.max_keys() { expect set.insert(u64(key), 3) }
  before = copy set
  expect set.insert(1 << 39) fails :full
  expect set.put(1 << 39, 1) fails :full
  expect not set.insert(0)
  expect are_same(set, before)
  set.put(0, 15)
  expect set.get(0) == 15
}

test "removing a key from a full set makes room for one other" {
  var set = numbered(40, 4, 576, 3000)
  expect set.remove(21) == 5 and set.remove(21) is none and not set.has(21)
  expect set.insert(1 << 39)
  expect set.insert(21) fails :full
}

test "with enough memory, a set holds every key of its width" {
  key_bits = each(1, 5, 6, 7, 10)
  var set = ExactSet(key_bits, each(0, 2), 1000)
  expect set.max_keys() == 1 << key_bits
  for key in 0..1 << key_bits { expect not set.has(u64(key)) and set.insert(u64(key)) }
  for key in 0..1 << key_bits { expect set.has(u64(key)) and not set.insert(u64(key)) }
  expect set.keys().list().sorted() == keys_below(1 << key_bits)
  for key in 0..1 << key_bits { expect set.remove(u64(key)) == 0 and not set.has(u64(key)) }
}

test "without a limit, a set starts small and keeps every key as it grows" {
  var set = ExactSet(64)
  expect set.bytes() == 480
  keys = List.filled_by(5000, n => u64(n) << 51)
  for key in keys { set.insert(key) }
  expect set.keys().list().sorted() == keys

  // There are 2^13 slots, so each has 51 bits of its key and two more.
  expect set.bytes() == 8192 * 53 / 8
}

test "reserve makes room at once, or refuses and changes nothing" {
  var set = ExactSet(32, 0, 4000)
  set.insert(7)
  before = copy set
  expect set.reserve(set.max_keys() + 1) fails :full
  set.reserve(-1)
  expect are_same(set, before)
  set.reserve(400)
  bytes = set.bytes()
  for key in 0..400 { set.insert(u64(key)) }
  expect before.bytes() < bytes and set.bytes() == bytes and set.size() == 400
}

// Copies

test "a copy starts as its original is, and then each goes its own way" {
  var original = numbered(40, 4, 576, 3000)
  var second = original.clone()
  expect second.size() == 576 and second.max_keys() == 576 and second.bytes() == 2960
  expect second.entries().list() == original.entries().list()
  expect second.insert(1 << 39) fails :full
  expect second.insert(1 << 40) fails :key_too_wide
  expect second.put(0, 16) fails :value_too_wide

  expect second.remove(21) == 5
  original.put(0, 15)
  expect second.get(0) == 0 and original.get(21) == 5
  expect second.insert(1 << 39)
  expect original.insert(1 << 39) fails :full
}

test "a copy with no limit grows, and its original doesn't" {
  original = numbered(64, 0, 5000)
  var second = original.clone()
  expect second.bytes() == 54_272
  for key in 5000..100_000 { second.insert(u64(key)) }
  expect second.size() == 100_000 and second.bytes() == 802_816
  expect original.size() == 5000 and original.bytes() == 54_272
}

// Adding a set

test "adding a set brings its new keys with their values, and leaves the old values" {
  var set = numbered(40, 4, 1000)
  other = ranged(40, 4, 500, 1499, 15)
  expect set.insert_all(other) == 500
  expect set.size() == 1500 and set.get(600) == 8 and set.get(1200) == 15
  expect other.size() == 1000 and other.get(600) == 15
  expect set.insert_all(other) == 0 and set.insert_all(ExactSet(40, 4)) == 0
}

test "a set of other widths can be added if its keys and values fit" {
  var wide = ExactSet(64, 2)
  expect wide.insert_all(numbered(8, 0, 256)) == 256
  expect keys_below(256).all(key => wide.get(key) == 0)

  var narrow = ExactSet(8, 2), other = ExactSet(64, 8)
  other.insert(0, 1)
  other.insert(255, 3)
  expect narrow.insert_all(other) == 2 and narrow.get(0) == 1 and narrow.get(255) == 3

  var widest = ExactSet(64, 64)
  most = u64.max_value()
  expect widest.insert_all(ranged(64, 64, most, most, most)) == 1 and widest.get(most) == most
}

test "adding a set is refused for a wide key, or a wide value even if its key is there" {
  var set = ranged(8, 2, 1, 1)
  expect set.insert_all(ranged(64, 8, 256, 256)) fails :key_too_wide
  expect set.insert_all(ranged(64, 8, 1, 1, 4)) fails :value_too_wide
  expect are_same(set, ranged(8, 2, 1, 1))
}

test "a full set takes a set of keys that it has, and no other" {
  var set = numbered(40, 4, 576, 3000)
  expect set.insert_all(ranged(40, 4, 0, 99)) == 0
  expect set.insert_all(ranged(40, 4, 576, 576)) fails :full
  expect are_same(set, numbered(40, 4, 576, 3000))
}

test "a set that's refused for one key adds none of the others, and doesn't grow the table" {
  var set = numbered(40, 4, 10, 3000), other = ranged(64, 8, 0, 574)
  before = copy set
  other.insert(1 << 40)
  expect set.insert_all(other) fails :key_too_wide
  other.remove(1 << 40)
  other.insert(575, 16)
  expect set.insert_all(other) fails :value_too_wide
  other.put(575, 15)
  other.insert(576)
  expect set.insert_all(other) fails :full
  expect are_same(set, before)
  other.remove(576)
  expect set.insert_all(other) == 566 and set.size() == set.max_keys()
}

test "adding a set grows the table only for the keys that are new" {
  var set = numbered(64, 0, 5000)
  expect set.bytes() == 54_272
  second = set.clone()
  expect set.insert_all(second) == 0 and set.bytes() == 54_272
  expect set.insert_all(numbered(64, 0, 100_000)) == 95_000 and set.bytes() == 802_816
}
