// Makes random calls on a set and on a Map, and compares their answers.
import random
import ./bit_array { mask }
import ./crowds { Crowd }
import ./exactset { are_same, ExactSet, KeyBits, layout_of, Refusal, ValueBits, Walk }
import ./layout { Layout }

// The plain version is a Map. Only the number of keys that fit is taken from the real set.
type Pair { set: ExactSet, model: Map<u64, u64>, max_bytes: Size, max_keys: Int }

fn Pair.new(key_bits: KeyBits, value_bits: ValueBits, max_bytes: Size) -> Pair {
  set = ExactSet(key_bits, value_bits, max_bytes)
  Pair { max_keys: set.max_keys(), set, model: Map(), max_bytes }
}

type Call = insert | put | get | remove

fn Pair.call(edit self, call: Call, key: u64, value: u64) {
  is_new = not @model.has(key)
  is_refused = is_new and @model.size == @max_keys
  bytes_before = @set.bytes()
  match call {
    :insert if is_refused => expect @set.insert(key, value) fails :full
    :put if is_refused => expect @set.put(key, value) fails :full
    :insert => {
      expect @set.insert(key, value) == is_new
      if is_new { @model[key] = value }
    }
    :put => {
      @set.put(key, value)
      @model[key] = value
    }
    :get => @set.prefetch(key)
    :remove => expect @set.remove(key) == @model.swap_remove(key)
  }

  expect @set.get(key) == @model.get(key) and @set.has(key) == @model.has(key)
  expect @set.size() == @model.size and @set.bytes() <= @max_bytes
  if @set.bytes() != bytes_before { @compare_all() }
}

fn Pair.remove_by_value(edit self, value: u64) {
  bytes_before = @set.bytes()
  expect @set.remove_by_value(value) == @model.count((_, other) => other == value)
  @model.retain((_, other) => other != value)
  expect @set.size() == @model.size and @set.bytes() == bytes_before
  @compare_all()
}

// Adds a set, and compares that with making its inserts one by one on a copy.
fn Pair.insert_all(edit self, other: Pair) {
  var one_by_one = @set.clone(), refusals = List<Refusal>(), joined = @model
  for key, value in other.model {
    _ = one_by_one.insert(key, value) catch refusal { refusals.push(refusal) }
    if not joined.has(key) { joined[key] = value }
  }

  if refusals.is_empty() {
    expect @set.insert_all(other.set) == joined.size - @model.size
    expect @set.bytes() == one_by_one.bytes() and @set.size() == joined.size
    @model = joined
  } else {
    before = copy @set
    expect @set.insert_all(other.set) fails refusal and refusals.has(refusal)
    expect are_same(@set, before)
  }

  @compare_all()
  other.compare_all()
}

fn Pair.compare_all(self) {
  for key, value in @model { expect @set.get(key) == value }
  listed = @set.entries().map(entry => (entry.key, entry.value))
  expect listed.sorted() == @model.map((key, value) => (key, value)).sorted()
}

// Makes random calls on both versions, with keys from two crowds.
fn exercise(key_bits: KeyBits, value_bits: ValueBits, max_bytes: Size, crowds: [Crowd], seed: u64) {
  var pair = Pair(key_bits, value_bits, max_bytes), rng = random.new(seed)
  keys = List.filled_by(2 * pair.max_keys, i => crowds[i % crowds.size].key(key_bits, edit rng))
  for _ in 0..4 {
    for _ in 0..pair.max_keys {
      call = Call.all[rng.below(Call.all.size)]
      pair.call(call, keys[rng.below(keys.size)], rng.next() & mask(value_bits))
    }

    pair.compare_all()
  }

  for key in keys { pair.call(:remove, key, 0) }

  // Nothing is left behind, so it's the same as a set of that size that was never used.
  var unused = ExactSet(key_bits, value_bits, max_bytes)
  unused.reserve(layout_of(pair.set).capacity())
  expect are_same(pair.set, unused)
}

// A walk, with what the rules say of it. It owes the keys that have matched since it started.
type Walker { walk: Walk, wanted: u64?, owed: Set<u64>, given: Set<u64>, has_ended: Bool = false }

fn Walker.new(pair: Pair, wanted: u64?) -> Walker {
  var walker = Walker { walk: pair.set.walk(wanted), wanted, owed: Set(), given: Set() }
  for key, value in pair.model {
    if walker.matches(value) { walker.owed.add(key) }
  }

  walker
}

fn Walker.matches(self, value: u64?) -> Bool {
  value is not none and (@wanted is none or @wanted == value)
}

fn Walker.notice_change(edit self, pair: Pair, key: u64) {
  if not @matches(pair.model.get(key)) { @owed.swap_remove(key) }
}

fn Walker.step(edit self, pair: Pair) {
  if @walk.step(pair.set) is some(entry) {
    expect pair.model.get(entry.key) == entry.value and @matches(entry.value)
    expect not @has_ended and not @given.has(entry.key)
    @given.add(entry.key)
  } else {
    expect @given.has_all(@owed)
    @has_ended = true
  }
}

// Starts and steps several walks at once, among random calls.
fn exercise_walks(take start: Pair, crowds: [Crowd], seed: u64) {
  var pair = start, walkers = List<Walker>(), rng = random.new(seed)
  Layout { key_bits, value_bits, .. } = layout_of(pair.set)
  keys = List.filled_by(2 * pair.max_keys, i => crowds[i % crowds.size].key(key_bits, edit rng))
  for _ in 0..6 {
    walkers.push(Walker(pair, if rng.below(2) == 0 { none } else { u64(rng.below(3)) }))
    for _ in 0..pair.max_keys / 2 {
      key = keys[rng.below(keys.size)]
      pair.call(Call.all[rng.below(Call.all.size)], key, u64(rng.below(3)) & mask(value_bits))
      for edit walker in walkers { walker.notice_change(pair, key) }
      if rng.below(2) == 0 { walkers[rng.below(walkers.size)].step(pair) }
    }

    if rng.below(3) == 0 {
      var other = Pair(key_bits, value_bits, pair.max_bytes)
      for _ in 0..pair.max_keys / 3 {
        other.call(:insert, keys[rng.below(keys.size)], u64(rng.below(3)) & mask(value_bits))
      }

      pair.insert_all(other)
    }

    if rng.below(3) == 0 {
      pair.remove_by_value(u64(rng.below(3)))
      for edit walker in walkers {
        for key in keys { walker.notice_change(pair, key) }
      }
    }
  }

  for edit walker in walkers {
    while not walker.has_ended { walker.step(pair) }
  }
}

type SpareBytes = Int where 0 <= it <= 1500

// Returns a limit that's quick to fill, but that the smallest table always fits. That has 64 slots,
// and each takes its value, two bookkeeping bits and at most `key_bits - 1` bits of its key.
fn small_limit(key_bits: KeyBits, value_bits: ValueBits, spare: SpareBytes) -> Size {
  64 * (value_bits + 2 + key_bits - 1) / 8 + spare
}

test "it agrees with a Map" (
  key_bits: KeyBits,
  value_bits: ValueBits,
  spare: SpareBytes,
  crowds: [Crowd; 2],
  seed: u64,
) {
  exercise(key_bits, value_bits, small_limit(key_bits, value_bits, spare), crowds, seed)
}

test "it agrees with a Map on each kind of crowded keys" {
  (key_bits, value_bits, max_bytes) = each((9, 0, 100), (13, 3, 600), (64, 9, 2600))
  exercise(key_bits, value_bits, max_bytes, [each(Crowd.all)], 1)
}

test "a full table of any size can grow straight to any larger one" {
  key_bits = each(8, 9, 10, 64)
  value_bits = each(0, 1, 64)
  crowd = each(Crowd.all)
  for (blocks, larger_blocks) in [(1, 2), (1, 3), (2, 3), (2, 4), (4, 5), (1, 16), (4, 15)] {
    var pair = Pair(key_bits, value_bits, Layout(key_bits, value_bits, larger_blocks).bytes())
    var rng = random.new(blocks)
    for _ in 0..64 * blocks * 9 / 10 {
      pair.call(:insert, crowd.key(key_bits, edit rng), rng.next() & mask(value_bits))
    }

    pair.set.reserve(pair.max_keys)
    pair.compare_all()
    for key in pair.model.keys() { pair.call(:remove, key, 0) }
    pair.compare_all()
  }
}

test "a copy and its original each agree with a Map of their own" (
  key_bits: KeyBits,
  value_bits: ValueBits,
  spare: SpareBytes,
  crowd: Crowd,
  seed: u64,
) {
  var pairs: List<Pair> = [Pair(key_bits, value_bits, small_limit(key_bits, value_bits, spare))]
  var rng = random.new(seed)
  keys = List.filled_by(2 * pairs[0].max_keys, _ => crowd.key(key_bits, edit rng))
  for _ in 0..3 {
    Pair { set, model, max_bytes, max_keys } = pairs[rng.below(pairs.size)]
    second = set.clone()
    expect second.entries().list() == set.entries().list() and second.bytes() == set.bytes()
    pairs.push(Pair { set: second, model, max_bytes, max_keys })
    for edit pair in pairs {
      for _ in 0..rng.below(keys.size) {
        call = Call.all[rng.below(Call.all.size)]
        pair.call(call, keys[rng.below(keys.size)], rng.next() & mask(value_bits))
      }
    }

    for pair in pairs { pair.compare_all() }
  }
}

test "removing by each value in turn empties a full set of crowded keys" {
  (key_bits, max_bytes) = each((7, 100), (13, 600), (64, 2600))
  crowd = each(Crowd.all)
  var pair = Pair(key_bits, 2, max_bytes), rng = random.new(1)
  for _ in 0..2 * pair.max_keys {
    pair.call(:insert, crowd.key(key_bits, edit rng), u64(rng.below(4)))
  }

  for value in 0..4 { pair.remove_by_value(u64(value)) }
  expect pair.set.size() == 0
}

test "adding a set agrees with inserting its keys one by one" (
  key_bits: KeyBits,
  value_bits: ValueBits,
  spare: SpareBytes,
  crowd: Crowd,
  seed: u64,
) {
  var pair = Pair(key_bits, value_bits, small_limit(key_bits, value_bits, spare))
  var rng = random.new(seed)
  keys = List.filled_by(2 * pair.max_keys, _ => crowd.key(key_bits, edit rng))
  for _ in 0..6 {
    other_key_bits = (key_bits + rng.below(4) - 1).clamp(1, 64)
    other_value_bits = (value_bits + rng.below(4) - 1).clamp(0, 64)
    var other = Pair(other_key_bits, other_value_bits, 100_000)
    for _ in 0..rng.below(pair.max_keys) {
      value = rng.next() & mask(min(value_bits, other_value_bits))
      other.call(:insert, keys[rng.below(keys.size)] & mask(other_key_bits), value)
    }

    // Sometimes it has one key or one value that may not fit.
    match rng.below(6) {
      0 => other.call(:put, mask(other_key_bits), 0)
      1 => other.call(:put, keys[0] & mask(other_key_bits), mask(other_value_bits))
      else => {}
    }

    pair.insert_all(other)
  }
}

test "walks keep their rules while the set changes" (
  key_bits: KeyBits,
  value_bits: ValueBits,
  spare: SpareBytes,
  crowds: [Crowd; 2],
  seed: u64,
) {
  exercise_walks(Pair(key_bits, value_bits, small_limit(key_bits, value_bits, spare)), crowds, seed)
}

test "walks keep their rules on each kind of crowded keys" {
  (key_bits, value_bits, max_bytes) = each((9, 0, 100), (13, 3, 600), (64, 9, 2600))
  exercise_walks(Pair(key_bits, value_bits, max_bytes), [each(Crowd.all)], 1)
}
