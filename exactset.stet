// An exact set of integer keys that stores only the part of each key that its position doesn't
// imply. Each key may carry a small value.

pub module

import ./allocation { Plan, plan_for, plan_for_copy }
import ./bit_array { mask }
import ./layout {
  Address, key_comes_back, largest_within, Layout, more_blocks_cost_more, more_blocks_hold_more,
}
import ./scramble
import ./slots { counts_keys, place_has_value, Table, wide_keys_are_absent }

// How wide a key is. A key of n bits is a number below 2^n.
pub type KeyBits = scramble.KeyBits

// How wide a value is. With 0 bits, every value is 0 and takes no room.
pub type ValueBits = Int where 0 <= it <= 64

// The limit is too low for even the smallest table, which takes at most 1 KB.
pub data TooLittleMemory { max_bytes: Size, needed_bytes: Int }

TooLittleMemory is Shown {
  fn text(self) -> Text {
    "max_bytes is {@max_bytes}, but the smallest table takes {@needed_bytes}"
  }
}

// Why a set refused a change. It's left exactly as it was.
pub type Refusal = full | key_too_wide | value_too_wide

Refusal is Shown {
  fn text(self) -> Text {
    match self {
      :full => "the set has no room for more keys within max_bytes"
      :key_too_wide => "the key doesn't fit in key_bits"
      :value_too_wide => "the value doesn't fit in value_bits"
    }
  }
}

// It's unique, so that a program can't take a second table's memory except by calling `clone`.
pub unique type ExactSet {
  table: Table,
  // The layout that the table ends with, if it grows as far as `max_bytes` allows.
  largest: Layout,
  max_bytes: Size,
  // Whether the table has yet to move to its last list, as allocation.stet describes.
  is_yet_to_move: Bool,
  // The sum of its scrambled keys. That chooses the origin of a listing or a walk, so sets with
  // different keys begin in unrelated places.
  seed: u64,
}
  // It's in both lists for a moment, so it has to be well within the limit until then.
  claim if @is_yet_to_move { @can_move_from(@table.bytes()) }
  claim @table.bytes() <= @max_bytes and @largest.bytes() <= @max_bytes
  claim @table.layout.is_step_to(@largest) and @largest.holds_most_within(@max_bytes)
  claim @table.is_valid() and 0 <= @table.size <= @table.layout.capacity()
  // A slot takes its remainder, its value and two bits, and there's no padding.
  claim 8 * @table.bytes()
    == @table.layout.slots() * (@table.layout.remainder_bits + @table.layout.value_bits + 2)
  claim every method { @max_bytes == old @max_bytes and @largest == old @largest }

// Says that the table can leave a list of this size. That list's pages fit within the limit beside
// their copies. A task is charged for all of both lists, and that's at most 1% or 1 MB over.
spec fn ExactSet.can_move_from(self, list_bytes: Int) -> Bool {
  4 * list_bytes <= @max_bytes and list_bytes <= max(@max_bytes / 100, 1_000_000)
}

// Says that a list of this size is the table's last, or is one that it can leave.
spec fn ExactSet.can_set_aside(self, list_bytes: Int) -> Bool {
  list_bytes <= @max_bytes and (list_bytes == @largest.bytes() or @can_move_from(list_bytes))
}

// The claims describe a set by this: a key's value, or none if the set doesn't have the key.
pub spec fn ExactSet.value_of(self, key: u64) -> u64? { @table.value_of(key) }

// Says that one key now has this value, or is absent, and that every other is as it was.
pub spec fn ExactSet.differs_only_at(self, before: ExactSet, key: u64, value: u64?) -> Bool {
  every other: u64 {
    @value_of(other) == if other == key { value } else { before.value_of(other) }
  }
}

// How many keys the set can hold before it next grows.
pub spec fn ExactSet.room(self) -> Int { @table.layout.capacity() }

// Why `insert` or `put` would refuse a key and a value, if they would.
pub spec fn ExactSet.refusal_of(self, key: u64, value: u64) -> Refusal? {
  if Int(key) >= 1 << @largest.key_bits { return :key_too_wide }
  if Int(value) >= 1 << @largest.value_bits { return :value_too_wide }
  if @value_of(key) is none and @size() == @max_keys() { :full } else { none }
}

// The keys that the set has.
pub spec fn ExactSet.key_set(self) -> SpecSet<u64> {
  opaque

  claim every key: u64 { result.has(key) == (@value_of(key) is not none) }
  claim result.size() == @size()

  SpecSet.of(@table.model.items.map(item => item.key))
}

// The keys of another set that this one lacks.
pub spec fn ExactSet.new_keys(self, other: ExactSet) -> SpecSet<u64> {
  other.key_set().difference(@key_set())
}

// Says that `insert_all` has this reason to refuse another set. It may have several.
pub spec fn ExactSet.must_refuse(self, other: ExactSet, why: Refusal) -> Bool {
  match why {
    :key_too_wide => any key: u64 {
      other.value_of(key) is not none and Int(key) >= 1 << @largest.key_bits
    }
    :value_too_wide => any key: u64 {
      other.value_of(key) is some(value) and Int(value) >= 1 << @largest.value_bits
    }
    :full => @size() + @new_keys(other).size() > @max_keys()
  }
}

// Says that the table is the smallest, or has under twice the slots that `count` keys need.
pub spec fn ExactSet.is_sized_for(self, count: Int) -> Bool { @table.layout.is_sized_for(count) }

// Says that the table is no larger than it was, unless its keys wouldn't have fitted, and that it
// then didn't grow too far.
pub spec fn ExactSet.grew_only_if_full(self, before: ExactSet) -> Bool {
  if @size() > before.room() { return @is_sized_for(@size()) }
  @table.layout == before.table.layout and @room() == before.room() and @bytes() == before.bytes()
}

// Makes an empty set. Its table starts small and grows as keys arrive, but never takes more than
// `max_bytes`, even while it's growing. The default is more than any machine has.
pub fn ExactSet.new(
  key_bits: KeyBits,
  value_bits: ValueBits = 0,
  max_bytes: Size = Size.largest(),
) -> ExactSet fails TooLittleMemory {
  // The smallest table has 64 slots, so a position implies six bits of a key.
  spec needed_bytes = 64 * (max(key_bits - 6, 0) + value_bits + 2) / 8
  claim if max_bytes < needed_bytes {
    fails problem and problem == TooLittleMemory { max_bytes, needed_bytes }
  } else {
    succeeds
  }

  claim if fails { max_bytes < 1000 }
  claim if succeeds {
    result.size() == 0 and result.is_sized_for(0) and result.max_bytes == max_bytes
  }

  claim if succeeds {
    every key: u64 { result.value_of(key) is none }
  }

  claim if succeeds {
    result.largest.key_bits == key_bits and result.largest.value_bits == value_bits
  }

  claim never panics
  claim terminates

  largest = largest_within(key_bits, value_bits, max_bytes)
    else fail TooLittleMemory { max_bytes, needed_bytes: Layout(key_bits, value_bits, 1).bytes() }

  // The first table fits the limit, since it's no larger than the last.
  first = largest.step_for(0)
  proof more_blocks_cost_more(first, largest)
  Plan { is_yet_to_move, .. } = plan_for(first.bytes(), largest.bytes(), max_bytes)
  ExactSet { table: Table(first), largest, max_bytes, is_yet_to_move, seed: 0 }
}

// Makes a second set with the same keys, values, widths and layout, and a limit of its own that's
// the same size.
pub fn ExactSet.clone(self) -> ExactSet {
  claim every key: u64 { result.value_of(key) == @value_of(key) }
  claim result.size() == @size() and result.max_keys() == @max_keys() and result.bytes() == @bytes()
  claim identical(result.table, @table)
    and result.largest == @largest
    and result.max_bytes == @max_bytes
    and result.seed == @seed
  claim before Table.copy_to_list(_, list_bytes) {
    @bytes() <= list_bytes and @can_set_aside(list_bytes)
  }

  claim before Table.copy_to_list(_, list_bytes) {
    if @bytes() <= 1 << 18 and 16 * @bytes() <= @max_bytes { list_bytes == @bytes() }
  }

  claim never panics
  claim terminates

  Plan { list_bytes, is_yet_to_move } = plan_for_copy(@bytes(), @largest.bytes(), @max_bytes)
  table = @table.copy_to_list(list_bytes)
  ExactSet { table, largest: @largest, max_bytes: @max_bytes, is_yet_to_move, seed: @seed }
}

// How many keys the set has.
pub fn ExactSet.size(self) -> Int { @table.size }

// That's the length of any list that has each of the set's keys once.
pub proof fn size_counts_keys(set: ExactSet, keys: [u64]) {
  require keys.all_distinct(key => key)
  require every key: u64 { keys.has(key) == (set.value_of(key) is not none) }
  claim set.size() == keys.size

  counts_keys(set.table, keys)
}

// How many keys the set can hold within its limit, whichever keys they are.
pub fn ExactSet.max_keys(self) -> Int { @largest.capacity() }

// How much memory the table takes now.
pub fn ExactSet.bytes(self) -> Int { @table.bytes() }

pub fn ExactSet.has(self, key: u64) -> Bool {
  claim result == (@value_of(key) is not none)
  claim never panics
  claim terminates
  claim never allocates

  @slot_of(key) is not none
}

// Returns a key's value, or none if the set doesn't have the key.
pub fn ExactSet.get(self, key: u64) -> u64? {
  claim result == @value_of(key)
  claim never panics
  claim terminates
  claim never allocates

  @table.value(try @slot_of(key))
}

inline fn ExactSet.slot_of(self, key: u64) -> Int? {
  proof wide_keys_are_absent(@table, key)
  if key > mask(@table.layout.key_bits) { return none }
  @table.find(proof_only(key), @address_of(key))
}

// Says that a call with this key is coming soon. A large table spends most of its time waiting for
// memory, so prefetching several keys before using them saves time. It never changes an answer.
pub fn ExactSet.prefetch(self, key: u64) {
  claim never panics

  _ = @address_of(key)
}

// Returns where to search for a key, and starts to load that part of the table.
inline fn ExactSet.address_of(self, key: u64) -> Address {
  claim if key <= mask(@table.layout.key_bits) {
    @table.layout.is_address_of(key, result) and @table.layout.has_address(result)
  }

  proof if key <= mask(@table.layout.key_bits) { key_comes_back(@table.layout, key) }
  address = @table.layout.address_of(key)
  @table.prefetch(address.home)
  address
}

// Adds a key, and returns whether it's new. A key that's already there keeps the value that it has.
pub fn ExactSet.insert(edit self, key: u64, value: u64 = 0) -> ignorable Bool fails Refusal {
  spec previous = (old self).value_of(key)
  claim if (old self).refusal_of(key, value) is some(why) {
    fails refusal and refusal == why
  } else {
    succeeds
  }

  claim if fails { identical(self, old self) }
  claim if succeeds { @differs_only_at(old self, key, previous else value) }
  claim if succeeds {
    result == (previous is none) and @size() == old @size() + Int(result)
  }

  claim @grew_only_if_full(old self)
  claim never panics
  claim terminates

  @add(key, value) is none
}

// Adds a key, or replaces its value if it's already there.
pub fn ExactSet.put(edit self, key: u64, value: u64) fails Refusal {
  claim if (old self).refusal_of(key, value) is some(why) {
    fails refusal and refusal == why
  } else {
    succeeds
  }

  claim if fails { identical(self, old self) }
  claim if succeeds { @differs_only_at(old self, key, value) }
  claim if succeeds {
    @size() == old @size() + Int((old self).value_of(key) is none)
  }

  claim @grew_only_if_full(old self)
  claim never panics
  claim terminates

  if @add(key, value) is some(slot) { @table.replace_value(proof_only(key), slot, value) }
}

// Adds a key, unless it's already there. In that case, it returns the key's slot.
inline fn ExactSet.add(edit self, key: u64, value: u64) -> Int? fails Refusal {
  claim if (old self).refusal_of(key, value) is some(why) {
    fails refusal and refusal == why
  } else {
    succeeds
  }

  claim if fails { identical(self, old self) }
  claim if succeeds {
    if result is some(slot) {
      identical(self, old self) and @value_of(key) is not none and @table.is_slot_of(key, slot)
    } else {
      (old self).value_of(key) is none
        and @differs_only_at(old self, key, value)
        and @size() == old @size() + 1
    }
  }

  claim @grew_only_if_full(old self)

  @check_widths(key, value)
  address = @address_of(key)
  place = @table.place_of(address)
  proof place_has_value(@table, key, address, place)
  if place.is_found { return place.slot }
  if @table.size == @table.layout.capacity() {
    @grow_and_add(key, value)
  } else {
    @table.insert(proof_only(key), address, place, value)
  }

  @seed +%= scramble.scramble(key, 64)
  none
}

inline fn ExactSet.check_widths(self, key: u64, value: u64) fails Refusal {
  if key > mask(@table.layout.key_bits) { fail :key_too_wide }
  if value > mask(@table.layout.value_bits) { fail :value_too_wide }
}

fn ExactSet.grow_and_add(edit self, key: u64, value: u64) fails Refusal {
  proved require key <= mask(@largest.key_bits)
    and value <= mask(@largest.value_bits)
    and @value_of(key) is none
  claim if old @size() == @max_keys() {
    fails :full and identical(self, old self)
  } else {
    succeeds
  }

  claim if succeeds {
    @differs_only_at(old self, key, value) and @size() == old @size() + 1
  }

  claim @grew_only_if_full(old self)

  @reserve(@table.size + 1)
  address = @address_of(key)
  place = @table.place_of(address)
  proof place_has_value(@table, key, address, place)
  @table.insert(proof_only(key), address, place, value)
}

// Inserts every key of another set with its value, and returns how many were new. If any of those
// inserts would be refused, it makes none of them.
pub fn ExactSet.insert_all(edit self, other: ExactSet) -> ignorable Int fails Refusal {
  claim if fails why {
    (old self).must_refuse(other, why) and identical(self, old self)
  }

  claim if succeeds {
    every why: Refusal { not (old self).must_refuse(other, why) }
  }

  claim if succeeds {
    every key: u64 {
      @value_of(key) == ((old self).value_of(key) else other.value_of(key))
    }
  }

  claim if succeeds {
    result == (old self).new_keys(other).size() and @size() == old @size() + result
  }

  claim @grew_only_if_full(old self)
  claim never panics
  claim terminates

  // Whatever can be refused comes before the first change.
  spec before = self
  count = @count_new_keys(other)
  @reserve(@size() + count)

  spec layout = @table.layout
  spec var unlisted = other.key_set()
  spec var missing = before.new_keys(other)
  for entry in other.entries() {
    invariant before.has_yet_to_see(other, _rest, unlisted, missing)
    invariant every key: u64 {
      @value_of(key)
        == if missing.has(key) { none } else { before.value_of(key) else other.value_of(key) }
    }

    invariant @size() + missing.size() == before.size() + count and @table.layout == layout
    decreases unlisted.size()

    spec unlisted = unlisted.without(entry.key)
    spec missing = missing.without(entry.key)
    prove other.value_of(entry.key) == entry.value
    prove @value_of(entry.key) is not none or @size() < before.size() + count
    @insert(entry.key, entry.value)
  }

  proof has_no_keys(missing)
  count
}

// Counts the keys of another set that this one lacks. It fails if any key or value is too wide.
fn ExactSet.count_new_keys(self, other: ExactSet) -> Int fails Refusal {
  claim if fails why { @must_refuse(other, why) }
  claim if succeeds {
    not @must_refuse(other, :key_too_wide) and not @must_refuse(other, :value_too_wide)
  }

  claim if succeeds { result == @new_keys(other).size() and result <= other.size() }
  claim never panics
  claim terminates
  claim never allocates

  var count = 0
  spec var unlisted = other.key_set()
  spec var missing = @new_keys(other)
  for entry in other.entries() {
    invariant @has_yet_to_see(other, _rest, unlisted, missing)
    invariant every key: u64 {
      if not unlisted.has(key) and other.value_of(key) is some(value) {
        Int(key) < 1 << @largest.key_bits and Int(value) < 1 << @largest.value_bits
      }
    }

    invariant count + missing.size() == @new_keys(other).size()
    invariant count + unlisted.size() <= other.size()
    decreases unlisted.size()

    spec unlisted = unlisted.without(entry.key)
    spec missing = missing.without(entry.key)
    @check_widths(entry.key, entry.value)
    if not @has(entry.key) { count += 1 }
  }

  proof has_no_keys(missing)
  count
}

// Says that `unlisted` is the keys that a listing of another set has yet to give, and that
// `missing` is those of them that this set lacks.
spec fn ExactSet.has_yet_to_see(
  self,
  other: ExactSet,
  rest: Entries,
  unlisted: SpecSet<u64>,
  missing: SpecSet<u64>,
) -> Bool {
  every key: u64 {
    rest.to_come(key) == (if unlisted.has(key) { other.value_of(key) } else { none })
      and missing.has(key) == (rest.to_come(key) is not none and @value_of(key) is none)
  }
}

proof fn has_no_keys(keys: SpecSet<u64>) {
  require every key: u64 { not keys.has(key) }
  claim keys.size() == 0
}

// Grows the table now, so that it holds `count` keys in all without growing again. It fails with
// `:full` if that's more than `max_keys()`.
pub fn ExactSet.reserve(edit self, count: Int) fails Refusal {
  claim if count > @max_keys() { fails :full } else { succeeds and @room() >= count }
  claim if fails or count <= old @room() { identical(self, old self) } else { @is_sized_for(count) }
  claim @size() == old @size() and every key: u64 { @value_of(key) == (old self).value_of(key) }
  claim before Table.grow(_, _, list_bytes) { (old self).can_set_aside(list_bytes) }
  claim before Table.copy_to_list(table, list_bytes) {
    (old self).can_set_aside(list_bytes) and (old self).can_move_from(table.bytes())
  }

  claim never panics
  claim terminates

  if count <= @table.layout.capacity() { return }
  if count > @max_keys() { fail :full }
  larger = @largest.step_for(count)
  plan = plan_for(larger.bytes(), @largest.bytes(), @max_bytes)
  if @is_yet_to_move and not plan.is_yet_to_move {
    @table = @table.copy_to_list(plan.list_bytes)
    @is_yet_to_move = false
  }

  proof more_blocks_cost_more(larger, @largest)
  proof if larger.blocks <= @table.layout.blocks { more_blocks_hold_more(larger, @table.layout) }
  proof more_blocks_cost_more(@table.layout, larger)
  @table.grow(larger, plan.list_bytes)
}

// Removes a key and returns its value, or returns none if the set didn't have it. The room is free
// for any other key.
pub fn ExactSet.remove(edit self, key: u64) -> ignorable u64? {
  claim result == (old self).value_of(key) and @differs_only_at(old self, key, none)
  claim @size() == old @size() - Int(result is not none) and @room() == old @room()
  claim never panics
  claim terminates
  claim never allocates

  proof wide_keys_are_absent(@table, key)
  if key > mask(@table.layout.key_bits) { return none }
  value = try @table.remove(proof_only(key), @address_of(key))
  @seed -%= scramble.scramble(key, 64)
  value
}

// Removes every key that has this value, and returns how many went.
pub fn ExactSet.remove_by_value(edit self, value: u64) -> ignorable Int {
  claim every key: u64 {
    @value_of(key)
      == if (old self).value_of(key) == value { none } else { (old self).value_of(key) }
  }

  claim result == old @size() - @size() and @room() == old @room() and @bytes() == old @bytes()
  claim never panics
  claim terminates
  claim never allocates

  spec before = self
  first_size = @size()
  var walk = @walk(value)
  while walk.step(self) is some(entry) {
    invariant every key: u64 {
      @value_of(key)
        == if before.value_of(key) == value and walk.has_passed(self, key) {
          none
        } else {
          before.value_of(key)
        }
    }

    decreases @size()

    @remove(entry.key)
  }

  first_size - @size()
}

pub type Entry = slots.Entry
pub type Entries = slots.Entries

// Goes through each key and its value, in no particular order, without allocating.
pub fn ExactSet.entries(self) -> Entries {
  claim every key: u64 { result.to_come(key) == @value_of(key) }
  claim never allocates

  @table.entries(@seed)
}

pub type Keys { entries: Entries }

pub spec fn Keys.will_give(self, key: u64) -> Bool { @entries.to_come(key) is not none }

// Goes through each key, in no particular order, without allocating.
pub fn ExactSet.keys(self) -> Keys {
  claim every key: u64 { result.will_give(key) == (@value_of(key) is not none) }
  claim never allocates

  Keys { entries: @entries() }
}

pub Keys is Iterator {
  inline fn next(edit self) -> u64? {
    claim if result is some(key) {
      (old self).will_give(key)
    } else {
      every key: u64 { not (old self).will_give(key) }
    }

    claim every key: u64 {
      @will_give(key) == ((old self).will_give(key) and result != key)
    }

    claim never panics
    claim terminates
    claim never allocates

    @entries.next()?.key
  }
}

// A place in a walk through a set. It doesn't borrow the set, so the set may change between steps.
pub type Walk { cursor: slots.Cursor }

// The value that a walk is for, if any.
pub spec fn Walk.value(self) -> u64? { @cursor.wanted }

pub spec fn Walk.has_ended(self) -> Bool { @cursor.has_ended() }

// Says that a key is behind a walk, whether or not the set has it. Only the set's key width
// matters.
pub spec fn Walk.has_passed(self, set: ExactSet, key: u64) -> Bool {
  @cursor.has_passed(key, set.key_bits())
}

pub spec fn ExactSet.key_bits(self) -> KeyBits { @largest.key_bits }

// Says that the set has a key, and that it has `value` if that's given.
pub spec fn ExactSet.matches(self, key: u64, value: u64?) -> Bool {
  @value_of(key) is some(actual) and (value is none or value == actual)
}

// Starts a walk through all the keys, or through just those that have `value`.
pub fn ExactSet.walk(self, value: u64? = none) -> Walk {
  claim result.value() == value and not result.has_ended()
  claim every key: u64 { not result.has_passed(self, key) }
  claim never panics
  claim terminates
  claim never allocates

  Walk { cursor: @table.cursor(value, @seed) }
}

// Returns the next key and its value, or none if the walk has ended. A key that stays in the set is
// given exactly once. One that's added or removed meanwhile is given at most once.
pub fn Walk.step(edit self, set: ExactSet) -> Entry? {
  claim if result is some(entry) {
    set.value_of(entry.key) == entry.value and set.matches(entry.key, @value())
  }

  // It passes the key that it gives, and no other that it could have given. It never goes back.
  claim if result is some(entry) {
    not (old self).has_passed(set, entry.key) and @has_passed(set, entry.key)
  } else {
    every key: u64 { @has_passed(set, key) }
  }

  claim every key: u64 {
    if (old self).has_passed(set, key) {
      @has_passed(set, key)
    } else if set.matches(key, @value()) {
      @has_passed(set, key) == (result?.key == key)
    }
  }

  claim @has_ended() == (result is none) and @value() == (old self).value()
  claim if (old self).has_ended() { result is none }
  claim never panics
  claim terminates
  claim never allocates

  @cursor.step(set.table)
}
