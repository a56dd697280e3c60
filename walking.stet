// Goes through a table that may change between steps.
//
// An entry's slot changes as others come and go, and as the table grows, but its hash never does.
// So a walk fixes a lap of all the hashes when it begins (see laps.stet), and only remembers how
// far it has come.
//
// Each turn is for one *span* of hashes, which is about a block of the table that the walk begins
// on. The origin's span has a second turn at the end, for the hashes below the origin's.

part of slots

// The width of a walk's turns. That many of a hash's top bits say which span it's in. There are at
// least two spans, so that a span's size fits in a word.
type TurnBits = Int where 1 <= it <= 52

pub type Cursor {
  // The value that an entry needs in order to be given, if any.
  pub readonly wanted: u64?,
  turn_bits: TurnBits,
  // The turn of the origin's span, and how far into that span the origin is.
  origin_turn: Size,
  origin_offset: u64,
  // The turn that it's at, and how many hashes of that span are behind it.
  turn: Size,
  passed: u64,
}
  claim @origin_turn < 1 << @turn_bits and @origin_offset <= mask(64 - @turn_bits)
  claim @turn > @origin_turn or (@turn == @origin_turn and @passed >= @origin_offset)

inline fn Cursor.last_turn(self) -> Int { @origin_turn + (1 << @turn_bits) }

pub spec fn Cursor.has_passed(self, key: u64, key_bits: KeyBits) -> Bool {
  hash = key_hash(key, key_bits)
  turn = @turn_of(hash)
  turn < @turn or (turn == @turn and span_offset(hash, @turn_bits) < @passed)
}

pub spec fn Cursor.has_ended(self) -> Bool { @turn > @last_turn() }

// Says that a key is there, and has the value that's wanted if there is one.
pub spec fn is_wanted(value: u64?, wanted: u64?) -> Bool {
  value is not none and (wanted is none or value == wanted)
}

// Says that a key is wanted, and that a cursor has yet to pass it.
pub spec fn Cursor.can_give(self, table: Table, key: u64) -> Bool {
  is_wanted(table.value_of(key), @wanted) and not @has_passed(key, table.layout.key_bits)
}

pub fn Table.cursor(self, wanted: u64?, seed: u64) -> Cursor {
  proved require @is_valid()
  claim result.wanted == wanted and not result.has_ended()
  claim every key: u64 { not result.has_passed(key, @layout.key_bits) }
  claim never panics

  turn_bits = max(@turn_bits(), 1)
  var hash: u64 = 0
  if @size > 0 {
    slot = @choose_origin(seed)
    address = @address_in(slot)
    proof item_has_hash(self, @model.rank(slot))
    hash = @layout.join(address)
  }

  proof reversing_twice(Int(hash >> (64 - turn_bits)), turn_bits)
  prove every other: u64 { span_turn(other, turn_bits) >= 0 }
  turn = reversed(Int(hash >> (64 - turn_bits)), turn_bits)
  passed = hash & mask(64 - turn_bits)
  Cursor { wanted, turn_bits, origin_turn: turn, origin_offset: passed, turn, passed }
}

// Moves past the next entry that's wanted, and returns it.
pub fn Cursor.step(edit self, table: Table) -> Entry? {
  spec key_bits = table.layout.key_bits
  proved require table.is_valid()
  claim if result is some(entry) {
    table.value_of(entry.key) == entry.value
      and (old self).can_give(table, entry.key)
      and @has_passed(entry.key, key_bits)
  } else {
    every key: u64 { @has_passed(key, key_bits) }
  }

  claim every key: u64 {
    if (old self).can_give(table, key) and result?.key != key { @can_give(table, key) }
  }

  claim every key: u64 {
    if (old self).has_passed(key, key_bits) { @has_passed(key, key_bits) }
  }

  claim @has_ended() == (result is none) and @wanted == old @wanted
  claim if (old self).has_ended() { result is none }
  claim never panics

  spec before = self
  while @turn <= @last_turn() {
    invariant @turn > before.turn or self == before
    invariant every key: u64 {
      if before.can_give(table, key) { @can_give(table, key) }
    }

    decreases @last_turn() - @turn

    own_turn = if @turn < 1 << @turn_bits { @turn } else { @turn - (1 << @turn_bits) }
    first = u64(reversed(own_turn, @turn_bits)) <<% (64 - @turn_bits)
    end = if @turn == @last_turn() { @origin_offset } else { mask(64 - @turn_bits) + 1 }
    proof turn_has_span(own_turn, @turn_bits, first)
    if @passed < end
        and table.first_between(first + @passed, first + (end - 1), @wanted) is some(found) {
      @passed = found.hash - first + 1
      return found.entry
    }

    @turn += 1
    @passed = 0
  }

  prove every hash: u64 { @turn_of(hash) < @turn } by { hash_has_turn(@turn_bits, hash) }

  none
}

data Found { entry: Entry, hash: u64 }

spec fn Table.offers(self, key: u64, low: u64, high: u64, wanted: u64?) -> Bool {
  is_wanted(@value_of(key), wanted) and low <= key_hash(key, @layout.key_bits) <= high
}

// Returns the wanted entry that has the lowest hash from `low` to `high`.
inline fn Table.first_between(self, low: u64, high: u64, wanted: u64?) -> Found? {
  proved require @is_valid() and low <= high
  claim if result is some(Found { entry, hash }) {
    @offers(entry.key, low, high, wanted)
      and @value_of(entry.key) == entry.value
      and key_hash(entry.key, @layout.key_bits) == hash
  }

  claim every key: u64 {
    if @offers(key, low, high, wanted) {
      result is some(found)
        and (key == found.entry.key or key_hash(key, @layout.key_bits) > found.hash)
    }
  }

  claim never panics

  proof homes_keep_order(@layout, low, high)
  first_home = @layout.split(low).home
  var slot = @run_of(first_home).slot
  proof scan_begins(self, slot, low, high, wanted)
  for home in first_home..@layout.split(high).home + 1 {
    invariant @is_before_run(slot, home) and @offers_none_of(@model.rank(slot), low, high, wanted)

    spec last_slot = slot
    proof scan_passes_home(self, slot, home)
    if not @is_home(home) { continue }
    slot = next_set(@words, @starts() + slot) - @starts()
    proof scan_finds_run(self, last_slot, slot, home)
    loop {
      invariant @is_in_run_at(slot, home) and @offers_none_of(@model.rank(slot), low, high, wanted)
      decreases @layout.slots() - slot

      proof scan_reads_slot(self, slot, home)
      value = @value(slot)
      if wanted is none or wanted == value {
        hash = @layout.join(Address { home, remainder: @remainder(slot) })
        if low <= hash <= high {
          proof scan_finds_first(self, @model.rank(slot), low, high, wanted)
          return Found { entry: Entry { key: @layout.key_of(hash), value }, hash }
        }
      }

      slot += 1
      if not @continues_run(slot) { break }
    }
  }

  proof scan_ends(self, slot, low, high, wanted)
  none
}
