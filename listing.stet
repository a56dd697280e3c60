// Goes through a table that doesn't change meanwhile. It makes a lap (see laps.stet), in which each
// turn is for one block of homes.

part of slots

pub type Entries {
  table: read Table,
  origin_slot: Int = 0,
  has_wrapped: Bool = false,
  next_turn: Int = 0,
  // The homes in the current block that are still to come.
  homes: u64 = 0,
  home: Int = 0,
  // The slot after the last entry that was returned, and whether it continues that entry's run.
  slot: Int = 0,
  is_in_run: Bool = false,
}
  claim @table.is_valid() and is_listing_place(@table, @next_turn, @homes, @home, @slot, @is_in_run)
  claim @stays_within_one_lap()

// The value that the listing has yet to give for a key, if any.
pub spec fn Entries.to_come(self, key: u64) -> u64? {
  opaque
  items = @table.model.items
  if any i in 0..items.size { items[i].key == key and @is_owed(i) } {
    @table.value_of(key)
  } else {
    none
  }
}

pub fn Table.entries(self, seed: u64) -> Entries {
  proved require @is_valid()
  claim every key: u64 { result.to_come(key) == @value_of(key) }

  if @size == 0 { return Entries { table: self, has_wrapped: true } }
  slot = @choose_origin(seed)
  home = @address_in(slot).home
  is_in_run = not @is_start(slot)

  // The block's homes below the origin's have to wait until the lap ends. `next` takes a home from
  // here as it enters that home's run, so the origin's own is left out if its run is under way.
  homes = @words[(@homes() >> 6) + (home >> 6)] & ~mask((home & 63) + Int(is_in_run))
  next_turn = reversed(home >> 6, @turn_bits()) + 1
  proof listing_begins_at_origin(self, slot, next_turn, homes, home, is_in_run)
  entries = Entries { table: self, origin_slot: slot, next_turn, homes, home, slot, is_in_run }
  proof all_are_owed(entries)
  entries
}

pub Entries is Iterator {
  inline fn next(edit self) -> Entry? {
    claim if result is some(entry) {
      (old self).to_come(entry.key) == entry.value and every key: u64 {
        @to_come(key) == if key == entry.key { none } else { (old self).to_come(key) }
      }
    } else {
      every key: u64 { (old self).to_come(key) is none and @to_come(key) is none }
    }

    claim never panics
    claim terminates
    claim never allocates

    spec before = self
    var slot = @slot
    if not @is_in_run {
      if @homes != 0 {
        proof has_later_home(self)
        slot = next_set(@table.words, @table.starts() + slot) - @table.starts()
        proof finds_next_run(self, slot)
      } else if @enter_next_block() or @wrap_around() {
        slot = @slot
      } else {
        return none
      }
    }

    proof next_comes_first(self, slot)
    if slot == @origin_slot and @has_wrapped { return none }

    spec ready = self
    if not @is_in_run {
      @home = (@home & ~63) + @homes.trailing_zeros()
      @homes &= @homes - 1
    }

    @slot = slot + 1
    @is_in_run = @table.continues_run(@slot)
    proof listing_moves_on(ready, slot, @homes, @home, @is_in_run)

    // Without these steps, a program that imports the package doesn't always find the proof.
    prove before.is_owed(@table.model.rank(slot))
    prove @stays_within_one_lap()
    proof gives_one_entry(before, ready, self, slot)
    key = @table.layout.key_at(Address { home: @home, remainder: @table.remainder(slot) })
    Entry { key, value: @table.value(slot) }
  }
}

// Goes to the first run of the next block that has any, and returns false if none is left.
fn Entries.enter_next_block(edit self) -> Bool {
  proved require not @is_in_run and @homes == 0
  claim identical(@table, old @table) and @has_same_pending(old self)
  claim result or (not @is_in_run and @homes == 0)
  claim if result {
    @is_next_slot(@slot)
  } else {
    every i in 0..@table.size { not @is_pending(i) }
  }

  claim never panics

  spec before = self
  blocks = @table.layout.blocks
  turn_bits = @table.turn_bits()
  while @next_turn < 1 << turn_bits {
    invariant @homes == 0
      and not @is_in_run
      and @next_turn >= before.next_turn
      and identical(@table, before.table)
    invariant every i in 0..@table.size { not before.next_turn <= @table.turn_of(i) < @next_turn }

    block = reversed(@next_turn, turn_bits)
    proof mirrored_is_reversed(@next_turn, turn_bits)
    proof block_has_turn(@table, @next_turn)
    @next_turn += 1
    if block >= blocks { continue }
    @homes = @table.words[(@table.homes() >> 6) + block]
    proof block_has_homes(@table, block)
    if @homes != 0 {
      @home = 64 * block
      proof lowest_bit(@homes)
      place = @table.run_of(@home + @homes.trailing_zeros())
      @slot = place.slot
      proof enters_block(@table, block, @homes, place)
      prove @has_same_pending(before)
      return true
    }
  }

  proof turns_are_counted(@table)
  false
}

// Goes from the last block back to the first that has any runs, unless it has done so already.
fn Entries.wrap_around(edit self) -> Bool {
  proved require not @is_in_run and @homes == 0 and every i in 0..@table.size { not @is_pending(i) }
  claim identical(@table, old @table)
  claim every i in 0..@table.size { @is_owed(i) == (old self).is_owed(i) }
  claim if result {
    @is_next_slot(@slot)
  } else {
    every i in 0..@table.size { not @is_owed(i) }
  }

  claim never panics

  if @has_wrapped { return false }
  proof turns_are_counted(@table)
  @has_wrapped = true
  @next_turn = 0
  @enter_next_block()
}
