// Why a listing gives each item once. Each block has one turn, and its items come in order. A
// listing makes one lap of that order, from its origin and back to it.

part of slots

// This is kept apart from `turn_bits`, so that a slip there can't change what's claimed.
spec fn Table.spec_turn_bits(self) -> Int { u64(@layout.blocks - 1).bit_width() }

// The turn of a block, and of an item's block.
spec fn Table.block_turn(self, block: Int) -> Int {
  opaque
  if 0 <= block < @layout.blocks { mirrored(block, @spec_turn_bits()) } else { 0 }
}

spec fn Table.turn_of(self, index: Int) -> Int { @block_turn(@model.home(index) / 64) }

// Says that `homes` has a bit for each of a block's homes that's above `last`.
spec fn Table.has_homes_above(self, homes: u64, block: Int, last: Int) -> Bool {
  every k in 0..64 {
    has_bit(homes, k) == (64 * block + k > last and @model.is_home(64 * block + k))
  }
}

// Says what a listing's fields mean, while it's inside a block.
spec fn is_listing_place(
  table: Table,
  next_turn: Int,
  homes: u64,
  home: Int,
  slot: Int,
  is_in_run: Bool,
) -> Bool {
  model = table.model
  index = model.rank(slot)
  last = model.home(index - 1)
  next_turn >= 0
    and ((homes == 0 and not is_in_run)
      or (0 <= home < model.slots()
        and 0 <= slot <= model.slots()
        and table.block_turn(home / 64) < next_turn
        and table.has_homes_above(homes, home / 64, last)
        and 64 * (home / 64) <= model.home(index)
        and if is_in_run {
          last == home and model.home(index) == home and model.is_taken(slot)
        } else {
          last != model.home(index)
        }))
}

// Says that the item at `index` is in a later block, or is further on in this one.
spec fn Entries.is_pending(self, index: Int) -> Bool {
  model = @table.model
  @table.turn_of(index) >= @next_turn
    or ((@is_in_run or @homes != 0)
      and index >= model.rank(@slot)
      and model.home(index) / 64 == @home / 64)
}

spec fn Table.comes_before(self, index: Int, other: Int) -> Bool {
  @turn_of(index) < @turn_of(other) or (@turn_of(index) == @turn_of(other) and index < other)
}

spec fn Entries.origin_index(self) -> Int { @table.model.rank(@origin_slot) }

// Says that the listing has yet to give the item at `index`.
spec fn Entries.is_owed(self, index: Int) -> Bool {
  is_before_origin = @table.comes_before(index, @origin_index())
  if @has_wrapped {
    @is_pending(index) and is_before_origin
  } else {
    @is_pending(index) or is_before_origin
  }
}

// Says that a listing is at or after its origin until it wraps around, and then never passes it.
spec fn Entries.stays_within_one_lap(self) -> Bool {
  @table.size == 0
    or (0 <= @origin_slot < @table.layout.slots()
      and @table.model.is_taken(@origin_slot)
      and 0 <= @origin_index() < @table.size
      and if @has_wrapped {
        @is_pending(@origin_index())
      } else {
        every i in 0..@table.size {
          not (@is_pending(i) and @table.comes_before(i, @origin_index()))
        }
      })
}

spec fn Entries.has_same_pending(self, other: Entries) -> Bool {
  every i in 0..@table.size { @is_pending(i) == other.is_pending(i) }
}

// Says that the block's next item is in `slot`.
spec fn Entries.is_next_slot(self, slot: Int) -> Bool {
  model = @table.model
  0 <= slot < model.slots()
    and model.is_taken(slot)
    and model.rank(slot) == model.rank(@slot)
    and (@is_in_run
      or (@homes != 0
        and model.home(model.rank(slot)) == 64 * (@home / 64) + @homes.trailing_zeros()))
}

proof fn turns_are_counted(table: Table) {
  require table.is_valid()
  claim every i in 0..table.size { 0 <= table.turn_of(i) < 1 << table.spec_turn_bits() } by {
    mirroring_twice(table.model.home(i) / 64, table.spec_turn_bits())
  }
}

proof fn turn_is_own(table: Table, block: Int, turn: Int) {
  require 0 <= block < table.layout.blocks, 0 <= turn < 1 << table.spec_turn_bits()
  claim (table.block_turn(block) == turn) == (block == mirrored(turn, table.spec_turn_bits()))

  mirroring_twice(block, table.spec_turn_bits())
}

proof fn block_has_turn(table: Table, turn: Int) {
  require table.is_valid(), 0 <= turn < 1 << table.spec_turn_bits()

  spec block = mirrored(turn, table.spec_turn_bits())
  claim block >= 0 and (block >= table.layout.blocks or table.block_turn(block) == turn)
  claim every i in 0..table.size {
    table.model.home(i) / 64 < table.layout.blocks
      and (table.turn_of(i) == turn) == (table.model.home(i) / 64 == block)
  } by {
    homes_grow(table.model, i, i)
    turn_is_own(table, table.model.home(i) / 64, turn)
  }

  mirroring_twice(turn, table.spec_turn_bits())
}

proof fn block_has_homes(table: Table, block: Int) {
  require table.is_valid(), 0 <= block < table.layout.blocks

  spec homes = table.words[table.homes_at() / 64 + block]
  claim table.has_homes_above(homes, block, -1)
  claim every i in 0..table.size { homes != 0 or table.model.home(i) / 64 != block } by {
    homes_grow(table.model, i, i)
  }
}

proof fn enters_block(table: Table, block: Int, homes: u64, place: Place) {
  spec model = table.model
  spec home = 64 * block + homes.trailing_zeros()
  spec index = model.rank(place.slot)

  require table.is_valid(),
    0 <= block < table.layout.blocks,
    homes != 0,
    table.has_homes_above(homes, block, -1)
  require table.is_run_of(home, place), place.slot == place.run_start, not place.is_found

  claim place.slot < model.slots() and model.is_taken(place.slot) and model.home(index) == home
  claim model.home(index - 1) < 64 * block
  claim every i in 0..index { model.home(i) < 64 * block }

  run_has_home(table, Address { home, remainder: 0 }, place)
  homes_grow(model, index - 1, index - 1)
}

// So a search for the next start has a set bit to stop at.
proof fn has_later_home(entries: Entries) {
  spec table = entries.table
  spec home = 64 * (entries.home / 64) + entries.homes.trailing_zeros()

  require entries.homes != 0

  claim 0 <= home < table.layout.slots() and bit(table.words, table.homes_at() + home)
}

proof fn finds_next_run(entries: Entries, slot: Int) {
  spec table = entries.table
  spec model = table.model

  require not entries.is_in_run, entries.homes != 0
  require is_next_set(table.words, table.starts_at() + entries.slot, table.starts_at() + slot)

  claim entries.is_next_slot(slot)

  spec index = model.rank(entries.slot)
  spec first = 64 * (entries.home / 64)
  spec home = first + entries.homes.trailing_zeros()
  homes_grow(model, index - 1, index)
  no_home_between(model, index)
  prove every other in model.home(index - 1) + 1..home { not table.home_bit(other) } by {
    table_slot_facts(table, other)
  }

  next_run(table, entries.slot, slot, home)
  if model.rank(slot) > index { homes_grow(model, index, model.rank(slot) - 1) }
}

// The next item is the earliest that's pending, and it's the origin only if its slot is.
proof fn next_comes_first(entries: Entries, slot: Int) {
  spec table = entries.table
  spec index = table.model.rank(slot)

  require entries.is_next_slot(slot)

  claim 0 <= index < table.size
    and 0 <= entries.origin_index() < table.size
    and entries.is_pending(index)
  claim every i in 0..table.size { not (entries.is_pending(i) and table.comes_before(i, index)) }
  claim (index == entries.origin_index()) == (slot == entries.origin_slot)

  if slot < entries.origin_slot { ranks_grow(table.model, slot + 1, entries.origin_slot) }
  if slot > entries.origin_slot { ranks_grow(table.model, entries.origin_slot + 1, slot) }
}

proof fn listing_moves_on(ready: Entries, slot: Int, homes: u64, home: Int, is_in_run: Bool) {
  spec table = ready.table
  spec model = table.model
  spec index = model.rank(slot)

  require ready.is_next_slot(slot), home == model.home(index)
  require homes == if ready.is_in_run { ready.homes } else { ready.homes & (ready.homes - 1) }
  require is_in_run
    == (slot + 1 < model.slots()
      and not table.cell(slot + 1).is_start
      and table.cell(slot + 1).remainder != 0)

  claim is_listing_place(table, ready.next_turn, homes, home, slot + 1, is_in_run)
  claim home / 64 == ready.home / 64
    and model.rank(slot + 1) == index + 1
    and 0 <= index < table.size
  claim every i in index + 1..table.size {
    is_in_run or homes != 0 or model.home(i) / 64 != home / 64
  } by {
    homes_grow(model, index + 1, i)
  }

  slot_facts(model, slot)
  homes_grow(model, index, index + 1)
  if slot + 1 < model.slots() {
    table_slot_facts(table, slot + 1)
    slot_facts(model, slot + 1)
  }

  prove is_in_run == (model.home(index + 1) == home)
  if not ready.is_in_run { lowest_bit(ready.homes) }
}

proof fn gives_one_entry(before: Entries, ready: Entries, after: Entries, slot: Int) {
  spec table = before.table
  spec items = table.model.items
  spec index = table.model.rank(slot)

  require identical(ready.table, table),
    identical(after.table, table),
    ready.is_next_slot(slot),
    0 <= index < items.size
  require before.is_owed(index), after.home == table.model.home(index)
  require every i in 0..items.size { after.is_owed(i) == (before.is_owed(i) and i != index) }

  spec item = items[index]
  spec address = Address { home: after.home, remainder: table.cell(slot).remainder }
  claim table.layout.can_join(address)
  claim table.layout.key_at(address) == item.key and table.cell(slot).value == item.value
  claim before.to_come(item.key) == item.value
  claim every key: u64 {
    after.to_come(key) == if key == item.key { none } else { before.to_come(key) }
  }

  table_slot_facts(table, slot)
  item_comes_back(table, index)
  key_comes_back(table.layout, item.key)
  keys_are_distinct(table)
  value_is_items(items, index)
}

proof fn listing_begins_at_origin(
  table: Table,
  slot: Int,
  next_turn: Int,
  homes: u64,
  home: Int,
  is_in_run: Bool,
) {
  spec model = table.model
  spec index = model.rank(slot)
  spec block = home / 64

  require table.is_valid(), 0 <= slot < model.slots(), model.is_taken(slot)
  require home == model.home(index),
    0 <= home < model.slots(),
    is_in_run == not table.cell(slot).is_start
  require homes == table.words[table.homes_at() / 64 + block] & ~mask(home % 64 + Int(is_in_run))
  require next_turn == reversed(block, table.spec_turn_bits()) + 1

  claim is_listing_place(table, next_turn, homes, home, slot, is_in_run)
    and (is_in_run or homes != 0)
  claim table.turn_of(index) == next_turn - 1
  claim every i in 0..table.size {
    (table.turn_of(i) == next_turn - 1) == (model.home(i) / 64 == block)
  }

  table_slot_facts(table, slot)
  slot_facts(model, slot)
  block_has_homes(table, block)
  no_home_between(model, index)
  prove table.has_homes_above(homes, block, model.home(index - 1))
  prove is_in_run or has_bit(homes, home % 64)
  mirrored_is_reversed(block, table.spec_turn_bits())
  mirroring_twice(block, table.spec_turn_bits())
  block_has_turn(table, next_turn - 1)
}

proof fn all_are_owed(entries: Entries) {
  require every i in 0..entries.table.size { entries.is_owed(i) }
  claim every key: u64 { entries.to_come(key) == entries.table.value_of(key) }
}

pub proof fn counts_keys(table: Table, keys: [u64]) {
  require table.is_valid(), keys.all_distinct(key => key)
  require every key: u64 { keys.has(key) == (table.value_of(key) is not none) }
  claim table.size == keys.size

  spec items = table.model.items
  pigeonhole(items, item => item.key, keys)
  pigeonhole(keys, key => key, items.map(item => item.key))
}
