// Why a step finds the next entry in a walk's order. Each span has one turn, and a table's entries
// are in the order of their hashes.

part of slots

// The turn at which a walk comes to a hash's span, and how far into that span the hash is.
spec fn span_turn(hash: u64, turn_bits: TurnBits) -> Int {
  opaque
  mirrored(Int(hash >> (64 - turn_bits)), turn_bits)
}

spec fn span_offset(hash: u64, turn_bits: TurnBits) -> u64 {
  opaque
  hash & mask(64 - turn_bits)
}

// A hash that comes before a cursor's origin has its turn after the cursor has wrapped around.
spec fn Cursor.turn_of(self, hash: u64) -> Int {
  turn = span_turn(hash, @turn_bits)
  is_before_origin =
    turn < @origin_turn or (turn == @origin_turn and span_offset(hash, @turn_bits) < @origin_offset)
  if is_before_origin { turn + (1 << @turn_bits) } else { turn }
}

// Says that `hash` has this turn just if it's in the span that begins at `first`.
spec fn has_turn_in_span(hash: u64, turn: Int, turn_bits: TurnBits, first: u64) -> Bool {
  if first <= hash <= first + mask(64 - turn_bits) {
    span_turn(hash, turn_bits) == turn and span_offset(hash, turn_bits) == hash - first
  } else {
    span_turn(hash, turn_bits) != turn
  }
}

proof fn span_is_range(span: u64, turn_bits: TurnBits, first: u64, hash: u64) {
  require span <= mask(turn_bits), first == span <<% (64 - turn_bits)
  claim first + mask(64 - turn_bits) <= u64.max_value() by bits
  claim (hash >> (64 - turn_bits) == span)
    == (first <= hash <= first + mask(64 - turn_bits)) by bits
  claim if first <= hash <= first + mask(64 - turn_bits) {
    hash & mask(64 - turn_bits) == hash - first
  } by bits
}

proof fn hash_has_turn(turn_bits: TurnBits, hash: u64) {
  claim 0 <= span_turn(hash, turn_bits) < 1 << turn_bits
  claim mirrored(span_turn(hash, turn_bits), turn_bits) == Int(hash >> (64 - turn_bits))

  mirroring_twice(Int(hash >> (64 - turn_bits)), turn_bits)
}

proof fn turn_has_span(turn: Int, turn_bits: TurnBits, first: u64) {
  require 0 <= turn < 1 << turn_bits, first == u64(reversed(turn, turn_bits)) <<% (64 - turn_bits)

  spec span = u64(reversed(turn, turn_bits))
  claim first + mask(64 - turn_bits) <= u64.max_value() by {
    span_is_range(span, turn_bits, first, 0)
  }

  claim every hash: u64 { 0 <= span_turn(hash, turn_bits) < 1 << turn_bits } by {
    hash_has_turn(turn_bits, hash)
  }

  claim every hash: u64 { has_turn_in_span(hash, turn, turn_bits, first) } by {
    span_is_range(span, turn_bits, first, hash)
    hash_has_turn(turn_bits, hash)
  }

  mirrored_is_reversed(turn, turn_bits)
  mirroring_twice(turn, turn_bits)
}

spec fn Table.item_hash(self, index: Int) -> u64 {
  if 0 <= index < @model.items.size {
    key_hash(@model.items[index].key, @layout.key_bits)
  } else {
    0
  }
}

// Says that none of the first `count` items is wanted and has a hash from `low` to `high`.
spec fn Table.offers_none_of(self, count: Int, low: u64, high: u64, wanted: u64?) -> Bool {
  every i in 0..@model.items.size {
    i >= count or not (is_wanted(@model.items[i].value, wanted) and low <= @item_hash(i) <= high)
  }
}

// Says that the items before `slot` are just those whose homes are below `home`.
spec fn Table.is_before_run(self, slot: Int, home: Int) -> Bool {
  index = @model.rank(slot)
  0 <= slot <= @layout.slots() and @model.home(index - 1) < home <= @model.home(index)
}

spec fn Table.is_in_run_at(self, slot: Int, home: Int) -> Bool {
  0 <= slot < @layout.slots() and @model.is_taken(slot) and @model.home(@model.rank(slot)) == home
}

proof fn item_has_hash(table: Table, index: Int) {
  require table.is_valid(), 0 <= index < table.size

  spec item = table.model.items[index]
  spec hash = table.item_hash(index)
  claim table.layout.can_join(item.address) and table.layout.join(item.address) == hash
  claim table.layout.key_of(hash) == item.key
    and table.model.home(index) == table.layout.split(hash).home

  address_has_hash(table.layout, item.key, item.address)
}

proof fn scan_begins(table: Table, slot: Int, low: u64, high: u64, wanted: u64?) {
  require table.is_valid(), table.is_before_run(slot, table.layout.split(low).home)
  claim table.offers_none_of(table.model.rank(slot), low, high, wanted)

  spec index = table.model.rank(slot)
  prove every i in 0..index { table.item_hash(i) < low } by {
    item_has_hash(table, i)
    homes_grow(table.model, i, index - 1)
  }
}

proof fn scan_passes_home(table: Table, slot: Int, home: Int) {
  require table.is_valid(), table.is_before_run(slot, home), 0 <= home < table.layout.slots()
  claim if table.home_bit(home) {
    table.model.home(table.model.rank(slot)) == home and bit(table.words, table.homes_at() + home)
  } else {
    table.is_before_run(slot, home + 1)
  }

  spec index = table.model.rank(slot)
  no_home_between(table.model, index)
}

proof fn scan_finds_run(table: Table, slot: Int, start: Int, home: Int) {
  spec model = table.model
  spec index = model.rank(slot)

  require table.is_valid(), table.is_before_run(slot, home), 0 <= home < table.layout.slots()
  require model.home(index) == home
  require is_next_set(table.words, table.starts_at() + slot, table.starts_at() + start)

  claim table.is_in_run_at(start, home) and model.rank(start) == index

  no_home_between(model, index)
  next_run(table, slot, start, home)
}

proof fn scan_reads_slot(table: Table, slot: Int, home: Int) {
  require table.is_valid(), table.is_in_run_at(slot, home)

  spec model = table.model
  spec index = model.rank(slot)
  spec address = Address { home, remainder: table.cell(slot).remainder }
  spec next = slot + 1
  claim 0 <= index < table.size and model.rank(next) == index + 1
  claim table.cell(slot).value == model.items[index].value
  claim table.layout.can_join(address) and table.layout.join(address) == table.item_hash(index)
  claim if next < model.slots()
      and not table.cell(next).is_start
      and table.cell(next).remainder != 0 {
    table.is_in_run_at(next, home)
  } else {
    table.is_before_run(next, home + 1)
  }

  table_slot_facts(table, slot)
  slot_facts(model, slot)
  item_has_hash(table, index)
  if next < model.slots() { slot_facts(model, next) }
}

proof fn scan_finds_first(table: Table, index: Int, low: u64, high: u64, wanted: u64?) {
  require table.is_valid(), 0 <= index < table.size, table.offers_none_of(index, low, high, wanted)

  spec items = table.model.items
  spec item = items[index]
  spec hash = table.item_hash(index)
  claim table.layout.key_of(hash) == item.key and table.value_of(item.key) == item.value
  claim every key: u64 {
    if table.offers(key, low, high, wanted) {
      key == item.key or key_hash(key, table.layout.key_bits) > hash
    }
  }

  item_has_hash(table, index)
  keys_are_distinct(table)
  prove every i in index + 1..items.size { table.item_hash(i) > hash } by {
    hashes_keep_order(table.layout, item.key, item.address, items[i].key, items[i].address)
  }
}

proof fn scan_ends(table: Table, slot: Int, low: u64, high: u64, wanted: u64?) {
  spec index = table.model.rank(slot)

  require table.is_valid(), 0 <= slot <= table.layout.slots()
  require table.layout.split(high).home < table.model.home(index)
  require table.offers_none_of(index, low, high, wanted)

  claim every key: u64 { not table.offers(key, low, high, wanted) }

  prove every i in index..table.size { table.item_hash(i) > high } by {
    item_has_hash(table, i)
    homes_grow(table.model, index, i)
  }
}
