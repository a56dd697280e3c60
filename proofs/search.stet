// Why counting homes and starts finds a key's run.

part of slots

spec fn Table.homes_before(self, slot: Int) -> Int {
  rank(@words, @homes_at() + slot) - rank(@words, @homes_at())
}

spec fn Table.starts_before(self, slot: Int) -> Int {
  rank(@words, @starts_at() + slot) - rank(@words, @starts_at())
}

// Says that a place has the right run and cluster for a home. Its slot can be anywhere.
spec fn Table.is_run_of(self, home: Int, place: Place) -> Bool {
  first = @model.rank(place.run_start)
  end = place.cluster_end
  0 <= place.run_start <= end <= @layout.slots()
    and 0 <= home <= end
    and @model.home(first - 1) < home <= @model.home(first)
    and @model.all_taken(min(home, place.run_start), end)
    and place.runs == @homes_before(end) - @homes_before(home)
    and if @layout.has_slot_for_every_key() {
      place.run_start == home and end == home + Int(@model.is_taken(home))
    } else {
      @model.ends_cluster(end)
    }
}

pub spec fn Table.is_place_of(self, address: Address, place: Place) -> Bool {
  index = @model.rank(place.slot)
  @is_run_of(address.home, place)
    and place.run_start <= place.slot <= place.cluster_end
    and @model.belongs_at(address, index)
    and place.is_found == @model.has_at(address, index)
    and (place.slot == place.run_start) == (@model.home(index - 1) != address.home)
    and if place.is_found {
      place.slot < place.cluster_end
    } else {
      @model.ends_cluster(place.cluster_end)
    }
}

pub spec fn Table.is_slot_of(self, key: u64, slot: Int) -> Bool {
  index = @model.rank(slot)
  0 <= slot < @layout.slots()
    and @model.is_taken(slot)
    and 0 <= index < @model.items.size
    and @model.items[index].key == key
}

// Says that a place's slot is in an address's run, and that the entries before it are too low.
spec fn Table.is_searching(self, address: Address, place: Place) -> Bool {
  index = @model.rank(place.slot)
  place.run_start <= place.slot < place.cluster_end
    and not place.is_found
    and 0 <= index < @size
    and @model.home(index) == address.home
    and (index == 0 or @model.items[index - 1].address.is_before(address))
    and (place.slot == place.run_start) == (@model.home(index - 1) != address.home)
}

proof fn zeros_are_empty(table: Table) {
  require table.size == 0, identical(table.model, Model.empty(table.layout.slots()))
  require table.words.size == table.layout.bytes() / 8, every word in table.words { word == 0 }
  claim table.is_valid()

  spec layout = table.layout
  prove every i in 0..64 * table.words.size { not bit(table.words, i) }
  prove every slot in 0..layout.slots() { table.cell(slot) == table.model.cell(slot) } by {
    clear_field(table.words, slot * layout.entry_bits(), layout.remainder_bits)
  }
}

proof fn table_slot_facts(table: Table, slot: Int) {
  require table.is_valid(), 0 <= slot < table.layout.slots()
  claim table.cell(slot) == table.model.cell(slot)
  claim table.home_bit(slot) == table.model.is_home(slot)
}

// Says that from `from` on, each empty slot of a block has its bit in `candidates`, and that those
// slots don't start runs.
spec fn Table.has_gaps_among(self, candidates: u64, block: Int, from: Int) -> Bool {
  every k in 0..64 {
    if has_bit(candidates, k) {
      64 * block + k >= from and not @model.cell(64 * block + k).is_start
    } else {
      64 * block + k < from or @model.is_taken(64 * block + k)
    }
  }
}

proof fn rows_are_words(table: Table, block: Int) {
  require table.is_valid(), 0 <= block < table.layout.blocks

  spec starts = table.starts_at() / 64 + block
  spec homes = table.homes_at() / 64 + block
  claim table.starts_at() % 64 == 0 and 0 <= starts < homes < table.words.size
  claim every k in 0..64 {
    has_bit(table.words[starts], k) == table.model.cell(64 * block + k).is_start
      and has_bit(table.words[homes], k) == table.model.is_home(64 * block + k)
  }
}

proof fn block_candidates(table: Table, block: Int, skipped: Int) {
  require table.is_valid(), 0 <= block < table.layout.blocks, 0 <= skipped < 64

  spec starts = table.words[table.starts_at() / 64 + block]
  spec homes = table.words[table.homes_at() / 64 + block]
  spec candidates = ~mask(skipped) & ~(homes & ~mask(skipped)) & ~starts
  claim table.has_gaps_among(candidates, block, 64 * block + skipped)

  rows_are_words(table, block)
  prove every k in 0..64 {
    table.model.is_taken(64 * block + k) or not (has_bit(starts, k) or has_bit(homes, k))
  } by {
    slot_facts(table.model, 64 * block + k)
  }
}

proof fn first_candidate(table: Table, candidates: u64, block: Int, from: Int) {
  require table.is_valid(), 0 <= block < table.layout.blocks, from >= 64 * block
  require candidates != 0, table.has_gaps_among(candidates, block, from)

  spec slot = 64 * block + candidates.trailing_zeros()
  claim from <= slot < 64 * block + 64 and table.model.all_taken(from, slot)
  claim table.model.is_taken(slot) == (table.cell(slot).remainder != 0)
  claim if table.model.is_taken(slot) {
    table.has_gaps_among(candidates & (candidates - 1), block, from)
  }

  lowest_bit(candidates)
  slot_facts(table.model, slot)
}

proof fn ones_between(word: u64, start: Int, end: Int) {
  require 0 <= start <= end <= 64
  decreases end - start
  claim (word & ~mask(start) & mask(end)).count_ones()
    == (word & mask(end)).count_ones() - (word & mask(start)).count_ones()

  if start < end {
    ones_between(word, start, end - 1)
    one_more_bit(word, end - 1)
    one_more_bit(word & ~mask(start), end - 1)
  }
}

proof fn homes_in_block(table: Table, block: Int, start: Int, end: Int) {
  require table.is_valid(), 0 <= block < table.layout.blocks, 0 <= start <= end <= 64
  claim (table.words[table.homes_at() / 64 + block] & ~mask(start) & mask(end)).count_ones()
    == table.homes_before(64 * block + end) - table.homes_before(64 * block + start)

  spec index = table.homes_at() / 64 + block
  rank_in_word(table.words, index, start)
  rank_in_word(table.words, index, end)
  ones_between(table.words[index], start, end)
}

// Counts the homes up to `slot`, which is after one item's home and no later than the next one's.
proof fn homes_up_to(table: Table, index: Int, slot: Int) {
  spec after_last = table.model.home(index - 1) + 1

  require table.is_valid(), after_last <= slot <= table.model.home(index)

  claim table.homes_before(slot) == table.homes_before(after_last)

  no_home_between(table.model, index)
  prove every i in table.homes_at() + after_last..table.homes_at() + slot {
    not bit(table.words, i)
  }
}

// Counting up to `end` passes a home.
proof fn home_is_counted(table: Table, start: Int, home: Int, end: Int) {
  require table.is_valid(),
    0 <= start <= home < end <= table.layout.slots(),
    table.model.is_home(home)
  claim table.homes_before(start) < table.homes_before(end)
  claim table.homes_before(home + 1) == table.homes_before(home) + 1

  table_slot_facts(table, home)
  rank_grows(table.words, table.homes_at() + start, table.homes_at() + home)
  rank_grows(table.words, table.homes_at() + home + 1, table.homes_at() + end)
}

// Starts and homes pair up in order.
proof fn starts_match_homes(table: Table, slot: Int) {
  require table.is_valid(), 0 <= slot <= table.layout.slots()
  decreases slot
  claim table.starts_before(slot)
    == table.homes_before(table.model.home(table.model.rank(slot) - 1) + 1)

  if slot > 0 {
    spec index = table.model.rank(slot - 1)
    spec home = table.model.home(index)
    starts_match_homes(table, slot - 1)
    table_slot_facts(table, slot - 1)
    slot_facts(table.model, slot - 1)
    if table.model.cell(slot - 1).is_start {
      homes_up_to(table, index, home)
      home_is_counted(table, home, home, home + 1)
    }
  }
}

proof fn cluster_is_balanced(table: Table, end: Int) {
  require table.is_valid(), table.model.ends_cluster(end)

  spec index = table.model.rank(end)
  claim table.starts_before(end) == table.homes_before(end)
  claim table.model.home(index - 1) < end <= table.model.home(index)

  if end < table.layout.slots() { slot_facts(table.model, end) }
  starts_match_homes(table, end)
  homes_up_to(table, index, end)
}

proof fn has_enough_starts(table: Table, home: Int, end: Int) {
  require table.is_valid(), 0 <= home, table.model.ends_cluster(end)
  claim table.homes_before(end) - table.homes_before(home)
    <= rank(table.words, table.starts_at() + end)

  cluster_is_balanced(table, end)
  rank_grows(table.words, table.homes_at(), table.homes_at() + home)
}

proof fn counting_finds_run(table: Table, home: Int, slot: Int, end: Int) {
  spec model = table.model
  spec runs = table.homes_before(end) - table.homes_before(home)

  require table.is_valid(),
    0 <= home <= end,
    home < model.slots(),
    model.all_taken(home, end),
    model.ends_cluster(end)
  require table.starts_before(end) - table.starts_before(slot) == runs
  require slot == end or (slot < end and bit(table.words, table.starts_at() + slot))

  claim 0 <= slot and model.all_taken(min(home, slot), end)
  claim model.home(model.rank(slot) - 1) < home <= model.home(model.rank(slot))

  cluster_is_balanced(table, end)
  prove slot >= 0 by {
    if slot < 0 {
      rank_grows(table.words, table.homes_at(), table.homes_at() + home)
      rank_steps(table.words, table.starts_at() + slot)
      rank_grows(table.words, table.starts_at() + slot + 1, table.starts_at())
    }
  }

  spec index = model.rank(slot)
  starts_match_homes(table, slot)
  rank_is_index(model, slot)
  homes_grow(model, index - 1, index)
  if model.home(index - 1) >= home {
    home_is_counted(table, home, model.home(index - 1), model.home(index - 1) + 1)
  }

  if slot < end and model.home(index) < home {
    table_slot_facts(table, slot)
    home_is_counted(table, model.home(index - 1) + 1, model.home(index), home)
  }

  prove every other in slot..home { model.is_taken(other) } by {
    if other > slot {
      ranks_grow(model, slot + 1, other)
      homes_grow(model, index, model.rank(other) - 1)
    }
  }
}

// With a slot for every key, each is a run by itself.
proof fn own_slot_is_run(table: Table, home: Int) {
  spec model = table.model
  spec index = model.rank(home)

  require table.is_valid(), table.layout.has_slot_for_every_key(), 0 <= home < model.slots()

  claim model.is_taken(home) == table.home_bit(home)
  claim model.home(index - 1) < home <= model.home(index)
  claim if model.is_taken(home) { model.home(index) == home }
  claim table.homes_before(home + 1) == table.homes_before(home) + Int(table.home_bit(home))

  slot_facts(model, home)
}

proof fn item_comes_back(table: Table, index: Int) {
  require table.is_valid(), 0 <= index < table.size

  spec item = table.model.items[index]
  claim table.layout.has_address(item.address)
    and table.layout.is_address_of(item.key, item.address)

  key_comes_back(table.layout, item.key)
}

proof fn run_has_home(table: Table, address: Address, place: Place) {
  require table.is_valid(), table.layout.has_address(address), table.is_run_of(address.home, place)
  require place.slot == place.run_start, not place.is_found
  claim if table.home_bit(address.home) {
    table.is_searching(address, place)
  } else {
    table.is_place_of(address, place)
  }

  spec index = table.model.rank(place.slot)
  rank_is_index(table.model, place.slot)
  no_home_between(table.model, index)
}

proof fn search_goes_on(table: Table, address: Address, place: Place) {
  require table.is_valid(), table.layout.has_address(address)
  require table.is_run_of(address.home, place), table.is_searching(address, place)

  spec remainder = table.cell(place.slot).remainder
  spec next = Place { ..place, slot: place.slot + 1 }
  claim if remainder >= address.remainder {
    table.is_place_of(address, Place { ..place, is_found: remainder == address.remainder })
  } else if next.slot == place.cluster_end or table.cell(next.slot).is_start {
    table.is_place_of(address, next)
  } else {
    table.is_searching(address, next)
  }

  table_slot_facts(table, place.slot)
  slot_facts(table.model, place.slot)
  if next.slot < place.cluster_end {
    slot_facts(table.model, next.slot)
  } else if not table.layout.has_slot_for_every_key() {
    cluster_is_balanced(table, place.cluster_end)
  }
}

proof fn keys_are_distinct(table: Table) {
  require table.is_valid()
  claim has_distinct_keys(table.model.items)
}

proof fn key_goes_with_address(table: Table, key: u64, address: Address) {
  require table.is_valid(), table.layout.is_address_of(key, address)

  spec items = table.model.items
  claim table.layout.has_address(address)
  claim every i in 0..items.size { (items[i].key == key) == (items[i].address == address) } by {
    same_address_same_key(table.layout, key, address, items[i].key, items[i].address)
  }

  key_comes_back(table.layout, key)
}

proof fn homeless_key_is_absent(table: Table, key: u64, address: Address) {
  require table.is_valid(), table.layout.is_address_of(key, address)
  claim table.layout.has_address(address)
  claim table.home_bit(address.home) or table.value_of(key) is none

  key_goes_with_address(table, key, address)
}

pub proof fn place_has_value(table: Table, key: u64, address: Address, place: Place) {
  require table.is_valid(),
    table.layout.is_address_of(key, address),
    table.is_place_of(address, place)
  claim table.value_of(key) == if place.is_found { table.cell(place.slot).value } else { none }
  claim if place.is_found { table.is_slot_of(key, place.slot) }

  spec index = table.model.rank(place.slot)
  key_goes_with_address(table, key, address)
  only_place(table.model, address, index)
  if place.is_found { table_slot_facts(table, place.slot) }
}

// Says that `next` is the first set bit at or after `start`.
spec fn is_next_set(words: [u64], start: Int, next: Int) -> Bool {
  start <= next and bit(words, next) and every i in start..next { not bit(words, i) }
}

// Says that `previous` is the last set bit before `end`.
spec fn is_previous_set(words: [u64], end: Int, previous: Int) -> Bool {
  previous < end and bit(words, previous) and every i in previous + 1..end { not bit(words, i) }
}

// The first home after one item's is the next run's, and the first start after its slot is too.
proof fn next_run(table: Table, slot: Int, start: Int, home: Int) {
  spec model = table.model
  spec last_home = model.home(model.rank(slot) - 1)

  require table.is_valid(),
    0 <= slot <= model.slots(),
    last_home < home < model.slots(),
    model.is_home(home)
  require every other in last_home + 1..home { not table.home_bit(other) }
  require is_next_set(table.words, table.starts_at() + slot, table.starts_at() + start)

  claim start < model.slots() and model.is_taken(start)
  claim model.home(model.rank(start) - 1) == last_home and model.home(model.rank(start)) == home

  spec end = min(start, model.slots())

  same_run(model, slot, end)
  slot_facts(model, start)
}

pub proof fn wide_keys_are_absent(table: Table, key: u64) {
  require table.is_valid()
  claim key <= mask(table.layout.key_bits) or table.value_of(key) is none
}
