// Cleary's table. Its words hold three rows of bits, each with an item for every slot:
//
//     entries   a key's remainder and then its value
//     starts    one bit: this entry is the first of its run (Cleary's "change" bit)
//     homes     one bit: some key has this slot as its home (Cleary's "virgin" bit)
//
// A *run* is the entries that share a home, and a *cluster* is the entries between two empty slots.
// Entries are sorted by home and then by remainder, and each is in the same cluster as its home,
// on either side of it. So a cluster has as many starts as homes, and they pair up in order. That's
// how an entry's home is known without being stored.
//
// An empty slot is all zeros. It needs no bit of its own, since runs are sorted: a remainder of 0
// can only be the first of its run, and that has its start bit set.

part growth
part laps
part listing
part walking
part proofs/cells
part proofs/search
part proofs/insertion
part proofs/removal
part proofs/packing
part proofs/laps
part proofs/listing
part proofs/spans

import ./allocation
import ./bit_array {
  bit, can_read, clear, clear_field, field, field_fits, is_set, lowest_bit, mask, move, move_words,
  next_set, nth_set_before, one_more_bit, previous_set, rank, rank_grows, rank_in_word, rank_steps,
  read_field, same_field, same_outside, set, write_field,
}
import ./layout {
  Address, address_grows, address_has_hash, hashes_keep_order, homes_keep_order, key_comes_back,
  key_hash, larger_is_narrower, Layout, same_address_same_key,
}
import ./model {
  Cell, has_addresses, has_distinct_keys, homes_grow, inserted_cell, insertion_keeps_model,
  insertion_moves_nothing, Item, Model, new_value_keeps_model, no_home_between, only_place,
  packed_cell, packed_is_sorted, rank_is_index, ranks_grow, removal_keeps_model,
  removal_moves_nothing, removed_cell, same_run, shifted_cell, slot_facts, source_of, spread_begins,
  spread_ends, spread_goes_on, value_among, value_is_items,
}
import ./scramble { KeyBits }

// In a full table, a search usually passes about this many cache lines of entries.
const prefetched_lines = 6

pub type Table {
  pub readonly layout: Layout,
  pub readonly size: Int,
  words: List<u64>,
  pub readonly model: ProofOnly<Model>,
}

// The model isn't there at run time.
pub Table is Equal {
  fn equals(self, other: Table) -> Bool {
    @layout == other.layout and @size == other.size and @words == other.words
  }
}

// Says that the table is just what its model describes.
pub spec fn Table.is_valid(self) -> Bool {
  @model.is_valid()
    and @model.slots() == @layout.slots()
    and @size == @model.items.size
    and @has_rows()
    and @shows_model()
    and has_addresses(@model.items, @layout)
    and (not @layout.has_slot_for_every_key() or @model.is_all_at_home())
}

// The value that the table has for a key.
pub spec fn Table.value_of(self, key: u64) -> u64? { value_among(@model.items, key) }

// Says that one key now has this value, or is absent, and that every other is as it was.
pub spec fn Table.differs_only_at(self, before: Table, key: u64, value: u64?) -> Bool {
  every other: u64 {
    @value_of(other) == if other == key { value } else { before.value_of(other) }
  }
}

spec fn Table.shows_model(self) -> Bool {
  opaque
  every slot in 0..@layout.slots() {
    @cell(slot) == @model.cell(slot) and @home_bit(slot) == @model.is_home(slot)
  }
}

pub fn Table.new(layout: Layout) -> Table {
  claim result.is_valid() and result.layout == layout and result.size == 0
  claim result.bytes() == layout.bytes() and every key: u64 { result.value_of(key) is none }

  words = List.filled(layout.bytes() / 8, u64(0))
  table = Table { layout, size: 0, words, model: proof_only(Model.empty(layout.slots())) }
  proof zeros_are_empty(table)
  table
}

pub fn Table.bytes(self) -> Int { 8 * @words.size }

// The positions, in bits, at which the second and third rows begin.
inline fn Table.starts(self) -> Int { @layout.slots() * @layout.entry_bits() }
inline fn Table.homes(self) -> Int { @starts() + @layout.slots() }

inline fn Table.is_start(self, slot: Int) -> Bool {
  proved require @has_slot(slot)
  claim result == @cell(slot).is_start
  claim never panics

  is_set(@words, @starts() + slot)
}

inline fn Table.is_home(self, slot: Int) -> Bool {
  proved require @has_slot(slot)
  claim result == @home_bit(slot)
  claim never panics

  is_set(@words, @homes() + slot)
}

inline fn Table.remainder(self, slot: Int) -> u64 {
  proved require @has_slot(slot)
  claim result == @cell(slot).remainder and result <= mask(@layout.remainder_bits)
  claim never panics

  read_field(@words, slot * @layout.entry_bits(), @layout.remainder_bits)
}

pub inline fn Table.value(self, slot: Int) -> u64 {
  proved require @has_slot(slot)
  claim result == @cell(slot).value and result <= mask(@layout.value_bits)
  claim never panics

  read_field(@words, slot * @layout.entry_bits() + @layout.remainder_bits, @layout.value_bits)
}

inline fn Table.set_value(edit self, slot: Int, value: u64) {
  proved require @has_slot(slot) and value <= mask(@layout.value_bits)
  claim @has_new_cell(old self, slot, Cell { ..(old self).cell(slot), value })
  claim never panics

  proof entry_is_inside(self, slot)
  spec before = self
  at = slot * @layout.entry_bits() + @layout.remainder_bits
  write_field(edit @words, at, @layout.value_bits, value)
  proof {
    entries_were_written(before, self, slot, slot + 1)
    same_field(
      @words,
      at - @layout.remainder_bits,
      before.words,
      at - @layout.remainder_bits,
      @layout.remainder_bits,
    )
  }
}

inline fn Table.set_remainder(edit self, slot: Int, remainder: u64) {
  proved require @has_slot(slot) and remainder <= mask(@layout.remainder_bits)
  claim @has_new_cell(old self, slot, Cell { ..(old self).cell(slot), remainder })
  claim never panics

  proof entry_is_inside(self, slot)
  spec before = self
  at = slot * @layout.entry_bits()
  write_field(edit @words, at, @layout.remainder_bits, remainder)
  proof {
    entries_were_written(before, self, slot, slot + 1)
    same_field(
      @words,
      at + @layout.remainder_bits,
      before.words,
      at + @layout.remainder_bits,
      @layout.value_bits,
    )
  }
}

inline fn Table.set_start(edit self, slot: Int, is_start: Bool) {
  proved require @has_slot(slot)
  claim @has_new_cell(old self, slot, Cell { ..(old self).cell(slot), is_start })
  claim never panics

  spec before = self
  set(edit @words, @starts() + slot, is_start)
  proof entries_are_untouched(before, self)
}

inline fn Table.set_home(edit self, slot: Int, is_home: Bool) {
  proved require @has_slot(slot)
  claim @words.size == old @words.size
  claim every other in 0..@layout.slots() {
    @cell(other) == (old self).cell(other)
      and @home_bit(other) == if other == slot { is_home } else { (old self).home_bit(other) }
  }

  claim never panics

  spec before = self
  set(edit @words, @homes() + slot, is_home)
  proof entries_are_untouched(before, self)
}

inline fn Table.set_entry(edit self, slot: Int, remainder: u64, value: u64, is_start: Bool) {
  proved require @has_slot(slot)
    and remainder <= mask(@layout.remainder_bits)
    and value <= mask(@layout.value_bits)
  claim @has_new_cell(old self, slot, Cell { remainder, value, is_start })
  claim never panics

  @set_remainder(slot, remainder)
  @set_value(slot, value)
  @set_start(slot, is_start)
}

inline fn Table.is_vacant(self, slot: Int) -> Bool { not @is_start(slot) and @remainder(slot) == 0 }

inline fn Table.continues_run(self, slot: Int) -> Bool {
  slot < @layout.slots() and not @is_start(slot) and @remainder(slot) != 0
}

// Starts to load what a search from `home` will probably read. Otherwise it would wait for memory
// once for each row, and again for each cache line of entries that it passes.
pub inline fn Table.prefetch(self, home: Int) {
  @words.prefetch((@homes() + home) >> 6)
  @words.prefetch((@starts() + home) >> 6)
  entry = (home * @layout.entry_bits()) >> 6
  for line in 0..prefetched_lines { @words.prefetch(entry + 8 * line) }
}

// Returns the first empty slot at or after `home`, or else the table's end, and the number of homes
// from `home` up to there.
inline fn Table.cluster_end(self, home: Int) -> (Int, Int) {
  proved require @is_valid() and 0 <= home < @layout.slots()
  claim home <= result.0 and @model.all_taken(home, result.0) and @model.ends_cluster(result.0)
  claim result.1 == @homes_before(result.0) - @homes_before(home)
  claim never panics

  var ahead = ~mask(home & 63), runs = 0
  for block in home >> 6..@layout.blocks {
    spec from = max(home, 64 * block)

    invariant ahead == ~mask(from - 64 * block) and @model.all_taken(home, from)
    invariant runs == @homes_before(from) - @homes_before(home) and 0 <= runs <= 64 * block

    homes = @words[(@homes() >> 6) + block] & ahead

    // An empty slot has neither bit. That rules out most others without reading their entries.
    var candidates = ahead & ~homes & ~@words[(@starts() >> 6) + block]
    proof block_candidates(self, block, from - 64 * block)
    while candidates != 0 {
      invariant @has_gaps_among(candidates, block, from)
      decreases candidates

      slot = 64 * block + candidates.trailing_zeros()
      proof first_candidate(self, candidates, block, from)
      proof homes_in_block(self, block, from - 64 * block, slot & 63)
      if @remainder(slot) == 0 { return (slot, runs + (homes & mask(slot & 63)).count_ones()) }
      candidates &= candidates - 1
    }

    proof homes_in_block(self, block, from - 64 * block, 64)
    runs += homes.count_ones()
    ahead = u64.max_value()
  }

  (@layout.slots(), runs)
}

// Where a key is. If it's absent, it belongs just before the entry in `slot`.
pub data Place {
  slot: Int,
  is_found: Bool,
  run_start: Int,
  cluster_end: Int,
  // How many runs there are from `run_start` to `cluster_end`.
  runs: Int,
}

// Returns the place at which a home's run starts, or would start.
inline fn Table.run_of(self, home: Int) -> Place {
  proved require @is_valid() and 0 <= home < @layout.slots()
  claim @is_run_of(home, result) and result.slot == result.run_start and not result.is_found
  claim never panics

  // Such a table can be one cluster from end to end, but each slot is as good as a cluster by
  // itself.
  if @layout.has_slot_for_every_key() {
    runs = Int(@is_home(home))
    proof own_slot_is_run(self, home)
    return Place { slot: home, is_found: false, run_start: home, cluster_end: home + runs, runs }
  }

  (cluster_end, runs) = @cluster_end(home)
  proof has_enough_starts(self, home, cluster_end)
  slot = if runs == 0 {
    cluster_end
  } else {
    nth_set_before(@words, @starts() + cluster_end, runs) - @starts()
  }

  proof counting_finds_run(self, home, slot, cluster_end)
  Place { slot, is_found: false, run_start: slot, cluster_end, runs }
}

pub inline fn Table.place_of(self, address: Address) -> Place {
  proved require @is_valid() and @layout.has_address(address)
  claim @is_place_of(address, result)
  claim never panics

  var place = @run_of(address.home)
  proof run_has_home(self, address, place)
  if not @is_home(address.home) { return place }

  loop {
    invariant @is_run_of(address.home, place) and @is_searching(address, place)
    decreases place.cluster_end - place.slot

    proof search_goes_on(self, address, place)
    remainder = @remainder(place.slot)
    if remainder >= address.remainder {
      place.is_found = remainder == address.remainder
      return place
    }

    place.slot += 1
    if place.slot == place.cluster_end or @is_start(place.slot) { return place }
  }
}

// Returns the slot that holds a key.
pub inline fn Table.find(self, key: ProofOnly<u64>, address: Address) -> Int? {
  proved require @is_valid() and @layout.is_address_of(key, address)
  claim @value_of(key) == if result is some(slot) { @cell(slot).value } else { none }
  claim never panics

  proof homeless_key_is_absent(self, key, address)
  if not @is_home(address.home) { return none }
  place = @place_of(address)
  proof place_has_value(self, key, address, place)
  if place.is_found { place.slot } else { none }
}

// Adds a key at the place that `place_of` gave for it.
pub inline fn Table.insert(
  edit self,
  key: ProofOnly<u64>,
  address: Address,
  place: Place,
  value: u64,
) {
  require not place.is_found, @size < @layout.capacity()
  proved require @is_valid()
    and @layout.is_address_of(key, address)
    and @is_place_of(address, place)
  proved require value <= mask(@layout.value_bits)
  claim @is_valid() and @size == old @size + 1 and @differs_only_at(old self, key, value)
  claim @bytes() == old @bytes()
  claim never panics

  spec before = self
  spec item = Item { key, value, address }
  proof key_comes_back(@layout, key)
  is_first = place.slot == place.run_start
  (slot, vacant) = @open_slot(place)
  proof place_allows_insertion(before, key, address, place, vacant)
  @set_entry(slot, address.remainder, value, is_first)
  if is_first & @is_home(address.home) { @set_start(slot + 1, false) }
  @set_home(address.home, true)
  @size += 1
  @model = proof_only(@model.inserted(@model.rank(place.slot), item, vacant))
  prove every other in 0..@layout.slots() { @cell(other) == @model.cell(other) } by {
    inserted_cell(before.model, item, place.slot, vacant, other)
  }

  proof insertion_is_valid(before, self, item, place, vacant)
}

// Moves entries aside, and returns the slot that this frees, and the empty one that it uses up.
// They move up, unless the cluster has reached the table's end.
inline fn Table.open_slot(edit self, place: Place) -> (Int, Int) {
  proved require @is_valid() and @size < @layout.capacity()
  proved require 0 <= place.slot <= place.cluster_end and @model.ends_cluster(place.cluster_end)
  proved require @model.all_taken(place.slot, place.cluster_end)
  proved require not @layout.has_slot_for_every_key()
    or place.slot == place.cluster_end < @layout.slots()
  claim @is_vacancy_for(place, result.1)
  claim result.0 == if result.1 >= place.slot { place.slot } else { place.slot - 1 }
  claim @has_moved(old self, result.0, result.1)
  claim never panics

  if place.cluster_end < @layout.slots() {
    @move_entries(place.slot, place.slot + 1, place.cluster_end - place.slot)
    return (place.slot, place.cluster_end)
  }

  var vacant = place.slot - 1
  proof has_vacancy_before(self, place.slot)
  while not @is_vacant(vacant) {
    invariant 0 <= vacant < place.slot and @model.all_taken(vacant + 1, @layout.slots())
    decreases vacant

    proof table_slot_facts(self, vacant)
    proof slot_facts(@model, vacant)
    proof has_vacancy_before(self, vacant)
    vacant -= 1
  }

  proof slot_facts(@model, vacant)
  @move_entries(vacant + 1, vacant, place.slot - 1 - vacant)
  (place.slot - 1, vacant)
}

// Replaces the value of the key that's in `slot`.
pub inline fn Table.replace_value(edit self, key: ProofOnly<u64>, slot: Int, value: u64) {
  proved require @is_valid() and @is_slot_of(key, slot)
  proved require value <= mask(@layout.value_bits)
  claim @is_valid() and @differs_only_at(old self, key, value) and @bytes() == old @bytes()
  claim never panics

  spec before = self
  @set_value(slot, value)
  @model = proof_only(@model.with_value(@model.rank(slot), value))
  proof new_value_is_valid(before, self, key, slot, value)
}

// Removes a key, and returns its value.
pub inline fn Table.remove(edit self, key: ProofOnly<u64>, address: Address) -> u64? {
  proved require @is_valid() and @layout.is_address_of(key, address)
  claim @is_valid() and result == (old self).value_of(key) and @differs_only_at(old self, key, none)
  claim @size == old @size - Int(result is not none) and @bytes() == old @bytes()
  claim never panics

  home = address.home
  proof homeless_key_is_absent(self, key, address)
  if not @is_home(home) { return none }
  place = @place_of(address)
  proof place_has_value(self, key, address, place)
  if not place.is_found { return none }

  slot = place.slot
  value = @value(slot)
  is_last = slot + 1 == place.cluster_end or @is_start(slot + 1)
  proof last_of_run(self, address, place)

  // The gap mustn't come between an entry and its home, so the entries that it would cut off move
  // one slot toward their homes. Those are all on one side of it.
  gap = if home < slot or (home == slot and not is_last) {
    @last_above_home(home, place)
  } else {
    @first_below_home(home, place)
  }

  @empty_slot(slot, gap, home, slot == place.run_start, is_last)
  value
}

// Takes out the entry in `slot`, and moves the others so that it's `gap` that's left empty.
inline fn Table.empty_slot(
  edit self,
  slot: Int,
  gap: Int,
  home: Int,
  is_first: Bool,
  is_last: Bool,
) {
  spec index = (old self).model.rank(slot)
  proved require @is_valid() and @model.can_remove(slot, gap) and home == @model.home(index)
  proved require is_first == (@model.home(index - 1) != home)
    and is_last == (@model.home(index + 1) != home)
  claim @is_valid() and @size == old @size - 1 and @bytes() == old @bytes()
  claim @differs_only_at(old self, (old self).model.items[index].key, none)
  claim never panics

  spec before = self
  proof slot_facts(@model, slot)
  proof if slot + 1 < @layout.slots() { slot_facts(@model, slot + 1) }
  prove not @layout.has_slot_for_every_key() or gap == slot
  prove is_last or slot + 1 < @layout.slots()
  if is_first {
    if is_last { @set_home(home, false) } else { @set_start(slot + 1, true) }
  }

  spec marked = self
  if gap > slot {
    @move_entries(slot + 1, slot, gap - slot)
  } else {
    @move_entries(gap, gap + 1, slot - gap)
  }

  prove @has_moved(marked, gap, slot)
  @set_entry(gap, 0, 0, false)
  @size -= 1
  @model = proof_only(@model.removed(index, gap))
  prove every other in 0..@layout.slots() { @cell(other) == @model.cell(other) } by {
    removed_cell(before.model, slot, gap, other)
    table_slot_facts(before, source_of(other, gap, slot))
  }

  proof removal_is_valid(before, self, slot, gap)
}

// Returns the last slot of this run, or of the following ones if they start above their homes.
inline fn Table.last_above_home(self, home: Int, place: Place) -> Int {
  proved require @is_valid() and @is_above_home(home, place)
  claim @model.can_remove(place.slot, result)
  claim never panics

  var run_home = home, start = place.slot
  proof home_is_counted(self, home, home, place.cluster_end)
  for _run in 1..place.runs {
    invariant @is_in_run_above(place, start, run_home)
    invariant place.runs - _run == @homes_before(place.cluster_end) - @homes_before(run_home + 1)

    spec last_home = run_home
    spec last_start = start
    proof has_home_above(self, run_home + 1, place.cluster_end)
    run_home = next_set(@words, @homes() + run_home + 1) - @homes()
    start = next_set(@words, @starts() + start + 1) - @starts()
    proof next_run_above(self, home, place, last_start, last_home, start, run_home)
    if run_home >= start { return start - 1 }
  }

  proof last_run_above(self, home, place, start, run_home)
  place.cluster_end - 1
}

// Returns the first slot of this run, or of the preceding ones if they end below their homes.
inline fn Table.first_below_home(self, home: Int, place: Place) -> Int {
  proved require @is_valid() and @is_below_home(home, place)
  claim @model.can_remove(place.slot, result)
  claim never panics

  var slot = home - 1, start = place.run_start
  while slot >= start {
    // As `slot` passes each home, `start` goes back to that home's run.
    invariant @is_run_below(place, start, slot)
    decreases slot

    spec last_start = start
    proof passes_slot(self, place, start, slot)
    if @is_home(slot) {
      proof has_start_below(self, start)
      start = previous_set(@words, @starts() + start) - @starts()
      proof previous_run_below(self, place, last_start, slot, start)
    }

    slot -= 1
  }

  proof last_run_below(self, home, place, start, slot)
  start
}

// Start bits go with their entries, while home bits stay with their slots.
inline fn Table.move_entries(edit self, source: Int, target: Int, count: Int) {
  proved require @has_rows() and @has_slots(source, count) and @has_slots(target, count)
  proved require count == 0 or not @layout.has_slot_for_every_key()
  claim @has_same_homes(old self) and every slot in 0..@layout.slots() {
    @cell(slot) == (old self).cell(
      if target <= slot < target + count { slot - target + source } else { slot }
    )
  }

  claim never panics

  if count == 0 { return }
  spec before = self
  width = @layout.entry_bits()
  starts = @starts()
  move(edit @words, source * width, target * width, count * width)
  spec halfway = self
  move(edit @words, starts + source, starts + target, count)
  proof {
    entries_were_moved(before, halfway, source, target, count)
    entries_are_untouched(halfway, self)
  }
}
