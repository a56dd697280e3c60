// Grows a table inside its own words, so that a large one never has a second table beside it.
//
// Every layout keeps the keys in the same order, and a larger one never has wider entries. So one
// pass upward can rewrite the entries and pack them at the start, and one pass downward can spread
// them out to their new homes. Neither overwrites anything that it has yet to read.

part of slots

// Returns a copy of the table, in a new list that has `list_bytes` in all.
pub fn Table.copy_to_list(self, list_bytes: Int) -> Table {
  require list_bytes >= 0
  claim identical(result, self)
  claim never panics

  var words = allocation.empty_list(list_bytes)
  words.extend(@words)
  Table { layout: @layout, size: @size, words, model: @model }
}

// Changes to a larger layout. `list_bytes` is how much memory to set aside, counting the table.
pub fn Table.grow(edit self, larger: Layout, list_bytes: Int) {
  require larger.blocks > @layout.blocks, @layout.bytes() <= larger.bytes() <= list_bytes

  // The new homes are written while the old entries and starts are still being read.
  require larger.bytes() - 8 * larger.blocks >= @layout.bytes() - 8 * @layout.blocks
  proved require @is_valid() and @layout.can_grow_to(larger) and @bytes() == @layout.bytes()
  claim @is_valid() and @layout == larger and @bytes() == larger.bytes()
  claim every key: u64 { @value_of(key) == (old self).value_of(key) }
  claim never panics

  spec before = self
  @words.reserve_exact(list_bytes / 8 - @words.size)
  @words.grow_to(larger.bytes() / 8, 0)
  proof longer_is_valid(before, self, larger)
  spec longer = self
  @pack(larger)
  @adopt(larger, proof_only(longer))
  proof packed_is_sorted(before.model, before.layout, larger)
  @spread()
}

// Rewrites the entries for the larger layout, with no gaps between them, and writes its row of
// homes. Their start bits are left in the old row.
fn Table.pack(edit self, larger: Layout) {
  proved require @can_pack(larger)
  claim @has_packed(old self, larger, @size) and @has_mixed_homes(old self, larger, @size)
  claim never allocates
  claim never panics

  // The old homes go at the far end of the new row. A key's new home is then never beyond its old
  // one, so each old bit has been read and cleared before a new one can land on it.
  spec before = self
  new_homes = 64 * (@words.size - larger.blocks)
  old_homes = 64 * (@words.size - @layout.blocks)
  move_words(edit @words, @homes() >> 6, old_homes >> 6, @layout.blocks)
  clear(edit @words, new_homes, old_homes)
  proof packing_begins(before, self, larger)

  var packed = 0, old_home = -1, new_home = -1
  for slot in 0..@layout.slots() {
    invariant packed == @model.rank(slot) and old_home == @model.home(packed - 1)
    invariant new_home == @model.packed(larger).home(packed - 1)

    // The earlier slots have been packed, and nothing that's still to be read has been overwritten.
    invariant @is_packing(before, larger, slot)

    spec last = self
    proof packing_reads_slot(before, self, larger, slot)
    remainder = @remainder(slot)
    value = @value(slot)
    if @is_start(slot) {
      proof packing_has_home(before, self, larger, slot)
      old_home = next_set(@words, old_homes + old_home + 1) - old_homes
      proof packing_finds_home(before, self, larger, slot, old_home)
      set(edit @words, old_homes + old_home, false)
    } else if remainder == 0 {
      continue
    }

    proof item_grows(before, larger, packed)
    proof mul_monotonic(packed + 1, larger.slots(), larger.entry_bits())
    address = larger.split(@layout.join(Address { home: old_home, remainder }))
    prove address == @model.packed(larger).items[packed].address
    set(edit @words, @starts() + packed, address.home != new_home)
    set(edit @words, new_homes + address.home, true)
    spec marked = self
    prove marked.has_marked(last, larger, slot)
    write_entry(edit @words, larger, packed, address.remainder, value)
    proof packing_goes_on(before, last, marked, self, larger, slot)
    new_home = address.home
    packed += 1
  }

  prove packed == @size
}

inline fn write_entry(edit words: [u64], layout: Layout, slot: Int, remainder: u64, value: u64) {
  spec start = slot * layout.entry_bits()
  proved require 0 <= start and can_read(words, start + layout.entry_bits())
  proved require remainder <= mask(layout.remainder_bits) and value <= mask(layout.value_bits)
  claim remainder_in(words, layout, slot) == remainder and value_in(words, layout, slot) == value
  claim same_outside(words, old words, start, start + layout.entry_bits())
  claim never panics

  at = slot * layout.entry_bits()
  write_field(edit words, at, layout.remainder_bits, remainder)
  spec halfway = words
  write_field(edit words, at + layout.remainder_bits, layout.value_bits, value)
  proof same_field(words, at, halfway, at, layout.remainder_bits)
}

// Changes a packed table to the larger layout, by moving its starts and clearing what's left over.
fn Table.adopt(edit self, larger: Layout, unpacked: ProofOnly<Table>) {
  proved require unpacked.can_pack(larger)
    and @size == unpacked.size
    and identical(@model, unpacked.model)
  proved require @has_packed(unpacked, larger, @size) and @has_mixed_homes(unpacked, larger, @size)
  claim @layout == larger and identical(@model, unpacked.model.packed(larger))
  claim @shows_model() and @words.size == old @words.size
  claim never allocates
  claim never panics

  spec before = self
  proof rows_fit(unpacked, larger)
  old_starts = @starts()
  old_blocks = @layout.blocks
  @layout = larger
  @model = proof_only(@model.packed(larger))
  move_words(edit @words, old_starts >> 6, @starts() >> 6, old_blocks)
  clear(edit @words, @size * larger.entry_bits(), @starts())
  clear(edit @words, @starts() + @size, @homes())
  proof adoption_shows_model(unpacked, before, self)
}

// Moves each packed entry up to its home, or as near to it as the entries above allow.
fn Table.spread(edit self) {
  proved require @shows_model() and @model.is_spread(@size, @layout.slots())
  proved require @model.slots() == @layout.slots() and @model.items.size == @size
  proved require @has_rows()
  claim @shows_model() and @model.is_valid() and @model.slots() == @layout.slots()
  claim @model.items == (old self).model.items and @words.size == old @words.size
  claim if (old self).model.has_distinct_homes() { @model.is_all_at_home() }
  claim never allocates
  claim never panics

  spec first = self
  var home = @layout.slots(), slot = @layout.slots(), is_last_of_run = true
  for packed in reverse 0..@size {
    // Items only change their slots.
    invariant @model.items == first.model.items and @model.slots() == @layout.slots()
    invariant home == @model.home(packed)
    invariant packed == 0 or is_last_of_run == (@model.home(packed - 1) != home)

    spec before = self
    spec start = slot
    proof spreading_reads_slot(self, packed, start)
    if is_last_of_run { home = previous_set(@words, @homes() + home) - @homes() }
    slot = min(home, slot - 1)

    // The rest fill the table from its first slot, and their homes are among them.
    if slot <= packed {
      proof spread_ends(@model, packed + 1, start)
      return
    }

    is_start = @is_start(packed)
    @set_entry(slot, @remainder(packed), @value(packed), is_start)
    @set_entry(packed, 0, 0, false)
    @model = proof_only(@model.shifted(packed, slot))
    proof spread_goes_on(before.model, packed, start)
    prove every other in 0..@layout.slots() { @cell(other) == @model.cell(other) } by {
      shifted_cell(before.model, packed, start, slot, other)
    }

    is_last_of_run = is_start
  }

  proof spread_ends(@model, 0, slot)
}
