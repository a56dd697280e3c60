// Why growing in place never overwrites a bit that it has yet to read.

part of slots

// Where a larger layout's row of homes begins, and where the old row is kept inside it.
spec fn Table.new_homes_at(self, larger: Layout) -> Int { 64 * @words.size - larger.slots() }
spec fn Table.old_homes_at(self) -> Int { 64 * @words.size - @layout.slots() }

spec fn Table.can_pack(self, larger: Layout) -> Bool {
  @is_valid()
    and @layout.can_grow_to(larger)
    and @homes_at() <= @new_homes_at(larger)
    and @new_homes_at(larger) == larger.slots() * larger.entry_bits() + larger.slots()
}

// Says that the first `count` items of `before` have their new entries and starts.
spec fn Table.has_packed(self, before: Table, larger: Layout, count: Int) -> Bool {
  @layout == before.layout and @words.size == before.words.size and every i in 0..count {
    Cell {
      remainder: remainder_in(@words, larger, i),
      value: value_in(@words, larger, i),
      is_start: bit(@words, before.starts_at() + i),
    } == before.model.packed(larger).item_cell(i)
  }
}

// Says that the last row has the new homes of the first `count` items, and then the old homes of
// the later runs.
spec fn Table.has_mixed_homes(self, before: Table, larger: Layout, count: Int) -> Bool {
  new_homes = before.new_homes_at(larger)
  old_homes = before.old_homes_at()
  last_new = new_homes + before.model.packed(larger).home(count - 1)
  last_old = old_homes + before.model.home(count - 1)
  last_new <= last_old and every i in new_homes..64 * before.words.size {
    bit(@words, i)
      == if i <= last_new {
        before.model.packed(larger).is_home(i - new_homes)
      } else {
        i > last_old and before.model.is_home(i - old_homes)
      }
  }
}

// Says that the slots before `slot` have been packed, and that the rest are untouched.
spec fn Table.is_packing(self, before: Table, larger: Layout, slot: Int) -> Bool {
  count = before.model.rank(slot)
  @has_packed(before, larger, count)
    and @has_mixed_homes(before, larger, count)
    and every other in slot..before.layout.slots() { @cell(other) == before.cell(other) }
}

// Says that since `last`, the item in `slot` has had its start and both of its homes written.
spec fn Table.has_marked(self, last: Table, larger: Layout, slot: Int) -> Bool {
  index = last.model.rank(slot)
  packed = last.model.packed(larger)
  @words.size == last.words.size and every i in 0..64 * @words.size {
    bit(@words, i)
      == if i == last.new_homes_at(larger) + packed.home(index) {
        true
      } else if i == last.starts_at() + index {
        packed.home(index - 1) != packed.home(index)
      } else if i == last.old_homes_at() + last.model.home(index)
          and last.model.cell(slot).is_start {
            false
          } else {
            bit(last.words, i)
          }
  }
}

proof fn longer_is_valid(before: Table, after: Table, larger: Layout) {
  spec layout = before.layout

  require before.is_valid(), layout.can_grow_to(larger), 8 * before.words.size == layout.bytes()
  require larger.bytes() - 8 * larger.blocks >= layout.bytes() - 8 * layout.blocks
  require after.layout == layout, after.size == before.size, identical(after.model, before.model)
  require 8 * after.words.size == larger.bytes(), after.words[..before.words.size] == before.words

  claim after.can_pack(larger) and after.size <= larger.slots()

  prove every slot in 0..layout.slots() { after.cell(slot) == before.cell(slot) } by {
    same_entry(after.words, slot, before.words, slot, layout)
  }

  ranks_grow(before.model, 0, layout.slots())
}

proof fn rows_fit(table: Table, larger: Layout) {
  require table.can_pack(larger)
  claim table.starts_at() % 64 == 0 and (larger.slots() * larger.entry_bits()) % 64 == 0
  claim 0 <= table.size <= table.layout.slots()
  claim 0 <= table.size * larger.entry_bits() <= larger.slots() * larger.entry_bits()

  ranks_grow(table.model, 0, table.layout.slots())
}

proof fn packing_begins(before: Table, after: Table, larger: Layout) {
  spec old_homes = before.old_homes_at()

  require before.can_pack(larger), after.layout == before.layout
  require same_outside(
    after.words,
    before.words,
    before.new_homes_at(larger),
    64 * before.words.size,
  )
  require every i in before.new_homes_at(larger)..64 * before.words.size {
    bit(after.words, i) == (i >= old_homes and bit(before.words, i - old_homes + before.homes_at()))
  }

  claim before.model.rank(0) == 0 and after.is_packing(before, larger, 0)

  entries_are_untouched(before, after)
}

proof fn packing_reads_slot(before: Table, table: Table, larger: Layout, slot: Int) {
  spec model = before.model
  spec index = model.rank(slot)

  require before.can_pack(larger), 0 <= slot < model.slots(), table.is_packing(before, larger, slot)

  claim table.cell(slot) == model.cell(slot) and 0 <= index <= slot
  claim if table.cell(slot).is_start or table.cell(slot).remainder != 0 {
    model.rank(slot + 1) == index + 1
      and index < before.size
      and model.cell(slot) == model.item_cell(index)
  } else {
    model.rank(slot + 1) == index
  }

  slot_facts(model, slot)
  ranks_grow(model, 0, slot)
}

proof fn packing_has_home(before: Table, table: Table, larger: Layout, slot: Int) {
  spec model = before.model
  spec index = model.rank(slot)

  require before.can_pack(larger), 0 <= slot < model.slots(), table.is_packing(before, larger, slot)
  require model.cell(slot).is_start

  claim -1 <= model.home(index - 1) < model.home(index) < model.slots()
  claim bit(table.words, before.old_homes_at() + model.home(index))
}

proof fn packing_finds_home(before: Table, table: Table, larger: Layout, slot: Int, home: Int) {
  spec model = before.model
  spec index = model.rank(slot)

  require before.can_pack(larger), 0 <= slot < model.slots(), table.is_packing(before, larger, slot)
  require model.cell(slot).is_start
  require is_next_set(
    table.words,
    before.old_homes_at() + model.home(index - 1) + 1,
    before.old_homes_at() + home,
  )

  claim home == model.home(index)

  packing_has_home(before, table, larger, slot)
  no_home_between(model, index)
}

proof fn item_grows(table: Table, larger: Layout, index: Int) {
  require table.can_pack(larger), 0 <= index < table.size

  spec before = table.model.items[index]
  spec after = table.model.packed(larger).items[index]
  claim table.layout.can_join(before.address) and larger.has_address(after.address)
  claim larger.split(table.layout.join(before.address)) == after.address
  claim 0 <= after.address.home < larger.slots() and 0 <= before.address.home < table.layout.slots()
  claim table.new_homes_at(larger) + after.address.home
    <= table.old_homes_at() + before.address.home

  address_grows(table.layout, larger, before.key, before.address, after.address)
}

proof fn packing_goes_on(
  before: Table,
  last: Table,
  marked: Table,
  after: Table,
  larger: Layout,
  slot: Int,
) {
  spec model = before.model
  spec index = model.rank(slot)
  spec packed = model.packed(larger)
  spec width = larger.entry_bits()

  require before.can_pack(larger),
    0 <= slot < model.slots(),
    model.is_taken(slot),
    0 <= index <= slot
  require last.is_packing(before, larger, slot), identical(last.model, model)
  require marked.has_marked(last, larger, slot), after.layout == before.layout
  require same_outside(after.words, marked.words, index * width, index * width + width)
  require remainder_in(after.words, larger, index) == packed.item_cell(index).remainder
  require value_in(after.words, larger, index) == packed.item_cell(index).value

  claim after.is_packing(before, larger, slot + 1)

  spec old_width = before.layout.entry_bits()
  spec starts = before.starts_at()
  slot_facts(model, slot)
  item_grows(before, larger, index)
  larger_is_narrower(before.layout, larger)

  // The new entry ends no later than the old one did.
  mul_monotonic(index + 1, slot + 1, width)
  mul_monotonic(slot + 1, model.slots(), old_width)
  prove index * width + width <= slot * old_width + old_width <= starts
  prove every i in 0..starts {
    index * width <= i < index * width + width or bit(after.words, i) == bit(last.words, i)
  }

  prove every i in starts..before.homes_at() {
    i == starts + index or bit(after.words, i) == bit(last.words, i)
  }

  prove bit(after.words, starts + index) == packed.item_cell(index).is_start

  prove every i in 0..index { is_same_entry(after.words, i, last.words, i, larger) } by {
    mul_monotonic(i + 1, index, width)
  }

  prove after.has_packed(before, larger, index + 1)

  prove every other in slot + 1..model.slots() { after.cell(other) == last.cell(other) } by {
    mul_monotonic(slot + 1, other, old_width)
    mul_monotonic(other + 1, model.slots(), old_width)
    same_entry(after.words, other, last.words, other, before.layout)
  }

  homes_stay_apart(before, last, marked, larger, slot)
}

proof fn homes_stay_apart(before: Table, last: Table, marked: Table, larger: Layout, slot: Int) {
  spec model = before.model
  spec index = model.rank(slot)
  spec packed = model.packed(larger)

  require before.can_pack(larger),
    0 <= slot < model.slots(),
    model.is_taken(slot),
    0 <= index <= slot
  require last.has_mixed_homes(before, larger, index), identical(last.model, model)
  require last.layout == before.layout,
    last.words.size == before.words.size,
    marked.has_marked(last, larger, slot)

  claim marked.has_mixed_homes(before, larger, index + 1)

  slot_facts(model, slot)
  item_grows(before, larger, index)
  packed_is_sorted(model, before.layout, larger)
  no_home_between(model, index)
  homes_grow(packed, index - 1, index)
}

proof fn adoption_shows_model(unpacked: Table, before: Table, after: Table) {
  spec larger = after.layout
  spec size = unpacked.size
  spec width = larger.entry_bits()

  require unpacked.can_pack(larger), identical(after.model, unpacked.model.packed(larger))
  require before.has_packed(unpacked, larger, size), before.has_mixed_homes(unpacked, larger, size)
  require same_outside(after.words, before.words, size * width, after.homes_at())
  require every i in size * width..after.homes_at() {
    bit(after.words, i)
      == (0 <= i - after.starts_at() < size
        and bit(before.words, i - after.starts_at() + unpacked.starts_at()))
  }

  claim after.shows_model()

  rows_fit(unpacked, larger)
  prove every slot in 0..larger.slots() { after.cell(slot) == after.model.cell(slot) } by {
    packed_cell(unpacked.model, larger, slot)
    if slot < size {
      same_entry(after.words, slot, before.words, slot, larger)
    } else {
      mul_monotonic(slot + 1, larger.slots(), width)
      clear_field(after.words, slot * width, larger.remainder_bits)
    }
  }

  packed_is_sorted(unpacked.model, unpacked.layout, larger)
  no_home_between(unpacked.model, size)
}

proof fn spreading_reads_slot(table: Table, index: Int, start: Int) {
  spec model = table.model

  require table.shows_model(),
    model.slots() == table.layout.slots(),
    index >= 0,
    model.is_spread(index + 1, start)

  claim table.cell(index) == model.item_cell(index) and index < start <= model.slots()
  claim 0 <= model.home(index) <= model.home(index + 1) and table.home_bit(model.home(index))
  claim every i in table.homes_at() + model.home(index) + 1
      ..table.homes_at() + model.home(index + 1) {
    not bit(table.words, i)
  }

  no_home_between(model, index + 1)
  homes_grow(model, index, index + 1)
}
