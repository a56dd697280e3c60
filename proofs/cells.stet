// Sees a table's words as a cell and a home bit for each slot, and shows that a write to one slot
// leaves the others alone.

part of slots

// These are `starts` and `homes` in exact arithmetic.
spec fn Table.starts_at(self) -> Int { @layout.slots() * @layout.entry_bits() }
spec fn Table.homes_at(self) -> Int { @starts_at() + @layout.slots() }

spec fn Table.cell(self, slot: Int) -> Cell {
  Cell {
    remainder: remainder_in(@words, @layout, slot),
    value: value_in(@words, @layout, slot),
    is_start: bit(@words, @starts_at() + slot),
  }
}

spec fn remainder_in(words: [u64], layout: Layout, slot: Int) -> u64 {
  opaque
  field(words, slot * layout.entry_bits(), layout.remainder_bits)
}

spec fn value_in(words: [u64], layout: Layout, slot: Int) -> u64 {
  opaque
  field(words, slot * layout.entry_bits() + layout.remainder_bits, layout.value_bits)
}

spec fn Table.home_bit(self, slot: Int) -> Bool { bit(@words, @homes_at() + slot) }

// Says that the words are enough for the three rows.
spec fn Table.has_rows(self) -> Bool { @homes_at() + @layout.slots() <= 64 * @words.size }

spec fn Table.has_slot(self, slot: Int) -> Bool { @has_rows() and 0 <= slot < @layout.slots() }

spec fn Table.has_slots(self, first: Int, count: Int) -> Bool {
  0 <= first <= first + count <= @layout.slots()
}

spec fn Table.has_same_homes(self, before: Table) -> Bool {
  @words.size == before.words.size
    and every slot in 0..@layout.slots() { @home_bit(slot) == before.home_bit(slot) }
}

// Says that one slot has this cell, and that nothing else has changed.
spec fn Table.has_new_cell(self, before: Table, slot: Int, cell: Cell) -> Bool {
  @has_same_homes(before) and every other in 0..@layout.slots() {
    @cell(other) == if other == slot { cell } else { before.cell(other) }
  }
}

spec fn is_same_entry(a: [u64], a_slot: Int, b: [u64], b_slot: Int, layout: Layout) -> Bool {
  remainder_in(a, layout, a_slot) == remainder_in(b, layout, b_slot)
    and value_in(a, layout, a_slot) == value_in(b, layout, b_slot)
}

proof fn same_entry(a: [u64], a_slot: Int, b: [u64], b_slot: Int, layout: Layout) {
  spec width = layout.entry_bits()

  require every i in a_slot * width..a_slot * width + width {
    bit(a, i) == bit(b, i - a_slot * width + b_slot * width)
  }

  claim is_same_entry(a, a_slot, b, b_slot, layout)

  spec offset = layout.remainder_bits
  same_field(a, a_slot * width, b, b_slot * width, offset)
  same_field(a, a_slot * width + offset, b, b_slot * width + offset, layout.value_bits)
}

// An entry that ends before some bits, or starts after them, isn't changed by a write to them.
proof fn entry_is_apart(a: [u64], b: [u64], layout: Layout, slot: Int, start: Int, end: Int) {
  require same_outside(a, b, start, end)
  require slot * layout.entry_bits() + layout.entry_bits() <= start
    or end <= slot * layout.entry_bits()
  claim is_same_entry(a, slot, b, slot, layout)

  same_entry(a, slot, b, slot, layout)
}

proof fn entries_are_untouched(before: Table, after: Table) {
  require after.layout == before.layout
  require same_outside(after.words, before.words, after.starts_at(), 64 * after.words.size)
  claim every slot in 0..after.layout.slots() {
    is_same_entry(after.words, slot, before.words, slot, after.layout)
  } by {
    entry_is_apart(
      after.words,
      before.words,
      after.layout,
      slot,
      after.starts_at(),
      64 * after.words.size,
    )
  }
}

proof fn entries_were_written(before: Table, after: Table, first: Int, end: Int) {
  spec layout = after.layout
  spec width = layout.entry_bits()

  require before.layout == layout, 0 <= first <= end <= layout.slots()
  require same_outside(after.words, before.words, first * width, end * width)

  claim every slot in 0..layout.slots() {
    first <= slot < end or is_same_entry(after.words, slot, before.words, slot, layout)
  } by {
    entry_is_apart(after.words, before.words, layout, slot, first * width, end * width)
  }

  claim same_outside(after.words, before.words, 0, after.starts_at())
}

proof fn entries_were_moved(before: Table, after: Table, source: Int, target: Int, count: Int) {
  spec layout = after.layout
  spec width = layout.entry_bits()

  require before.layout == layout, after.has_slots(target, count)
  require same_outside(after.words, before.words, target * width, target * width + count * width)
  require every i in target * width..target * width + count * width {
    bit(after.words, i) == bit(before.words, i - target * width + source * width)
  }

  claim every slot in target..target + count {
    is_same_entry(after.words, slot, before.words, slot - target + source, layout)
  } by {
    same_entry(after.words, slot, before.words, slot - target + source, layout)
  }

  claim every slot in 0..layout.slots() {
    target <= slot < target + count or is_same_entry(after.words, slot, before.words, slot, layout)
  }

  claim same_outside(after.words, before.words, 0, after.starts_at())

  entries_were_written(before, after, target, target + count)
}

proof fn entry_is_inside(table: Table, slot: Int) {
  spec layout = table.layout
  spec at = slot * layout.entry_bits()

  require table.has_slot(slot)

  claim 0 <= at and at + layout.entry_bits() <= table.starts_at()
  claim table.cell(slot).remainder <= mask(layout.remainder_bits)
  claim table.cell(slot).value <= mask(layout.value_bits)

  field_fits(table.words, at + layout.remainder_bits, layout.value_bits)
}
