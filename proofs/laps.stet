// Why each piece of a lap has its own turn, why the origin's slot has an entry, and why counting
// finds that entry's home.

part of slots

// This is `reversed`, kept closed so that most proofs needn't look at its bits.
spec fn mirrored(n: Int, bits: Int) -> Int {
  opaque
  if 0 <= bits <= 52 and 0 <= n < 1 << bits { reversed(n, bits) } else { 0 }
}

proof fn reversing_twice(n: Int, bits: Int) {
  require 0 <= bits <= 52, 0 <= n < 1 << bits
  claim 0 <= reversed(n, bits) < 1 << bits and reversed(reversed(n, bits), bits) == n
}

proof fn mirrored_is_reversed(n: Int, bits: Int) {
  require 0 <= bits <= 52, 0 <= n < 1 << bits
  claim mirrored(n, bits) == reversed(n, bits)
}

proof fn mirroring_twice(n: Int, bits: Int) {
  require 0 <= bits <= 52, 0 <= n < 1 << bits
  claim 0 <= mirrored(n, bits) < 1 << bits and mirrored(mirrored(n, bits), bits) == n

  // Without these steps, a program that imports the package doesn't always find the proof.
  reversing_twice(n, bits)
  mirrored_is_reversed(n, bits)
  mirrored_is_reversed(reversed(n, bits), bits)
}

proof fn has_start_and_home(table: Table) {
  require table.is_valid(), table.size > 0
  claim any i in table.starts_at()..table.homes_at() { bit(table.words, i) }
  claim any i in table.homes_at()..64 * table.words.size { bit(table.words, i) }

  spec model = table.model
  homes_grow(model, 0, model.items.size - 1)
  if every slot in 0..model.slots() { not model.cell(slot).is_start } {
    same_run(model, 0, model.slots())
  }

  prove every slot in 0..model.slots() {
    model.cell(slot).is_start == bit(table.words, table.starts_at() + slot)
  }
}

// Says that `start` and `home` have passed the same runs on their way down to `slot`, and that once
// they reach it, `home` is its entry's.
spec fn Table.is_pairing(self, slot: Int, start: Int, home: Int) -> Bool {
  if start <= slot { return home == @model.home(@model.rank(slot)) }
  @is_before_run(start, home) and home <= @layout.slots() and @model.all_taken(slot, start)
}

proof fn has_run_below(table: Table, slot: Int, start: Int, home: Int) {
  spec model = table.model
  spec run_home = model.home(model.rank(start) - 1)

  require table.is_valid(), 0 <= slot < start, table.is_pairing(slot, start, home)

  claim any i in 0..table.starts_at() + start { bit(table.words, i) }
  claim 0 <= run_home and bit(table.words, table.homes_at() + run_home)

  has_start_below(table, start)
  slot_facts(model, start - 1)
}

proof fn pairing_goes_on(
  table: Table,
  slot: Int,
  last_start: Int,
  last_home: Int,
  start: Int,
  home: Int,
) {
  spec model = table.model
  spec starts = table.starts_at()
  spec homes = table.homes_at()

  require table.is_valid(), 0 <= slot < last_start, table.is_pairing(slot, last_start, last_home)
  require is_previous_set(table.words, starts + last_start, starts + start)
  require is_previous_set(table.words, homes + last_home, homes + home)

  claim start >= 0 and table.is_pairing(slot, start, home)

  spec index = model.rank(last_start)
  has_run_below(table, slot, last_start, last_home)
  no_home_between(model, index)
  table_slot_facts(table, home)

  spec low = max(start + 1, 0)
  run_has_start(model, low, last_start)
  spec own = max(start, slot)
  same_run(model, own + 1, last_start)
  table_slot_facts(table, own)
  slot_facts(model, own)
}
