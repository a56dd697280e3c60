// Why the gap that a removal chooses never comes between an entry and its home.

part of slots

// Says that a place's slot has an entry of this home's run.
spec fn Table.is_in_run(self, home: Int, place: Place) -> Bool {
  index = @model.rank(place.slot)
  @is_run_of(home, place)
    and place.run_start <= place.slot < place.cluster_end
    and home < place.cluster_end
    and 0 <= index < @size
    and @model.home(index) == home
}

spec fn Table.is_above_home(self, home: Int, place: Place) -> Bool {
  @is_in_run(home, place)
    and not @layout.has_slot_for_every_key()
    and home + Int(@model.home(@model.rank(place.slot) + 1) != home) <= place.slot
}

spec fn Table.is_below_home(self, home: Int, place: Place) -> Bool {
  @is_in_run(home, place)
    and place.slot + Int(@model.home(@model.rank(place.slot) + 1) == home) <= home
}

proof fn last_of_run(table: Table, address: Address, place: Place) {
  require table.is_valid(), table.is_place_of(address, place), place.is_found

  spec next = place.slot + 1
  claim table.is_in_run(address.home, place)
  claim (next == place.cluster_end or table.cell(next).is_start)
    == (table.model.home(table.model.rank(place.slot) + 1) != address.home)

  slot_facts(table.model, place.slot)
  slot_facts(table.model, address.home)
  if next < table.layout.slots() { slot_facts(table.model, next) }
}

// Says that `start` is the place's slot, or is in a later run that starts above its home.
spec fn Table.is_in_run_above(self, place: Place, start: Int, run_home: Int) -> Bool {
  place.slot <= start < place.cluster_end
    and @model.home(@model.rank(start)) == run_home
    and 0 <= run_home
    and (run_home < start or start == place.slot)
}

proof fn has_home_above(table: Table, start: Int, end: Int) {
  require table.homes_before(start) < table.homes_before(end)
  claim any i in table.homes_at() + start..table.homes_at() + end { bit(table.words, i) }
}

proof fn next_run_above(
  table: Table,
  home: Int,
  place: Place,
  last_start: Int,
  last_home: Int,
  start: Int,
  run_home: Int,
) {
  spec model = table.model
  spec end = place.cluster_end

  require table.is_valid(),
    table.is_above_home(home, place),
    table.is_in_run_above(place, last_start, last_home)
  require table.homes_before(last_home + 1) < table.homes_before(end)
  require is_next_set(table.words, table.homes_at() + last_home + 1, table.homes_at() + run_home)
  require is_next_set(table.words, table.starts_at() + last_start + 1, table.starts_at() + start)

  claim table.homes_before(run_home + 1) == table.homes_before(last_home + 1) + 1
  claim if run_home >= start {
    model.can_remove(place.slot, start - 1)
  } else {
    table.is_in_run_above(place, start, run_home)
  }

  rank_grows(table.words, table.homes_at() + last_home + 1, table.homes_at() + min(run_home, end))
  slot_facts(model, last_start)
  next_run(table, last_start + 1, start, run_home)
  cluster_is_balanced(table, end)
  if start >= end {
    ranks_grow(model, end, start)
    homes_grow(model, model.rank(end), model.rank(start))
  }
}

proof fn last_run_above(table: Table, home: Int, place: Place, start: Int, run_home: Int) {
  spec model = table.model
  spec end = place.cluster_end

  require table.is_valid(),
    table.is_above_home(home, place),
    table.is_in_run_above(place, start, run_home)
  require table.homes_before(run_home + 1) == table.homes_before(end)

  claim model.can_remove(place.slot, end - 1)

  spec last_home = model.home(model.rank(end) - 1)
  cluster_is_balanced(table, end)
  slot_facts(model, end - 1)
  if last_home > run_home { home_is_counted(table, run_home + 1, last_home, end) }
}

// Says that `start` begins a run whose home is the first one above `slot`.
spec fn Table.is_run_below(self, place: Place, start: Int, slot: Int) -> Bool {
  index = @model.rank(start)
  0 <= start <= place.slot < @layout.slots()
    and @model.all_taken(start, place.slot + 1)
    and @model.home(index - 1) <= slot < @model.home(index)
    and start - 1 <= slot < @layout.slots()
    and (start == place.slot or start < @model.home(index))
}

proof fn passes_slot(table: Table, place: Place, start: Int, slot: Int) {
  spec model = table.model

  require table.is_valid(), table.is_run_below(place, start, slot), start <= slot

  claim model.is_home(slot) == (model.home(model.rank(start) - 1) == slot)
  claim if model.is_home(slot) { start > 0 and model.is_taken(start - 1) }
}

// Going down from the end of a run, there's no empty slot before its start.
proof fn run_has_start(model: Model, low: Int, end: Int) {
  require model.is_valid(), 0 <= low <= end <= model.slots(), end > 0, model.is_taken(end - 1)
  require every slot in low..end { not model.cell(slot).is_start }
  decreases end - low
  claim low > 0 and model.all_taken(low - 1, end)

  if low < end {
    run_has_start(model, low + 1, end)
    slot_facts(model, low)
  }
}

proof fn has_start_below(table: Table, end: Int) {
  require table.is_valid(), 0 < end <= table.layout.slots(), table.model.is_taken(end - 1)
  claim any i in 0..table.starts_at() + end { bit(table.words, i) }

  if every slot in 0..end { not table.model.cell(slot).is_start } {
    run_has_start(table.model, 0, end)
  }
}

proof fn previous_run_below(table: Table, place: Place, last_start: Int, slot: Int, start: Int) {
  spec model = table.model

  require table.is_valid(),
    table.is_run_below(place, last_start, slot),
    last_start <= slot,
    model.is_home(slot)
  require is_previous_set(table.words, table.starts_at() + last_start, table.starts_at() + start)

  claim table.is_run_below(place, start, slot - 1)

  spec low = max(start + 1, 0)
  passes_slot(table, place, last_start, slot)

  run_has_start(model, low, last_start)
  same_run(model, low, last_start)
  slot_facts(model, start)
}

proof fn last_run_below(table: Table, home: Int, place: Place, start: Int, slot: Int) {
  require table.is_valid(),
    table.is_below_home(home, place),
    table.is_run_below(place, start, slot),
    slot < start
  claim table.model.can_remove(place.slot, start)
}

proof fn removal_is_valid(before: Table, after: Table, slot: Int, gap: Int) {
  spec index = before.model.rank(slot)
  spec home = before.model.home(index)

  require before.is_valid(), before.model.can_remove(slot, gap)
  require after.layout == before.layout,
    after.size == before.size - 1,
    after.words.size == before.words.size
  require identical(after.model, before.model.removed(index, gap))
  require every other in 0..after.layout.slots() { after.cell(other) == after.model.cell(other) }
  require every other in 0..after.layout.slots() {
    after.home_bit(other)
      == (before.home_bit(other) and not (other == home and before.model.is_alone(index)))
  }

  claim after.is_valid() and after.differs_only_at(before, before.model.items[index].key, none)

  removal_keeps_model(before.model, slot, gap)
  if after.layout.has_slot_for_every_key() { removal_moves_nothing(before.model, slot, gap) }
  keys_are_distinct(before)
}
