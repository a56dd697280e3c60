// Why adding a key, or replacing its value, leaves a valid table with the other keys unchanged.

part of slots

// Says that `vacant` is the empty slot that a key's insertion at `place` uses up.
spec fn Table.is_vacancy_for(self, place: Place, vacant: Int) -> Bool {
  0 <= vacant < @layout.slots()
    and not @model.is_taken(vacant)
    and if place.cluster_end < @layout.slots() {
      vacant == place.cluster_end
    } else {
      vacant < place.slot and @model.all_taken(vacant + 1, @layout.slots())
    }
}

// Says that the cells between `gap` and `vacant` have each moved one slot toward `vacant`.
spec fn Table.has_moved(self, before: Table, gap: Int, vacant: Int) -> Bool {
  @has_same_homes(before) and every slot in 0..@layout.slots() {
    slot == gap or @cell(slot) == before.cell(source_of(slot, gap, vacant))
  }
}

proof fn has_vacancy_before(table: Table, slot: Int) {
  require table.is_valid(), table.size < table.layout.capacity()
  require table.model.all_taken(slot, table.layout.slots())
  claim slot > 0

  ranks_grow(table.model, 0, table.layout.slots())
  prove table.layout.capacity() <= table.layout.slots()
}

proof fn place_allows_insertion(
  table: Table,
  key: u64,
  address: Address,
  place: Place,
  vacant: Int,
) {
  require table.is_valid(), table.layout.is_address_of(key, address)
  require table.is_place_of(address, place), not place.is_found, table.is_vacancy_for(place, vacant)
  claim table.model.can_insert(address, place.slot, vacant)
  claim table.home_bit(address.home) == table.model.is_home(address.home)
  claim if place.slot == place.run_start and table.model.is_home(address.home) {
    place.slot < place.cluster_end
  }

  key_comes_back(table.layout, key)
  run_has_home(table, address, Place { ..place, slot: place.run_start })
}

proof fn own_slot_is_used(table: Table, address: Address, place: Place, vacant: Int) {
  require table.is_valid(), table.layout.has_slot_for_every_key(), table.layout.has_address(address)
  require table.is_place_of(address, place), not place.is_found, table.is_vacancy_for(place, vacant)
  claim vacant == address.home and place.slot == address.home

  // Nothing is in its home, or the search would have found it there.
  own_slot_is_run(table, address.home)
  if table.model.is_taken(address.home) { item_comes_back(table, table.model.rank(address.home)) }
}

proof fn insertion_is_valid(before: Table, after: Table, item: Item, place: Place, vacant: Int) {
  spec index = before.model.rank(place.slot)
  spec home = item.address.home

  require before.is_valid(), before.layout.is_address_of(item.key, item.address)
  require before.is_place_of(item.address, place),
    not place.is_found,
    before.is_vacancy_for(place, vacant)
  require after.layout == before.layout,
    after.size == before.size + 1,
    after.words.size == before.words.size
  require identical(after.model, before.model.inserted(index, item, vacant))
  require every slot in 0..after.layout.slots() { after.cell(slot) == after.model.cell(slot) }
  require every slot in 0..after.layout.slots() {
    after.home_bit(slot) == (slot == home or before.home_bit(slot))
  }

  claim after.is_valid() and after.differs_only_at(before, item.key, item.value)

  place_allows_insertion(before, item.key, item.address, place, vacant)
  insertion_keeps_model(before.model, item, place.slot, vacant)
  prove has_addresses(after.model.items, after.layout)
  if after.layout.has_slot_for_every_key() {
    own_slot_is_used(before, item.address, place, vacant)
    insertion_moves_nothing(before.model, item)
  }

  keys_are_distinct(after)
}

proof fn new_value_is_valid(before: Table, after: Table, key: u64, slot: Int, value: u64) {
  spec index = before.model.rank(slot)

  require before.is_valid(), before.is_slot_of(key, slot)
  require after.layout == before.layout, after.size == before.size
  require identical(after.model, before.model.with_value(index, value))
  require after.has_new_cell(before, slot, Cell { ..before.cell(slot), value })

  claim after.is_valid()
  claim after.differs_only_at(before, key, value)

  new_value_keeps_model(before.model, slot, value)
  keys_are_distinct(before)
}
