// What a table stands for: a sorted list of items, and which slots they take. This is only for
// proofs, and no build has any of it. Every bit of a table follows from its model.

part proofs/model_edits, proofs/model_growth

import ./bit_array { mask }
import ./layout { Address, key_comes_back, Layout, order_is_kept }

pub spec data Item { key: u64, value: u64, address: Address }

// What a slot holds, apart from its home bit.
pub spec data Cell { remainder: u64, value: u64, is_start: Bool }

// A slot's rank is the number of items in the slots before it. There's one more, for the table's
// end.
pub spec data Model { items: List<Item>, ranks: List<Int> }

pub spec fn Model.empty(slots: Int) -> Model {
  Model { items: [], ranks: range_list(0, slots + 1).map(_ => 0) }
}

pub spec fn Model.slots(self) -> Int { @ranks.size - 1 }

pub spec fn Model.rank(self, slot: Int) -> Int {
  if 0 <= slot < @ranks.size { @ranks[slot] } else { 0 }
}

pub spec fn Model.is_taken(self, slot: Int) -> Bool { @rank(slot + 1) != @rank(slot) }

// An item's home. Past either end of the list, it's just past that end of the table.
pub spec fn Model.home(self, index: Int) -> Int {
  if index < 0 { -1 } else if index < @items.size { @items[index].address.home } else { @slots() }
}

pub spec fn Model.is_home(self, slot: Int) -> Bool {
  opaque
  any index in 0..@items.size { @home(index) == slot }
}

// The cell that an item has, in whichever slot it is.
pub spec fn Model.item_cell(self, index: Int) -> Cell {
  if not 0 <= index < @items.size { return Cell { remainder: 0, value: 0, is_start: false } }
  item = @items[index]
  Cell {
    remainder: item.address.remainder,
    value: item.value,
    is_start: @home(index - 1) != @home(index),
  }
}

pub spec fn Model.cell(self, slot: Int) -> Cell {
  opaque
  @item_cell(if @is_taken(slot) { @rank(slot) } else { -1 })
}

// Says that an empty slot there, with this rank, wouldn't come between any item and its home.
pub spec fn Model.allows_gap(self, slot: Int, rank: Int) -> Bool {
  @home(rank - 1) < slot < @home(rank)
}

pub spec fn Model.all_taken(self, start: Int, end: Int) -> Bool {
  every slot in start..end { @is_taken(slot) }
}

pub spec fn Model.ends_cluster(self, slot: Int) -> Bool {
  slot == @slots() or (0 <= slot < @slots() and not @is_taken(slot))
}

pub spec fn Model.is_all_at_home(self) -> Bool {
  opaque
  every slot in 0..@slots() { not @is_taken(slot) or @home(@rank(slot)) == slot }
}

pub spec fn Model.is_valid(self) -> Bool { @is_sorted() and @is_placed() }

pub spec fn Model.is_sorted(self) -> Bool {
  opaque
  every j in 0..@items.size {
    0 <= @home(j) < @slots() and every i in 0..j { @items[i].address.is_before(@items[j].address) }
  }
}

pub spec fn Model.is_placed(self) -> Bool {
  opaque
  @slots() > 0
    and @rank(0) == 0
    and @rank(@slots()) == @items.size
    and every slot in 0..@slots() { @is_placed_at(slot) }
}

pub spec fn Model.is_placed_at(self, slot: Int) -> Bool {
  if @is_taken(slot) { @rank(slot + 1) == @rank(slot) + 1 } else { @allows_gap(slot, @rank(slot)) }
}

// Says that an address belongs just before the item at `index`, or is that item's.
pub spec fn Model.belongs_at(self, address: Address, index: Int) -> Bool {
  0 <= index <= @items.size
    and (index == 0 or @items[index - 1].address.is_before(address))
    and (index == @items.size or not @items[index].address.is_before(address))
}

pub spec fn Model.has_at(self, address: Address, index: Int) -> Bool {
  0 <= index < @items.size and @items[index].address == address
}

// The value of the item that has this key.
pub spec fn value_among(items: [Item], key: u64) -> u64? {
  opaque

  claim (result is none) == every item in items { item.key != key }
  claim if result is some(value) {
    any item in items { item.key == key and item.value == value }
  }

  index = try items.find_where(item => item.key == key)
  items[index].value
}

pub spec fn has_addresses(items: [Item], layout: Layout) -> Bool {
  opaque
  every item in items { layout.is_address_of(item.key, item.address) }
}

pub spec fn has_distinct_keys(items: [Item]) -> Bool {
  opaque
  every j in 0..items.size {
    every i in 0..j { items[i].key != items[j].key }
  }
}

pub proof fn value_is_items(items: [Item], index: Int) {
  require has_distinct_keys(items), 0 <= index < items.size
  claim value_among(items, items[index].key) == items[index].value
}

pub proof fn ranks_grow(model: Model, start: Int, end: Int) {
  require model.is_placed(), 0 <= start <= end <= model.slots()
  decreases end - start
  claim 0 <= model.rank(end) - model.rank(start) <= end - start
  claim model.all_taken(start, end) == (model.rank(end) - model.rank(start) == end - start)

  if start < end { ranks_grow(model, start, end - 1) }
}

pub proof fn rank_is_index(model: Model, slot: Int) {
  require model.is_placed(), 0 <= slot <= model.slots()
  claim 0 <= model.rank(slot) <= model.items.size

  ranks_grow(model, 0, slot)
  ranks_grow(model, slot, model.slots())
}

pub proof fn homes_grow(model: Model, i: Int, j: Int) {
  require model.is_sorted(), model.slots() > 0, i <= j
  claim -1 <= model.home(i) <= model.home(j) <= model.slots()
  claim if 0 <= i < model.items.size {
    0 <= model.home(i) < model.slots() and model.is_home(model.home(i))
  }
}

// Between the homes of two neighboring items, there's no other.
pub proof fn no_home_between(model: Model, index: Int) {
  require model.is_sorted(), model.slots() > 0
  claim every slot in model.home(index - 1) + 1..model.home(index) { not model.is_home(slot) }
}

// All that's known of one slot.
pub proof fn slot_facts(model: Model, slot: Int) {
  require model.is_valid(), 0 <= slot < model.slots()

  spec rank = model.rank(slot)
  spec cell = model.cell(slot)
  claim model.is_placed_at(slot) and 0 <= rank and model.rank(slot + 1) <= model.items.size
  claim model.is_taken(slot) == (cell.is_start or cell.remainder != 0)
  claim if model.is_taken(slot) {
    cell == model.item_cell(rank)
      and model.is_home(model.home(rank))
      and model.home(rank - 1) <= model.home(rank)
      and 0 <= model.home(rank) < model.slots()
  } else {
    cell.value == 0 and not model.is_home(slot)
  }

  rank_is_index(model, slot)
}

// If no run starts in some slots, they add no new home.
pub proof fn same_run(model: Model, start: Int, end: Int) {
  require model.is_valid(), 0 <= start <= end <= model.slots()
  require every slot in start..end { not model.cell(slot).is_start }
  decreases end - start
  claim model.home(model.rank(end) - 1) == model.home(model.rank(start) - 1)

  if start < end {
    same_run(model, start, end - 1)
    slot_facts(model, end - 1)
  }
}

// An address can only be at the index where it belongs.
pub proof fn only_place(model: Model, address: Address, index: Int) {
  require model.is_sorted(), model.belongs_at(address, index)
  claim every i in 0..model.items.size { i == index or model.items[i].address != address }
}
