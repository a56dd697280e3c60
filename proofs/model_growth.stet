// The models that a table passes through as it grows: first packed, and then partly spread.

part of model

// The same keys and values, with a larger layout's addresses, in the first slots of that layout.
pub spec fn Model.packed(self, larger: Layout) -> Model {
  opaque

  claim result.items.size == @items.size and result.slots() == larger.slots()
  claim every i in 0..@items.size {
    result.items[i].key == @items[i].key and result.items[i].value == @items[i].value
  }

  claim every slot in 0..result.ranks.size { result.ranks[slot] == min(slot, @items.size) }

  Model {
    items: @items.map(item => Item { ..item, address: new_address(larger, item.key) }),
    ranks: range_list(0, larger.slots() + 1).map(slot => min(slot, @items.size)),
  }
}

spec fn new_address(layout: Layout, key: u64) -> Address {
  opaque

  claim if key <= mask(layout.key_bits) { layout.is_address_of(key, result) }

  layout.address_of(key)
}

pub spec fn Model.has_distinct_homes(self) -> Bool {
  opaque
  every i in 1..@items.size { @home(i - 1) < @home(i) }
}

pub proof fn packed_is_sorted(model: Model, layout: Layout, larger: Layout) {
  require model.is_sorted(), has_addresses(model.items, layout), layout.can_grow_to(larger)

  spec after = model.packed(larger)
  claim has_addresses(after.items, larger) and after.is_sorted()
  claim if larger.has_slot_for_every_key() { after.has_distinct_homes() }

  prove every i in 0..model.items.size {
    larger.is_address_of(model.items[i].key, after.items[i].address)
      and larger.has_address(after.items[i].address)
  } by {
    prove layout.is_address_of(model.items[i].key, model.items[i].address)
    key_comes_back(larger, model.items[i].key)
  }

  prove every j in 0..model.items.size {
    every i in 0..j { after.items[i].address.is_before(after.items[j].address) }
  } by {
    prove layout.is_address_of(model.items[i].key, model.items[i].address)
    prove layout.is_address_of(model.items[j].key, model.items[j].address)
    order_is_kept(layout, larger, model.items[i].key, model.items[j].key)
  }
}

pub proof fn packed_cell(model: Model, larger: Layout, slot: Int) {
  require 0 <= slot < larger.slots()
  claim model.packed(larger).cell(slot) == model.packed(larger).item_cell(slot)
}

// Says that `count` items are still packed, and that the rest are in place from `start` on.
pub spec fn Model.is_spread(self, count: Int, start: Int) -> Bool {
  opaque
  0 <= count <= @items.size
    and count <= start <= @home(count)
    and start <= @slots()
    and @slots() > 0
    and @is_sorted()
    and @rank(@slots()) == @items.size
    and (every slot in 0..start + 1 { @rank(slot) == min(slot, count) })
    and (every slot in start..@slots() { @is_placed_at(slot) })
    and (not @has_distinct_homes() or @is_at_home_from(count, start))
}

spec fn Model.is_at_home_from(self, count: Int, start: Int) -> Bool {
  start == @home(count)
    and every slot in start..@slots() { not @is_taken(slot) or @home(@rank(slot)) == slot }
}

// The model with the item in `source` moved up to the empty slot `target`.
pub spec fn Model.shifted(self, source: Int, target: Int) -> Model {
  opaque

  claim result.items == @items and result.ranks.size == @ranks.size
  claim every slot in 0..@ranks.size {
    result.ranks[slot] == @ranks[slot] - Int(source < slot <= target)
  }

  Model {
    items: @items,
    ranks: range_list(0, @ranks.size).map(slot => @rank(slot) - Int(source < slot <= target)),
  }
}

pub proof fn spread_begins(model: Model, larger: Layout) {
  require model.packed(larger).is_sorted(), model.items.size <= larger.slots()
  claim model.packed(larger).is_spread(model.items.size, larger.slots())
}

pub proof fn spread_goes_on(model: Model, index: Int, start: Int) {
  spec target = min(model.home(index), start - 1)

  require index >= 0, model.is_spread(index + 1, start), target > index

  spec after = model.shifted(index, target)
  claim after.is_spread(index, target) and after.has_distinct_homes() == model.has_distinct_homes()
  claim every slot in 0..model.slots() { after.is_home(slot) == model.is_home(slot) }
}

pub proof fn shifted_cell(model: Model, index: Int, start: Int, target: Int, slot: Int) {
  require 0 <= index < target < start, model.is_spread(index + 1, start), 0 <= slot < model.slots()
  claim model.shifted(index, target).cell(slot)
    == if slot == index {
      model.item_cell(-1)
    } else if slot == target {
      model.item_cell(index)
    } else {
      model.cell(slot)
    }
}

pub proof fn spread_ends(model: Model, count: Int, start: Int) {
  require model.is_spread(count, start), min(model.home(count - 1), start - 1) < count
  claim model.is_valid()
  claim if model.has_distinct_homes() { model.is_all_at_home() }

  if model.has_distinct_homes() {
    prove every slot in 0..count { model.home(slot) == slot }
  }
}
