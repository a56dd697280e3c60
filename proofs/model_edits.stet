// How a model changes when an item is added, replaced or removed, and what that does to its cells.

part of model

// The model with a new item at `index`. Items move toward the empty slot `vacant` to make room.
pub spec fn Model.inserted(self, index: Int, item: Item, vacant: Int) -> Model {
  opaque

  require 0 <= index <= @items.size
  claim result.items.size == @items.size + 1 and result.ranks.size == @ranks.size
  claim every i in 0..result.items.size {
    result.items[i] == if i < index { @items[i] } else if i == index { item } else { @items[i - 1] }
  }

  claim every slot in 0..@ranks.size { result.ranks[slot] == @ranks[slot] + Int(slot > vacant) }

  Model {
    items: @items[..index] + [item] + @items[index..],
    ranks: range_list(0, @ranks.size).map(slot => @rank(slot) + Int(slot > vacant)),
  }
}

// Says that a new address goes just before `slot`, and that `vacant` is next to its cluster.
pub spec fn Model.can_insert(self, address: Address, slot: Int, vacant: Int) -> Bool {
  @is_valid()
    and 0 <= slot <= @slots()
    and 0 <= address.home < @slots()
    and @belongs_at(address, @rank(slot))
    and not @has_at(address, @rank(slot))
    and 0 <= vacant < @slots()
    and not @is_taken(vacant)
    and if vacant >= slot {
      address.home <= vacant and @all_taken(min(slot, address.home), vacant)
    } else {
      vacant < address.home and @all_taken(vacant + 1, @slots())
    }
}

// Where a slot's cell came from, if those between `gap` and `vacant` each moved one toward
// `vacant`.
pub spec fn source_of(slot: Int, gap: Int, vacant: Int) -> Int {
  if gap < slot <= vacant { slot - 1 } else if vacant <= slot < gap { slot + 1 } else { slot }
}

proof fn inserted_homes(model: Model, index: Int, item: Item, vacant: Int, i: Int) {
  require 0 <= index <= model.items.size
  claim model.inserted(index, item, vacant).home(i)
    == if i < index {
      model.home(i)
    } else if i == index {
      item.address.home
    } else {
      model.home(i - 1)
    }
}

pub proof fn insertion_keeps_model(model: Model, item: Item, slot: Int, vacant: Int) {
  require model.can_insert(item.address, slot, vacant)

  spec index = model.rank(slot)
  spec after = model.inserted(index, item, vacant)
  spec home = item.address.home
  claim after.is_valid()
  claim every other in 0..model.slots() {
    after.is_home(other) == (other == home or model.is_home(other))
  } by {
    inserted_homes(model, index, item, vacant, index)
  }

  prove after.is_sorted()
  prove every other in 0..model.slots() { after.is_placed_at(other) } by {
    ranks_grow(model, min(other, slot), max(other, slot))
  }
}

pub proof fn inserted_cell(model: Model, item: Item, slot: Int, vacant: Int, other: Int) {
  require model.can_insert(item.address, slot, vacant), 0 <= other < model.slots()

  spec index = model.rank(slot)
  spec after = model.inserted(index, item, vacant)
  spec gap = if vacant >= slot { slot } else { slot - 1 }
  spec is_first = model.home(index - 1) != item.address.home
  spec moved = model.cell(source_of(other, gap, vacant))
  claim after.cell(other)
    == if other == gap {
      Cell { remainder: item.address.remainder, value: item.value, is_start: is_first }
    } else if other == gap + 1 and is_first and model.is_home(item.address.home) {
      Cell { ..moved, is_start: false }
    } else {
      moved
    }

  spec source = source_of(other, gap, vacant)
  slot_facts(model, other)
  slot_facts(model, source)
  ranks_grow(model, min(other, slot), max(other, slot))
  if other < slot { ranks_grow(model, other + 1, slot) }
  no_home_between(model, index)
  if slot < model.slots() { slot_facts(model, slot) }
  slot_facts(model, vacant)
  if vacant >= slot { ranks_grow(model, slot, vacant) }
  if vacant >= slot and other > vacant { ranks_grow(model, vacant + 1, other) }
  inserted_homes(model, index, item, vacant, after.rank(other))
  inserted_homes(model, index, item, vacant, after.rank(other) - 1)
  prove after.is_taken(other) == (other == vacant or model.is_taken(other))
}

pub proof fn insertion_moves_nothing(model: Model, item: Item) {
  spec slot = item.address.home

  require model.can_insert(item.address, slot, slot), model.is_all_at_home()

  spec after = model.inserted(model.rank(slot), item, slot)
  claim after.is_all_at_home()

  prove every other in 0..model.slots() {
    not after.is_taken(other) or after.home(after.rank(other)) == other
  } by {
    if other < slot { ranks_grow(model, other + 1, slot) } else { ranks_grow(model, slot, other) }
  }
}

pub spec fn Model.with_value(self, index: Int, value: u64) -> Model {
  opaque

  require 0 <= index < @items.size
  claim result.items.size == @items.size and result.ranks == @ranks
  claim every i in 0..@items.size {
    result.items[i] == if i == index { Item { ..@items[i], value } } else { @items[i] }
  }

  Model { items: @items.with_item_at(index, Item { ..@items[index], value }), ranks: @ranks }
}

pub proof fn new_value_keeps_model(model: Model, slot: Int, value: u64) {
  require model.is_valid(), 0 <= slot < model.slots(), model.is_taken(slot)
  require 0 <= model.rank(slot) < model.items.size

  spec after = model.with_value(model.rank(slot), value)
  claim after.is_valid() and after.is_all_at_home() == model.is_all_at_home()
  claim every other in 0..model.slots() { after.is_home(other) == model.is_home(other) }
  claim every other in 0..model.slots() {
    after.cell(other)
      == if other == slot { Cell { ..model.cell(slot), value } } else { model.cell(other) }
  } by {
    if other < slot {
      ranks_grow(model, other + 1, slot)
    } else if other > slot {
      ranks_grow(model, slot + 1, other)
    }
  }
}

// The model without the item at `index`. Items move toward its slot, and leave `gap` empty.
pub spec fn Model.removed(self, index: Int, gap: Int) -> Model {
  opaque

  require 0 <= index < @items.size
  claim result.items.size == @items.size - 1 and result.ranks.size == @ranks.size
  claim every i in 0..result.items.size { result.items[i] == @items[i + Int(i >= index)] }
  claim every slot in 0..@ranks.size { result.ranks[slot] == @ranks[slot] - Int(slot > gap) }

  Model {
    items: @items.without(index),
    ranks: range_list(0, @ranks.size).map(slot => @rank(slot) - Int(slot > gap)),
  }
}

// Says that once the item in `slot` is gone, `gap` won't be between any other and its home.
pub spec fn Model.can_remove(self, slot: Int, gap: Int) -> Bool {
  @is_valid()
    and 0 <= slot < @slots()
    and 0 <= gap < @slots()
    and 0 <= @rank(slot) < @items.size
    and @all_taken(min(slot, gap), max(slot, gap) + 1)
    and @home(@rank(gap) - Int(gap <= slot)) < gap < @home(@rank(gap) + Int(gap >= slot))
}

pub spec fn Model.is_alone(self, index: Int) -> Bool {
  @home(index - 1) != @home(index) and @home(index) != @home(index + 1)
}

proof fn removed_homes(model: Model, index: Int, gap: Int, i: Int) {
  require 0 <= index < model.items.size
  claim model.removed(index, gap).home(i) == model.home(i + Int(i >= index))
}

pub proof fn removal_keeps_model(model: Model, slot: Int, gap: Int) {
  require model.can_remove(slot, gap)

  spec index = model.rank(slot)
  spec after = model.removed(index, gap)
  spec home = model.home(index)
  claim after.is_valid()
  claim every other in 0..model.slots() {
    after.is_home(other) == (model.is_home(other) and not (other == home and model.is_alone(index)))
  } by {
    prove every i in 0..after.items.size {
      model.is_home(after.home(i)) and (after.home(i) != home or not model.is_alone(index))
    }
  }

  prove every other in 0..model.slots() { after.is_placed_at(other) } by {
    slot_facts(model, other)
    if other < slot {
      ranks_grow(model, other, slot)
    } else if other > slot {
      ranks_grow(model, slot + 1, other)
    }

    slot_facts(model, slot)
    homes_grow(model, model.rank(other), model.rank(other) + 1)
  }
}

pub proof fn removed_cell(model: Model, slot: Int, gap: Int, other: Int) {
  require model.can_remove(slot, gap), 0 <= other < model.slots()

  spec index = model.rank(slot)
  spec after = model.removed(index, gap)
  spec source = source_of(other, gap, slot)
  claim after.cell(other)
    == if other == gap {
      Cell { remainder: 0, value: 0, is_start: false }
    } else if source == slot + 1
        and model.home(index - 1) != model.home(index)
        and not model.is_alone(index) {
          Cell { ..model.cell(source), is_start: true }
        } else {
          model.cell(source)
        }

  slot_facts(model, other)
  slot_facts(model, source)
  slot_facts(model, slot)
  slot_facts(model, gap)
  if other < slot {
    ranks_grow(model, other + 1, slot)
  } else if other > slot {
    ranks_grow(model, slot + 1, other)
  }

  if other > slot + 1 { ranks_grow(model, slot + 2, other) }
  prove if other != gap and model.is_taken(other) {
    after.rank(other) == model.rank(source) - Int(source > slot)
      and (model.rank(source) > index) == (source > slot)
      and model.rank(source) != index
  }

  prove if model.rank(source) == index + 1 and source > slot + 1 {
    model.home(index) < model.home(index + 1)
  }

  removed_homes(model, index, gap, after.rank(other))
  removed_homes(model, index, gap, after.rank(other) - 1)
  prove after.is_taken(other) == (other != gap and model.is_taken(other))
}

pub proof fn removal_moves_nothing(model: Model, slot: Int, gap: Int) {
  require model.can_remove(slot, gap), model.is_all_at_home()

  spec after = model.removed(model.rank(slot), gap)
  claim after.is_all_at_home()

  prove gap == slot
}
