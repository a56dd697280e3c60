// Chooses the entry at which a listing or a walk starts.
//
// Each goes once around a fixed cycle of the hashes. If it always started at the same point, a
// caller that kept or dropped the first keys would crowd some parts of a table, and take quadratic
// time.
//
// It's an entry that's chosen, and not a hash, so that each key is as likely as any other to come
// early. Dropping the first keys then thins out a crowd. After a random hash, the first key would
// tend to be one that follows a gap, and dropping those would still build crowds up.

part of slots

const start_probes = 16

// Returns a slot that has an entry. Different seeds choose as if at random.
fn Table.choose_slot(self, seed: u64) -> Int {
  proved require @is_valid() and @size > 0
  claim 0 <= result < @layout.slots() and @model.is_taken(result)
  claim never panics

  var slot = 0
  for probe in 0..start_probes {
    slot = @layout.split(scramble.scramble(seed +% u64(probe), 64)).home
    if not @is_vacant(slot) { return slot }
  }

  // So few slots are taken that the next run will do. The row of homes stops this search at the
  // latest.
  slot = next_set(@words, @starts() + slot) - @starts()
  if slot < @layout.slots() { slot } else { next_set(@words, @starts()) - @starts() }
}

// Returns the address of the entry in a slot, by pairing starts with homes from its cluster's end.
fn Table.address_in(self, slot: Int) -> Address {
  proved require @is_valid() and 0 <= slot < @layout.slots() and @model.is_taken(slot)
  claim @model.has_at(result, @model.rank(slot))
  claim never panics

  remainder = @remainder(slot)
  if @layout.has_slot_for_every_key() { return Address { home: slot, remainder } }

  var start = @cluster_end(slot).0, home = start
  while start > slot {
    decreases start

    start = previous_set(@words, @starts() + start) - @starts()
    home = previous_set(@words, @homes() + home) - @homes()
  }

  Address { home, remainder }
}
