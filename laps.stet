// The order that listings and walks share. Each makes one *lap* of a table's entries.
//
// A lap cuts the hashes into equal pieces, which are a listing's blocks or a walk's spans. Each
// piece has a *turn*, in which its entries come in rising order. If the pieces rose too, a caller
// that copied the keys to a smaller table would pile them all up at one end, and take quadratic
// time. So a piece's turn is its number with the bits reversed, which spreads every part of a lap
// evenly over the hashes.
//
// A lap begins at an entry, its *origin*. After the last turn it wraps around, and goes on up to
// that entry. If the origin were always at the same point, a caller that kept or dropped the first
// keys would crowd some parts of a table, and again take quadratic time.
//
// It's an entry that's chosen, and not a hash, so that each key is as likely as any other to come
// early. Dropping the first keys then thins out a crowd. After a random hash, the first key would
// tend to be one that follows a gap, and dropping those would still build crowds up.

part of slots

pub data Entry { key: u64, value: u64 }

// How wide a turn has to be for each block to have its own.
inline fn Table.turn_bits(self) -> Int { u64(@layout.blocks - 1).bit_width() }

// Reverses the order of a number's lowest bits. That gives a piece's turn, or a turn's piece.
inline fn reversed(n: Int, bits: Int) -> Int {
  proved require n >= 0 and 0 <= bits < 64
  claim never panics

  Int((u64(n).reverse_bits() >> 1) >> (63 - bits))
}

const origin_probes = 16

// Returns a slot that has an entry. Different seeds choose as if at random.
fn Table.choose_origin(self, seed: u64) -> Int {
  proved require @is_valid() and @size > 0
  claim 0 <= result < @layout.slots() and @model.is_taken(result)
  claim never panics

  var slot = 0
  for probe in 0..origin_probes {
    invariant 0 <= slot < @layout.slots()

    hash = scramble.scramble(seed +% u64(probe), 64)
    proof homes_keep_order(@layout, hash, hash)
    slot = @layout.split(hash).home
    proof table_slot_facts(self, slot)
    proof slot_facts(@model, slot)
    if not @is_vacant(slot) { return slot }
  }

  // So few slots are taken that the next run will do. The row of homes stops this search at the
  // latest.
  proof has_start_and_home(self)
  slot = next_set(@words, @starts() + slot) - @starts()
  if slot >= @layout.slots() { slot = next_set(@words, @starts()) - @starts() }
  proof table_slot_facts(self, slot)
  slot
}

// Returns the address of the entry in a slot, by pairing starts with homes from its cluster's end.
fn Table.address_in(self, slot: Int) -> Address {
  proved require @is_valid() and 0 <= slot < @layout.slots() and @model.is_taken(slot)
  claim @model.has_at(result, @model.rank(slot))
  claim never panics

  proof slot_facts(@model, slot)
  remainder = @remainder(slot)
  if @layout.has_slot_for_every_key() { return Address { home: slot, remainder } }

  var start = @cluster_end(slot).0, home = start
  proof cluster_is_balanced(self, start)
  while start > slot {
    // Each pass goes back one run in both rows.
    invariant @is_pairing(slot, start, home)
    decreases start

    spec last_start = start
    spec last_home = home
    proof has_run_below(self, slot, start, home)
    start = previous_set(@words, @starts() + start) - @starts()
    home = previous_set(@words, @homes() + home) - @homes()
    proof pairing_goes_on(self, slot, last_start, last_home, start, home)
  }

  Address { home, remainder }
}
