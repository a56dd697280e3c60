// The arithmetic of a table: how many slots fit in some memory, and how a key is split between a
// slot's position and its contents.

part proofs/addresses, proofs/sizes

import ./bit_array { mask, Width }
import ./scramble { is_reversible, KeyBits, scramble, unscramble }

// Slots come in blocks of 64, so that a block takes one word for each bit of a slot.
pub type Blocks = Int where 1 <= it <= 1 << 52

pub type Layout {
  pub readonly key_bits: KeyBits,
  pub readonly value_bits: Width,
  pub readonly blocks: Blocks,
  // How many bits of a key its position doesn't imply.
  pub readonly remainder_bits: Int where 0 <= it <= 58,
}
  claim @remainder_bits == max(@key_bits - 5 - u64(@blocks).bit_width(), 0)

pub fn Layout.new(key_bits: KeyBits, value_bits: Width, blocks: Blocks) -> Layout {
  position_bits = 6 + (u64(blocks).bit_width() - 1)
  Layout { key_bits, value_bits, blocks, remainder_bits: max(key_bits - position_bits, 0) }
}

// Returns the layout that holds the most keys in `max_bytes`, or none if not even one block fits.
pub fn largest_within(key_bits: KeyBits, value_bits: Width, max_bytes: Size) -> Layout? {
  claim (result is none) == (max_bytes < 8 * (max(key_bits - 6, 0) + value_bits + 2))
  claim if result is some(chosen) {
    chosen.bytes() <= max_bytes and chosen.holds_most_within(max_bytes)
  }

  claim if result is some(chosen) {
    chosen.key_bits == key_bits and chosen.value_bits == value_bits
  }

  var layout = Layout(key_bits, value_bits, 1)
  if layout.bytes() > max_bytes { return none }

  // Each doubling makes the slots a bit narrower. In between, their width stays the same.
  while not layout.has_slot_for_every_key() {
    invariant layout == Layout(key_bits, value_bits, layout.blocks) and layout.bytes() <= max_bytes
    invariant u64(layout.blocks).is_power_of_two()
    decreases (1 << 52) - layout.blocks

    doubled = Layout(key_bits, value_bits, 2 * layout.blocks)
    if doubled.bytes() > max_bytes {
      chosen = Layout(key_bits, value_bits, max_bytes / layout.block_bytes())
      proof no_more_blocks_fit(layout, doubled, chosen, max_bytes)
      return chosen
    }

    layout = doubled
  }

  proof every_key_is_the_most(layout, max_bytes)
  layout
}

// Says that no layout of the same widths that fits in `max_bytes` holds more keys.
pub spec fn Layout.holds_most_within(self, max_bytes: Int) -> Bool {
  opaque
  every other: Layout {
    if other.key_bits == @key_bits
        and other.value_bits == @value_bits
        and other.bytes() <= max_bytes {
      other.capacity() <= @capacity()
    }
  }
}

// Says that a table can have this layout on its way to `largest`.
pub spec fn Layout.is_step_to(self, largest: Layout) -> Bool {
  @key_bits == largest.key_bits
    and @value_bits == largest.value_bits
    and @capacity() <= largest.capacity()
    and (@blocks == largest.blocks or (@blocks < largest.blocks and u64(@blocks).is_power_of_two()))
}

// Says that this is the smallest layout, or that it has under twice the slots that `count` keys
// need, at nine slots in ten.
pub spec fn Layout.is_sized_for(self, count: Int) -> Bool {
  @blocks == 1 or 9 * @slots() < 2 * 10 * count
}

// Returns the first layout that holds `count` keys, doubling from one block and ending with this
// one.
pub fn Layout.step_for(self, count: Int) -> Layout {
  require count <= @capacity()
  claim result.is_step_to(self) and count <= result.capacity() and result.is_sized_for(count)

  var step = Layout(@key_bits, @value_bits, 1)
  while step.capacity() < count {
    invariant step.is_step_to(self) and step.is_sized_for(count)
    decreases @blocks - step.blocks

    step = Layout(@key_bits, @value_bits, min(2 * step.blocks, @blocks))
    proof more_blocks_hold_more(step, self)
  }

  step
}

pub inline fn Layout.slots(self) -> Int { 64 * @blocks }

// The width of what a slot holds, without its two bookkeeping bits.
pub inline fn Layout.entry_bits(self) -> Int { @remainder_bits + @value_bits }

fn Layout.block_bytes(self) -> Int { 8 * (@entry_bits() + 2) }

pub fn Layout.bytes(self) -> Int { @blocks * @block_bytes() }

// If so, no two keys share a home, and each is always in its own.
pub inline fn Layout.has_slot_for_every_key(self) -> Bool { @remainder_bits == 0 }

// How many keys the table may hold. A search ends at an empty slot, so a tenth are kept empty.
pub fn Layout.capacity(self) -> Int {
  if @has_slot_for_every_key() { 1 << @key_bits } else { @slots() * 9 / 10 }
}

// A scrambled key in two parts. Its home is the slot that it would have in an empty table, and the
// remainder tells it from the other keys with that home.
pub data Address { home: Int, remainder: u64 }

pub spec fn Address.is_before(self, other: Address) -> Bool {
  @home < other.home or (@home == other.home and @remainder < other.remainder)
}

pub spec fn Layout.has_address(self, address: Address) -> Bool {
  0 <= address.home < @slots() and address.remainder <= mask(@remainder_bits)
}

pub spec fn Layout.is_address_of(self, key: u64, address: Address) -> Bool {
  opaque
  key <= mask(@key_bits) and address == @address_of(key)
}

pub inline fn Layout.address_of(self, key: u64) -> Address { @split(@hash_of(key)) }

// A hash is a scrambled key in the top bits of a word.
inline fn Layout.hash_of(self, key: u64) -> u64 { scramble(key, @key_bits) <<% (64 - @key_bits) }

// This is `hash_of`, which is the same in every layout of a set.
pub spec fn key_hash(key: u64, key_bits: KeyBits) -> u64 {
  opaque
  scramble(key, key_bits) <<% (64 - key_bits)
}

pub inline fn Layout.key_at(self, address: Address) -> u64 {
  proved require @can_join(address)

  @key_of(@join(address))
}

pub inline fn Layout.key_of(self, hash: u64) -> u64 {
  unscramble(hash >> (64 - @key_bits), @key_bits)
}

// Takes a hash in the top bits of a word as a fraction, and multiplies it by the number of slots.
// The whole part is the home, and the first bits after the point are the remainder. When the number
// of slots is a power of two, that simply cuts the hash in two. Every layout puts hashes in the
// same order.
pub inline fn Layout.split(self, hash: u64) -> Address {
  slots = u64(@slots())
  Address {
    home: Int(hash.mul_high(slots)),
    remainder: ((hash *% slots) >> 1) >> (63 - @remainder_bits),
  }
}

// Undoes `split`.
pub inline fn Layout.join(self, address: Address) -> u64 {
  proved require @can_join(address)
  claim never panics

  slots = u64(@slots())
  fraction = (address.remainder <<% 1) <<% (63 - @remainder_bits)
  if slots.is_power_of_two() {
    position_bits = slots.trailing_zeros()
    return (u64(address.home) <<% (64 - position_bits)) | (fraction >> position_bits)
  }

  // The fraction lost its last bits, so this quotient is short by less than the gap between two
  // hashes. Rounding it up finds the hash.
  (quotient, rest) = u64(address.home).div_wide(fraction, slots)
  proof rounding_fits(self, address, quotient, rest)
  unused = mask(64 - @key_bits)
  (quotient + u64(Int(rest > 0)) + unused) & ~unused
}
