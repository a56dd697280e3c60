// Why a key comes back from its address, and why every layout puts keys in the same order.
//
// Read together, a home and a remainder are one number, the *spot*. It's the hash times the number
// of slots, without the product's last bits. Those are worth less than the gap between two hashes.

part of layout

// A key's address is inside the table, and gives the key back. So no two keys share one.
pub proof fn key_comes_back(layout: Layout, key: u64) {
  require key <= mask(layout.key_bits)

  spec address = layout.address_of(key)
  claim 0 <= address.home < layout.slots() and address.remainder <= mask(layout.remainder_bits)
  claim layout.can_join(address) and layout.key_at(address) == key

  hash_has_key(layout, key)
  join_undoes_split(layout, layout.hash_of(key))
}

pub proof fn same_address_same_key(
  layout: Layout,
  a: u64,
  a_address: Address,
  b: u64,
  b_address: Address,
) {
  require layout.is_address_of(a, a_address), layout.is_address_of(b, b_address)
  claim (a == b) == (a_address == b_address)

  key_comes_back(layout, a)
  key_comes_back(layout, b)
}

pub proof fn address_has_hash(layout: Layout, key: u64, address: Address) {
  require layout.is_address_of(key, address)

  spec hash = key_hash(key, layout.key_bits)
  claim layout.can_join(address) and layout.join(address) == hash
  claim layout.split(hash) == address and layout.key_of(hash) == key

  prove hash == layout.hash_of(key)
  hash_has_key(layout, key)
  join_undoes_split(layout, hash)
}

// This holds of any two words, even if they aren't hashes of this width.
pub proof fn homes_keep_order(layout: Layout, a: u64, b: u64) {
  claim 0 <= layout.split(a).home < layout.slots() and 0 <= layout.split(b).home < layout.slots()
  claim if a <= b { layout.split(a).home <= layout.split(b).home }
}

pub proof fn hashes_keep_order(
  layout: Layout,
  a: u64,
  a_address: Address,
  b: u64,
  b_address: Address,
) {
  require layout.is_address_of(a, a_address), layout.is_address_of(b, b_address)
  require a_address.is_before(b_address)
  claim key_hash(a, layout.key_bits) < key_hash(b, layout.key_bits)

  if layout.hash_of(b) < layout.hash_of(a) {
    split_keeps_order(layout, layout.hash_of(b), layout.hash_of(a))
  }
}

pub spec fn Layout.can_grow_to(self, larger: Layout) -> Bool {
  larger.key_bits == @key_bits and larger.value_bits == @value_bits and larger.blocks > @blocks
}

pub proof fn larger_is_narrower(layout: Layout, larger: Layout) {
  require layout.can_grow_to(larger)
  claim larger.remainder_bits <= layout.remainder_bits
}

// A key's new address follows from its old one, and its home rises by no more than the slots do.
pub proof fn address_grows(
  layout: Layout,
  larger: Layout,
  key: u64,
  before: Address,
  after: Address,
) {
  require layout.can_grow_to(larger),
    layout.is_address_of(key, before),
    larger.is_address_of(key, after)
  claim layout.can_join(before) and larger.split(layout.join(before)) == after
  claim larger.has_address(after) and after.home - before.home <= larger.slots() - layout.slots()

  spec hash = layout.hash_of(key)
  join_undoes_split(layout, hash)
  split_is_spot(larger, hash)
  home_rises(hash, u64(layout.slots()), u64(larger.slots()))
}

proof fn home_rises(hash: u64, slots: u64, more_slots: u64) {
  require slots <= more_slots
  claim hash.mul_high(more_slots) - hash.mul_high(slots) <= more_slots - slots

  mul_monotonic(hash, 1 << 64, more_slots - slots)
}

pub proof fn order_is_kept(layout: Layout, larger: Layout, a: u64, b: u64) {
  require layout.can_grow_to(larger), a <= mask(layout.key_bits), b <= mask(layout.key_bits)
  require layout.address_of(a).is_before(layout.address_of(b))
  claim larger.address_of(a).is_before(larger.address_of(b))

  hash_has_key(layout, a)
  hash_has_key(layout, b)
  if layout.hash_of(a) < layout.hash_of(b) {
    split_keeps_order(larger, layout.hash_of(a), layout.hash_of(b))
  }
}

proof fn split_keeps_order(layout: Layout, a: u64, b: u64) {
  require layout.is_hash(a), layout.is_hash(b), a < b
  claim layout.split(a).is_before(layout.split(b))

  gap_exceeds_dropped(layout)
  multiples_are_apart(a, b, 64 - layout.key_bits)
  mul_monotonic(a + layout.hash_gap(), b, layout.slots())
}

proof fn multiples_are_apart(a: u64, b: u64, bits: Int) {
  require 0 <= bits < 64, a & mask(bits) == 0, b & mask(bits) == 0, a < b
  claim b - a > mask(bits) by bits
}

spec fn Layout.hash_gap(self) -> Int { 1 << (64 - @key_bits) }
spec fn Layout.dropped(self) -> Int { 1 << (64 - @remainder_bits) }
spec fn Layout.is_hash(self, hash: u64) -> Bool { hash & mask(64 - @key_bits) == 0 }

// The product that `split` takes apart, without the bits that it drops.
spec fn Layout.spot(self, address: Address) -> Int {
  address.home * (1 << 64) + Int((address.remainder <<% 1) <<% (63 - @remainder_bits))
}

// Says that an address is inside the table, and that rounding up to its hash doesn't overflow.
pub spec fn Layout.can_join(self, address: Address) -> Bool {
  opaque
  0 <= address.home < @slots() and @spot(address) <= ((1 << 64) - @hash_gap()) * @slots()
}

proof fn split_can_be_joined(layout: Layout, hash: u64) {
  require layout.is_hash(hash)
  claim layout.can_join(layout.split(hash))

  split_is_spot(layout, hash)
  mul_monotonic(hash, (1 << 64) - layout.hash_gap(), layout.slots())
}

proof fn rounding_fits(layout: Layout, address: Address, quotient: Int, rest: Int) {
  require layout.can_join(address),
    0 <= rest < layout.slots(),
    quotient * layout.slots() + rest == layout.spot(address)
  claim quotient + Int(rest > 0) + layout.hash_gap() <= 1 << 64
}

proof fn hash_has_key(layout: Layout, key: u64) {
  require key <= mask(layout.key_bits)
  claim layout.is_hash(layout.hash_of(key))
  claim unscramble(layout.hash_of(key) >> (64 - layout.key_bits), layout.key_bits) == key

  is_reversible(key, layout.key_bits)
  shift_comes_back(scramble(key, layout.key_bits), layout.key_bits)
}

proof fn shift_comes_back(n: u64, width: KeyBits) {
  require n <= mask(width)
  claim (n <<% (64 - width)) >> (64 - width) == n by bits
  claim (n <<% (64 - width)) & mask(64 - width) == 0 by bits
}

proof fn split_is_spot(layout: Layout, hash: u64) {
  spec address = layout.split(hash)
  claim 0 <= address.home < layout.slots() and address.remainder <= mask(layout.remainder_bits)
  claim 0 <= Int(hash) * layout.slots() - layout.spot(address) < layout.dropped()

  spec low = hash *% u64(layout.slots())
  prove Int(hash) * layout.slots() == address.home * (1 << 64) + low
}

proof fn gap_exceeds_dropped(layout: Layout) {
  claim layout.dropped() <= layout.hash_gap() * layout.slots()

  spec position_bits = 5 + u64(layout.blocks).bit_width()
  shift_of_sum(position_bits, 64 - layout.key_bits)
}

proof fn join_undoes_split(layout: Layout, hash: u64) {
  require layout.is_hash(hash)
  claim layout.can_join(layout.split(hash)) and layout.join(layout.split(hash)) == hash

  split_can_be_joined(layout, hash)
  spec address = layout.split(hash)
  spec slots = u64(layout.slots())
  spec fraction = (address.remainder <<% 1) <<% (63 - layout.remainder_bits)
  split_is_spot(layout, hash)
  gap_exceeds_dropped(layout)
  if slots.is_power_of_two() {
    prove slots == u64(1) << slots.trailing_zeros()
    prove layout.remainder_bits == max(layout.key_bits - slots.trailing_zeros(), 0)
    product_is_shift(hash, slots.trailing_zeros())
    halves_rejoin(hash, slots.trailing_zeros(), layout.key_bits, layout.remainder_bits)
  } else {
    spec quotient = u64(address.home).div_wide(fraction, slots).0
    spec rest = u64(address.home).div_wide(fraction, slots).1
    quotient_is_near(hash, slots, layout.hash_gap(), quotient, rest)
    rounds_up_to(hash, u64(quotient + Int(rest > 0)), 64 - layout.key_bits)
  }
}

proof fn product_is_shift(hash: u64, bits: Int) {
  require 6 <= bits <= 58
  claim hash *% (u64(1) << bits) == hash <<% bits
  claim hash.mul_high(u64(1) << bits) == hash >> (64 - bits)
}

proof fn halves_rejoin(hash: u64, bits: Int, key_bits: KeyBits, remainder_bits: Int) {
  require 6 <= bits <= 58, remainder_bits == max(key_bits - bits, 0)
  require hash & mask(64 - key_bits) == 0

  spec remainder = ((hash <<% bits) >> 1) >> (63 - remainder_bits)
  spec fraction = (remainder <<% 1) <<% (63 - remainder_bits)
  claim ((hash >> (64 - bits)) <<% (64 - bits)) | (fraction >> bits) == hash

  // One search over all three shifts at once takes half a minute.
  shift_adds_zeros(hash, 64 - key_bits, bits, 64 - remainder_bits)
  only_zeros_are_dropped(hash <<% bits, remainder_bits)
  halves_make_whole(hash, bits)
}

proof fn shift_adds_zeros(n: u64, zeros: Int, bits: Int, total: Int) {
  require 0 <= zeros < 64, 0 <= bits < 64, total == min(zeros + bits, 64), n & mask(zeros) == 0
  claim (n <<% bits) & mask(total) == 0 by { cases bits }
}

proof fn only_zeros_are_dropped(n: u64, kept: Int) {
  require 0 <= kept <= 58, n & mask(64 - kept) == 0
  claim (((n >> 1) >> (63 - kept)) <<% 1) <<% (63 - kept) == n by { cases kept }
}

proof fn halves_make_whole(n: u64, bits: Int) {
  require 6 <= bits <= 58
  claim ((n >> (64 - bits)) <<% (64 - bits)) | ((n <<% bits) >> bits) == n by { cases bits }
}

proof fn quotient_is_near(hash: Int, slots: Int, gap: Int, quotient: Int, rest: Int) {
  require 0 <= rest < slots, 0 <= hash * slots - (quotient * slots + rest) < gap * slots
  claim hash - gap < quotient + Int(rest > 0) <= hash
}

proof fn rounds_up_to(hash: u64, near: u64, bits: Int) {
  require 0 <= bits <= 63, hash & mask(bits) == 0, near <= hash, hash - near <= mask(bits)
  claim near + mask(bits) <= u64.max_value() by bits
  claim (near +% mask(bits)) & ~mask(bits) == hash by bits
}
