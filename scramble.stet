// A reversible shuffle of all the numbers of a given width. Keys that are alike, as a puzzle's
// positions are, come out with unrelated top bits, and those are what choose a slot.
import ./bit_array { mask }

pub type KeyBits = Int where 1 <= it <= 64

// These are SplitMix64's multipliers, and their inverses modulo 2^64. An inverse modulo 2^64 is
// also one modulo each smaller power of two, so they serve for every width.
const first_factor: u64 = 0xbf58_476d_1ce4_e5b9
const first_inverse: u64 = 0x96de_1b17_3f11_9089
const second_factor: u64 = 0x94d0_49bb_1331_11eb
const second_inverse: u64 = 0x3196_42b2_d24d_8ec3

pub inline fn scramble(key: u64, width: KeyBits) -> u64 {
  once = (fold(key, width) *% first_factor) & mask(width)
  (fold(once, width) *% second_factor) & mask(width)
}

pub inline fn unscramble(hash: u64, width: KeyBits) -> u64 {
  once = fold((hash *% second_inverse) & mask(width), width)
  fold((once *% first_inverse) & mask(width), width)
}

// Mixes the top half of a number into its bottom half. Doing that twice gives the number back.
inline fn fold(n: u64, width: KeyBits) -> u64 { n ^ (n >> ((width + 1) >> 1)) }

// So no two keys have the same hash.
pub proof fn is_reversible(key: u64, width: KeyBits) {
  require key <= mask(width)
  claim scramble(key, width) <= mask(width) and unscramble(scramble(key, width), width) == key

  once = (fold(key, width) *% first_factor) & mask(width)
  fold_undoes_itself(key, width)
  fold_undoes_itself(once, width)
  inverses_undo_factors(fold(key, width), width)
  inverses_undo_factors(fold(once, width), width)
}

proof fn fold_undoes_itself(n: u64, width: KeyBits) {
  require n <= mask(width)
  claim fold(n, width) <= mask(width) and fold(fold(n, width), width) == n
}

proof fn inverses_undo_factors(n: u64, width: KeyBits) {
  require n <= mask(width)
  claim (((n *% first_factor) & mask(width)) *% first_inverse) & mask(width) == n
  claim (((n *% second_factor) & mask(width)) *% second_inverse) & mask(width) == n

  masked_product(n, first_factor, width)
  masked_product((n *% first_factor) & mask(width), first_inverse, width)
  masked_product(n, second_factor, width)
  masked_product((n *% second_factor) & mask(width), second_inverse, width)
  inverse_cancels(n, first_factor, first_inverse, 1 << width)
  inverse_cancels(n, second_factor, second_inverse, 1 << width)
}

// Wrapping at 2^64 doesn't change a product's low bits, since 2^width divides 2^64.
proof fn masked_product(a: u64, b: u64, width: KeyBits) {
  claim Int((a *% b) & mask(width)) == (Int(a) * Int(b)) % (1 << width)

  spec wrapped = a *% b
  spec modulus = 1 << width
  spec periods = 1 << (64 - width)
  prove modulus * periods == 1 << 64
  low_bits_are_remainder(wrapped, width)
}

proof fn low_bits_are_remainder(n: u64, width: KeyBits) {
  claim Int(n & mask(width)) == Int(n) % (1 << width)
}

proof fn inverse_cancels(n: Int, factor: Int, inverse: Int, modulus: Int) {
  require 0 <= n < modulus, factor >= 0, inverse >= 0, (factor * inverse) % modulus == 1
  claim (((n * factor) % modulus) * inverse) % modulus == n
}
