// A reversible shuffle of all the numbers of a given width. Keys that are alike, as a puzzle's
// positions are, come out with unrelated top bits, and those are what choose a slot.
import ./bit_array { mask }

pub type KeyBits = Int where 1 <= it <= 64

// These are SplitMix64's multipliers, and their inverses modulo 2^64. An inverse modulo 2^64 is
// also one modulo each smaller power of two, so they serve for every width.
const first_factor: u64 = 0xbf58_476d_1ce4_e5b9
const first_inverse: u64 = 0x96de_1b17_3f11_9089
const second_factor: u64 = 0x94d0_49bb_1331_11eb
const second_inverse: u64 = 0x3196_42b2_d24d_8ec3

pub inline fn scramble(key: u64, width: KeyBits) -> u64 {
  once = (fold(key, width) *% first_factor) & mask(width)
  (fold(once, width) *% second_factor) & mask(width)
}

pub inline fn unscramble(hash: u64, width: KeyBits) -> u64 {
  once = fold((hash *% second_inverse) & mask(width), width)
  fold((once *% first_inverse) & mask(width), width)
}

// Mixes the top half of a number into its bottom half. Doing that twice gives the number back.
inline fn fold(n: u64, width: KeyBits) -> u64 { n ^ (n >> ((width + 1) >> 1)) }
