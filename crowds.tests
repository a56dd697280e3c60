// Keys for the tests. Random ones seldom make long runs or reach a table's ends, so most of these
// are chosen by hash.
import random
import ./bit_array { mask }
import ./scramble { KeyBits }

pub type Crowd = anywhere | at_start | at_end | in_middle | in_a_few_places | round_hashes

pub fn Crowd.key(self, key_bits: KeyBits, edit rng: random.Rng) -> u64 {
  near = u64(rng.below(1000)) & mask(key_bits)
  hash = match self {
    :anywhere => rng.next()
    :at_start => near
    :at_end => ~near
    :in_middle => (mask(key_bits) >> 1) -% 500 +% near
    :in_a_few_places => (mask(key_bits) / 7) *% u64(rng.below(8)) +% near % 50
    // These mostly have a remainder of 0, as an empty slot does.
    :round_hashes => near <<% max(key_bits - 9, 0)
  }

  scramble.unscramble(hash & mask(key_bits), key_bits)
}
