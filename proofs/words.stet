// What shifts and masks do to each bit of a word, and what follows for fields.

part of bit_array

// Says that the bits from `start` up to `end` came from `distance` further down, and that no other
// has changed.
spec fn is_moved(words: [u64], before: [u64], start: Int, end: Int, distance: Int) -> Bool {
  words.size == before.size and every i in 0..64 * words.size {
    bit(words, i) == if start <= i < end { bit(before, i - distance) } else { bit(before, i) }
  }
}

pub proof fn same_bits(a: u64, b: u64) {
  require every k in 0..64 { has_bit(a, k) == has_bit(b, k) }
  claim a == b by bits
}

pub proof fn low_bits(word: u64, width: Width) {
  claim every k in 0..64 {
    has_bit(word & mask(width), k) == (k < width and has_bit(word, k))
  }
}

proof fn fits_in_bits(value: u64, width: Width) {
  claim (value <= mask(width)) == every k in 0..64 { k < width or not has_bit(value, k) } by bits
}

pub proof fn same_field(a: [u64], a_at: Int, b: [u64], b_at: Int, width: Int) {
  require every i in a_at..a_at + width { bit(a, i) == bit(b, i - a_at + b_at) }
  claim field(a, a_at, width) == field(b, b_at, width)
}

pub proof fn clear_field(words: [u64], at: Int, width: Int) {
  require every i in at..at + width { not bit(words, i) }
  claim field(words, at, width) == 0
}

pub proof fn field_fits(words: [u64], at: Int, width: Width) {
  claim field(words, at, width) <= mask(width)
}
