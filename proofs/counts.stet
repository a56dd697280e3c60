// How a word's counting instructions relate to its bits, and to a row's ranks.

part of bit_array

pub proof fn high_bits(word: u64, width: Width) {
  claim every k in 0..64 {
    has_bit(word & ~mask(width), k) == (k >= width and has_bit(word, k))
  }
}

pub proof fn lowest_bit(word: u64) {
  require word != 0

  spec lowest = word.trailing_zeros()
  claim has_bit(word, lowest) and every k in 0..64 { k >= lowest or not has_bit(word, k) }
  claim every k in 0..64 {
    has_bit(word & (word - 1), k) == (k != lowest and has_bit(word, k))
  }
}

proof fn highest_bit(word: u64) {
  require word != 0

  spec highest = 63 - word.leading_zeros()
  claim has_bit(word, highest) and every k in 0..64 { k <= highest or not has_bit(word, k) }
}

proof fn shorter_mask(word: u64, width: Width, shorter: Width) {
  require shorter <= width
  claim (word & mask(width)) & mask(shorter) == word & mask(shorter)
}

pub proof fn one_more_bit(word: u64, k: Int) {
  require 0 <= k < 64
  claim (word & mask(k + 1)).count_ones() == (word & mask(k)).count_ones() + Int(has_bit(word, k))
}

// Counting a word's bits gives the change in rank.
pub proof fn rank_in_word(words: [u64], index: Int, width: Width) {
  require 0 <= index < words.size
  decreases width
  claim rank(words, 64 * index + width) - rank(words, 64 * index)
    == (words[index] & mask(width)).count_ones()

  if width > 0 {
    rank_in_word(words, index, width - 1)
    one_more_bit(words[index], width - 1)
  }
}

pub proof fn rank_steps(words: [u64], at: Int) {
  claim rank(words, at + 1) == rank(words, at) + Int(bit(words, at))
}

pub proof fn rank_grows(words: [u64], start: Int, end: Int) {
  require start <= end
  decreases end - start
  claim rank(words, start) <= rank(words, end)
  claim if every i in start..end { not bit(words, i) } { rank(words, start) == rank(words, end) }

  if start < end { rank_grows(words, start, end - 1) }
}

spec fn byte_at(word: u64, index: Int) -> u64 {
  require 0 <= index < 8

  (word >> (8 * index)) & 0xff
}

proof fn one_more_byte(word: u64, i: Int) {
  require 0 <= i < 8
  claim (word & mask(8 * i + 8)).count_ones()
    == (word & mask(8 * i)).count_ones() + byte_at(word, i).count_ones()
}

proof fn byte_has_the_bit(word: u64, totals: u64, lower: Int, index: Int) {
  require 0 <= index < 8
  require every i in 0..8 { byte_at(totals, i) == (word & mask(8 * i + 8)).count_ones() }
  require lower >= 0,
    lower < byte_at(totals, index),
    index == 0 or byte_at(totals, index - 1) <= lower

  spec below = byte_at(totals <<% 8, index)
  claim below == (word & mask(8 * index)).count_ones()
  claim 0 <= lower - below < byte_at(word, index).count_ones()

  prove below == if index == 0 { 0 } else { byte_at(totals, index - 1) } by bits
  one_more_byte(word, index)
}

proof fn bit_of_byte(word: u64, offset: Int, position: Int) {
  require 0 <= offset <= 56, 0 <= position < 8

  spec byte = (word >> offset) & 0xff
  claim has_bit(word, offset + position) == has_bit(byte, position)
  claim (word & mask(offset + position)).count_ones()
    == (word & mask(offset)).count_ones() + (byte & mask(position)).count_ones()
}

// If only top bits are set, and those from the first byte on, counting them finds where they stop.
proof fn leading_flags(flags: u64) {
  require flags & ~(0x80 * each_byte) == 0, not has_bit(flags, 63)
  require every i in 0..7 { has_bit(flags, 8 * i + 7) or not has_bit(flags, 8 * i + 15) }

  spec count = flags.count_ones()
  claim count < 8 and not has_bit(flags, 8 * count + 7) by bits
  claim count == 0 or has_bit(flags, 8 * count - 1) by bits
}

fn is_select_table(entries: [u8]) -> Bool {
  every byte in 0..256 {
    every lower in 0..8 { is_select_entry(entries, u64(byte), lower) }
  }
}

fn is_select_entry(entries: [u8], byte: u64, lower: Int) -> Bool {
  if lower >= byte.count_ones() { return true }
  position = Int(entries[8 * Int(byte) + lower])
  position < 8 and (byte >> position) & 1 == 1 and (byte & mask(position)).count_ones() == lower
}

proof fn select_entry_is_right(entries: [u8], byte: u64, lower: Int) {
  require is_select_table(entries), byte < 256, 0 <= lower < 8
  claim is_select_entry(entries, byte, lower)

  spec n = Int(byte)
  prove every l in 0..8 { is_select_entry(entries, u64(n), l) }
}

proof fn subtraction_compares_bytes(totals: u64, limit: Int) {
  require 0 <= limit < 64, every i in 0..8 { byte_at(totals, i) <= 64 }

  spec passed = ((u64(limit) | 0x80) *% each_byte -% totals) & (0x80 * each_byte)
  claim every i in 0..8 { has_bit(passed, 8 * i + 7) == (byte_at(totals, i) <= limit) }

  spec limits = (u64(limit) | 0x80) *% each_byte
  prove every i in 0..8 { byte_at(limits, i) == limit + 128 } by bits
  bytes_subtract_alone(limits, totals)
  top_bits_of_bytes(limits -% totals)
}

proof fn bytes_subtract_alone(a: u64, b: u64) {
  require every i in 0..8 { byte_at(a, i) >= 128 and byte_at(b, i) < 128 }
  claim every i in 0..8 { byte_at(a -% b, i) == byte_at(a, i) - byte_at(b, i) } by bits
}

proof fn top_bits_of_bytes(word: u64) {
  claim every i in 0..8 {
    has_bit(word & (0x80 * each_byte), 8 * i + 7) == (byte_at(word, i) >= 128)
  } by bits
}
