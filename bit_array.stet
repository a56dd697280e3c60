// Treats a slice of words as one long row of bits. Bit 0 is the lowest bit of the first word.
//
// A field may cross from one word into the next. To handle that without a branch, reads and writes
// of fields always touch the following word too, so the slice needs a word after the last field.

part proofs/words, proofs/counts

pub type Width = Int where 0 <= it <= 64

// The claims see the row through these three. Outside the slice, every bit is clear.
pub spec fn bit(words: [u64], at: Int) -> Bool {
  opaque
  0 <= at < 64 * words.size and has_bit(words[at / 64], at % 64)
}

// The number that's in the `width` bits from `at` on.
pub spec fn field(words: [u64], at: Int, width: Int) -> u64 {
  opaque

  decreases width
  claim every k in 0..64 { has_bit(result, k) == (k < width and bit(words, at + k)) }

  if width <= 0 { return 0 }
  below = field(words, at, width - 1)
  if width > 64 { return below }
  proof set_bit_if(below, width - 1, bit(words, at + width - 1))
  below | if bit(words, at + width - 1) { u64(1) <<% (width - 1) } else { 0 }
}

// How many bits are set before `end`.
pub spec fn rank(words: [u64], end: Int) -> Int {
  opaque

  decreases end

  if end <= 0 { 0 } else { rank(words, end - 1) + Int(bit(words, end - 1)) }
}

// Says that a field can start at `at`, since there's another word after that one.
pub spec fn can_read(words: [u64], at: Int) -> Bool { 0 <= at < 64 * (words.size - 1) }

// Says that two rows differ only from `start` up to `end`.
pub spec fn same_outside(a: [u64], b: [u64], start: Int, end: Int) -> Bool {
  a.size == b.size and every i in 0..64 * a.size { start <= i < end or bit(a, i) == bit(b, i) }
}

// Returns a word whose lowest `width` bits are set.
pub inline fn mask(width: Width) -> u64 {
  claim Int(result) == (1 << width) - 1

  ((u64(1) << (width & 63)) - 1) | (u64(0) -% u64(width >> 6))
}

pub inline fn is_set(words: [u64], at: Int) -> Bool {
  proved require 0 <= at < 64 * words.size
  claim result == bit(words, at)
  claim never panics

  ((words[at >> 6] >> (at & 63)) & 1) == 1
}

pub inline fn set(edit words: [u64], at: Int, is_on: Bool) {
  proved require 0 <= at < 64 * words.size
  claim bit(words, at) == is_on and same_outside(words, old words, at, at + 1)
  claim never panics

  set_in_word(edit words[at >> 6], at & 63, is_on)
}

inline fn set_in_word(edit word: u64, offset: Int, is_on: Bool) {
  proved require 0 <= offset < 64
  claim every k in 0..64 {
    has_bit(word, k) == if k == offset { is_on } else { has_bit(old word, k) }
  }

  word = (word & ~(u64(1) << offset)) | (u64(Int(is_on)) << offset)
}

// Returns the 64 bits that begin at `at`.
pub inline fn word_at(words: [u64], at: Int) -> u64 {
  proved require can_read(words, at)
  claim every k in 0..64 { has_bit(result, k) == bit(words, at + k) }
  claim never panics

  across(words[at >> 6], words[(at >> 6) + 1], at & 63)
}

inline fn across(low: u64, high: u64, offset: Int) -> u64 {
  proved require 0 <= offset < 64
  claim every k in 0..64 {
    has_bit(result, k) == (has_bit(low, offset + k) or has_bit(high, offset + k - 64))
  }

  // The second shift is made in two steps, because it's by 64 when the offset is 0.
  (low >> offset) | ((high <<% 1) <<% (63 - offset))
}

pub inline fn read_field(words: [u64], at: Int, width: Width) -> u64 {
  proved require can_read(words, at)
  claim result == field(words, at, width)
  claim never panics

  word = word_at(words, at)
  proof same_bits(word & mask(width), field(words, at, width))
  word & mask(width)
}

pub inline fn write_field(edit words: [u64], at: Int, width: Width, value: u64) {
  require value <= mask(width)
  proved require can_read(words, at)
  claim field(words, at, width) == value and same_outside(words, old words, at, at + width)
  claim never panics

  offset = at & 63
  changes = read_field(words, at, width) ^ value
  proof fits_in_bits(value, width)
  words[at >> 6] ^= changes <<% offset
  words[(at >> 6) + 1] ^= (changes >> 1) >> (63 - offset)
  prove every i in 0..64 * words.size {
    bit(words, i) == (bit(old words, i) != has_bit(changes, i - at))
  }

  proof same_bits(field(words, at, width), value)
}

// Copies `count` bits from one position to another. The two ranges may overlap.
pub fn move(edit words: [u64], source: Int, target: Int, count: Int) {
  require count >= 1
  proved require source >= 0
    and can_read(words, source + count - 1)
    and 0 <= target <= 64 * words.size - count
  claim every i in target..target + count { bit(words, i) == bit(old words, i - target + source) }
  claim same_outside(words, old words, target, target + count)
  claim never panics

  // The target's first and last words, which may be the same one, can be only partly written.
  first = target >> 6
  last = (target + count - 1) >> 6
  head_size = min(count, 64 - (target & 63))
  tail_size = min(count, ((target + count - 1) & 63) + 1)
  head = read_field(words, source, head_size)
  tail = read_field(words, source + count - tail_size, tail_size)

  distance = target - source
  if distance > 0 {
    for i in reverse first + 1..last {
      invariant is_moved(words, old words, 64 * i, 64 * last, distance)

      copy_word(edit words, 64 * i - distance, i)
    }
  } else {
    for i in first + 1..last {
      invariant is_moved(words, old words, 64 * (first + 1), 64 * i, distance)

      copy_word(edit words, 64 * i - distance, i)
    }
  }

  write_short_field(edit words, target, head_size, head)
  write_short_field(edit words, target + count - tail_size, tail_size, tail)
}

inline fn copy_word(edit words: [u64], source: Int, index: Int) {
  proved require can_read(words, source) and 0 <= index < words.size
  claim is_moved(words, old words, 64 * index, 64 * index + 64, 64 * index - source)
  claim never panics

  words[index] = word_at(words, source)
}

// Writes a field that's within one word.
inline fn write_short_field(edit words: [u64], at: Int, width: Width, value: u64) {
  proved require at % 64 + width <= 64 and every k in width..64 { not has_bit(value, k) }
  proved require 0 <= at < 64 * words.size
  claim words.size == old words.size
  claim every i in 0..64 * words.size {
    bit(words, i) == if at <= i < at + width { has_bit(value, i - at) } else { bit(old words, i) }
  }

  claim never panics

  write_in_word(edit words[at >> 6], at & 63, width, value)
}

inline fn write_in_word(edit word: u64, offset: Int, width: Width, value: u64) {
  proved require 0 <= offset < 64 and every k in width..64 { not has_bit(value, k) }
  claim every k in 0..64 {
    has_bit(word, k)
      == if offset <= k < offset + width {
        has_bit(value, k - offset)
      } else {
        has_bit(old word, k)
      }
  }

  word = (word & ~(mask(width) <<% offset)) | (value <<% offset)
}

// Copies whole words, as `move` does bits.
pub inline fn move_words(edit words: [u64], source: Int, target: Int, count: Int) {
  proved require count >= 0
    and 0 <= source <= words.size - count
    and 0 <= target <= words.size - count
  claim every i in 64 * target..64 * (target + count) {
    bit(words, i) == bit(old words, i - 64 * target + 64 * source)
  }

  claim same_outside(words, old words, 64 * target, 64 * (target + count))
  claim never panics

  words.copy_items(source, target, count)
}

// Clears the bits from `start` up to `end`.
pub fn clear(edit words: [u64], start: Int, end: Int) {
  require start <= end, end % 64 == 0
  proved require start >= 0 and end <= 64 * words.size
  claim every i in start..end { not bit(words, i) }
  claim same_outside(words, old words, start, end)
  claim never panics

  if start % 64 != 0 { words[start >> 6] &= mask(start & 63) }
  words[(start + 63) >> 6..end >> 6].fill(0)
}

// Returns the position of the first set bit at or after `start`. There has to be one.
pub inline fn next_set(words: [u64], start: Int) -> Int {
  proved require start >= 0 and any i in start..64 * words.size { bit(words, i) }
  claim start <= result and bit(words, result) and every i in start..result { not bit(words, i) }
  claim never panics

  var index = start >> 6, word = words[start >> 6] & ~mask(start & 63)
  proof high_bits(words[index], start & 63)
  while word == 0 {
    invariant start >> 6 <= index < words.size
    invariant every k in 0..64 {
      has_bit(word, k) == (64 * index + k >= start and has_bit(words[index], k))
    }

    invariant every i in start..64 * index { not bit(words, i) }
    decreases words.size - index

    index += 1
    word = words[index]
  }

  prove every i in max(start, 64 * index)..64 * index + 64 {
    bit(words, i) == has_bit(word, i - 64 * index)
  }

  64 * index + word.trailing_zeros()
}

// Returns the position of the last set bit before `end`. There has to be one.
pub inline fn previous_set(words: [u64], end: Int) -> Int {
  proved require end <= 64 * words.size and any i in 0..end { bit(words, i) }
  claim result < end and bit(words, result) and every i in result + 1..end { not bit(words, i) }
  claim never panics

  last = end - 1
  var index = last >> 6, word = words[last >> 6] & mask((last & 63) + 1)
  while word == 0 {
    invariant 0 <= index <= last >> 6
    invariant every k in 0..64 {
      has_bit(word, k) == (64 * index + k < end and has_bit(words[index], k))
    }

    invariant every i in 64 * index + 64..end { not bit(words, i) }
    decreases index

    prove every i in 64 * index..min(end, 64 * index + 64) {
      not has_bit(word, i - 64 * index) and not bit(words, i)
    }

    index -= 1
    word = words[index]
  }

  proof highest_bit(word)

  64 * index + 63 - word.leading_zeros()
}

// Returns the position of the `n`th set bit before `end`, where the nearest is the first.
pub inline fn nth_set_before(words: [u64], end: Int, n: Int) -> Int {
  require n >= 1
  proved require 0 < end <= 64 * words.size and n <= rank(words, end)
  claim result < end and bit(words, result) and rank(words, end) - rank(words, result) == n
  claim never panics

  last = end - 1
  var index = last >> 6, word = words[last >> 6] & mask((last & 63) + 1)
  var passed = word.count_ones()
  proof rank_in_word(words, index, (last & 63) + 1)
  while passed < n {
    invariant 0 <= index <= last >> 6 and word == words[index] & mask(min(end - 64 * index, 64))
    invariant passed == rank(words, end) - rank(words, 64 * index)
    decreases index

    index -= 1
    word = words[index]
    passed += word.count_ones()
    proof rank_in_word(words, index, 64)
  }

  offset = select(word, passed - n)
  proof low_bits(words[index], min(end - 64 * index, 64))
  proof shorter_mask(words[index], min(end - 64 * index, 64), offset)
  proof rank_in_word(words, index, offset)
  64 * index + offset
}

const each_byte: u64 = 0x0101_0101_0101_0101

// Entry `8 * byte + lower` is the position in that byte of the set bit with `lower` others below
// it. The build tests every entry against the type's condition.
type SelectTable = List<u8> where is_select_table(it)

const select_in_byte: SelectTable = List.filled_by(256 * 8, entry => {
  var byte = u64(entry / 8)
  for _ in 0..entry % 8 { byte &= byte -% 1 }
  u8(byte.trailing_zeros())
})

// Returns the position of the set bit that has `lower` others below it, without a branch.
inline fn select(word: u64, lower: Int) -> Int {
  proved require 0 <= lower < word.count_ones()
  claim has_bit(word, result) and (word & mask(result)).count_ones() == lower
  claim never panics

  totals = running_totals(word)

  index = bytes_up_to(totals, lower)
  offset = 8 * index
  below = Int(((totals <<% 8) >> offset) & 0xff)
  byte = (word >> offset) & 0xff
  proof byte_has_the_bit(word, totals, lower, index)
  position = select_from_byte(byte, lower - below)
  proof bit_of_byte(word, offset, position)
  offset + position
}

// Each byte of the result counts the set bits in that byte of the word and those below it.
inline fn running_totals(word: u64) -> u64 {
  claim every i in 0..8 { byte_at(result, i) == (word & mask(8 * i + 8)).count_ones() }

  pairs = word -% ((word >> 1) & (0x55 * each_byte))
  nibbles = (pairs & (0x33 * each_byte)) +% ((pairs >> 2) & (0x33 * each_byte))
  counts = (nibbles +% (nibbles >> 4)) & (0x0f * each_byte)

  counts *% each_byte
}

// Returns how many of the totals are at most `limit`.
inline fn bytes_up_to(totals: u64, limit: Int) -> Int {
  proved require 0 <= limit < byte_at(totals, 7) and every i in 0..8 { byte_at(totals, i) <= 64 }
  proved require every i in 0..7 { byte_at(totals, i) <= byte_at(totals, i + 1) }
  claim 0 <= result < 8
  claim limit < byte_at(totals, result) and (result == 0 or byte_at(totals, result - 1) <= limit)

  // A byte keeps its top bit here if its total is at most `limit`.
  passed = ((u64(limit) | 0x80) *% each_byte -% totals) & (0x80 * each_byte)
  proof subtraction_compares_bytes(totals, limit)
  proof leading_flags(passed)
  passed.count_ones() & 7
}

inline fn select_from_byte(byte: u64, lower: Int) -> Int {
  proved require byte < 256 and 0 <= lower < byte.count_ones()
  claim result < 8 and has_bit(byte, result) and (byte & mask(result)).count_ones() == lower

  proof select_entry_is_right(select_in_byte, byte, lower)
  Int(select_in_byte[8 * Int(byte) + lower])
}
