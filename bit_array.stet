// Treats a slice of words as one long row of bits. Bit 0 is the lowest bit of the first word.
//
// A field may cross from one word into the next. To handle that without a branch, reads and writes
// of fields always touch the following word too, so the slice needs a word after the last field.

pub type Width = Int where 0 <= it <= 64

// Returns a word whose lowest `width` bits are set.
pub inline fn mask(width: Width) -> u64 {
  claim Int(result) == (1 << width) - 1

  ((u64(1) << (width & 63)) - 1) | (u64(0) -% u64(width >> 6))
}

pub inline fn is_set(words: [u64], at: Int) -> Bool { ((words[at >> 6] >> (at & 63)) & 1) == 1 }

pub inline fn set(edit words: [u64], at: Int, is_on: Bool) {
  edit word = words[at >> 6]
  word = (word & ~(u64(1) << (at & 63))) | (u64(Int(is_on)) << (at & 63))
}

// Returns the 64 bits that begin at `at`.
pub inline fn word_at(words: [u64], at: Int) -> u64 {
  offset = at & 63

  // The second shift is made in two steps, because it's by 64 when the offset is 0.
  (words[at >> 6] >> offset) | ((words[(at >> 6) + 1] <<% 1) <<% (63 - offset))
}

pub inline fn read_field(words: [u64], at: Int, width: Width) -> u64 {
  word_at(words, at) & mask(width)
}

pub inline fn write_field(edit words: [u64], at: Int, width: Width, value: u64) {
  require value <= mask(width)

  offset = at & 63
  changes = read_field(words, at, width) ^ value
  words[at >> 6] ^= changes <<% offset
  words[(at >> 6) + 1] ^= (changes >> 1) >> (63 - offset)
}

// Copies `count` bits from one position to another. The two ranges may overlap.
pub fn move(edit words: [u64], source: Int, target: Int, count: Int) {
  require count >= 1

  // The target's first and last words, which may be the same one, can be only partly written.
  first = target >> 6
  last = (target + count - 1) >> 6
  head_size = min(count, 64 - (target & 63))
  tail_size = min(count, ((target + count - 1) & 63) + 1)
  head = read_field(words, source, head_size)
  tail = read_field(words, source + count - tail_size, tail_size)

  distance = target - source
  if distance > 0 {
    for i in reverse first + 1..last { words[i] = word_at(words, 64 * i - distance) }
  } else {
    for i in first + 1..last { words[i] = word_at(words, 64 * i - distance) }
  }

  write_in_word(edit words[first], target & 63, head_size, head)
  write_in_word(edit words[last], (target + count - tail_size) & 63, tail_size, tail)
}

inline fn write_in_word(edit word: u64, offset: Int, width: Width, value: u64) {
  word = (word & ~(mask(width) <<% offset)) | (value <<% offset)
}

// Clears the bits from `start` up to `end`.
pub fn clear(edit words: [u64], start: Int, end: Int) {
  require start <= end, end % 64 == 0

  if start % 64 != 0 { words[start >> 6] &= mask(start & 63) }
  words[(start + 63) >> 6..end >> 6].fill(0)
}

// Returns the position of the first set bit at or after `start`. There has to be one.
pub inline fn next_set(words: [u64], start: Int) -> Int {
  var index = start >> 6, word = words[start >> 6] & ~mask(start & 63)
  while word == 0 {
    index += 1
    word = words[index]
  }

  64 * index + word.trailing_zeros()
}

// Returns the position of the last set bit before `end`. There has to be one.
pub inline fn previous_set(words: [u64], end: Int) -> Int {
  last = end - 1
  var index = last >> 6, word = words[last >> 6] & mask((last & 63) + 1)
  while word == 0 {
    index -= 1
    word = words[index]
  }

  64 * index + 63 - word.leading_zeros()
}

// Returns the position of the `n`th set bit before `end`, where the nearest is the first.
pub inline fn nth_set_before(words: [u64], end: Int, n: Int) -> Int {
  require n >= 1

  last = end - 1
  var index = last >> 6, word = words[last >> 6] & mask((last & 63) + 1)
  var passed = word.count_ones()
  while passed < n {
    index -= 1
    word = words[index]
    passed += word.count_ones()
  }

  64 * index + select(word, passed - n)
}

const each_byte: u64 = 0x0101_0101_0101_0101

// Entry `8 * byte + rank` is the position in that byte of the set bit with `rank` others below it.
const select_in_byte: List<u8> = List.filled_by(256 * 8, entry => {
  var byte = u64(entry / 8)
  for _ in 0..entry % 8 { byte &= byte -% 1 }
  u8(byte.trailing_zeros())
})

// Returns the position of the set bit that has `rank` others below it, without a branch.
inline fn select(word: u64, rank: Int) -> Int {
  pairs = word -% ((word >> 1) & (0x55 * each_byte))
  nibbles = (pairs & (0x33 * each_byte)) +% ((pairs >> 2) & (0x33 * each_byte))

  // Each byte of this counts the set bits in that byte of the word and those below it.
  totals = ((nibbles +% (nibbles >> 4)) & (0x0f * each_byte)) *% each_byte

  // A byte keeps its top bit here if its total is at most `rank`, so that the wanted bit is above
  // it.
  passed = ((u64(rank) | 0x80) *% each_byte -% totals) & (0x80 * each_byte)
  offset = (8 * passed.count_ones()) & 63
  below = Int(((totals <<% 8) >> offset) & 0xff)
  offset + Int(select_in_byte[8 * Int((word >> offset) & 0xff) + rank - below])
}
