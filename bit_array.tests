import random

// Each function is compared with the same job on a list of Bools.
fn bools(words: [u64]) -> List<Bool> {
  List.filled_by(64 * words.size, at => (words[at / 64] >> (at % 64)) % 2 == 1)
}

fn random_words(seed: u64) -> List<u64> {
  var rng = random.new(seed)
  List.filled_by(8, _ => rng.next())
}

test mask {
  0  => 0
  1  => 1
  63 => 0x7fff_ffff_ffff_ffff
  64 => 0xffff_ffff_ffff_ffff
}

test "a bit is set or cleared alone" (seed: u64, at: u8, is_on: Bool) {
  var words = random_words(seed), model = bools(words)
  set(edit words, at, is_on)
  model[at] = is_on
  expect bools(words) == model and is_set(words, at) == is_on
}

test "a field reads back, and leaves its neighbors alone" (
  seed: u64,
  at: u8,
  width: Width,
  n: u64,
) {
  var words = random_words(seed), model = bools(words)
  value = n & mask(width)
  write_field(edit words, at, width, value)
  for i in 0..width { model[Int(at) + i] = (value >> i) % 2 == 1 }
  expect bools(words) == model and read_field(words, at, width) == value
}

fn check_move(seed: u64, source: Int, target: Int, count: Int) {
  var words = random_words(seed), model = bools(words)
  move(edit words, source, target, count)
  model.copy_items(source, target, count)
  expect bools(words) == model
}

type Position = Int where 0 <= it < 192

test "a move copies just its range" (seed: u64, source: Position, target: Position, count: u8) {
  check_move(seed, source, target, Int(count) + 1)
}

test "a move works at the edges of words" {
  check_move(1, each(0, 1, 63, 64, 65), each(0, 1, 63, 64, 65, 186), each(1, 63, 64, 65, 128, 200))
}

test "a move needs only one word after its range" {
  var words: [u64; 2] = [1 << 63, 0]
  move(edit words, 1, 0, 63)
  expect words == [3 << 62, 0]
}

test "clearing stops at the ends of its range" (seed: u64, start: u8) {
  var words = random_words(seed), model = bools(words)
  clear(edit words, start, 256)
  model[start..256].fill(false)
  expect bools(words) == model
}

test "searches find each set bit" (words: [u64; 4]) {
  model = bools(words)
  ones = List.filled_by(256, at => at).filter(at => model[at])
  for at in 0..=256 {
    before = ones.count(one => one < at)
    if before < ones.size { expect next_set(words, at) == ones[before] }
    if before > 0 {
      expect previous_set(words, at) == ones[before - 1]
      for n in [1, (before + 1) / 2, before] {
        expect nth_set_before(words, at, n) == ones[before - n]
      }
    }
  }
}
