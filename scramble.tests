test "unscrambling gives the key back, at every width" (n: u64) {
  for width in 1..=64 {
    key = n & mask(width)
    hash = scramble(key, width)
    expect hash <= mask(width) and unscramble(hash, width) == key
  }
}

test "no two small keys have the same hash" {
  width = each(1..13)
  keys = List.filled_by(1 << width, n => u64(n))
  expect keys.map(key => scramble(key, width)).sorted() == keys
}

test "keys that differ in only a few neighboring bits are spread evenly" {
  width = each(16, 25, 36, 48, 64)
  for shift in 0..=width - 12 by 4 {
    var counts = [0; 32]
    for n in 0..4096 {
      counts[Int(scramble(u64(n) << shift, width) >> (width - 5))] += 1
    }

    // The mean is 128, and by chance the deviation would be 11.
    expect counts.all(count => 80 <= count <= 176)
  }
}
