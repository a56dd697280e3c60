// Returns the bytes, the slots, the bits of remainder and the capacity of the layout that's chosen.
fn chosen(key_bits: KeyBits, value_bits: Width, max_bytes: Size) -> (Int, Int, Int, Int)? {
  layout = try largest_within(key_bits, value_bits, max_bytes)
  (layout.bytes(), layout.slots(), layout.remainder_bits, layout.capacity())
}

test chosen {
  64, 0, 479           => none
  64, 0, 480           => (480, 64, 58, 57)
  32, 0, 1_835_008     => (1_835_008, 1_048_576, 12, 943_718)
  32, 0, 1_835_007     => (1_834_920, 978_624, 13, 880_761)
  48, 2, 1_000_000_000 => (1_000_000_000 - 64, 333_333_312, 20, 299_999_980)
  16, 3, 1 << 56       => (40_960, 65_536, 0, 65_536)
  1, 0, 1000           => (16, 64, 0, 2)
}

// Works out a table's size from the spec's words.
fn plain_bytes(key_bits: Int, value_bits: Int, slots: Int) -> Int {
  var stored = key_bits, distinct_homes = 2
  while distinct_homes <= slots and stored > 0 {
    stored -= 1
    distinct_homes *= 2
  }

  slots * (stored + value_bits + 2) / 8
}

test "no layout that fits has more slots to use" (
  key_bits: KeyBits,
  value_bits: Width,
  limit: u16,
) {
  var most_slots = 0
  for slots in 64..=4 * Int(limit) by 64 {
    is_useful = slots == 64 or u64(slots - 1) <= mask(key_bits)
    if is_useful and plain_bytes(key_bits, value_bits, slots) <= limit { most_slots = slots }
  }

  if largest_within(key_bits, value_bits, limit) is some(layout) {
    expect layout.slots() == most_slots
    expect layout.bytes() == plain_bytes(key_bits, value_bits, most_slots)
  } else {
    expect most_slots == 0
  }
}

test "each step of growth holds more keys, and fits the limit" (
  key_bits: KeyBits,
  value_bits: Width,
  limit: Size,
) {
  for max_bytes in [12_345, 1 << 56, max(limit, 1000)] {
    largest = try largest_within(key_bits, value_bits, max_bytes)
    var step = largest.step_for(0)
    while step != largest {
      next = largest.step_for(step.capacity() + 1)
      expect step.capacity() < next.capacity() and step.bytes() <= next.bytes() <= max_bytes
      step = next
    }
  }
}

test "a key comes back from its address" (key_bits: KeyBits, limit: Size, n: u64) {
  for max_bytes in [500, 12_345, 999_999_999, 1 << 56, max(limit, 500)] {
    layout = try largest_within(key_bits, 0, max_bytes)

    // The last two have the first and last hashes.
    for key in [n & mask(key_bits), 0, unscramble(mask(key_bits), key_bits)] {
      address = layout.address_of(key)
      expect 0 <= address.home < layout.slots() and address.remainder <= mask(layout.remainder_bits)
      expect layout.key_at(address) == key
    }
  }
}

test "addresses are in the order of their hashes, and no two are the same" {
  layout = Layout(11, 0, each(1, 2, 3, 5, 7, 15, 17, 31, 32))
  var previous = (-1, u64(0))
  for n in 0..1 << 11 {
    hash = u64(n) << 53
    address = layout.split(hash)
    expect previous < (address.home, address.remainder) and layout.join(address) == hash
    previous = (address.home, address.remainder)
  }
}
