// Why each step of growth holds more keys than the last, and takes more memory, and why the
// last step holds the most that the limit allows.

part of layout

pub proof fn more_blocks_hold_more(small: Layout, large: Layout) {
  require small.key_bits == large.key_bits, small.blocks <= large.blocks
  claim small.capacity() <= large.capacity()

  prove small.has_slot_for_every_key() or small.slots() <= 1 << small.key_bits
}

// This needs the smaller to be a power of two. Just short of one, the slots are still a bit wider.
pub proof fn more_blocks_cost_more(small: Layout, large: Layout) {
  require small.key_bits == large.key_bits, small.value_bits == large.value_bits
  require small.blocks == large.blocks
    or (small.blocks < large.blocks and u64(small.blocks).is_power_of_two())
  claim small.bytes() <= large.bytes()
  claim small.bytes() - 8 * small.blocks <= large.bytes() - 8 * large.blocks

  if small.blocks < large.blocks { doublings_fit(u64(small.blocks), u64(large.blocks)) }
}

proof fn doublings_fit(small: u64, large: u64) {
  require small.is_power_of_two(), small < large

  spec doublings = large.bit_width() - small.bit_width()
  claim doublings >= 0 and small * (doublings + 1) <= large

  prove small == 1 << (small.bit_width() - 1) and large >= 1 << (large.bit_width() - 1)
  mul_monotonic(doublings + 1, 1 << doublings, small)
}

proof fn every_key_is_the_most(layout: Layout, max_bytes: Int) {
  require layout.has_slot_for_every_key()
  claim layout.holds_most_within(max_bytes)

  prove every other: Layout {
    other.key_bits != layout.key_bits or other.capacity() <= layout.capacity()
  } by {
    if other.blocks <= layout.blocks { more_blocks_hold_more(other, layout) }
  }
}

proof fn no_more_blocks_fit(layout: Layout, doubled: Layout, chosen: Layout, max_bytes: Int) {
  require u64(layout.blocks).is_power_of_two(), layout.bytes() <= max_bytes < doubled.bytes()
  require layout.can_grow_to(doubled), doubled.blocks == 2 * layout.blocks
  require chosen.key_bits == layout.key_bits, chosen.value_bits == layout.value_bits
  require chosen.blocks == max_bytes / layout.block_bytes()
  claim chosen.holds_most_within(max_bytes)

  prove every other: Layout {
    if other.key_bits == layout.key_bits
        and other.value_bits == layout.value_bits
        and other.bytes() <= max_bytes {
      other.capacity() <= chosen.capacity()
    }
  } by {
    if other.blocks >= doubled.blocks {
      more_blocks_cost_more(doubled, other)
    } else {
      mul_monotonic(layout.block_bytes(), other.block_bytes(), other.blocks)
      more_blocks_hold_more(other, chosen)
    }
  }
}
