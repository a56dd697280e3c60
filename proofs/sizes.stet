// Why each step of growth holds more keys than the last, and takes more memory.

part of layout

pub proof fn more_blocks_hold_more(small: Layout, large: Layout) {
  require small.key_bits == large.key_bits, small.blocks <= large.blocks
  claim small.capacity() <= large.capacity()

  prove large.remainder_bits <= small.remainder_bits
  prove small.has_slot_for_every_key() or small.slots() <= 1 << small.key_bits
}

// This needs the smaller to be a power of two. Just short of one, the slots are still a bit wider.
pub proof fn more_blocks_cost_more(small: Layout, large: Layout) {
  require small.key_bits == large.key_bits, small.value_bits == large.value_bits
  require small.blocks == large.blocks
    or (small.blocks < large.blocks and u64(small.blocks).is_power_of_two())
  claim small.bytes() <= large.bytes()
  claim small.bytes() - 8 * small.blocks <= large.bytes() - 8 * large.blocks

  spec doublings = u64(large.blocks).bit_width() - u64(small.blocks).bit_width()
  spec width = large.entry_bits() + 1
  if small.blocks < large.blocks {
    doublings_fit(u64(small.blocks), u64(large.blocks))
    prove small.entry_bits() + 1 <= width + doublings
    mul_monotonic(1, width, doublings)
    mul_monotonic(small.entry_bits() + 1, width * (doublings + 1), small.blocks)
    mul_monotonic(small.blocks * (doublings + 1), large.blocks, width)
  }
}

proof fn doublings_fit(small: u64, large: u64) {
  require small.is_power_of_two(), small < large

  spec doublings = large.bit_width() - small.bit_width()
  claim doublings >= 0 and small * (doublings + 1) <= large

  prove small == 1 << (small.bit_width() - 1) and large >= 1 << (large.bit_width() - 1)
  shift_of_sum(small.bit_width() - 1, doublings)
  prove doublings + 1 <= 1 << doublings
  mul_monotonic(doublings + 1, 1 << doublings, small)
}
