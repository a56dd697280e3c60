// Grows a table inside its own words, so that there's never a second table beside the first.
//
// Every layout keeps the keys in the same order, and a larger one never has wider entries. So one
// pass upward can rewrite the entries and pack them at the start, and one pass downward can spread
// them out to their new homes. Neither overwrites anything that it has yet to read.

part of slots

// Changes to a larger layout. `room_bytes` is how much memory to set aside, counting the table.
pub fn Table.grow(edit self, larger: Layout, room_bytes: Int) {
  require larger.blocks > @layout.blocks, @layout.bytes() <= larger.bytes() <= room_bytes

  // The new homes are written while the old entries and starts are still being read.
  require larger.bytes() - 8 * larger.blocks >= @layout.bytes() - 8 * @layout.blocks

  @words.reserve_exact(room_bytes / 8 - @words.size)
  @words.grow_to(larger.bytes() / 8, 0)
  @pack(larger)

  old_starts = @starts()
  old_blocks = @layout.blocks
  @layout = larger
  @words.copy_items(old_starts >> 6, @starts() >> 6, old_blocks)
  clear(edit @words, @size * larger.entry_bits(), @starts())
  clear(edit @words, @starts() + @size, @homes())
  @spread()
}

// Rewrites the entries for the larger layout, with no gaps between them, and writes its row of
// homes. Their start bits are left in the old row.
fn Table.pack(edit self, larger: Layout) {
  claim never allocates

  // The old homes go at the far end of the new row. A key's new home is then never beyond its old
  // one, so each old bit has been read and cleared before a new one can land on it.
  new_homes = 64 * (@words.size - larger.blocks)
  old_homes = 64 * (@words.size - @layout.blocks)
  @words.copy_items(@homes() >> 6, old_homes >> 6, @layout.blocks)
  clear(edit @words, new_homes, old_homes)

  var packed = 0, old_home = -1, new_home = -1
  for slot in 0..@layout.slots() {
    remainder = @remainder(slot)
    if @is_start(slot) {
      old_home = next_set(@words, old_homes + old_home + 1) - old_homes
      set(edit @words, old_homes + old_home, false)
    } else if remainder == 0 {
      continue
    }

    address = larger.split(@layout.join(Address { home: old_home, remainder }))
    value = @value(slot)
    at = packed * larger.entry_bits()
    write_field(edit @words, at, larger.remainder_bits, address.remainder)
    write_field(edit @words, at + larger.remainder_bits, larger.value_bits, value)
    set(edit @words, @starts() + packed, address.home != new_home)
    set(edit @words, new_homes + address.home, true)
    new_home = address.home
    packed += 1
  }
}

// Moves each packed entry up to its home, or as near to it as the entries above allow.
fn Table.spread(edit self) {
  claim never allocates

  var home = @layout.slots(), slot = @layout.slots(), is_last_of_run = true
  for packed in reverse 0..@size {
    if is_last_of_run { home = previous_set(@words, @homes() + home) - @homes() }
    slot = min(home, slot - 1)

    // The rest fill the table from its first slot, and their homes are among them.
    if slot <= packed { return }

    is_start = @is_start(packed)
    @set_entry(slot, @remainder(packed), @value(packed), is_start)
    @set_entry(packed, 0, 0, false)
    is_last_of_run = is_start
  }
}
