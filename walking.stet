// Goes through a table that may change between steps.
//
// An entry's slot changes as others come and go, and as the table grows, but its hash never does.
// So a walk fixes an order of all the hashes when it starts, and only remembers how far it has
// come.
//
// It cuts the hashes into equal *spans*, each about a block of the table that it starts on. Within
// a span they rise, as a table's entries do. The spans take turns as a listing's blocks do, and for
// the same reason: otherwise a caller's changes would all crowd into one part of a table.

part of slots

pub type Cursor {
  // The value that an entry needs in order to be given, if any.
  pub readonly wanted: u64?,
  // How many of a hash's top bits say which span it's in.
  span_bits: Int where 1 <= it <= 52,
  // How many spans are behind it, and how many hashes of the next one.
  turn: Size = 0,
  passed: u64 = 0,
}

pub fn Table.cursor(self, wanted: u64?) -> Cursor {
  Cursor { wanted, span_bits: max(u64(@layout.blocks - 1).bit_width(), 1) }
}

// Moves past the next entry that's wanted, and returns it.
pub fn Cursor.step(edit self, table: Table) -> Entry? {
  proved require table.is_valid()

  last_offset = mask(64 - @span_bits)
  while @turn < 1 << @span_bits {
    first = u64(reversed(@turn, @span_bits)) <<% (64 - @span_bits)
    if @passed <= last_offset
        and table.first_between(first + @passed, first + last_offset, @wanted) is some(found) {
      @passed = found.hash - first + 1
      return Entry { key: table.layout.key_of(found.hash), value: found.value }
    }

    @turn += 1
    @passed = 0
  }

  none
}

data Found { hash: u64, value: u64 }

// Returns the wanted entry that has the lowest hash from `low` to `high`.
inline fn Table.first_between(self, low: u64, high: u64, wanted: u64?) -> Found? {
  proved require @is_valid()

  first_home = @layout.split(low).home
  var slot = @run_of(first_home).slot
  for home in first_home..@layout.split(high).home + 1 {
    if not @is_home(home) { continue }
    slot = next_set(@words, @starts() + slot) - @starts()
    loop {
      value = @value(slot)
      if wanted is none or wanted == value {
        hash = @layout.join(Address { home, remainder: @remainder(slot) })
        if low <= hash <= high { return Found { hash, value } }
      }

      slot += 1
      if not @continues_run(slot) { break }
    }
  }

  none
}
