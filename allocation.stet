// The plan for a table's memory: how large a list it asks for, and when it moves to a new one.
//
// A table begins in a list of its own size, which is extended as it grows. While it's still small,
// it *moves* once, to a new list that's large enough for the largest table that its limit allows.
// The system gives that list no real memory until it's written. Under a limit so low that even the
// first table is due to move, the first list is extended to that size instead.
//
// Stet has two allocators. The *task allocator* serves programs that use tasks, and development
// builds. The *plain allocator* serves all others. Stet doesn't promise how they behave, so the
// memory scripts in test/ measure both.
//
// The move is for the plain allocator. It rounds a large list that it extends up to whole huge
// pages, which would pass the limit. It doesn't do that to a new list.

const kib = 1024
const mib = 1024 * kib

// Either allocator may keep an outgrown list of up to 32 MiB, which would count against the limit.
// So a table that has a limit only leaves a list that's too small to matter, or too large to keep.
const small_list_bytes = 256 * kib
const large_list_bytes = 64 * mib

// The plain allocator keeps about 2 MB of small outgrown lists, which matters under a low limit. So
// a table moves once it's this fraction of its limit, even if its list is still small.
const early_move_divisor = 1024

// A table that moves is in two lists for a moment, and a task is charged for both. It's allowed 1%
// more than the limit, so a table that grows to this fraction, a little under 1%, always moves.
const late_move_divisor = 128

// Setting memory aside can take a huge page at once. So the copy of a small table takes no more
// than that table until it grows, if it's within this fraction of its limit.
const small_copy_divisor = 16

pub data Plan {
  // How much memory to ask for, counting the table.
  list_bytes: Int,
  // Whether the table will move out of that list, if it grows far enough.
  is_yet_to_move: Bool,
}

// The plan for a table of this size, which may grow as far as `largest_bytes`.
pub fn plan_for(table_bytes: Int, largest_bytes: Int, max_bytes: Size) -> Plan {
  if should_set_aside_all(table_bytes, max_bytes) {
    return Plan { list_bytes: largest_bytes, is_yet_to_move: false }
  }

  has_limit = max_bytes != Size.largest()
  list_bytes = if has_limit and table_bytes > small_list_bytes {
    max(table_bytes, min(large_list_bytes, largest_bytes))
  } else {
    table_bytes
  }

  Plan { list_bytes, is_yet_to_move: true }
}

pub fn plan_for_copy(table_bytes: Int, largest_bytes: Int, max_bytes: Size) -> Plan {
  if table_bytes <= min(small_list_bytes, max_bytes / small_copy_divisor) {
    return Plan { list_bytes: table_bytes, is_yet_to_move: true }
  }

  plan_for(table_bytes, largest_bytes, max_bytes)
}

fn should_set_aside_all(table_bytes: Int, max_bytes: Size) -> Bool {
  // A limit above 8.6 GB waits for as long as it can, since it may be more than the machine is able
  // to set aside.
  latest_bytes = max_bytes / late_move_divisor
  if latest_bytes > large_list_bytes { return table_bytes >= latest_bytes }
  table_bytes >= max_bytes / early_move_divisor or table_bytes > small_list_bytes
}

// Setting aside the whole of a very high limit too soon once ended the program for lack of memory.
test should_set_aside_all {
  400_000_000, 64_000_000_000 => false
  600_000_000, 64_000_000_000 => true
  1 << 40, 1 << 56            => false
  1000, 1_000_000             => true
  1000, 100_000_000           => false
  250_000, 1_000_000_000      => false
  300_000, 1_000_000_000      => true
}

const huge_page_bytes = 2 * mib

// The task allocator rounds a list in this range up to one of a few sizes. If the list reaches
// halfway into its last huge page, it gets all of that page.
const min_rounded_bytes = 3 * mib
const max_rounded_bytes = 32 * mib

// It gives no huge pages to a list that begins as a stub, and is then extended up to this size.
const stub_bytes = 64 * kib
const max_extended_bytes = 10 * mib

// Returns an empty list that can take `list_bytes`. Each of its two tricks keeps the task allocator
// from adding the rest of a huge page.
pub fn empty_list(list_bytes: Int) -> List<u64> {
  claim result.size == 0

  var words = List<u64>()
  would_be_rounded = min_rounded_bytes < list_bytes <= max_rounded_bytes
    and list_bytes % huge_page_bytes > huge_page_bytes / 2
  if would_be_rounded and list_bytes <= max_extended_bytes {
    words.reserve_exact(stub_bytes / 8)
  } else if would_be_rounded {
    // This one stops short of halfway, so it ends in ordinary pages. It's freed without being
    // written, and the task allocator then hands out the same memory again.
    //
    // It's only made where it's needed. Once the plain allocator has freed a list, it puts lists of
    // that size among the program's other data, where they can share huge pages.
    var shorter = List<u64>()
    shorter.reserve_exact((list_bytes - huge_page_bytes / 2) / 8)
  }

  words.reserve_exact(list_bytes / 8)
  words
}
