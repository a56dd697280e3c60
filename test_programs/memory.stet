// Grows a set to its limit, and fails if the process's real memory ever rose by more than that.
// Its arguments are the limit in bytes, the widths of a key and a value, and how to grow. Given a
// number of keys too, it starts from a copy of a set that's grown to hold that many. It needs
// Linux.
import exactset { ExactSet, KeyBits, Refusal, ValueBits }
import io

const status_file: Path = "/proc/self/status"

// This covers the set's own record, the stack, and rounding to pages.
const slack_bytes = 500_000

type Way = insert | reserve | jump | insert_all | stay

// Reads a line such as "VmHWM:  1234 kB".
fn status_bytes(field: Str) -> Int {
  status = io.read_text(status_file)
  line = status.lines().first_where(line => line.starts_with(field)) else panic("no such field")
  1024 * (line.words().get(1)?.to_int() else panic("the field isn't a number"))
}

fn fill(edit set: ExactSet, count: Int) {
  for key in set.size()..min(count, set.max_keys()) { set.insert(u64(key)) }
}

fn grow(edit set: ExactSet, way: Way, source: ExactSet) {
  match way {
    :insert => {
      fill(edit set, set.max_keys())
      set.insert(u64(set.size())) catch Refusal.full | Refusal.key_too_wide { return }
      panic("a full set took another key")
    }
    // This passes through the same sizes as inserting does, and is much quicker.
    :reserve => {
      fill(edit set, 10_000)
      for doublings in 1..set.max_keys().bit_width() { set.reserve(1 << doublings) }
      set.reserve(set.max_keys())
    }
    :jump => {
      fill(edit set, 100_000)
      set.reserve(set.max_keys())
    }
    :insert_all => set.insert_all(source)
    :stay => {}
  }
}

fn main() -> u8 { measure() }

pub fn measure() -> u8 {
  args = Env.args()
  [limit, key_width, value_width, way_name, ..] = args else return usage()
  max_bytes = Size.of(limit.to_int() else -1) else return usage()
  key_bits = KeyBits.of(key_width.to_int() else -1) else return usage()
  value_bits = ValueBits.of(value_width.to_int() else -1) else return usage()
  way = Way.all.first_where(way => way_name == way.name) else return usage()
  if args.size > 5 { return usage() }
  is_copy = args.size == 5

  // The allocator keeps larger lists for reuse once a process has much else in memory.
  other_bytes = Env.get("OTHER_BYTES")?.to_int() else 0
  other = List.filled(other_bytes, u8(1))

  // This allows for huge pages that a table shares with that data, which its limit doesn't count.
  shared_bytes = Env.get("SHARED_BYTES")?.to_int() else 0

  // The set that's to be added takes all its memory before the measuring starts.
  var source = ExactSet(key_bits, value_bits, max_bytes)
  if way is :insert_all {
    source.reserve(source.max_keys())
    fill(edit source, source.max_keys())
  }

  // The first reading loads the code that reads.
  _ = status_bytes("VmRSS:")
  empty_bytes = status_bytes("VmRSS:")

  var original = ExactSet(key_bits, value_bits, max_bytes)
  if is_copy {
    keys = args[4].to_int() else return usage()
    original.reserve(min(keys, original.max_keys()))
    fill(edit original, if way is :reserve { min(keys, 10_000) } else { keys })
  }

  var base_bytes = status_bytes("VmRSS:")
  start = if is_copy {
    "a copy of {original.size().with_commas()} keys in {original.bytes().with_commas()} bytes"
  } else {
    "a new set"
  }

  var set = if is_copy { original.clone() } else { ExactSet(key_bits, value_bits, max_bytes) }

  // Linux may at any time make a huge page that takes in some of the original's unused room. That
  // isn't the copy's memory, so the original takes all of its room, which is subtracted.
  if is_copy and way is not :stay {
    original.reserve(original.max_keys())
    base_bytes = empty_bytes + original.bytes()
  }

  grow(edit set, way, source)
  peak = status_bytes("VmHWM:") - base_bytes

  Console.print(
    "{way.name}, {key_bits} + {value_bits} bits, from {start} to {set.size().with_commas()}: "
      + "a limit of {max_bytes.with_commas()} peaked at {peak.with_commas()}"
  )
  if other.has(0) { panic("the other memory changed") }
  if original.size() > 0 and not original.has(0) { panic("the original changed") }
  if set.size() < source.size() { panic("some keys weren't added") }
  if peak < set.bytes() - slack_bytes { panic("the measurement missed some of the table") }
  if peak > max_bytes + slack_bytes + shared_bytes {
    panic("the set took more memory than its limit")
  }

  if way is :stay and peak > set.bytes() + slack_bytes { panic("the set took more than its table") }
  0
}

fn usage() -> u8 {
  Log.line(
    "usage: memory BYTES KEY_BITS VALUE_BITS insert|reserve|jump|insert_all|stay [KEYS_TO_COPY]"
  )
  2
}
