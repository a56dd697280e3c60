// Measures how far one set raises the process's real memory, and fails if that's over its limit.
// It needs Linux.
import exactset { ExactSet, KeyBits, Refusal, ValueBits }
import io

const usage = """
  usage: memory BYTES KEY_BITS VALUE_BITS insert|reserve|jump|insert_all [KEYS_TO_COPY]
         memory BYTES KEY_BITS VALUE_BITS stay KEYS_TO_COPY
  It grows a set in that way to its limit of BYTES, or with `stay` leaves it as it is. Given
  KEYS_TO_COPY, the set begins as a copy of one that's grown to hold that many.
  It reads these from the environment, and both default to 0:
    OTHER_BYTES   Holds this much other data, which makes the allocator keep larger lists for reuse.
    SHARED_BYTES  Loosens the check by this much, for huge pages that the set shares with that data.
  """

const status_file: Path = "/proc/self/status"

// This covers the set's own record, the stack, rounding to pages and small outgrown tables.
const slack_bytes = 500_000

// Growing by `reserve` passes through the same sizes as inserting does, and with so few keys it's
// much quicker.
const few_keys = 10_000

type Way = insert | reserve | jump | insert_all

// The set to measure. A copy has the number of keys that its original is grown to hold.
type Subject = new_set(Way) | growing_copy(Way, Int) | idle_copy(Int)

data Trial {
  max_bytes: Size,
  key_bits: KeyBits,
  value_bits: ValueBits,
  subject: Subject,
  other_bytes: Int,
  shared_bytes: Int,
}

// What a set began as, what it ended as, and the most memory that it took.
data Measurement { beginning: Text, set: ExactSet, peak_bytes: Int }

fn main() -> u8 { run() }

pub fn run() -> u8 {
  trial = read_trial() else {
    io.print_error(usage)
    return 2
  }

  other = List.filled(trial.other_bytes, u8(1))
  trial.judge(match trial.subject {
    :new_set(way) => trial.measure_new_set(way)
    :growing_copy(way, keys) => trial.measure_growing_copy(way, keys)
    :idle_copy(keys) => trial.measure_idle_copy(keys)
  })

  if other.has(0) { panic("the other memory changed") }
  0
}

fn read_trial() -> Trial? {
  args = Env.args()
  [limit, key_width, value_width, way_name, ..] = args else return none
  way = Way.all.first_where(way => way_name == way.name)
  subject: Subject = match args[4..] {
    [] => :new_set(try way)
    [keys] if way_name == "stay" => :idle_copy(try keys.to_int())
    [keys] => :growing_copy(try way, try keys.to_int())
    else => return none
  }

  Trial {
    max_bytes: try Size.of(try limit.to_int()),
    key_bits: try KeyBits.of(try key_width.to_int()),
    value_bits: try ValueBits.of(try value_width.to_int()),
    subject,
    other_bytes: Env.get("OTHER_BYTES")?.to_int() else 0,
    shared_bytes: Env.get("SHARED_BYTES")?.to_int() else 0,
  }
}

fn Trial.measure_new_set(self, way: Way) -> Measurement {
  source = @source_for(way)
  base_bytes = current_bytes()
  var set = @empty_set()
  peak_bytes = highest_after_growing(edit set, way, source) - base_bytes
  Measurement { beginning: "a new set", set, peak_bytes }
}

fn Trial.measure_growing_copy(self, way: Way, keys: Int) -> Measurement {
  source = @source_for(way)
  base_bytes = current_bytes()
  var original = @filled_set(keys, if way is :reserve { min(keys, few_keys) } else { keys })
  beginning = describe_copy(original)
  var set = original.clone()

  // Linux may at any time make a huge page that takes in some of the original's unused list. That
  // isn't the copy's memory, so the original uses all of its list, which is subtracted.
  original.reserve(original.max_keys())
  peak_bytes = highest_after_growing(edit set, way, source) - base_bytes - original.bytes()
  check_original(original)
  Measurement { beginning, set, peak_bytes }
}

fn Trial.measure_idle_copy(self, keys: Int) -> Measurement {
  original = @filled_set(keys, keys)
  base_bytes = current_bytes()
  set = original.clone()
  peak_bytes = highest_bytes() - base_bytes
  check_original(original)
  Measurement { beginning: describe_copy(original), set, peak_bytes }
}

fn Trial.judge(self, measurement: Measurement) {
  Measurement { beginning, set, peak_bytes } = measurement
  Console.print(
    "{@subject}, {@key_bits} + {@value_bits} bits, from {beginning} to {set.size().with_commas()}: "
      + "a limit of {@max_bytes.with_commas()} peaked at {peak_bytes.with_commas()}"
  )
  if peak_bytes < set.bytes() - slack_bytes { panic("the measurement missed some of the table") }
  if peak_bytes > @max_bytes + slack_bytes + @shared_bytes {
    panic("the set took more memory than its limit")
  }

  if @subject is :idle_copy(_) and peak_bytes > set.bytes() + slack_bytes {
    panic("the set took more than its table")
  }
}

fn Trial.empty_set(self) -> ExactSet { ExactSet(@key_bits, @value_bits, @max_bytes) }

// Returns a set that has room for `room` keys and holds `count`, as far as its limit allows.
fn Trial.filled_set(self, room: Int, count: Int) -> ExactSet {
  var set = @empty_set()
  set.reserve(min(room, set.max_keys()))
  fill(edit set, count)
  set
}

// Returns the set that's to be added, which takes all its memory before the measuring starts.
fn Trial.source_for(self, way: Way) -> ExactSet {
  keys = if way is :insert_all { @empty_set().max_keys() } else { 0 }
  @filled_set(keys, keys)
}

fn describe_copy(original: ExactSet) -> Text {
  "a copy of {original.size().with_commas()} keys in {original.bytes().with_commas()} bytes"
}

fn check_original(original: ExactSet) {
  if original.size() > 0 and not original.has(0) { panic("the original changed") }
}

fn fill(edit set: ExactSet, count: Int) {
  for key in set.size()..min(count, set.max_keys()) { set.insert(u64(key)) }
}

fn grow(edit set: ExactSet, way: Way, source: ExactSet) {
  match way {
    :insert => {
      fill(edit set, set.max_keys())
      set.insert(u64(set.size())) catch Refusal.full | Refusal.key_too_wide { return }
      panic("a full set took another key")
    }
    :reserve => {
      fill(edit set, few_keys)
      for doublings in 1..set.max_keys().bit_width() { set.reserve(1 << doublings) }
      set.reserve(set.max_keys())
    }
    :jump => {
      fill(edit set, 100_000)
      set.reserve(set.max_keys())
    }
    :insert_all => set.insert_all(source)
  }
}

// Each set is checked after a reading, so that it isn't freed before it. Once memory has been given
// back, Linux only has a rough figure for the peak, which can be too low.
fn highest_after_growing(edit set: ExactSet, way: Way, source: ExactSet) -> Int {
  grow(edit set, way, source)
  bytes = highest_bytes()
  if set.size() < source.size() { panic("some keys weren't added") }
  bytes
}

fn current_bytes() -> Int {
  // The first reading loads the code that reads.
  _ = status_bytes("VmRSS:")
  status_bytes("VmRSS:")
}

fn highest_bytes() -> Int { status_bytes("VmHWM:") }

// Reads a line such as "VmHWM:  1234 kB".
fn status_bytes(field: Str) -> Int {
  status = io.read_text(status_file)
  line = status.lines().first_where(line => line.starts_with(field)) else panic("no such field")
  1024 * (line.words().get(1)?.to_int() else panic("the field isn't a number"))
}
