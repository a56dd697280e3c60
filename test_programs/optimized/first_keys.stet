// Times programs that keep or drop the first keys of a listing or a walk, against ones that choose
// as many keys in another way. They'd take quadratic time if those keys always had similar hashes.
//
// The two sides of each comparison take short turns, so that a busy machine slows both alike.
import exactset { ExactSet }
import /test/support/sets { first_keys, ranged, Way }
import /test/support/timing { check_in_time }

// Which of a set's keys to keep or drop.
type Choice = first(Way, Int) | after_first(Way, Int) | every_other | lowest(Int)

fn Choice.keys(self, set: ExactSet) -> List<u64> {
  match self {
    :first(way, count) => first_keys(set, way, count)
    :after_first(way, count) => copy first_keys(set, way, set.size())[count..]
    :every_other => {
      keys = first_keys(set, :by_walk, set.size())
      List.filled_by(keys.size / 2, n => keys[2 * n])
    }
    :lowest(count) => copy set.keys().list().sorted()[..count]
  }
}

// Passes counting numbers through a set, and drops some whenever it's full.
type Stream { set: ExactSet, to_drop: Choice, next: u64 = 0 }

fn Stream.new(to_drop: Choice, max_bytes: Size = 1_000_000) -> Stream {
  Stream { set: ExactSet(64, 2, max_bytes), to_drop }
}

fn Stream.pass(edit self, count: Int) {
  for _ in 0..count {
    if @set.size() == @set.max_keys() {
      for key in @to_drop.keys(@set) { @set.remove(key) }
    }

    @set.insert(@next)
    @next += 1
  }
}

// Makes sets of counting numbers, and keeps some keys of each in a main set.
type Gatherer { all: ExactSet, size: Int, to_keep: Choice, adds_sets: Bool, next: u64 = 0 }

fn Gatherer.new(size: Int, to_keep: Choice, adds_sets: Bool = false) -> Gatherer {
  Gatherer { all: ExactSet(64, 2), size, to_keep, adds_sets }
}

fn Gatherer.gather(edit self, sets: Int) {
  for _ in 0..sets {
    var side = ExactSet(64, 2)
    for _ in 0..@size {
      side.insert(@next)
      @next += 1
    }

    if @adds_sets {
      var kept = ExactSet(64, 2)
      for key in @to_keep.keys(side) { kept.insert(key) }
      @all.insert_all(kept)
    } else {
      for key in @to_keep.keys(side) { @all.insert(key) }
    }
  }
}

const turns = 100

// Panics if `work` takes over `factor` times as long as `baseline`, over all their turns.
fn compare<E>(name: Str, factor: Int, work: fn() fails E, baseline: fn() fails E) {
  var time = 0s, baseline_time = 0s
  for _ in 0..turns {
    start = Clock.monotonic()
    work()
    middle = Clock.monotonic()
    baseline()
    time += middle - start
    baseline_time += Clock.monotonic() - middle
  }

  Console.print("{name}: {time.ms()} ms, against {baseline_time.ms()} ms")
  if time > baseline_time * factor { panic("that took too long") }
}

fn check_size(set: ExactSet, size: Int) {
  if set.size() != size { panic("a set has the wrong size") }
}

// Passes 5 million keys through a set that holds 141,120.
fn check_drops_quickly(to_drop: Choice) {
  var stream = Stream(to_drop), quick = Stream(:every_other)
  count = 5_000_000 / turns
  compare("drop {to_drop}", 3, () => stream.pass(count), () => quick.pass(count))
  check_size(stream.set, 131_360)
}

// Compares the fifth `count` keys with the second, and returns the set after them.
fn check_drops_steadily(to_drop: Choice, max_bytes: Size, count: Int) -> ExactSet {
  var late = Stream(to_drop, max_bytes)
  late.pass(count)
  var early = Stream { set: late.set.clone(), to_drop, next: late.next }
  late.pass(3 * count)
  name = "drop {to_drop}, late and early"
  compare(name, 2, () => late.pass(count / turns), () => early.pass(count / turns))
  late.set
}

fn check_keeps_quickly(way: Way, sets: Int, size: Int, kept: Int, adds_sets: Bool = false) {
  var gatherer = Gatherer(size, :first(way, kept), adds_sets), quick = Gatherer(size, :lowest(kept))
  name = "keep {kept} of {size} {way}{if adds_sets { ", by adding sets" } else { "" }}"
  compare(name, 3, () => gatherer.gather(sets / turns), () => quick.gather(sets / turns))
  check_size(gatherer.all, sets * kept)
}

// Removes the first key of a new listing until there's none, and returns how many went.
fn drain(edit set: ExactSet) -> Int {
  var removals = 0
  while set.keys().first() is some(key) {
    set.remove(key)
    removals += 1
  }

  removals
}

fn check_drains_quickly() {
  var set = ranged(64, 2, 0, 999_999)
  if set.bytes() != 12_320_768 { panic("the table has the wrong size") }
  check_in_time("drop each first key", 1_000_000, () => drain(edit set), limit: 10s)
  check_size(set, 0)
  if set.bytes() != 12_320_768 { panic("the table changed its size") }
}

fn main() {
  check_drains_quickly()
  check_size(check_drops_steadily(:first(:by_walk, 14_112), 1_000_000, 1_000_000), 131_360)
  check_keeps_quickly(:by_listing, 2000, 1000, 100, adds_sets: true)
  for way in Way.all {
    check_drops_quickly(:first(way, 70_560))
    check_keeps_quickly(way, 2000, 1000, 100)

    // It's the same for any number of first keys, and for keeping them in their own set.
    _ = check_drops_steadily(:first(way, 1), 100_000, 500_000)
    _ = check_drops_steadily(:first(way, 300), 100_000, 150_000)
    _ = check_drops_steadily(:after_first(way, 7000), 100_000, 500_000)
    check_keeps_quickly(way, 100_000, 50, 1)
    check_keeps_quickly(way, 400_000, 5, 2)
  }
}
