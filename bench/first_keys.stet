// Times programs that keep or drop the first keys of a listing or a walk, against ones that choose
// as many keys in another way. They'd take quadratic time if those keys always had similar hashes.
import exactset { ExactSet }

type Way = by_walk | by_listing

fn first_keys(set: ExactSet, way: Way, count: Int) -> List<u64> {
  var keys = List<u64>()
  match way {
    :by_walk => {
      var walk = set.walk()
      while keys.size < count and walk.step(set) is some(entry) { keys.push(entry.key) }
    }
    :by_listing => {
      for key in set.keys() {
        if keys.size == count { break }
        keys.push(key)
      }
    }
  }

  keys
}

fn every_other_key(set: ExactSet) -> List<u64> {
  keys = first_keys(set, :by_walk, set.size())
  List.filled_by(keys.size / 2, n => keys[2 * n])
}

// Passes 5 million keys through a set that holds 141,120, and returns the time for each million.
fn pass_through(final_size: Int, to_drop: fn(ExactSet) -> List<u64>) -> List<Duration> {
  var set = ExactSet(64, 2, 1_000_000), times = List<Duration>()
  for million in 0..5 {
    start = Clock.monotonic()
    for key in 1_000_000 * million..1_000_000 * (million + 1) {
      if set.size() == set.max_keys() {
        for dropped in to_drop(set) { set.remove(dropped) }
      }

      set.insert(u64(key))
    }

    times.push(Clock.monotonic() - start)
  }

  if set.size() != final_size { panic("the set has the wrong size") }
  times
}

// Makes sets of `size` keys, has `keep` put `kept` of each into a main set, and returns the time.
fn gather<E>(
  sets: Int,
  size: Int,
  kept: Int,
  keep: fn(edit ExactSet, ExactSet) fails E,
) -> Duration {
  start = Clock.monotonic()
  var all = ExactSet(64, 2)
  for n in 0..sets {
    var side = ExactSet(64, 2)
    for key in size * n..size * (n + 1) { side.insert(u64(key)) }
    keep(edit all, side)
  }

  if all.size() != sets * kept { panic("the main set has the wrong size") }
  Clock.monotonic() - start
}

fn insert_each(edit set: ExactSet, keys: [u64]) {
  for key in keys { set.insert(key) }
}

fn keep_lowest(edit all: ExactSet, side: ExactSet, count: Int) {
  insert_each(edit all, side.keys().list().sorted()[..count])
}

fn total(times: [Duration]) -> Duration { Duration.from_ms(times.sum(time => time.ms())) }

fn compare(name: Str, time: Duration, baseline: Duration, factor: Int) {
  Console.print("{name}: {time.ms()} ms, against {baseline.ms()} ms")
  if time > baseline * factor { panic("that took too long") }
}

fn time_dropping() {
  quick = total(pass_through(131_360, set => every_other_key(set)))
  for way in Way.all {
    times = pass_through(131_360, set => first_keys(set, way, 70_560))
    compare("drop the first half {way.name}", total(times), quick, 3)
  }

  times = pass_through(131_360, set => first_keys(set, :by_walk, 14_112))
  compare("drop the first tenth, in the fifth million and the second", times[4], times[1], 2)
}

fn time_keeping() {
  quick = gather(2000, 1000, 100, (edit all, side) => keep_lowest(edit all, side, 100))
  for way in Way.all {
    time = gather(2000, 1000, 100, (edit all, side) => {
      insert_each(edit all, first_keys(side, way, 100))
    })

    compare("keep the first 100 {way.name}", time, quick, 3)
  }

  time = gather(2000, 1000, 100, (edit all, side) => {
    var kept = ExactSet(64, 2)
    insert_each(edit kept, first_keys(side, :by_listing, 100))
    all.insert_all(kept)
  })

  compare("keep the first 100 by adding a set of them", time, quick, 3)
}

fn main() {
  time_dropping()
  time_keeping()
}
