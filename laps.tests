// The order of listings and walks.
import random
import ./crowds { Crowd }
import ./exactset { ExactSet }
import ./test/support/sets { first_keys, keys_below, numbered, Way }

test "the same calls give the same order, and a copy starts with its original's" {
  var sets: List<ExactSet> = [numbered(64, 2, 1000), numbered(64, 2, 1000)]
  for edit set in sets {
    for key in 0..100 { set.remove(u64(key)) }
  }

  sets.push(sets[0].clone())
  way = each(Way.all)
  order = first_keys(sets[0], way, 900)
  expect order.sorted() == keys_below(1000)[100..]
  for set in sets { expect first_keys(set, way, 900) == order }
}

test "replacing every value leaves the order as it was" {
  var set = numbered(40, 4, 1000)
  way = each(Way.all)
  order = first_keys(set, way, 1000)
  for key in keys_below(1000) { set.put(key, 9) }
  expect first_keys(set, way, 1000) == order
}

// Otherwise, a caller that copied or changed them would pile keys up in one part of a table.
test "the first keys of a listing or a walk are spread over all the hashes" {
  set = numbered(32, 0, ExactSet(32, 0, 23_000).max_keys(), 23_000)
  var counts = [0; 4]
  for key in first_keys(set, each(Way.all), set.size() / 4) {
    counts[Int(scramble.scramble(key, 32) >> 30)] += 1
  }

  expect counts.all(count => count > set.size() / 20)
}

// So dropping the first keys thins out a crowd, and can't build one up. Each set here differs from
// the last by one key, as it might between two listings.
test "each key is among the first as often as any other, however they're crowded" {
  way = each(Way.all)
  crowd = each(Crowd.all)
  (size, count) = each((40, 1), (200, 4), (400, 100))
  var set = ExactSet(64), times_first = Map<u64, Int>(), rng = random.new(1)
  while set.size() < size {
    key = (if set.size() % 2 == 0 { crowd } else { Crowd.anywhere }).key(64, edit rng)
    set.insert(key)
    times_first[key] = 0
  }

  for _ in 0..100 * size / count {
    extra = rng.next()
    set.insert(extra)
    for key in first_keys(set, way, count) {
      if key != extra { times_first.increment(key) }
    }

    set.remove(extra)
  }

  // The mean is nearly 100, and by chance the deviation would be 10.
  expect times_first.all((_, times) => 50 <= times <= 150)
}

// So they don't pile up in a set that gathers them, which may have any size.
test "the first keys of many sets are spread evenly, at every scale" {
  way = each(Way.all)
  (size, room) = each((2, 0), (12, 0), (50, 0), (100, 0), (20, 1000))
  var hashes = List<u64>()
  for n in 0..1600 {
    var set = ExactSet(40)
    set.reserve(room)
    for key in size * n..size * (n + 1) { set.insert(u64(key)) }
    hashes.push(scramble.scramble(first_keys(set, way, 1)[0], 40))
  }

  for shift in 24..=38 by 2 {
    var counts = [0; 4]
    for hash in hashes { counts[Int((hash >> shift) & 3)] += 1 }

    // The mean is 400, and by chance the deviation would be 17.
    expect counts.all(count => 325 <= count <= 475)
  }
}
