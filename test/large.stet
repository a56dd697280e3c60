// Fills a set of millions of keys, and checks it against a plain list with a Bool for every key.
import exactset { ExactSet, Refusal }
import random

const key_bits = 25
const max_bytes = 3_000_000

fn value_of(key: Int) -> u64 { u64(key % 7) }

// Asks about every possible key, and lists the set.
fn compare(set: ExactSet, model: [Bool]) {
  for key, is_in in model {
    expected: u64? = if is_in { value_of(key) } else { none }
    if set.get(u64(key)) != expected { panic("a lookup gave the wrong answer") }
  }

  var unlisted = copy model
  for entry in set.entries() {
    key = Int(entry.key)
    if not unlisted[key] or entry.value != value_of(key) { panic("a listed entry is wrong") }
    unlisted[key] = false
  }

  if unlisted.has(true) { panic("a key wasn't listed") }
  if set.bytes() > max_bytes { panic("the table is over its limit") }
}

fn fill(edit set: ExactSet, edit model: [Bool], edit rng: random.Rng) {
  loop {
    key = rng.below(model.size)
    is_new = set.insert(u64(key), value_of(key)) catch Refusal.full { break }
    if is_new == model[key] { panic("an insertion gave the wrong answer") }
    model[key] = true
  }

  if set.size() != set.max_keys() { panic("a key was refused too soon") }
}

fn main() {
  var set = ExactSet(key_bits, 3, max_bytes), model = List.filled(1 << key_bits, false)
  var rng = random.new(1)
  fill(edit set, edit model, edit rng)
  compare(set, model)

  for key in 0..model.size by 3 {
    if (set.remove(u64(key)) is not none) != model[key] { panic("a removal gave the wrong answer") }
    model[key] = false
  }

  fill(edit set, edit model, edit rng)
  compare(set, model)

  // This would take quadratic time if the listing came in the table's own order.
  var second = ExactSet(key_bits, 3, max_bytes)
  for entry in set.entries() { second.insert(entry.key, entry.value) }
  compare(second, model)
  Console.print("{set.size().with_commas()} keys agree")
}
