// Keys that have the same hash or crowd together, and the seed that spreads them out.
import gradualmap { GradualMap }
import /parts/hash { Hasher }
import ./helpers { crowded_keys, mixed_key }

// Returns two keys of these sizes that have the same hash. That takes about 2^16 tries for each.
fn colliding_keys(first_size: Size, second_size: Size) -> (Text, Text) {
  hasher = Hasher.new(0)
  numbers = Map.of(List.filled_by(1 << 16, n => n), n => (hasher.hash(n.zero_pad(first_size)), n))
  var n = 1 << 16
  loop {
    second = n.zero_pad(second_size)
    if numbers.get(hasher.hash(second)) is some(m) { return (m.zero_pad(first_size), second) }
    n += 1
  }
}

test "keys that have the same hash keep their own values" {
  (first, second) = colliding_keys(5, 5)
  var map = GradualMap.new()
  map.put(first, 1)
  expect map.get(second) is none
  map.put(second, 2)
  for n in 0..100 { map.put(mixed_key(n), n) }
  expect map.remove(first) == 1
  expect map.get(first) is none and map.get(second) == 2
}

// In the last pair, each key is in the first cell of its own shelf, so their slots are just alike.
test "keys that are kept in different ways can have the same hash" {
  (first_size, second_size) = each((8, 40), (8, 70), (40, 70), (70, 100))
  (first, second) = colliding_keys(first_size, second_size)
  for (gone, kept) in [(first, second), (second, first)] {
    var map = GradualMap.new()
    map.put(first, first.size)
    expect map.get(second) is none
    map.put(second, second.size)
    expect map.remove(gone) == gone.size
    expect map.get(gone) is none and map.remove(kept) == kept.size and map.size() == 0
  }
}

test "keys that were chosen to collide under one seed are spread out by another" {
  (known, other) = each((u64(0), u64(1)), (u64(1 << 40), u64(0)))
  crowd = crowded_keys(known)
  var attacked = GradualMap.new(known), safe = GradualMap.new(other)
  for key in crowd {
    attacked.put(key, 0)
    safe.put(key, 0)
  }

  expect attacked.most_work > crowd.size > 300
  expect safe.most_work < 300
}
