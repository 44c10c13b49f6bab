// What `put`, `get`, `peek` and `remove` answer.
import gradualmap { GradualMap }
import random
import ./helpers { mixed_key }

test "a key has the value that was put last, until it's removed" {
  var map = GradualMap.new()
  expect map.put("ann", 1) is none
  expect map.put("ann", 2) == 1
  expect map.get("ann") == 2 and map.peek("ann") == 2 and map.size() == 1
  expect map.remove("ann") == 2
  expect map.get("ann") is none and map.remove("ann") is none and map.size() == 0
}

test "any bytes can be a key, and any Int a value" {
  keys: List<List<u8>> = [[], [0], [0, 0], [255], List.filled(23, u8(0)), List.filled(24, u8(0))]
  values = [0, -1, Int.min_value(), Int.max_value(), 1, 2]
  var map = GradualMap.new()
  for at, key in keys { map.put(key, values[at]) }
  for at, key in keys { expect map.get(key) == values[at] }
}

// A run of keys lets a few steps take the map through several resizes.
type Step = get(u8) | put(u8, Int) | remove(u8) | put_run(u8, u8) | remove_run(u8, u8)
type Steps = List<Step> where it.size <= 30

fn put_in_both(edit map: GradualMap, edit model: Map<Text, Int>, key: Str, value: Int) {
  expect map.put(key, value) == model.get(key)
  model[key] = value
}

test "it behaves like a Map" (seed: u64, steps: Steps) {
  var map = GradualMap.new(seed), model = Map<Text, Int>()
  for step in steps {
    match step {
      :get(n) => expect map.get(mixed_key(n)) == model.get(mixed_key(n))
      :put(n, value) => put_in_both(edit map, edit model, mixed_key(n), value)
      :remove(n) => expect map.remove(mixed_key(n)) == model.swap_remove(mixed_key(n))
      :put_run(a, b) => for n in Int(min(a, b))..=Int(max(a, b)) {
        put_in_both(edit map, edit model, mixed_key(n), model.size)
      }
      :remove_run(a, b) => for n in Int(min(a, b))..=Int(max(a, b)) {
        expect map.remove(mixed_key(n)) == model.swap_remove(mixed_key(n))
      }
    }

    expect map.size() == model.size
    for key, value in model { expect map.peek(key) == value }
  }
}

test "it behaves like a Map while it grows to many pages and shrinks back" {
  var map = GradualMap.new(), model = Map<Text, Int>(), rng = random.new(1)
  for n in 0..20_000 {
    put_in_both(edit map, edit model, mixed_key(n), n)
    put_in_both(edit map, edit model, mixed_key(rng.below(n + 1)), -n)
    other = mixed_key(rng.below(n + 1))
    if n % 8 == 0 { expect map.remove(other) == model.swap_remove(other) }
  }

  expect map.capacity() == 32_768
  for n in 0..20_000 {
    expect map.remove(mixed_key(n)) == model.swap_remove(mixed_key(n))
    other = mixed_key(n + rng.below(20_000 - n))
    expect map.get(other) == model.get(other)
  }

  expect map.size() == 0 and map.capacity() == 8
}
