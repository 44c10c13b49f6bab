import sim

test "a key of any size comes back as it was stored" {
  key = List.filled_by(each(0..50), at => u8(at * 5))
  var entries = Entries.new()
  entries.push(key, 0, 1)
  expect entries.key(0) == key
}

// These keys are short or on one of a few shelves.
type KeySize = Int where 20 <= it <= 32
type Step = push(KeySize) | swap_remove(u8)

test "it behaves like a List" (steps: List<Step>) {
  hasher = Hasher.new(0)
  var entries = Entries.new(), model = List<(List<u8>, Int)>()
  for value, step in steps {
    match step {
      :push(size) => {
        key = List.filled_by(size, at => u8.wrap(value + at))
        entries.push(key, hasher.hash(key), value)
        model.push((key, value))
      }
      :swap_remove(pick) => if model.size > 0 {
        position = Int(pick) % model.size
        entries.swap_remove(position)
        model.swap_remove(position)
      }
    }

    expect entries.size() == model.size
    for position, (key, expected) in model {
      expect entries.key(position) == key and entries.value(position) == expected
      expect entries.hash(position, hasher) == hasher.hash(key)
    }
  }
}

test "long keys don't take an allocation each" {
  key = "k".repeat(36)
  var entries = Entries.new(), allocating_calls = 0
  for n in 0..10_000 {
    if sim.bytes_allocated(() => entries.push(key, 0, n)) > 0 { allocating_calls += 1 }
  }

  expect allocating_calls < 50
}

test "an entry takes 32 bytes" {
  entry = Entry { bytes: [0; max_short_size], short_size: 0, value: 0 }
  expect sim.bytes_allocated(() => { expect List.filled(100, entry).size == 100 }) / 100 == 32
}
