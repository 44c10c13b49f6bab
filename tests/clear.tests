// What `clear` does.
import gradualmap { GradualMap }
import ./helpers { Pairs, crowded_keys, map_of, numbered, pairs_of_any_size, scan_pairs }

fn all_pairs(edit map: GradualMap) -> Pairs {
  var bookmark = map.start_scan()
  scan_pairs(edit map, edit bookmark, 1 << 56).sorted()
}

test "clearing removes every key, and says how many there were" {
  var map = map_of([("ann", 12), ("bo", 7), ("cy", 3)])
  expect map.clear() == 3 and map.size() == 0
  for key in ["ann", "bo", "cy"] {
    expect map.get(key) is none and map.peek(key) is none and map.remove(key) is none
  }

  expect map.start_scan().is_done()
}

test "an empty map can be cleared, and a cleared key is put afresh" {
  var map = GradualMap.new()
  expect map.clear() == 0
  map.put("a", 1)
  map.put("a", 2)
  expect map.clear() == 1
  expect map.clear() == 0
  expect map.put("a", 3) is none
  expect map.size() == 1 and map.get("a") == 3
}

test "keys of any size can be cleared and put again" {
  pairs = pairs_of_any_size()
  var map = map_of(pairs)
  expect map.clear() == 6
  for (key, _) in pairs { expect map.put(key, -1) is none }
  expect all_pairs(edit map) == pairs.map(pair => (pair.0, -1))
}

test "a cleared map has a new one's capacity, even if it was resizing" {
  (size, capacity, is_resizing) = each((1000, 1024, false), (1024, 2048, true))
  var map = map_of(numbered(size))
  expect map.capacity() == capacity and map.is_resizing() == is_resizing
  expect map.clear() == size
  expect map.capacity() == 8 and not map.is_resizing()

  for n in 0..100 { map.put("k{n}", n + 1) }
  expect map.size() == 100 and map.get("k100") is none
  pairs = all_pairs(edit map)
  expect pairs.size == 100 and pairs.sum(pair => pair.1) == 5050
}

test "a cleared map keeps its seed" {
  crowd = crowded_keys(0)
  var cleared = GradualMap.new(1), fresh = GradualMap.new(1)
  cleared.put("a", 1)
  cleared.clear()
  for key in crowd {
    cleared.put(key, 0)
    fresh.put(key, 0)
  }

  expect cleared.most_work == fresh.most_work < 300 < crowd.size
}

test "a scan that was under way finds nothing left" {
  var map = map_of(numbered(10))
  var bookmark = map.start_scan()
  expect scan_pairs(edit map, edit bookmark, 4).size == 4
  expect map.clear() == 10
  expect scan_pairs(edit map, edit bookmark, 10).is_empty() and bookmark.is_done()
}

test "clearing doesn't reset the most work" {
  var map = map_of(numbered(1000))
  _ = all_pairs(edit map)
  most = map.most_work
  map.clear()
  expect map.most_work == most >= 1000
}

test "clearing counts as work: the new array's slots, and the three pieces of an empty map" {
  var map = GradualMap.new()
  map.clear()
  expect map.most_work == 16 + 3
}

test "level after level can be filled and cleared" {
  keys = List.filled_by(1000, n => "k{n}")
  var map = GradualMap.new()
  for level in 1..=1000 {
    for key in keys { expect map.put(key, level) is none }
    expect map.clear() == 1000
  }
}
