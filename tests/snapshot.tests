// What a snapshot hands over, and what it costs while it's open.
import gradualmap { GradualMap, SnapshotOpen, set_most_work }
import sim
import ./helpers {
  Busy, Pairs, map_of, mixed_key, mixed_map, numbered, pairs_of_any_size, snapshot_pairs,
}

test "a snapshot has the map as it stood, and the map has what came after" {
  pairs: Pairs = [("ann", 12), ("bo", 7), ("cy", 3)]
  var map = map_of(pairs)
  map.start_snapshot()
  expect map.keys_owed() == 3
  expect map.put("ann", 2) == 12 and map.put("bo", 17) == 7 and map.remove("cy") == 3
  map.put("di", 3)
  expect map.keys_owed() == 3 and snapshot_pairs(edit map, 0).is_empty()
  var saved = snapshot_pairs(edit map, 2)
  expect map.keys_owed() == 1
  saved.append(snapshot_pairs(edit map, 2))
  expect map.keys_owed() == 0 and saved.sorted() == pairs
  expect map.size() == 3 and map.get("ann") == 2 and map.get("bo") == 17 and map.get("di") == 3
}

test "keys of any size outlast being overwritten, removed and put back" {
  pairs = pairs_of_any_size()
  var map = map_of(pairs)
  map.start_snapshot()
  for value in [-1, -2] {
    for (key, _) in pairs { map.put(key, value) }
    for (key, _) in pairs { map.remove(key) }
  }

  expect map.size() == 0 and map.keys_owed() == 6
  expect snapshot_pairs(edit map, 10).sorted() == pairs
}

test "keys that aren't text, and the extreme values, come out of a snapshot as they do of a scan" {
  keys = [1, 40, 70].map(size => List.filled(size, u8(255)))
  pairs = [(keys[0], Int.min_value()), (keys[1], Int.max_value()), (keys[2], Int.min_value())]
  var map = GradualMap.new(), scanned = List<(List<u8>, Int)>(), saved = List<(List<u8>, Int)>()
  for (key, value) in pairs { map.put(key, value) }
  var bookmark = map.start_scan()
  map.scan(edit bookmark, 10, (key, value) => scanned.push((copy key, value)))
  expect scanned.sorted() == pairs and bookmark.is_done()

  map.start_snapshot()
  for key in keys { map.put(key, 0) }
  map.read_snapshot(10, (key, value) => saved.push((copy key, value)))
  expect saved.sorted() == pairs and map.keys_owed() == 0
}

test "the key that a visitor fails at is still owed, and those before it aren't" {
  pairs: Pairs = [("a", 1), ("b", 2), ("c", 3)]
  var map = map_of(pairs), saved: Pairs = []
  map.start_snapshot()
  expect map.read_snapshot(3, (key, value) => {
    if saved.size == 1 { fail Busy {} }
    saved.push((key.utf8_lossy(), value))
  }) fails Busy {}

  expect map.keys_owed() == 2
  for (key, _) in pairs { map.remove(key) }
  saved.append(snapshot_pairs(edit map, 3))
  expect map.keys_owed() == 0 and saved.sorted() == pairs
}

test "one snapshot is open at a time, and nothing of an abandoned one shows in the next" {
  var map = GradualMap.new()
  map.start_snapshot()
  expect map.keys_owed() == 0 and snapshot_pairs(edit map, 1).is_empty()
  map.abandon_snapshot()

  map.put("a", 1)
  map.put("b", 2)
  map.start_snapshot()
  map.put("a", 10)
  expect map.start_snapshot() fails SnapshotOpen {}
  expect map.keys_owed() == 2
  expect snapshot_pairs(edit map, 1) is [("a", 1) | ("b", 2)]

  map.remove("b")
  map.put("c", 30)
  map.abandon_snapshot()
  expect map.keys_owed() == 0
  map.start_snapshot()
  map.put("a", 100)
  expect snapshot_pairs(edit map, 5).sorted() is [("a", 10), ("c", 30)]
}

test "a snapshot is closed as soon as it owes nothing" {
  size = each(0, 1, 3)
  var map = map_of(numbered(size))
  map.start_snapshot()
  if size > 0 { _ = snapshot_pairs(edit map, size) }
  expect map.start_snapshot() succeeds
}

test "a snapshot outlasts the map growing a hundredfold and being emptied" {
  var map = map_of(numbered(1000))
  map.start_snapshot()
  var saved = snapshot_pairs(edit map, 100)
  for n in 0..100_000 {
    map.put("n{n}", n)
    if n % 1000 == 999 { saved.append(snapshot_pairs(edit map, 1)) }
  }

  for n in 0..1000 { map.remove("k{n}") }
  for n in 0..100_000 { map.remove("n{n}") }
  expect map.size() == 0 and map.keys_owed() == 800
  for _ in 0..8 { saved.append(snapshot_pairs(edit map, 100)) }
  expect map.keys_owed() == 0 and saved.sorted() == numbered(1000).sorted()
  expect saved.sum(pair => pair.1) == 499_500
}

test "a snapshot outlasts clearings, and none of their keys comes back to the map" {
  pairs: Pairs = List.filled_by(99, n => (n.zero_pad([8, 40, 70][n % 3]), n))
  var map = map_of(pairs)
  map.start_snapshot()
  var saved = snapshot_pairs(edit map, 9)
  for (key, _) in pairs[..10] { map.put(key, -1) }
  for (key, _) in pairs[10..20] { map.remove(key) }
  expect map.clear() == 89 and map.keys_owed() == 90
  expect map.start_snapshot() fails SnapshotOpen {}

  for level in 1..=3 {
    saved.append(snapshot_pairs(edit map, 30))
    for (key, _) in reverse pairs { expect map.put(key, -level) is none }
    for (key, _) in pairs[..9] { expect map.remove(key) == -level }
    expect map.clear() == 90
  }

  expect map.keys_owed() == 0 and saved.sorted() == pairs.sorted()
  expect map.size() == 0 and pairs.all(pair => map.peek(pair.0) is none)
}

test "a snapshot that's abandoned after a clearing owes nothing, and one that isn't owes the rest" {
  var map = map_of(numbered(1000))
  map.start_snapshot()
  saved = snapshot_pairs(edit map, 300)
  map.clear()
  if each(false, true) {
    map.abandon_snapshot()
    expect map.keys_owed() == 0 and snapshot_pairs(edit map, 1000).is_empty()
  } else {
    expect map.keys_owed() == 700
    expect (saved + snapshot_pairs(edit map, 1000)).sorted() == numbered(1000).sorted()
  }
}

test "a snapshot that starts after a clearing has only the new keys" {
  was_open = each(false, true)
  var map = map_of(numbered(10))
  if was_open { map.start_snapshot() }
  map.clear()
  map.abandon_snapshot()
  map.put("k3", -1)
  map.start_snapshot()
  map.put("k3", -2)
  expect snapshot_pairs(edit map, 10) is [("k3", -1)]
}

test "a copy of the map has its own snapshot, whatever happens to the original" {
  var map = map_of(numbered(1024))
  expect map.is_resizing()
  map.start_snapshot()
  saved = snapshot_pairs(edit map, 24)
  var twin = copy map
  map.put("k0", -1)
  map.clear()
  map.abandon_snapshot()

  expect map.size() == 0
  expect twin.size() == 1024 and twin.get("k0") == 0 and twin.keys_owed() == 1000
  expect (saved + snapshot_pairs(edit twin, 1024)).sorted() == numbered(1024).sorted()
}

test "a snapshot copies nothing at a clearing, or after one" {
  pairs = numbered(50_000)
  var map = map_of(pairs)
  map.start_snapshot()
  expect sim.bytes_allocated(() => { map.clear() }) < 1500
  map.put("k0", 0)
  expect sim.bytes_allocated(() => {
    map.put("k0", 1)
    map.remove("k0")
    while map.keys_owed() > 1 {
      map.read_snapshot(1, (_, _) => {})
    }
  }) == 0
}

test "a scan beside a snapshot sees the current values" {
  pairs: Pairs = List.filled_by(1000, n => ("k{n}", 1))
  var map = map_of(pairs), scanned = List<Text>(), saved: Pairs = []
  var bookmark = map.start_scan()
  map.scan(edit bookmark, 300, (key, _) => scanned.push(key.utf8_lossy()))
  map.start_snapshot()
  for (key, _) in pairs { map.put(key, 2) }
  while map.keys_owed() > 0 or not bookmark.is_done() {
    map.scan(edit bookmark, 50, (key, value) => {
      expect value == 2
      scanned.push(key.utf8_lossy())
    })

    saved.append(snapshot_pairs(edit map, 50))
  }

  expect scanned.sorted() == pairs.map(pair => pair.0).sorted() and saved.sorted() == pairs.sorted()
}

test "an installment moves a resize along, and its keys count as work, even if it fails" {
  is_failing = each(false, true)
  var map = map_of(numbered(1024))
  map.start_snapshot()
  expect map.is_resizing()
  for _ in 0..128 {
    map.read_snapshot(1, (_, _) => {
      if is_failing { fail Busy {} }
    }) catch _ {}
  }

  expect not map.is_resizing()
  var count = 0
  map.read_snapshot(800, (_, _) => {
    count += 1
    if is_failing and count == 800 { fail Busy {} }
  }) catch _ {}

  expect 800 <= map.most_work < 900
}

test "a start that's refused says why, and still moves a resize along" {
  var map = map_of(numbered(1024)), refusals = List<Text>()
  map.start_snapshot()
  expect map.is_resizing()
  for _ in 0..128 {
    map.start_snapshot() catch refusal { refusals.push("{refusal}") }
  }

  reason = "the map already has a snapshot open, so finish or abandon that first"
  expect refusals.size == 128 and refusals.all(refusal => refusal == reason)
  expect not map.is_resizing() and map.keys_owed() == 1024
}

test "a change's work includes the copies that it makes for a snapshot" {
  var map = mixed_map(3)
  map.start_snapshot()

  // A copy reads a link, writes it, and adds an entry.
  set_most_work(edit map, 0)
  map.put(mixed_key(1), -1)
  expect map.most_work == 8 + 3

  // A removal searches once more, for the snapshot, and copies two entries.
  map.remove(mixed_key(0))
  expect map.most_work == 2 * (8 + 8) + 8 + 2 * 3
}

test "a snapshot of a map that doesn't change takes next to no memory, whatever its size" {
  size = each(100, 50_000)
  var map = map_of(numbered(size))
  expect not map.is_resizing()
  expect sim.bytes_allocated(() => {
    map.start_snapshot()
    while map.keys_owed() > 0 {
      map.read_snapshot(100, (_, _) => {})
    }
  }) < 1500
}

test "changing a key again takes no more memory" {
  key = "k".repeat(each(1, 40, 70))
  var map = map_of([(key, 0)] + numbered(100))
  map.start_snapshot()
  for round in 0..1000 {
    allocated = sim.bytes_allocated(() => {
      map.put(key, round)
      map.remove(key)
      map.put(key, -round)
    })

    expect round == 0 or allocated == 0
  }
}

test "a call allocates a few pages at most, however much a snapshot has copied" {
  keys = List.filled_by(100_000, n => n.zero_pad([8, 40, 70][n % 3]))
  var map = map_of(keys.map(key => (key, 0)))
  map.start_snapshot()

  // That's a page each of entries, cells and slots, and the first of links. The copies take 6 MB.
  for key in keys {
    expect sim.bytes_allocated(() => { map.remove(key) }) < 1_400_000
  }
}
