// How a closed snapshot or a cleared level is freed, a few pieces in each call.
import gradualmap { GradualMap, byte_count_of, entries_of, leftovers_of, set_most_work }
import sim
import /parts/entries { pages_of_entries }
import /parts/leftovers { pieces_left }
import ./helpers { mixed_key, mixed_map }

type LaterCall = get | put | remove | scan | start | read | abandon

// Repeats a call until nothing is left to free, and checks how much each one frees.
fn free_leftovers(edit map: GradualMap, call: LaterCall) {
  var bookmark = map.start_scan()
  while not leftovers_of(map).is_empty() {
    before = pieces_left(leftovers_of(map))
    set_most_work(edit map, 0)
    match call {
      :get => _ = map.get("absent")
      :put => map.put("ann", 1)
      :remove => map.remove("absent")
      :scan => map.scan(edit bookmark, 0, (_, _) => {})
      :start => map.start_snapshot() catch _ {}
      :read => map.read_snapshot(0, (_, _) => {})
      :abandon => map.abandon_snapshot()
    }

    freed = before - pieces_left(leftovers_of(map))
    expect freed == min(before, 2) and map.most_work >= freed
  }
}

// Each of these keys takes a page of its own.
fn map_of_large_keys(size: Size) -> GradualMap {
  var map = GradualMap.new()
  for n in 0..size { map.put(n.zero_pad(140_000), n) }
  map
}

test "each later call frees two pieces of a closed snapshot, and counts them as work" {
  (is_finished, call) = (each(false, true), each(LaterCall.all))
  keys = List.filled_by(50, n => n.zero_pad(40_000 + 1000 * n))
  var map = GradualMap.new()
  for key in keys { map.put(key, 0) }
  map.start_snapshot()
  for key in keys { map.put(key, 1) }
  expect sim.bytes_allocated(() => {
    if is_finished {
      map.read_snapshot(50, (_, _) => {})
    } else {
      map.abandon_snapshot()
    }
  }) < 1000

  expect pieces_left(leftovers_of(map)) > 15
  free_leftovers(edit map, call)
}

test "snapshots don't pile up, even if each copy takes a page" {
  (count, removes) = (each(0, 1, 8), each(false, true))
  keys = List.filled_by(16, n => n.zero_pad(140_000))
  var map = GradualMap.new()
  for key in keys { map.put(key, 0) }
  for round in 0..30 {
    map.start_snapshot()
    changed = keys[round % 2 * 8..][..count]
    if removes {
      for key in changed { map.remove(key) }
    }

    for key in changed { map.put(key, round) }
    map.abandon_snapshot()

    // One snapshot has at most a page for each key, one of entries, one of links, and itself.
    expect pieces_left(leftovers_of(map)) <= 16 + 3
  }
}

test "clearing frees four pieces, and each later call two" {
  var map = map_of_large_keys(20)
  expect pages_of_entries(entries_of(map)) == 21 and not map.is_resizing()
  expect sim.bytes_allocated(() => { map.clear() }) < 1500

  // Beside those pages, there were one of slots and two leftovers.
  expect pieces_left(leftovers_of(map)) == 21 + 3 - 4
  free_leftovers(edit map, each(LaterCall.all))
}

test "the entries that a snapshot inherited are freed two pieces a call, once it's closed" {
  var map = map_of_large_keys(20)
  map.start_snapshot()
  map.clear()
  expect leftovers_of(map).is_empty()
  if each(false, true) {
    map.read_snapshot(20, (_, _) => {})
  } else {
    map.abandon_snapshot()
  }

  // Beside the 21 pages, there were one of links and the snapshot itself.
  expect pieces_left(leftovers_of(map)) == 21 + 2 - 2
  free_leftovers(edit map, :get)
}

test "clearing an emptied map gives back the pages that it kept" {
  var map = mixed_map(100)
  for n in 0..100 { map.remove(mixed_key(n)) }
  expect pages_of_entries(entries_of(map)) > 0
  expect map.clear() == 0 and pages_of_entries(entries_of(map)) == 0
}

test "a large level's memory is given back, however short the levels after it are" {
  (size, takes_snapshots) = (each(0, 1, 2, 8), each(false, true))
  keys = List.filled_by(size, n => n.zero_pad(140_000))
  var map = map_of_large_keys(30)
  map.clear()
  for _ in 0..30 {
    before = pieces_left(leftovers_of(map))
    for key in keys { map.put(key, 0) }
    if takes_snapshots {
      map.start_snapshot()
      for key in keys { map.put(key, 1) }
    }

    map.clear()
    if takes_snapshots { map.abandon_snapshot() }

    // A level itself leaves at most two pages for each key, and seven other pieces.
    expect pieces_left(leftovers_of(map)) <= max(before - 1, 2 * size + 7)
  }
}

test "a level is freed by a lookup for each thousand keys and each 200 KB of them, and ten more" {
  // The first two are cleared during a resize.
  (count, key_size) = each((147_000, 8), (73_500, 100), (2000, 4000), (30, 140_000))
  var map = GradualMap.new()
  for n in 0..count { map.put(n.zero_pad(key_size), n) }
  map.clear()
  for _ in 0..count / 1000 + count * key_size / 200_000 + 10 { _ = map.get("absent") }
  expect leftovers_of(map).is_empty()
}

test "the map knows how much memory it takes, to within a fiftieth" {
  (key_size, is_cleared) = (each(8, 40, 100, 1000), each(false, true))
  keys = List.filled_by(20_000, n => n.zero_pad(key_size))
  var map = GradualMap.new(), twin = GradualMap.new()
  for key in keys { map.put(key, 0) }
  map.start_snapshot()
  for key in keys { map.put(key, 1) }
  if is_cleared { map.clear() }
  free_leftovers(edit map, :get)

  copied = sim.bytes_allocated(() => { twin = copy map })
  expect (byte_count_of(map) - copied).abs() < copied / 50 and twin.size() == map.size()
}
