// Compares every answer with those of a plain version, which has no hashing or resizing of its own.
import gradualmap { GradualMap, SnapshotOpen }
import random
import ./helpers { Busy }

// A Map keeps its entries in a list, and fills a gap with the last one, as a GradualMap does.
// Its snapshot, `owed`, is a whole copy.
type Plain {
  map: Map<List<u8>, Int> = Map(),
  capacity: Size = 8,
  remaining: Size = 0,
  owed: Map<List<u8>, Int> = Map(),
}

fn Plain.resize(edit self) {
  if @map.size == @capacity { @capacity *= 2 }
  if @map.size <= @capacity / 4 and @capacity > 8 { @capacity /= 2 }
}

fn Plain.scan(edit self, limit: Size) -> List<(List<u8>, Int)> {
  start = min(@remaining, @map.size)
  @remaining = max(start - limit, 0)
  @map.entry_list()[@remaining..start].reversed().map(entry => (entry.key, entry.value))
}

// Removes each key in turn, as a user would have to without `clear`.
fn Plain.clear(edit self) -> Size {
  keys = @map.keys()
  for key in keys {
    @map.swap_remove(key)
    @resize()
  }

  keys.size
}

type Shape = game | many_folders | any_size | nearly_equal

fn key_for(shape: Shape, n: Size) -> List<u8> {
  match shape {
    :game if n % 4 == 0 => concat(["world/zones/north/", "props/".repeat(n % 5 + 2), "{n}"])
    :game => concat(["spawn_marker:"[n % 13..], "{1_000_000 + n}"])

    // A large map has more of these folders than it keeps prefixes for.
    :many_folders => concat(["{n % 7000}/", "props/".repeat(n % 5 + 4), "{n}"])
    :any_size => List.filled_by(n % 300, at => u8.wrap(at * (n / 300)))

    // These are zeros but for one byte, or none.
    :nearly_equal => List.filled_by(n % 71, at => u8(Int(at == n / 71)))
  }
}

// Reads an installment, with a visitor that fails once it has taken `room` keys.
fn compare_installments(edit map: GradualMap, edit plain: Plain, limit: Size, room: Size) {
  due = min(limit, plain.owed.size)
  var count = 0, has_failed = false
  map.read_snapshot(limit, (key, value) => {
    expect plain.owed.get(key) == value
    if count == room { fail Busy {} }
    plain.owed.swap_remove(key)
    count += 1
  }) catch _ {
    has_failed = true
  }

  expect count == min(due, room) and has_failed == (room < due)
}

// Makes one call on both snapshots. Many are abandoned, and many last long enough to be finished.
fn compare_snapshots(edit map: GradualMap, edit plain: Plain, edit rng: random.Rng) {
  if rng.below(plain.map.size + 2) == 0 {
    map.abandon_snapshot()
    plain.owed = Map()
  } else if rng.below(4) > 0 {
    compare_installments(edit map, edit plain, rng.below(6), rng.below(8))
  } else if plain.owed.is_empty() {
    map.start_snapshot()
    plain.owed = plain.map
  } else {
    expect map.start_snapshot() fails SnapshotOpen {}
  }
}

// Grows both maps, mixes the calls, and shrinks them again. They're cleared about `clearings`
// times.
fn compare_lives(shape: Shape, key_count: Size, seed: u64, takes_snapshots: Bool, clearings: Size) {
  var map = GradualMap.new(seed), plain = Plain {}, rng = random.new(key_count)
  var bookmark = map.start_scan()
  for call in 0..4 * key_count {
    key = key_for(shape, if call < 3 * key_count { rng.below(key_count) } else { call % key_count })
    choice = if call < key_count { 0 } else if call < 3 * key_count { rng.below(4) } else { 1 }
    before = plain.map.get(key)
    expect map.peek(key) == before
    match choice {
      0 => {
        expect map.put(key, call) == before
        plain.map[key] = call
      }
      1 => expect map.remove(key) == plain.map.swap_remove(key)
      else => expect map.get(key) == before
    }

    plain.resize()
    if clearings > 0 and rng.below(4 * key_count) < clearings {
      expect map.clear() == plain.clear()
    }

    expect map.size() == plain.map.size and map.capacity() == plain.capacity
    if takes_snapshots and rng.below(2) == 0 { compare_snapshots(edit map, edit plain, edit rng) }
    expect map.keys_owed() == plain.owed.size
    if call % (key_count / 8 + 1) == 0 {
      if bookmark.is_done() {
        (bookmark, plain.remaining) = (map.start_scan(), plain.map.size)
      }

      var visited = List<(List<u8>, Int)>()
      map.scan(edit bookmark, key_count / 8, (name, value) => visited.push((copy name, value)))
      expect visited == plain.scan(key_count / 8) and bookmark.remaining == plain.remaining
    }
  }

  expect map.size() == 0
  compare_installments(edit map, edit plain, 1 << 56, 1 << 56)
  expect map.keys_owed() == 0
}

test "a small map gives the plain version's answers" (shape: Shape, key_count: u8, seed: u64) {
  for takes_snapshots in [false, true] { compare_lives(shape, key_count, seed, takes_snapshots, 0) }
}

test "a large map gives the plain version's answers" {
  compare_lives(each(Shape.all), 10_000, 0, each(false, true), 0)
}

test "a small map that's cleared gives the plain version's answers" (
  shape: Shape,
  key_count: u8,
  seed: u64,
  takes_snapshots: Bool,
) {
  for clearings in [4, 40] {
    compare_lives(shape, key_count, seed, takes_snapshots, clearings)
  }
}

test "a large map that's cleared gives the plain version's answers" {
  compare_lives(each(Shape.all), 10_000, 0, true, 8)
}
