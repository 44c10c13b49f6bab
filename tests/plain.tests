// Compares every answer with those of a plain version, which has no hashing or resizing of its own.
import gradualmap { GradualMap }
import random

// A Map keeps its entries in a list, and fills a gap with the last one, as a GradualMap does.
type Plain { map: Map<List<u8>, Int> = Map(), capacity: Size = 8, remaining: Size = 0 }

fn Plain.resize(edit self) {
  if @map.size == @capacity { @capacity *= 2 }
  if @map.size <= @capacity / 4 and @capacity > 8 { @capacity /= 2 }
}

fn Plain.scan(edit self, limit: Size) -> List<(List<u8>, Int)> {
  start = min(@remaining, @map.size)
  @remaining = max(start - limit, 0)
  @map.entry_list()[@remaining..start].reversed().map(entry => (entry.key, entry.value))
}

type Shape = game | many_folders | any_size | nearly_equal

fn key_for(shape: Shape, n: Size) -> List<u8> {
  match shape {
    :game if n % 4 == 0 => concat(["world/zones/north/", "props/".repeat(n % 5 + 2), "{n}"])
    :game => concat(["spawn_marker:"[n % 13..], "{1_000_000 + n}"])

    // A large map has more of these folders than it keeps prefixes for.
    :many_folders => concat(["{n % 7000}/", "props/".repeat(n % 5 + 4), "{n}"])
    :any_size => List.filled_by(n % 300, at => u8.wrap(at * (n / 300)))

    // These are zeros but for one byte, or none.
    :nearly_equal => List.filled_by(n % 71, at => u8(Int(at == n / 71)))
  }
}

// Grows both maps, mixes the calls, and shrinks them again.
fn compare_lives(shape: Shape, key_count: Size, seed: u64) {
  var map = GradualMap.new(seed), plain = Plain {}, rng = random.new(key_count)
  var bookmark = map.start_scan()
  for call in 0..4 * key_count {
    key = key_for(shape, if call < 3 * key_count { rng.below(key_count) } else { call % key_count })
    choice = if call < key_count { 0 } else if call < 3 * key_count { rng.below(4) } else { 1 }
    before = plain.map.get(key)
    expect map.peek(key) == before
    match choice {
      0 => {
        expect map.put(key, call) == before
        plain.map[key] = call
      }
      1 => expect map.remove(key) == plain.map.swap_remove(key)
      else => expect map.get(key) == before
    }

    plain.resize()
    expect map.size() == plain.map.size and map.capacity() == plain.capacity
    if call % (key_count / 8 + 1) == 0 {
      if bookmark.is_done() {
        (bookmark, plain.remaining) = (map.start_scan(), plain.map.size)
      }

      var visited = List<(List<u8>, Int)>()
      map.scan(edit bookmark, key_count / 8, (name, value) => visited.push((copy name, value)))
      expect visited == plain.scan(key_count / 8) and bookmark.remaining == plain.remaining
    }
  }

  expect map.size() == 0
}

test "a small map gives the plain version's answers" (shape: Shape, key_count: u8, seed: u64) {
  compare_lives(shape, key_count, seed)
}

test "a large map gives the plain version's answers" { compare_lives(each(Shape.all), 10_000, 0) }
