// What a scan visits, while the map changes and while it doesn't.
import gradualmap { Bookmark, GradualMap }
import random
import ./helpers { Busy, map_of, mixed_key, mixed_map, numbered, scan_pairs }

// Scans a map of mixed keys, each of which has to come with its own number.
fn next_values(edit map: GradualMap, edit bookmark: Bookmark, limit: Size) -> List<Int> {
  pairs = scan_pairs(edit map, edit bookmark, limit)
  for (key, value) in pairs { expect key == mixed_key(value) }
  pairs.map(pair => pair.1)
}

test "a scan of a map that's left alone visits each key once, even during a resize" {
  size = each(0, 1, 100, 128)
  limit = each(1, 7, 1 << 56)
  var map = mixed_map(size), seen = List<Int>()
  expect map.is_resizing() == (size == 128)
  var bookmark = map.start_scan()
  while not bookmark.is_done() { seen.append(next_values(edit map, edit bookmark, limit)) }
  expect seen.sorted() == List.filled_by(size, n => n)
}

test "a limit of 0 visits nothing, and leaves the scan where it was" {
  var map = map_of(numbered(3))
  var bookmark = map.start_scan()
  expect scan_pairs(edit map, edit bookmark, 0).is_empty() and not bookmark.is_done()
  expect scan_pairs(edit map, edit bookmark, 3).sorted() == numbered(3) and bookmark.is_done()
}

test "a copy of a bookmark goes on from the same place, on its own" {
  var map = map_of(numbered(10))
  var bookmark = map.start_scan()
  first = scan_pairs(edit map, edit bookmark, 4)
  var twin = copy bookmark
  rest = scan_pairs(edit map, edit bookmark, 10)
  expect rest.size == 6 and (first + rest).sorted() == numbered(10) and bookmark.is_done()
  expect not twin.is_done()
  expect scan_pairs(edit map, edit twin, 10) == rest and twin.is_done()
}

// A scan, beside what it has promised.
type Walk { bookmark: Bookmark, owed: Set<Int>, seen: Set<Int> = Set(), may_repeat: Bool = false }

type Step = put_run(u8, u8) | remove_run(u8, u8) | clear | start | go_on(u8)
type Steps = List<Step> where it.size <= 30

fn Walk.go_on(edit self, edit map: GradualMap, present: Set<Int>, limit: Size) {
  for n in next_values(edit map, edit @bookmark, limit) {
    expect present.has(n)
    expect @may_repeat or not @seen.has(n)
    @seen.add(n)
  }

  if @bookmark.is_done() { expect @seen.has_all(@owed) }
}

test "scans that overlap each visit every key that stayed from start to finish" (
  size: u8,
  steps: Steps,
) {
  var map = mixed_map(size), present = Set.of(List.filled_by(size, n => n))
  var walks: List<Walk> = [Walk { bookmark: map.start_scan(), owed: present }]
  for step in steps {
    match step {
      :put_run(a, b) => for n in Int(min(a, b))..=Int(max(a, b)) {
        map.put(mixed_key(n), n)
        present.add(n)
      }
      :remove_run(a, b) => for n in Int(min(a, b))..=Int(max(a, b)) {
        if map.remove(mixed_key(n)) is none { continue }
        present.swap_remove(n)
        for edit walk in walks {
          walk.owed.swap_remove(n)
          if not walk.seen.has(n) { walk.may_repeat = true }
          walk.seen.swap_remove(n)
        }
      }
      :clear => {
        map.clear()
        for edit walk in walks {
          if not walk.seen.has_all(present) { walk.may_repeat = true }
          (walk.owed, walk.seen) = (Set(), Set())
        }

        present = Set()
      }
      :start => walks.push(Walk { bookmark: map.start_scan(), owed: present })
      :go_on(limit) => for edit walk in walks { walk.go_on(edit map, present, limit / 4) }
    }
  }

  for edit walk in walks {
    walk.go_on(edit map, present, 256)
    expect walk.bookmark.is_done()
  }
}

test "a scan misses nothing while the map grows sixteenfold and then shrinks past its start" {
  var map = mixed_map(2000), rng = random.new(1), seen = Set<Int>()
  var bookmark = map.start_scan()
  for n in 2000..32_000 {
    map.put(mixed_key(n), n)
    if n % 100 == 0 { seen.extend(next_values(edit map, edit bookmark, 1)) }
  }

  expect map.capacity() == 32_768
  var doomed = List.filled_by(32_000, n => n).filter(n => n >= 2000 or n % 4 != 0)
  rng.shuffle(edit doomed)
  for count, n in doomed {
    map.remove(mixed_key(n))
    if count % 100 == 0 { seen.extend(next_values(edit map, edit bookmark, 1)) }
  }

  expect map.capacity() == 1024 and not bookmark.is_done()
  seen.extend(next_values(edit map, edit bookmark, 500))
  expect bookmark.is_done()
  for n in 0..2000 by 4 { expect seen.has(n) }
}

test "a scan ends even if keys are added faster than it goes" {
  var map = mixed_map(50), installments = 0
  var bookmark = map.start_scan()
  while not bookmark.is_done() {
    _ = next_values(edit map, edit bookmark, 1)
    for _ in 0..10 { map.put(mixed_key(map.size()), map.size()) }
    installments += 1
  }

  expect installments == 50
}

// If a scan went in order of hash, both maps would end up with their keys in one long run.
test "moving keys to another map in a scan's order is no more work than any other order" {
  var source = mixed_map(10_000), target = GradualMap.new()
  var bookmark = source.start_scan()
  while not bookmark.is_done() {
    for n in next_values(edit source, edit bookmark, 10) {
      expect source.remove(mixed_key(n)) == n
      target.put(mixed_key(n), n)
    }
  }

  expect source.size() == 0 and target.size() == 10_000
  expect source.most_work < 300 and target.most_work < 300
}

test "after its closure fails, a scan goes on from the same key" {
  var map = mixed_map(5), seen = List<Int>()
  var bookmark = map.start_scan()
  expect map.scan(edit bookmark, 5, (_, value) => {
    if seen.size == 2 { fail Busy {} }
    seen.push(value)
  }) fails Busy {}

  seen.append(next_values(edit map, edit bookmark, 5))
  expect seen.sorted() == [0, 1, 2, 3, 4]
}

test "removing the key that a closure failed at can repeat another key, but loses none" {
  var map = mixed_map(5), seen = List<Int>()
  var bookmark = map.start_scan()
  expect map.scan(edit bookmark, 5, (_, value) => {
    if value == 2 { fail Busy {} }
    seen.push(value)
  }) fails Busy {}

  map.remove(mixed_key(2))
  seen.append(next_values(edit map, edit bookmark, 5))
  expect seen.sorted() == [0, 1, 3, 4, 4] and bookmark.is_done()
}

test "a scan moves a resize along, and its keys count as work" {
  var map = mixed_map(1024)
  var bookmark = map.start_scan()
  expect map.is_resizing()
  for _ in 0..128 { _ = next_values(edit map, edit bookmark, 1) }
  expect not map.is_resizing()
  _ = next_values(edit map, edit bookmark, 800)
  expect map.most_work == 800
}
