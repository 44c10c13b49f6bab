// What `most_work` counts of searches, changes and resizes.
import gradualmap {
  GradualMap, Full, groups_to_fill_gap, groups_to_find, hash_of, index_of, set_most_work,
}
import /parts/group { group_size }
import /parts/index { Index, groups_searched, groups_of }
import ./helpers { Busy, mixed_key }

test "most_work counts a call's own slots and its share of a resize, and never falls" {
  var map = GradualMap.new()
  expect map.most_work == 8
  _ = map.get("absent")
  expect map.most_work == 8
  map.put("ann", 1)
  expect map.most_work == 16

  // The eighth key starts a resize, which reads 16 slots and writes 32. Its own call reads 8 and
  // writes 8.
  for n in 0..7 { map.put(mixed_key(n), n) }
  most = map.most_work
  expect most >= 16 + 32 + 8 + 8
  _ = map.get("absent")
  expect map.most_work == most
}

test "a removal's work includes the slot of the key that fills its gap" {
  size = each(1, 40, 70)
  var map = GradualMap.new()
  for n in 0..2 { map.put(n.zero_pad(size), n) }

  // Each key's slot is searched for, and then changed.
  map.remove(0.zero_pad(size))
  expect map.most_work == 2 * (8 + 8)
}

// Returns how many groups were made, changed or given up.
fn groups_changed(before: Index, after: Index) -> Size {
  (was, now) = (groups_of(before), groups_of(after))
  was.count((name, group) => now.get(name) != group) + now.count((name, _) => not was.has(name))
}

// A search only goes on from a full group, so the longest is for the largest hash of one.
fn longest_search(arrays: Index) -> Size {
  lengths = groups_of(arrays).map((_, group) => {
    if group.is_full() { groups_searched(arrays, group.largest_hash(), false) } else { 1 }
  })

  lengths.max() else 1
}

// Makes a call that has to take `reads` steps, and checks that it reports those and each group that
// it changed.
fn check_work(edit map: GradualMap, reads: Int, call: fn(edit GradualMap) fails Full) {
  before = copy map
  set_most_work(edit map, group_size)
  call(edit map)

  expect map.most_work >= reads + groups_changed(index_of(before), index_of(map)) * group_size
  set_most_work(edit map, max(map.most_work, before.most_work))
  expect map.most_work >= longest_search(index_of(map)) * group_size
}

fn check_get_and_scan(edit map: GradualMap, key: Str, scan_fails: Bool) {
  check_work(edit map, groups_to_find(map, key) * group_size, (edit it) => { _ = it.get(key) })
  check_work(edit map, map.size(), (edit it) => {
    var bookmark = it.start_scan()
    it.scan(edit bookmark, it.size(), (_, _) => {
      if scan_fails { fail Busy {} }
    }) catch _ {}
  })
}

type Crowding = Int where 0 <= it <= 5

test "most_work covers every group that a call touched, or that a peek could" (
  seed: u64,
  crowding: Crowding,
  has_cells: Bool,
  scan_fails: Bool,
) {
  var map = GradualMap.new(seed)
  keys = List
    .filled_by(80 << crowding, n => n.zero_pad(if has_cells { 70 } else { 1 }))
    .filter(key => hash_of(map, key) <= u32.max_value() >> crowding)
  for key in keys {
    check_get_and_scan(edit map, key, scan_fails)
    check_work(edit map, groups_to_find(map, key) * group_size, (edit it) => { it.put(key, 0) })
  }

  for key in keys {
    check_get_and_scan(edit map, key, scan_fails)
    groups = groups_to_find(map, key) + groups_to_fill_gap(map, key)
    check_work(edit map, groups * group_size, (edit it) => { it.remove(key) })
  }
}
