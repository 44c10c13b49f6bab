// How a resize is spread over many calls.
import gradualmap { GradualMap }
import sim
import ./helpers { map_of, mixed_key, mixed_map, numbered }

type Call = get | overwrite | remove_absent

test "a call that changes no key still moves a resize along" {
  call = each(Call.all)
  var map = mixed_map(1024)
  expect map.is_resizing()
  for _ in 0..1024 / 8 {
    match call {
      :get => _ = map.get("absent")
      :overwrite => map.put(mixed_key(1), 1)
      :remove_absent => map.remove("absent")
    }
  }

  expect not map.is_resizing()
}

test "peeking doesn't move a resize along, but abandoning does, even with no snapshot open" {
  pairs = numbered(1024)
  var map = map_of(pairs)
  most = map.most_work
  for (key, value) in pairs {
    for _ in 0..10 { expect map.peek(key) == value }
  }

  expect map.is_resizing() and map.most_work == most
  for _ in 0..128 { map.abandon_snapshot() }
  expect not map.is_resizing()
}

test "no call does much work or allocates much, however large the map gets" {
  // A call may need a page of slots and one of entries, and with the longer keys one of cells too.
  // The whole map takes over 8 MB. Each part's own tests hold it to its one page.
  (long, byte_limit) = each(
    ("a key that's too long to be short: ", 650_000),
    ("a key that needs a cell ".repeat(3), 850_000),
  )
  keys = List.filled_by(160_000, n => if n % 4 == 0 { "{long}{n}" } else { "key {n}" })
  var map = GradualMap.new(), most_bytes = 0
  for n, key in keys {
    most_bytes = max(most_bytes, sim.bytes_allocated(() => { map.put(key, n) }))
  }

  // A shrinking map only ever needs a page of slots.
  var bookmark = map.start_scan()
  for key in keys {
    expect sim.bytes_allocated(() => { _ = map.get(key) }) < 70_000
    expect sim.bytes_allocated(() => map.scan(edit bookmark, 1, (_, _) => {})) < 70_000
    expect sim.bytes_allocated(() => { map.remove(key) }) < 70_000
  }

  expect most_bytes < byte_limit
  expect map.most_work < 300
}
