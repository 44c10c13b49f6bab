import sim
import ./entries { pages_of_entries }
import ./hash { Hasher }
import ./index { filled_index }
import ./paged { pages_of }
import ./snapshot { pages_of_snapshot }

pub fn pieces_left(leftovers: Leftovers) -> Int {
  backlog = leftovers.backlog else return 0
  backlog.list.size + backlog.list.sum(leftover => match leftover {
    :snapshot(snapshot) => pages_of_snapshot(snapshot.value)
    :entries(entries) => pages_of_entries(entries.value)
    :array(groups) => pages_of(groups)
  })
}

test "entries and both arrays of a resize are taken without a copy, and freed two pieces a call" {
  var entries = Entries.new(), index = filled_index(34_000), leftovers = Leftovers.new()
  for n in 0..34_000 { entries.push("k", 1, n, Hasher.new(0)) }
  expect index.is_resizing()
  expect sim.bytes_allocated(() => {
    leftovers.add_index(replace(edit index, Index.new()))
    leftovers.add_entries(replace(edit entries, Entries.new()))
  }) < 2000

  expect leftovers.backlog?.list.size == 3 and pieces_left(leftovers) > 15
  while not leftovers.is_empty() {
    before = pieces_left(leftovers)
    freed = leftovers.free_some(0)
    expect freed == min(before, 2) and pieces_left(leftovers) == before - freed
  }

  expect leftovers.free_some(0) == 0
}

test "a block is reserved only after each 32 MB, and is 32 MB or a sixth of the whole map" {
  // Each key takes a page of 1 MB.
  (key_count, live_byte_count, nudge_count, block_bytes) =
    each((31, 6 << 30, 0, 0), (70, 0, 2, 32 << 20), (70, (600 - 38) << 20, 2, 100 << 20))
  key = List.filled(1_000_000, u8(1))
  var entries = Entries.new(), leftovers = Leftovers.new(), reserved = List<Int>()
  for n in 0..key_count { entries.push(key, 1, n, Hasher.new(0)) }
  leftovers.add_entries(entries)
  while not leftovers.is_empty() {
    bytes = sim.bytes_allocated(() => { _ = leftovers.free_some(live_byte_count) })
    if bytes > 0 { reserved.push(bytes) }
  }

  expect reserved.size == nudge_count
  for bytes in reserved { expect (bytes - 2 * block_bytes).abs() < 10_000 }
}
