import sim
import ./entries { pages_of_entries }
import ./hash { Hasher }
import ./index { filled_index }
import ./paged { pages_of }
import ./snapshot { pages_of_snapshot }

pub fn pieces_left(leftovers: Leftovers) -> Int {
  leftovers.list.size + leftovers.list.sum(leftover => match leftover {
    :snapshot(snapshot) => pages_of_snapshot(snapshot.value)
    :entries(entries) => pages_of_entries(entries.value)
    :array(groups) => pages_of(groups)
  })
}

test "entries and both arrays of a resize are taken without a copy, and freed two pieces a call" {
  var entries = Entries.new(), index = filled_index(34_000), leftovers = Leftovers.new()
  for n in 0..34_000 { entries.push("k", 1, n, Hasher.new(0)) }
  expect index.is_resizing()
  expect sim.bytes_allocated(() => {
    leftovers.add_index(replace(edit index, Index.new()))
    leftovers.add_entries(replace(edit entries, Entries.new()))
  }) < 2000

  expect leftovers.list.size == 3 and pieces_left(leftovers) > 15
  while not leftovers.is_empty() {
    before = pieces_left(leftovers)
    freed = leftovers.free_some()
    expect freed == min(before, 2) and pieces_left(leftovers) == before - freed
  }
}
