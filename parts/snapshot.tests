import ./entries { pages_of_entries }
import ./position { Position }
import ./sparse { pages_of_sparse }

pub fn pages_of_snapshot(snapshot: Snapshot) -> Int {
  inherited = if snapshot.inherited is some(entries) { pages_of_entries(entries.value) } else { 0 }
  inherited + pages_of_entries(snapshot.copies) + pages_of_sparse(snapshot.copy_numbers)
}

test "an entry is copied once, and only while it's owed" {
  hasher = Hasher.new(0)
  var live = Entries.new(), work = 0
  for key in ["a", "b", "c"] { live.push(key, 1, 0, hasher) }
  var snapshot = Snapshot.new(live, edit work)
  snapshot.read(live, 1, edit work, (_, _) => {})
  for number in [2, 1, 1] { _ = snapshot.keep(live, number, hasher) }
  expect snapshot.copies.size() == 1
}

test "once it has inherited the entries, it neither reads nor copies the map's" {
  hasher = Hasher.new(0)
  var live = Entries.new(), work = 0, values = List<Int>()
  for key in ["a", "b", "c"] { live.push(key, 1, live.size(), hasher) }
  var snapshot = Snapshot.new(live, edit work)
  _ = snapshot.keep(live, 1, hasher)
  live.set_value(1, Position.of_entry(1), -1)

  snapshot.inherit(replace(edit live, Entries.new()))
  live.push("a", 1, -1, hasher)
  expect snapshot.keep(live, 0, hasher) == 0 and snapshot.copies.size() == 1
  snapshot.read(live, 3, edit work, (_, value) => values.push(value))
  expect values == [2, 1, 0]

  // It has a page each of inherited entries, copies and links.
  for pages in reverse 0..3 {
    expect snapshot.free_page() and pages_of_snapshot(snapshot) == pages
  }

  expect not snapshot.free_page()
}
