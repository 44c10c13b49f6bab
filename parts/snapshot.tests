import ./entries { pages_of_entries }
import ./sparse { pages_of_array }

pub fn pages_of_snapshot(snapshot: Snapshot) -> Int {
  pages_of_entries(snapshot.copies) + pages_of_array(snapshot.copy_numbers)
}

test "an entry is copied once, and only while it's owed" {
  hasher = Hasher.new(0)
  var live = Entries.new(), work = 0
  for key in ["a", "b", "c"] { live.push(key, 1, 0, hasher) }
  var snapshot = Snapshot.new(live, edit work)
  snapshot.read(live, 1, edit work, (_, _) => {})
  for number in [2, 1, 1] { _ = snapshot.keep(live, number, hasher) }
  expect snapshot.copies.size() == 1
}
