import ./snapshot { pages_of_snapshot }

pub fn pieces_left(leftovers: Leftovers) -> Int {
  leftovers.snapshots.sum(closed => pages_of_snapshot(closed.value) + 1)
}
