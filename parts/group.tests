type Hashes = List<Hash> where it.size <= group_size

fn slots_for(hashes: [Hash], first_position: Size) -> List<Slot> {
  List.filled_by(hashes.size, at => Slot {
    hash: hashes[at],
    position: Position(first_position + at),
  })
}

fn group_of(slots: [Slot]) -> Group {
  var group = empty_group
  for slot in slots { group.push(slot) }
  group
}

// It also checks that the slots in use come first.
fn Group.in_use(self) -> List<Slot> {
  slots = List.filled_by(group_size, lane => @slot(lane)).filter(slot => slot.hash != 0)
  expect slots.size == @count() and @is_full() == (slots.size == group_size)
  slots
}

test "it knows its smallest and largest hashes" (hashes: Hashes) {
  group = group_of(slots_for(hashes, 0))
  expect group.smallest_hash() == (hashes.min() else 0)
  expect group.largest_hash() == (hashes.max() else 0)
}

test "a split sends each slot to its side, for every choice of sides" {
  sides = each(0..256)
  hashes = List.filled_by(each(0, 3, 8), lane => u32(0x7fff_ffff + ((sides >> lane) & 1)))
  slots = List.filled_by(hashes.size, lane => Slot { hash: hashes[lane], position: Position(lane) })
  (low, high) = group_of(slots).split(0x8000_0000)
  expect low.in_use() == slots.filter(slot => slot.hash < 0x8000_0000)
  expect high.in_use() == slots.filter(slot => slot.hash >= 0x8000_0000)
}

test "joining two groups keeps the slots of both" (hashes: Hashes) {
  slots = slots_for(hashes, 1)
  for cut in 0..=slots.size {
    expect group_of(slots[..cut]).joined(group_of(slots[cut..])).in_use() == slots
  }
}
