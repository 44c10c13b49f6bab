// There are few hashes, so that they collide, and they crowd both ends of the array.
const hashes: [u32; 8] = [
  1, 2, 0x0fff_ffff, 0x4000_0000, 0x8000_0000, 0xe000_0000, 0xffff_fffe, 0xffff_ffff,
]

type Pick = Int where 0 <= it < 8

// It takes several slots at a time to fill groups.
type Count = Int where 1 <= it <= 6
type Step = insert(Pick, Count) | remove(u8) | repoint(u8)
type Steps = List<Step> where it.size <= 40

fn Slots.locate(self, hash: Hash, wanted: Position) -> Probe {
  var work = 0
  @find(hash, edit work, position => position == wanted)
}

fn Slots.add(edit self, hash: Hash, position: Position) {
  var work = 0
  @insert(@locate(hash, position).at, Slot { hash, position }, edit work)
}

// Each group's slots are sorted, so the whole list is in order if the groups are.
fn Slots.in_use(self) -> List<Slot> {
  List
    .filled_by(@groups.size, at => {
      group = @groups.at(at)
      List.filled_by(group.count(), lane => group.slot(lane)).sorted_by(slot => slot.hash)
    })
    .flatten()
}

// Returns how many groups a search has to read, going only by what they hold.
pub fn groups_searched(array: Slots, hash: Hash, is_present: Bool) -> Size {
  home = max(Int(hash) * home_count(array.bits) / (1 << 32), array.front)
  var at = home
  while array.groups.get(at) is some(group) and group.hashes.all(other => 0 < other <= hash) {
    if is_present and group.hashes.has(hash) { break }
    at += 1
  }

  at - home + 1
}

// A group is named by its array's bits and its own number.
pub type NamedGroups = Map<(Int, Int), Group>

pub fn add_groups(edit groups: NamedGroups, array: Slots) {
  for at in array.front..array.groups.size { groups[(array.bits, at)] = array.groups.at(at) }
}

test "it finds exactly what a plain list holds, and stays in order" (steps: Steps) {
  var slots = Slots.new(min_bits + 1), model = List<Slot>(), work = 0, position: Position = 0
  for step in steps {
    match step {
      :insert(pick, count) => for _ in 0..count {
        position += 1
        slots.add(hashes[pick], position)
        model.push(Slot { hash: hashes[pick], position })
      }
      :remove(pick) => if model.size > 0 {
        gone = model.remove(Int(pick) % model.size)
        slots.remove(slots.locate(gone.hash, gone.position), edit work)
        expect slots.locate(gone.hash, gone.position).position is none
      }
      :repoint(pick) => if model.size > 0 {
        position += 1
        edit moved = model[Int(pick) % model.size]
        slots.repoint(moved.hash, moved.position, position, edit work)
        moved.position = position
      }
    }

    in_use = slots.in_use()
    expect in_use.is_sorted_by(slot => slot.hash)
    expect in_use.sorted_by(slot => slot.position) == model.sorted_by(slot => slot.position)
    expect model.all(slot => slots.locate(slot.hash, slot.position).position == slot.position)
  }
}

test "a run that reaches the end makes the array longer" {
  var slots = Slots.new(min_bits)
  for position in 0..17 { slots.add(0xffff_ffff, Position(position)) }
  expect slots.groups.size == 4
  expect slots.locate(0xffff_ffff, 16) == Probe { at: 3, lane: 0, position: 16 }
  expect slots.locate(0xffff_ffff, 17) == Probe { at: 3, lane: 0, position: none }
}

test "work counts each slot that's read or written" {
  var slots = Slots.new(min_bits + 1)
  for position in 0..17 { slots.add(u32(10 + position), Position(position)) }

  var to_find = 0, to_miss = 0, to_insert = 0, to_remove = 0
  _ = slots.find(18, edit to_find, _ => true)
  _ = slots.find(9, edit to_miss, _ => true)
  slots.insert(0, Slot { hash: 9, position: 17 }, edit to_insert)
  slots.remove(slots.locate(9, 17), edit to_remove)
  expect [to_find, to_miss, to_insert, to_remove] == [16, 8, 24, 24]
}

test "wherever a move has got to, the boundary says which array has a hash" (picks: List<Pick>) {
  var source = Slots.new(min_bits + 1), target = Slots.unfilled(each(min_bits, min_bits + 2))
  for position, pick in picks { source.add(hashes[pick], Position(position)) }

  count = each(1, 3, 100)
  var work = 0, boundary = 0
  while source.remaining() > 0 {
    boundary = source.move_front(count, edit target, edit work)
    for position, pick in picks {
      hash = hashes[pick]
      probe = if hash < boundary {
        target.locate(hash, Position(position))
      } else {
        source.locate(hash, Position(position))
      }

      expect probe.position == Position(position)
    }
  }

  expect boundary == 1 << 32
  expect target.in_use().size == picks.size and target.groups.size >= home_count(target.bits)
}

test "a move counts the slots that it reads, clears and fills" {
  var source = Slots.new(min_bits), target = Slots.unfilled(min_bits + 1), work = 0
  source.add(0x1000_0000, 0)
  expect source.move_front(1, edit target, edit work) == 0x8000_0000
  expect work == 8 + 16

  // A key that has overflowed makes a group's keys move one at a time, and each reads a group.
  source = Slots.new(min_bits)
  target = Slots.unfilled(min_bits + 1)
  work = 0
  for position in 0..9 { source.add(u32(position + 1) << 27, Position(position)) }
  expect source.move_front(2, edit target, edit work) == 1 << 32
  expect work == 16 + 32 + 8

  // A join reads two groups and writes one.
  source = Slots.new(min_bits + 1)
  target = Slots.unfilled(min_bits)
  work = 0
  expect source.move_front(2, edit target, edit work) == 0x8000_0000
  expect work == 16 + 8

  // After a full group, a move also reads the next, to see whether it can stop there.
  source = Slots.new(min_bits)
  target = Slots.unfilled(min_bits + 1)
  work = 0
  for position in 0..8 { source.add(1, Position(position)) }
  expect source.move_front(1, edit target, edit work) == 0x8000_0000
  expect work == 8 + 16 + 8
}

test "a move frees the pages that it has passed" {
  var source = Slots.new(16), target = Slots.unfilled(17), work = 0
  _ = source.move_front(1 << 12, edit target, edit work)
  expect source.groups.get((1 << 12) - 1) is none and source.groups.get(1 << 12) is not none
}
