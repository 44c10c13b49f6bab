// There are few hashes, so that they collide, and they crowd both ends of the array.
const hashes: [u32; 8] = [
  0, 1, 0x0fff_ffff, 0x1000_0000, 0x2000_0000, 0xe000_0000, 0xffff_fffe, 0xffff_ffff,
]

type Pick = Int where 0 <= it < 8
type Step = insert(Pick) | remove(u8) | repoint(u8)

fn Slots.locate(self, hash: u32, wanted: Position) -> Probe {
  var work = 0
  @find(hash, edit work, position => position == wanted)
}

fn Slots.add(edit self, hash: u32, position: Position) {
  var work = 0
  @insert(@locate(hash, position).at, hash, position, edit work)
}

fn Slots.in_use(self) -> List<Slot> {
  List.filled_by(@items.size, at => @slot(at)).filter(slot => not slot.is_empty())
}

test "it finds exactly what a plain list holds, and stays in order" (steps: List<Step>) {
  var slots = Slots.new(min_bits), model = List<Slot>(), work = 0
  for position, step in steps {
    match step {
      :insert(pick) => {
        slots.add(hashes[pick], position)
        model.push(Slot { hash: hashes[pick], position: u32(position) })
      }
      :remove(pick) => if model.size > 0 {
        gone = model.remove(Int(pick) % model.size)
        slots.remove(slots.locate(gone.hash, gone.position).at, edit work)
        expect slots.locate(gone.hash, gone.position).position is none
      }
      :repoint(pick) => if model.size > 0 {
        edit moved = model[Int(pick) % model.size]
        slots.repoint(moved.hash, moved.position, position, edit work)
        moved.position = u32(position)
      }
    }

    expect slots.in_use() == model.sorted_by(slot => slot.hash)
    expect model.all(slot => slots.locate(slot.hash, slot.position).position == Int(slot.position))
  }
}

test "a run that reaches the end makes the array longer" {
  var slots = Slots.new(min_bits)
  for position in 0..5 { slots.add(0xffff_ffff, position) }
  expect slots.items.size == 20
  expect slots.locate(0xffff_ffff, 4) == Probe { at: 19, position: 4 }
  expect slots.locate(0xffff_ffff, 5) == Probe { at: 20, position: none }
}

test "work counts each slot that's read or written" {
  var slots = Slots.new(min_bits)
  for position in 0..3 { slots.add(u32(10 + position), position) }

  var to_find = 0, to_miss = 0, to_insert = 0, to_remove = 0
  _ = slots.find(12, edit to_find, _ => true)
  _ = slots.find(13, edit to_miss, _ => true)
  slots.insert(0, 9, 3, edit to_insert)
  slots.remove(0, edit to_remove)
  expect [to_find, to_miss, to_insert, to_remove] == [3, 4, 4, 5]
}

test "wherever a move has got to, the boundary says which array has a hash" (picks: List<Pick>) {
  var source = Slots.new(min_bits + 1), target = Slots.unfilled(each(min_bits, min_bits + 2))
  for position, pick in picks { source.add(hashes[pick], position) }

  count = each(1, 5, 100)
  var work = 0, boundary = 0
  while source.remaining() > 0 {
    boundary = source.move_front(count, edit target, edit work)
    for position, pick in picks {
      hash = hashes[pick]
      probe = if hash < boundary {
        target.locate(hash, position)
      } else {
        source.locate(hash, position)
      }

      expect probe.position == position
    }
  }

  expect boundary == 1 << 32
  expect target.in_use().size == picks.size and target.items.size >= 1 << target.bits
}

test "a move counts the slots that it reads, clears and fills" {
  var source = Slots.new(min_bits), target = Slots.unfilled(min_bits + 1), work = 0
  source.add(0x1000_0000, 0)
  expect source.move_front(3, edit target, edit work) == 0x3000_0000
  expect work == 4 + 6 + 1
}

test "a move frees the pages that it has passed" {
  var source = Slots.new(14), target = Slots.unfilled(15), work = 0
  _ = source.move_front(1 << 13, edit target, edit work)
  expect source.items.get((1 << 13) - 1) is none and source.items.get(1 << 13) is not none
}
