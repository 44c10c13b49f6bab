import sim

test "a key gets the smallest cell that it fits" (large: u32) {
  for key_size in List.filled_by(300, n => n + 24) + [Int(large) + 24] {
    shelf = shelf_for(key_size)
    expect cell_size_of(shelf) >= header_size + key_size
    expect shelf == 0 or cell_size_of(shelf - 1) < header_size + key_size
  }
}

// The last three take 4 cells to a page, 2 and 1.
const key_sizes: [Int; 6] = [24, 25, 28, 60_000, 120_000, 280_000]

type Pick = Int where 0 <= it < 6
type Step = add(Pick) | remove(u8)
type Steps = List<Step> where it.size <= 40

// A key's owner is its position in a list of these.
data Owner { key: List<u8>, place: Place }

fn remove_owner(edit keys: LongKeys, edit owners: List<Owner>, position: Size) {
  gone = owners[position].place
  if keys.swap_remove(gone) is some(moved) {
    expect owners[moved.owner].place.cell == moved.from
    owners[moved.owner].place.cell = gone.cell
  }

  owners.swap_remove(position)
  if position < owners.size { keys.set_owner(owners[position].place, u32(position)) }
}

fn add_owner(edit keys: LongKeys, edit owners: List<Owner>, key_size: Size, mark: Int) {
  key = List.filled(key_size, u8.wrap(mark))
  cell = keys.add(key, 1, mark, u32(owners.size))
  owners.push(Owner { key, place: Place { key_size, cell } })
}

test "each key keeps its bytes as others come and go" (steps: Steps) {
  var keys = LongKeys.new(), owners = List<Owner>()
  for mark, step in steps {
    match step {
      :add(pick) => add_owner(edit keys, edit owners, key_sizes[pick], mark)
      :remove(pick) => if owners.size > 0 {
        remove_owner(edit keys, edit owners, Int(pick) % owners.size)
      }
    }
  }

  for owner in owners { expect keys.key(owner.place) == owner.key }
}

test "keys move between pages, and the pages that they leave are freed" {
  key_size = each(1000, 60_000, 120_000, 280_000)
  var keys = LongKeys.new(), owners = List<Owner>()
  for mark in 0..1_200_000 / key_size { add_owner(edit keys, edit owners, key_size, mark) }
  expect keys.shelves[shelf_for(key_size)].pages.size >= 4
  while owners.size > 0 {
    remove_owner(edit keys, edit owners, 0)
    if owners.first() is some(owner) { expect keys.key(owner.place) == owner.key }
  }

  expect keys.shelves[shelf_for(key_size)].pages.size == if key_size > 131_072 { 0 } else { 1 }
}

test "a shelf gets and frees its memory a page at a time" {
  key = List.filled(each(24, 111, 1000), u8(1))
  var keys = LongKeys.new()
  for _ in 0..2_000_000 / key.size {
    expect sim.bytes_allocated(() => { _ = keys.add(key, 1, 0, 0) }) < 270_000
  }

  for _ in 0..2_000_000 / key.size {
    page_count = keys.shelves[shelf_for(key.size)].pages.size
    expect sim.bytes_allocated(() => {
      _ = keys.swap_remove(Place { key_size: key.size, cell: 0 })
    }) == 0

    expect keys.shelves[shelf_for(key.size)].pages.size >= page_count - 1
  }
}

pub fn pages_of_cells(keys: LongKeys) -> Int { keys.shelves.sum(shelf => shelf.pages.size) }
