// Holds the keys that are too long to be kept in their entries.
//
// A List for each key would be simpler. But the allocator tidies up small blocks in batches, and
// with millions of keys that made one removal take 35 ms. So keys of about the same size share a
// shelf of equal cells, whose memory comes and goes in large pages.

// A cell begins with the position of the entry that owns it, as a u32.
const header_size = 4

// A page is no larger than this, unless it has only one cell.
const page_size_bits = 17

pub data Place { key_size: Size, cell: u32 }

// The cells in use have no gaps between them, and a page has room for 2^page_bits of them.
type Shelf { cell_size: Size, page_bits: Size, cell_count: Size = 0, pages: List<List<u8>> = [] }

pub type LongKeys { shelves: List<Shelf> }

pub fn LongKeys.new() -> LongKeys { LongKeys { shelves: [] } }

// There are four sizes of cell for each doubling: 5, 6, 7, 8, 10, 12, 14, 16, 20 and so on.
fn cell_size_of(shelf: Size) -> Size { (5 + shelf % 4) << (shelf / 4) }

// Returns the first shelf whose cells are large enough.
inline fn shelf_for(key_size: Size) -> Size {
  require key_size > 0

  last_byte = header_size + key_size - 1
  doublings = last_byte.bit_width() - 3
  4 * doublings + (last_byte >> doublings) - 4
}

fn Shelf.new(number: Size) -> Shelf {
  cell_size = cell_size_of(number)
  Shelf { cell_size, page_bits: max(page_size_bits - (cell_size - 1).bit_width(), 0) }
}

inline fn Shelf.cell(self, number: Size) -> edit [u8] {
  start = (number & ((1 << @page_bits) - 1)) * @cell_size
  @pages[number >> @page_bits][start..start + @cell_size]
}

pub inline fn LongKeys.key(self, place: Place) -> [u8] {
  @shelves[shelf_for(place.key_size)].cell(place.cell)[header_size..header_size + place.key_size]
}

pub fn LongKeys.set_owner(edit self, place: Place, owner: u32) {
  @shelves[shelf_for(place.key_size)].cell(place.cell).store_le32(0, owner)
}

pub fn LongKeys.add(edit self, key: [u8], owner: u32) -> Place {
  require key.size > 0

  shelf_number = shelf_for(key.size)
  for number in @shelves.size..=shelf_number { @shelves.push(Shelf.new(number)) }
  edit shelf = @shelves[shelf_number]
  place = Place { key_size: key.size, cell: u32(shelf.cell_count) }
  shelf.push(key, owner)
  place
}

fn Shelf.push(edit self, key: [u8], owner: u32) {
  number = @cell_count >> @page_bits
  if number == @pages.size {
    // The first page starts with one cell, so that a small map stays small.
    var page = List<u8>()
    page.reserve_exact(if number == 0 { @cell_size } else { @cell_size << @page_bits })
    @pages.push(page)
  }

  edit page = @pages[number]
  page.put_le32(owner)
  page.extend(key)
  page.grow_by(@cell_size - header_size - key.size, 0)
  @cell_count += 1
}

// Removes a key. If another key has moved into its cell, this returns that key's owner.
pub fn LongKeys.swap_remove(edit self, place: Place) -> u32? {
  @shelves[shelf_for(place.key_size)].swap_remove(place.cell)
}

fn Shelf.swap_remove(edit self, cell: Size) -> u32? {
  require cell < @cell_count

  @cell_count -= 1
  page = cell >> @page_bits
  start = (cell - (page << @page_bits)) * @cell_size
  last_page = @cell_count >> @page_bits
  last_start = @pages[last_page].size - @cell_size
  size = @cell_size
  if page == last_page {
    @pages[page].copy_items(last_start, start, size)
  } else {
    @pages.edit_two(page, last_page, (edit to, edit from) => {
      to[start..start + size].copy_from(from[last_start..])
    })
  }

  @pages[last_page].truncate(last_start)

  // An empty page stays until the one before it is half empty, as in a Paged.
  cells_per_page = 1 << @page_bits
  @pages.truncate((@cell_count + cells_per_page / 2).ceil_div(cells_per_page))

  if cell < @cell_count { @cell(cell).load_le32(0) } else { none }
}
