// Holds the long keys that can't be split to fit in their entries, with their values.
//
// A List for each key would be simpler, but freeing millions of small blocks makes the allocator
// pause. So keys of about the same size share a shelf of equal cells, which is kept in pages.
import ./allocator { cell_page_size_bits }
import ./group { Hash }
import ./keys { are_long_keys_equal, max_short_size }
import ./position { Number, max_count }

part proofs/long_keys

// A cell has the value, the hash, the number of the entry that owns it, the low byte of the key's
// size, and then the key.
const value_at = 0
const hash_at = 8
const owner_at = 12
const size_at = 16
const header_size = 17

pub type LongSize = Size where it > max_short_size

pub data Place { key_size: LongSize, cell: Number }

// The key that has moved from the cell `from` to fill a gap.
pub data CellMove { hash: Hash, owner: Number, from: Number }

type CellCount = u32 where it <= max_count
type PageBits = Int where 0 <= it <= cell_page_size_bits
type Stride = Int where 0 <= it <= 1 << cell_page_size_bits

// The cells in use have no gaps between them, and a page has room for 2^page_bits of them.
// They're `stride` apart, which is 0 if a page has only one.
type Shelf {
  cell_size: Size,
  page_bits: PageBits,
  stride: Stride,
  cell_count: CellCount = 0,
  pages: List<List<u8>> = [],
}
  claim @cell_size >= header_size and (@page_bits == 0 or @stride == @cell_size)

pub type LongKeys { shelves: List<Shelf> }
  claim every number, shelf in @shelves { shelf.cell_size == exact_cell_size(number) }

pub fn LongKeys.new() -> LongKeys {
  claim every shelf: Int { result.count(shelf) == 0 }

  LongKeys { shelves: [] }
}

// There are eight sizes of cell for each doubling: 36, 40, 44, and so on to 64, and then 72, 80.
fn cell_size_of(shelf: Size) -> Size { (9 + shelf % 8) << (shelf / 8 + 2) }

// Returns the first shelf whose cells are large enough. It undoes `cell_size_of`.
inline fn shelf_for(key_size: LongSize) -> Int {
  last_byte = header_size + key_size - 1

  // The top four bits of `last_byte` are 8 to 15, and pick one of a doubling's eight sizes.
  shift = last_byte.bit_width() - 4
  top_bits = last_byte >> shift

  // The count starts at shelf 0, whose shift is 2 and whose top bits are 8.
  8 * shift + top_bits - (8 * 2 + 8)
}

fn Shelf.new(number: Size) -> Shelf {
  cell_size = cell_size_of(number)
  page_bits = max(cell_page_size_bits - (cell_size - 1).bit_width(), 0)
  Shelf { cell_size, page_bits, stride: if page_bits == 0 { 0 } else { cell_size } }
}

inline fn Shelf.start_of(self, cell: Number) -> Int {
  (Int(cell) & ((1 << @page_bits) - 1)) * @stride
}

// Returns a cell's header, and `key_size` bytes after it.
inline fn Shelf.cell(self, cell: Number, key_size: Size = 0) -> edit [u8] {
  start = @start_of(cell)
  @pages[Int(cell) >> @page_bits][start..start + header_size + key_size]
}

inline fn Shelf.read_cell(self, cell: Number, key_size: Size = 0) -> [u8] {
  proved require header_size + key_size <= @cell_size
  claim result == @bytes_of(cell)[..header_size + key_size]

  @cell(cell, key_size)
}

inline fn LongKeys.cell(self, place: Place) -> [u8] {
  claim result.size == header_size + place.key_size
  claim @shelves.get(shelf_of(place.key_size)) is some(shelf)
    and result.is_prefix_of(shelf.bytes_of(place.cell))

  @shelves[shelf_for(place.key_size)].read_cell(place.cell, place.key_size)
}

inline fn Shelf.set_value(edit self, cell: Number, value: Int) {
  claim @differs_only_at(old self, cell) and @cell_count == old @cell_count
  claim cell_in(@bytes_of(cell)) == Cell { ..cell_in((old self).bytes_of(cell)), value }

  proof cells_are_apart(self, cell)
  @cell(cell).store_le64(value_at, u64.wrap(value))
}

inline fn Shelf.set_owner(edit self, cell: Number, owner: Number) {
  claim @differs_only_at(old self, cell) and @cell_count == old @cell_count
  claim cell_in(@bytes_of(cell)) == Cell { ..cell_in((old self).bytes_of(cell)), owner }

  proof cells_are_apart(self, cell)
  @cell(cell).store_le32(owner_at, owner)
}

pub inline fn LongKeys.key(self, place: Place) -> [u8] {
  claim result.size == place.key_size
  claim every key: List<u8> {
    if key.size == place.key_size and has_key(@at_place(place).rest, key) { result == key }
  }

  @cell(place)[header_size..]
}

pub inline fn LongKeys.value(self, place: Place) -> Int {
  claim result == @at_place(place).value

  Int.wrap(@cell(place).load_le64(value_at))
}

pub inline fn LongKeys.set_value(edit self, place: Place, value: Int) {
  claim @is_edit_of(old self, place, 0)
  claim @at_place(place) == Cell { ..(old self).at_place(place), value }

  @shelves[shelf_for(place.key_size)].set_value(place.cell, value)
}

pub inline fn LongKeys.owner(self, place: Place) -> Number {
  claim result == @at_place(place).owner

  @cell(place).load_le32(owner_at)
}

pub inline fn LongKeys.set_owner(edit self, place: Place, owner: Number) {
  claim @is_edit_of(old self, place, 0)
  claim @at_place(place) == Cell { ..(old self).at_place(place), owner }

  @shelves[shelf_for(place.key_size)].set_owner(place.cell, owner)
}

// Returns a cell's value and owner if it has this key. The cell needn't exist.
//
// The low byte settles the size of a key of under 256 bytes. For a longer one, the caller has to
// ask the owner.
pub inline fn LongKeys.match_key(self, cell: Number, key: [u8]) -> (Int, u32)? {
  spec found = @at(shelf_of(key.size), cell)

  require key.size > max_short_size
  claim (result is not none) == (cell < @count(shelf_of(key.size)) and has_key(found.rest, key))
  claim if result is some((value, owner)) { value == found.value and owner == found.owner }

  proof a_key_fits_its_cell(key.size)
  shelf = try @shelves.get(shelf_for(key.size))
  if cell >= shelf.cell_count { return none }
  bytes = shelf.read_cell(cell, key.size)
  if bytes[size_at] != u8.wrap(key.size) { return none }
  if not are_long_keys_equal(key, bytes[header_size..]) { return none }
  (Int.wrap(bytes.load_le64(value_at)), bytes.load_le32(owner_at))
}

// Returns the key's cell.
pub fn LongKeys.add(edit self, key: [u8], hash: Hash, value: Int, owner: Number) -> Number {
  require key.size > max_short_size
  claim result == (old self).count(shelf_of(key.size))
  claim @is_edit_of(old self, Place { key_size: key.size, cell: result }, 1)
  claim @at(shelf_of(key.size), result).holds(key, hash, value, owner)

  shelf_number = shelf_for(key.size)
  for number in @shelves.size..=shelf_number { @shelves.push(Shelf.new(number)) }
  edit shelf = @shelves[shelf_number]
  cell = shelf.cell_count
  shelf.push_blank()
  proof a_key_fits_its_cell(key.size)
  shelf.fill(cell, key, hash, value, owner)
  cell
}

inline fn Shelf.fill(edit self, cell: Number, key: [u8], hash: Hash, value: Int, owner: Number) {
  proved require header_size + key.size <= @cell_size
  claim @differs_only_at(old self, cell) and @cell_count == old @cell_count
  claim cell_in(@bytes_of(cell)).holds(key, hash, value, owner)

  proof cells_are_apart(self, cell)
  edit bytes = @cell(cell, key.size)
  bytes.store_le64(value_at, u64.wrap(value))
  bytes.store_le32(hash_at, hash)
  bytes.store_le32(owner_at, owner)
  bytes[size_at] = u8.wrap(key.size)
  bytes[header_size..].copy_from(key)
}

inline fn Shelf.push_blank(edit self) {
  claim @cell_size == old @cell_size and @cell_count == old @cell_count + 1
  claim every cell: Number { @bytes_of(cell) == (old self).bytes_of(cell) }

  number = Int(@cell_count) >> @page_bits
  if number == @pages.size {
    // The first page starts with one cell, so that a small map stays small.
    var page = List<u8>()
    page.reserve_exact(if number == 0 { @cell_size } else { @cell_size << @page_bits })
    @pages.push(page)
  }

  @pages[number].grow_by(@cell_size, 0)
  @cell_count += 1
}

// Removes a key, and moves the last one on its shelf into its cell.
pub inline fn LongKeys.swap_remove(edit self, place: Place) -> CellMove? {
  spec shelf = shelf_of(place.key_size)

  claim @is_edit_of(old self, place, -1)
  claim reports_move(result, place.cell, @count(shelf), @at_place(place))
  claim if result is some(moved) { @at_place(place) == (old self).at(shelf, moved.from) }

  @shelves[shelf_for(place.key_size)].swap_remove(place.cell)
}

inline fn Shelf.swap_remove(edit self, cell: Number) -> CellMove? {
  require cell < @cell_count
  claim @differs_only_at(old self, cell) and @cell_count == old @cell_count - 1
  claim reports_move(result, cell, @cell_count, cell_in(@bytes_of(cell)))
  claim if result is some(found) { @bytes_of(cell) == (old self).bytes_of(found.from) }

  last = @cell_count - 1
  header = @read_cell(last)
  moved = CellMove {
    hash: header.load_le32(hash_at),
    owner: header.load_le32(owner_at),
    from: last,
  }

  @copy_cell(last, cell)
  @pop()
  if cell < last { moved } else { none }
}

inline fn Shelf.copy_cell(edit self, last: Number, cell: Number) {
  claim @differs_only_at(old self, cell) and @cell_count == old @cell_count
  claim @bytes_of(cell) == (old self).bytes_of(last)

  proof cells_are_apart(self, cell)
  page = Int(cell) >> @page_bits
  start = @start_of(cell)
  last_page = Int(last) >> @page_bits
  last_start = @start_of(last)
  size = @cell_size
  if page == last_page {
    @pages[page].copy_items(last_start, start, size)
  } else {
    @pages.edit_two(page, last_page, (edit to, edit from) => {
      to[start..start + size].copy_from(from[last_start..last_start + size])
    })
  }
}

inline fn Shelf.pop(edit self) {
  claim @cell_count == old @cell_count - 1 and @differs_only_at(old self, @cell_count)

  last = @cell_count - 1
  @pages[Int(last) >> @page_bits].truncate(@start_of(last))
  @cell_count = last

  // An empty page stays until the one before it is half empty, as in a Paged.
  cells_per_page = 1 << @page_bits
  @pages.truncate((Int(last) + (cells_per_page >> 1) + cells_per_page - 1) >> @page_bits)
}

// Returns about how much memory the cells take, not counting pages that `free_page` has freed.
pub fn LongKeys.byte_count(self) -> Int {
  @shelves.sum(shelf => {
    min(Int(shelf.cell_count), shelf.pages.size << shelf.page_bits) * shelf.cell_size
  })
}

// Frees a page, or returns false if there's none. The keys are good for nothing else afterward.
pub fn LongKeys.free_page(edit self) -> Bool {
  while not @shelves.is_empty() {
    decreases @shelves.size

    if @shelves[@shelves.size - 1].pages.pop() is not none { return true }
    _ = @shelves.pop()
  }

  false
}
