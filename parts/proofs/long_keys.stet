// What a cell holds, and why writing one leaves the others alone.
part of long_keys

// `rest` is the low byte of the key's size, the key, and padding.
pub spec data Cell { value: Int, hash: u32, owner: u32, rest: List<u8> }

pub spec fn has_key(rest: [u8], key: [u8]) -> Bool {
  opaque

  rest.size > key.size and rest[0] == key.size % 256 and rest[1..1 + key.size] == key
}

spec fn Shelf.byte(self, cell: Number, at: Int) -> u8 {
  opaque

  page = @pages.get(Int(cell) >> @page_bits) else return 0
  page.get(@start_of(cell) + at) else 0
}

spec fn Shelf.bytes_of(self, cell: Number) -> [u8] {
  opaque

  claim result.size == @cell_size and every at in 0..@cell_size { result[at] == @byte(cell, at) }

  range_list(0, @cell_size).map(at => @byte(cell, at))
}

spec fn cell_in(bytes: [u8]) -> Cell {
  opaque

  if bytes.size < header_size { return Cell { value: 0, hash: 0, owner: 0, rest: [] } }
  Cell {
    value: Int.wrap(bytes.load_le64(value_at)),
    hash: bytes.load_le32(hash_at),
    owner: bytes.load_le32(owner_at),
    rest: bytes[size_at..],
  }
}

spec fn Shelf.is_apart(self, cell: Number, other: Number) -> Bool {
  Int(cell) >> @page_bits != Int(other) >> @page_bits
    or if cell < other {
      @start_of(cell) + @cell_size <= @start_of(other)
    } else {
      @start_of(other) + @cell_size <= @start_of(cell)
    }
}

proof fn cells_are_apart(shelf: Shelf, cell: Number) {
  claim every other: Number { other == cell or shelf.is_apart(cell, other) }
}

spec fn Shelf.differs_only_at(self, before: Shelf, cell: Number) -> Bool {
  @cell_size == before.cell_size and every other: Number {
    other == cell or other >= @cell_count or @bytes_of(other) == before.bytes_of(other)
  }
}

pub spec fn shelf_of(key_size: Int) -> Int {
  opaque

  claim 0 <= result < 512

  if max_short_size < key_size <= 1 << 56 { shelf_for(key_size) } else { 0 }
}

proof fn a_key_fits_its_cell(key_size: LongSize) {
  claim shelf_of(key_size) == shelf_for(key_size)
  claim header_size + key_size <= exact_cell_size(shelf_for(key_size))
}

spec fn exact_cell_size(shelf: Int) -> Int {
  opaque

  if shelf < 0 { 0 } else { (9 + shelf % 8) << (shelf / 8 + 2) }
}

pub proof fn a_cell_has_one_key(rest: [u8], key: [u8], other: [u8]) {
  require max_short_size < key.size <= 1 << 56, max_short_size < other.size <= 1 << 56
  require has_key(rest, key), has_key(rest, other), shelf_of(key.size) == shelf_of(other.size)
  claim if key.size < 256 or key.size == other.size { key == other }
}

pub spec fn LongKeys.count(self, shelf: Int) -> Int {
  opaque

  if @shelves.get(shelf) is some(found) { Int(found.cell_count) } else { 0 }
}

pub spec fn LongKeys.at(self, shelf: Int, cell: Number) -> Cell {
  opaque

  cell_in(if @shelves.get(shelf) is some(found) { found.bytes_of(cell) } else { [] })
}

pub spec fn LongKeys.at_place(self, place: Place) -> Cell {
  @at(shelf_of(place.key_size), place.cell)
}

// Whether one cell at most has changed, and its shelf has `added` more cells.
pub spec fn LongKeys.is_edit_of(self, before: LongKeys, place: Place, added: Int) -> Bool {
  own = shelf_of(place.key_size)
  (every shelf: Int {
    @count(shelf) == before.count(shelf) + if shelf == own { added } else { 0 }
  })
    and every shelf: Int {
      every cell: Number {
        (shelf == own and cell == place.cell)
          or cell >= @count(shelf)
          or @at(shelf, cell) == before.at(shelf, cell)
      }
    }
}

pub spec fn Cell.holds(self, key: [u8], hash: u32, value: Int, owner: Int) -> Bool {
  has_key(@rest, key) and @hash == hash and @value == value and @owner == owner
}

pub spec fn reports_move(moved: CellMove?, gap: Number, last: Int, cell: Cell) -> Bool {
  found = moved else return gap == last
  gap < last and found.from == last and found.hash == cell.hash and found.owner == cell.owner
}
