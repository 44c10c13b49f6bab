// The map's keys and values, in one list with no gaps.
//
// A short key is kept in its entry. A long one is split if it can be, so that its entry has the end
// of it, and names a prefix that it shares. Otherwise it's kept in a cell, and its entry is only
// there for scans.
import ./allocator { entry_page_bits }
import ./group { Hash, Slot }
import ./hash { Hasher }
import ./keys { ShortBytes, ShortKey, has_short_key, max_four_block_size, max_short_size }
import ./long_keys { LongKeys, Place, a_cell_has_one_key, has_key, shelf_of }
import ./paged { Paged }
import ./position { Number, Position, max_count }
import ./prefixes { Prefixes, prefix_of }

part proofs/entries

// An entry takes half of a cache line. `form` is a short key's size, or one of the two below. If
// the key is in a cell, `bytes` has its size and its cell.
type Entry { bytes: ShortBytes, form: u8, value: Int }

const entry_bytes = 32

const split_form: u8 = 0xfe
const cell_form: u8 = 0xff

const blank_entry = Entry { bytes: [0; max_short_size], form: cell_form, value: 0 }
const cell_at = 8

inline fn Entry.place(self) -> Place {
  claim result.key_size == key_size_in(@bytes) and result.cell == cell_number_in(@bytes)

  Place { key_size: Int(@bytes.load_le64(0)), cell: @bytes.load_le32(cell_at) }
}

inline fn write_place(edit bytes: ShortBytes, key_size: Size, cell: Number) {
  claim key_size_in(bytes) == key_size and cell_number_in(bytes) == cell

  bytes.store_le64(0, u64(key_size))
  bytes.store_le32(cell_at, cell)
}

inline fn set_cell(edit list: Paged<Entry, entry_page_bits>, number: Number, cell: Number) {
  claim list.size == old list.size and list.passed == old list.passed
  claim every other in 0..list.size {
    other == number or list.item(other) == (old list).item(other)
  }

  claim list.item(number) is some(now)
    and (old list).item(number) is some(was)
    and now.form == was.form
    and key_size_in(now.bytes) == key_size_in(was.bytes)
    and cell_number_in(now.bytes) == cell

  list.at(number).bytes.store_le32(cell_at, cell)
}

pub type Entries {
  list: Paged<Entry, entry_page_bits>,
  prefixes: Prefixes,
  long_keys: LongKeys,
  pub readonly items: ProofOnly<List<Item>> = proof_only([]),
}

// A key whose position has changed, because its entry or its cell has moved.
pub data PositionChange { hash: Hash, from: Position, to: Position }

pub fn Entries.new() -> Entries {
  claim result.is_valid() and result.items.is_empty()

  Entries { list: Paged.new(), prefixes: Prefixes.new(), long_keys: LongKeys.new() }
}

pub inline fn Entries.size(self) -> Size { @list.size }

// Every visit goes through here, since a claim can name this function's calls and not a closure's.
pub inline fn hand_over<E>(key: [u8], value: Int, visit: fn([u8], Int) fails E) fails E {
  visit(key, value)
}

// Calls `visit` with an entry's key and value.
pub inline fn Entries.visit<E>(self, number: Size, visit: fn([u8], Int) fails E) fails E {
  proved require @is_valid() and number < @items.size
  claim before hand_over(key, value) { key == @items[number].key and value == @items[number].value }
  claim if succeeds { hand_over(@items[number].key) returned _ }

  prove @is_valid_but(-1) and @is_stored(number)
  @unpack(number, (key, value) => hand_over(key, value, visit))
}

// This has no claims, since they'd have to hold for whatever `receive` could have captured.
inline fn Entries.unpack<E>(self, number: Size, receive: fn([u8], Int) fails E) fails E {
  entry = @list.at(number)
  if entry.form <= max_short_size {
    receive(entry.bytes[..entry.form], entry.value)
  } else if entry.form == split_form {
    var buffer = [u8(0); max_four_block_size]
    size = @prefixes.join(entry.bytes, edit buffer)
    receive(buffer[..size], entry.value)
  } else {
    place = entry.place()
    receive(@long_keys.key(place), @long_keys.value(place))
  }
}

// These return the value at a position, if it has the key. The position may be that of a key of
// another size, and so mean nothing for this one.
pub inline fn Entries.short_value(self, position: Position, key: ShortKey) -> Int? {
  proved require @is_valid()
  claim result == @value_at(position, key.key)

  :entry(number) = position.location() else return none
  entry = try @list.get(number)
  if entry.form == key.size and key.is_stored_in(entry.bytes) { entry.value } else { none }
}

pub inline fn Entries.long_value(self, position: Position, key: [u8]) -> Int? {
  require key.size > max_short_size
  proved require @is_valid()
  claim result == @value_at(position, key)

  proof a_position_has_one_key(self, position, key)

  match position.location() {
    :cell(cell) => {
      (value, owner) = try @long_keys.match_key(cell, key)

      // A cell only has the low byte of its key's size. That's enough for a key of under 256 bytes,
      // whose shelf has no sizes that are 256 apart. A longer key's size is checked in its entry.
      if key.size < 256 or @list.at(owner).place().key_size == key.size { value } else { none }
    }
    :entry(number) => {
      entry = try @list.get(number)
      has_key = entry.form == split_form and @prefixes.is_split_of(entry.bytes, key)
      if has_key { entry.value } else { none }
    }
  }
}

pub inline fn Entries.value(self, position: Position, key: [u8]) -> Int? {
  proved require @is_valid()
  claim result == @value_at(position, key)

  if key.size > max_short_size { return @long_value(position, key) }
  @short_value(position, ShortKey.new(key))
}

// Returns the number of the entry that a search found.
pub inline fn Entries.number_of(self, key_size: Size, position: Position) -> Number {
  claim result == @number_at(key_size, position)

  match position.location() {
    :entry(number) => number
    :cell(cell) => @long_keys.owner(Place { key_size, cell })
  }
}

pub inline fn Entries.set_value(edit self, key_size: Size, position: Position, value: Int) {
  spec own = (old self).number_at(key_size, position)

  proved require @is_valid() and @has_position(key_size, position)
  claim @is_valid()
    and @items == (old @items).with_item_at(own, Item { ..(old @items)[own], value })

  prove @is_valid_but(-1) and @is_stored(own)
  @items = proof_only(@items.with_item_at(own, Item { ..@items[own], value }))

  match position.location() {
    :entry(number) => @list.at(number).value = value
    :cell(cell) => @long_keys.set_value(Place { key_size, cell }, value)
  }

  prove @is_valid_but(-1)
}

// Adds a last entry, and returns the key's position.
pub inline fn Entries.push(
  edit self,
  key: [u8],
  hash: Hash,
  value: Int,
  hasher: Hasher,
) -> ignorable Position {
  spec number = (old self).size()

  require @size() < max_count
  proved require @is_valid()
  claim @size() == (old self).size() + 1
  claim @is_valid() and @items == old @items + [@items[number]]
  claim @items[number].key == key
    and @items[number].value == value
    and @items[number].slot == Slot { hash, position: result }

  proof prefixes_are_in_use(self)
  position = @store(key, hash, value, hasher)
  @items = proof_only(@items + [item_for(@entry(number), key, value, Slot { hash, position })])
  prove every other in 0..number { (old self).is_stored(other) and @is_stored(other) }
  prove @is_valid_but(-1)
  position
}

// Adds a copy of another list's entry. Nothing will search for it, so any hash will do.
pub fn Entries.push_copy(edit self, source: Entries, number: Size, hasher: Hasher) {
  spec last = (old self).size()

  proved require @is_valid() and source.is_valid() and number < source.items.size
  claim @is_valid() and @items.size == last + 1 and @items == old @items + [@items[last]]
  claim @items[last].key == source.items[number].key
    and @items[last].value == source.items[number].value

  prove source.is_valid_but(-1) and source.is_stored(number)
  source.unpack(number, (key, value) => { @push(key, 1, value, hasher) })
}

inline fn Entries.store(edit self, key: [u8], hash: Hash, value: Int, hasher: Hasher) -> Position {
  spec last = (old self).size()

  proved require @list.passed == 0
  claim @size() == last + 1 and @list.passed == 0 and @items == old @items
  claim every other in 0..last { @entry(other) == (old self).entry(other) }
  claim @has_added(old self, item_for(@entry(last), key, value, Slot { hash, position: result }))

  number = u32(@list.size)
  @list.push(blank_entry)
  edit entry = @list.at(number)
  entry.value = value
  if key.size <= max_short_size {
    entry.form = u8(key.size)
    ShortKey.new(key).store(edit entry.bytes)
    return Position.of_entry(number)
  }

  if @prefixes.add(key, hasher, edit entry.bytes) {
    entry.form = split_form
    return Position.of_entry(number)
  }

  cell = @long_keys.add(key, hash, value, number)
  write_place(edit entry.bytes, key.size, cell)
  Position.of_cell(cell)
}

// Removes a key, and moves the last entry into the place of its own. Scans rely on this being the
// only way that an entry moves. `repoint` gets the hash and the old and new positions of each key
// whose position changes.
pub inline fn Entries.swap_remove(
  edit self,
  key_size: Size,
  position: Position,
  hasher: Hasher,
  repoint: fn(Hash, Position, Position),
) {
  proved require @is_valid() and @has_position(key_size, position) and has_hashes(@items, hasher)

  (number, cell_change) = @release(key_size, position)
  if cell_change is some(change) { repoint(change.hash, change.from, change.to) }
  if @fill_gap(number, hasher) is some(change) { repoint(change.hash, change.from, change.to) }
}

// Gives up a key's prefix or its cell, and returns the number of its entry.
inline fn Entries.release(
  edit self,
  key_size: Size,
  position: Position,
) -> (Number, PositionChange?) {
  proved require @is_valid() and @has_position(key_size, position)
  claim result.0 == (old self).number_at(key_size, position)
    and @is_release(old self, result.0, result.1)

  proof prefixes_are_in_use(self)
  prove @is_stored(@number_at(key_size, position))
  match position.location() {
    :entry(number) => {
      if key_size > max_short_size { @prefixes.remove(@list.at(number).bytes) }
      @items = proof_only(@items.with_item_at(number, Item { ..@items[number], prefix: -1 }))
      prove @is_valid_but(number)
      (number, none)
    }
    :cell(cell) => @release_cell(Place { key_size, cell })
  }
}

inline fn Entries.release_cell(edit self, place: Place) -> (Number, PositionChange?) {
  spec shelf = shelf_of(place.key_size)

  proved require @is_valid_but(-1) and place.cell < @long_keys.count(shelf)
  claim result.0 == (old @long_keys).at_place(place).owner
    and @is_release(old self, result.0, result.1)

  owner = @long_keys.owner(place)
  prove @is_owned(shelf, place.cell, -1) and @is_stored(owner)
  moved = @long_keys.swap_remove(place) else {
    prove every other in 0..@size() {
      (old self).is_stored(other) and (other == owner or @is_stored(other))
    }

    prove @is_valid_but(owner)
    return (owner, none)
  }

  prove (old self).is_owned(shelf, moved.from, -1) and (old self).is_stored(moved.owner)
  to = Position.of_cell(place.cell)
  set_cell(edit @list, moved.owner, place.cell)
  @items = proof_only(
    @items.with_item_at(moved.owner, Item {
      ..@items[moved.owner],
      slot: Slot { hash: moved.hash, position: to },
    })
  )
  prove @is_stored(moved.owner)
  prove every other in 0..@size() {
    (old self).is_stored(other) and (other == owner or @is_stored(other))
  }

  prove @is_valid_but(owner)
  (owner, PositionChange { hash: moved.hash, from: Position.of_cell(moved.from), to })
}

inline fn Entries.fill_gap(edit self, number: Number, hasher: Hasher) -> PositionChange? {
  proved require @has_gap(number) and number < @items.size and has_hashes(@items, hasher)
  claim @size() == (old self).size() - 1
  claim @is_valid() and is_swap_removal(@items, old @items, number)
  claim every slot: Slot {
    copies_in(@items, slot) + Int(slot == (old @items)[number].slot)
      == copies_in(old @items, slot) + gain(result, slot)
  }

  prove @is_valid_but(number)
  last = u32(@list.size - 1)
  var change: PositionChange? = none
  spec var item = @items[last]
  if number != last {
    prove @is_stored(last)
    entry = @list.at(last)
    prove entry == @entry(last)
    if entry.form == cell_form {
      @long_keys.set_owner(entry.place(), number)
    } else {
      to = Position.of_entry(number)
      change = PositionChange { hash: @hash_of(last, hasher), from: Position.of_entry(last), to }
      spec item = Item { ..item, slot: Slot { ..item.slot, position: to } }
    }
  }

  @list.swap_remove(number)
  @items = proof_only(@items.with_item_at(number, item)[..last])
  prove every other in 0..@size() {
    other == number or ((old self).is_stored(other) and @is_stored(other))
  }

  change
}

// Returns the hash of a key that has no cell.
inline fn Entries.hash_of(self, number: Number, hasher: Hasher) -> Hash {
  proved require @is_stored(number) and @entry(number).form != cell_form
  claim result == hasher.hash_for(@items[number].key)

  entry = @list.at(number)
  prove entry == @entry(number)
  if entry.form <= max_short_size {
    prove entry.bytes[..entry.form] == @items[number].key
    return hasher.hash(entry.bytes[..entry.form])
  }

  var buffer = [u8(0); max_four_block_size]
  size = @prefixes.join(entry.bytes, edit buffer)
  hasher.hash(buffer[..size])
}

// Returns about how much memory the entries and their cells take.
pub fn Entries.byte_count(self) -> Int { @list.size * entry_bytes + @long_keys.byte_count() }

// Frees a page, or returns false if there's none. The entries are good for nothing else afterward.
pub fn Entries.free_page(edit self) -> Bool { @long_keys.free_page() or @list.free_page() }
