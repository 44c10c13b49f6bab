// The map's keys and values, in one list with no gaps.
//
// A short key is kept in its entry. A long one is split if it can be, so that its entry has the end
// of it, and names a prefix that it shares. Otherwise it's kept in a cell, and its entry is only
// there for scans.
import ./group { Hash }
import ./hash { Hasher }
import ./keys { ShortBytes, ShortKey, max_four_block_size, max_short_size }
import ./long_keys { LongKeys, Place }
import ./paged { Paged }
import ./position { Number, Position, max_count }
import ./prefixes { Prefixes }

// An entry takes half of a cache line. `form` is a short key's size, or one of the two below. If
// the key is in a cell, `bytes` has its size and its cell.
type Entry { bytes: ShortBytes, form: u8, value: Int }

const split_form: u8 = 0xfe
const cell_form: u8 = 0xff

const blank_entry = Entry { bytes: [0; max_short_size], form: cell_form, value: 0 }
const cell_at = 8

inline fn Entry.place(self) -> Place {
  Place { key_size: Int(@bytes.load_le64(0)), cell: @bytes.load_le32(cell_at) }
}

// A page takes 512 KB. The allocator gets its first 32 MB of such blocks straight from the system,
// and frees them one at a time. With smaller pages it returned more memory at once, which took
// 0.8 ms with 256 KB, and 4 ms with less.
const page_bits = 14

pub type Entries { list: Paged<Entry, page_bits>, prefixes: Prefixes, long_keys: LongKeys }

pub fn Entries.new() -> Entries {
  Entries { list: Paged.new(), prefixes: Prefixes.new(), long_keys: LongKeys.new() }
}

pub inline fn Entries.size(self) -> Size { @list.size }

// Calls `visit` with an entry's key and value.
pub inline fn Entries.visit<E>(self, number: Size, visit: fn([u8], Int) fails E) fails E {
  entry = @list.at(number)
  if entry.form <= max_short_size {
    visit(entry.bytes[..entry.form], entry.value)
  } else if entry.form == split_form {
    var buffer = [u8(0); max_four_block_size]
    size = @prefixes.join(entry.bytes, edit buffer)
    visit(buffer[..size], entry.value)
  } else {
    place = entry.place()
    visit(@long_keys.key(place), @long_keys.value(place))
  }
}

// These return the value at a position, if it has the key. The position may be that of a key of
// another size, and so mean nothing for this one.
pub inline fn Entries.short_value(self, position: Position, key: ShortKey) -> Int? {
  :entry(number) = position.location() else return none
  entry = try @list.get(number)
  if entry.form == key.size and key.is_stored_in(entry.bytes) { entry.value } else { none }
}

pub inline fn Entries.long_value(self, position: Position, key: [u8]) -> Int? {
  match position.location() {
    :cell(cell) => @long_keys.value_if_equal(cell, key, owner => @list.at(owner).place().key_size)
    :entry(number) => {
      entry = try @list.get(number)
      has_key = entry.form == split_form and @prefixes.is_split_of(entry.bytes, key)
      if has_key { entry.value } else { none }
    }
  }
}

pub inline fn Entries.value(self, position: Position, key: [u8]) -> Int? {
  if key.size > max_short_size { return @long_value(position, key) }
  @short_value(position, ShortKey.new(key))
}

pub inline fn Entries.set_value(edit self, key_size: Size, position: Position, value: Int) {
  match position.location() {
    :entry(number) => @list.at(number).value = value
    :cell(cell) => @long_keys.set_value(Place { key_size, cell }, value)
  }
}

// Adds a last entry, and returns the key's position.
pub inline fn Entries.push(
  edit self,
  key: [u8],
  hash: Hash,
  value: Int,
  hasher: Hasher,
) -> ignorable Position {
  require @size() < max_count
  claim @size() == (old self).size() + 1

  number = u32(@list.size)
  @list.push(blank_entry)
  edit entry = @list.at(number)
  entry.value = value
  if key.size <= max_short_size {
    entry.form = u8(key.size)
    ShortKey.new(key).store(edit entry.bytes)
    return Position.of_entry(number)
  }

  if @prefixes.add(key, hasher, edit entry.bytes) {
    entry.form = split_form
    return Position.of_entry(number)
  }

  cell = @long_keys.add(key, hash, value, number)
  entry.bytes.store_le64(0, u64(key.size))
  entry.bytes.store_le32(cell_at, cell)
  Position.of_cell(cell)
}

// Removes a key, and moves the last entry into the place of its own. Scans rely on this being the
// only way that an entry moves. `repoint` gets the hash and the old and new positions of each key
// whose position changes.
pub inline fn Entries.swap_remove(
  edit self,
  key_size: Size,
  position: Position,
  hasher: Hasher,
  repoint: fn(Hash, Position, Position),
) {
  claim @size() == (old self).size() - 1

  number: Number = match position.location() {
    :entry(own) => {
      if key_size > max_short_size { @prefixes.remove(@list.at(own).bytes) }
      own
    }
    :cell(cell) => {
      place = Place { key_size, cell }
      owner = @long_keys.owner(place)
      if @long_keys.swap_remove(place) is some(moved) {
        @list.at(moved.owner).bytes.store_le32(cell_at, cell)
        repoint(moved.hash, Position.of_cell(moved.from), position)
      }

      owner
    }
  }

  last = u32(@list.size - 1)
  if number != last {
    entry = @list.at(last)
    if entry.form == cell_form {
      @long_keys.set_owner(entry.place(), number)
    } else {
      repoint(@hash_of(entry, hasher), Position.of_entry(last), Position.of_entry(number))
    }
  }

  @list.swap_remove(number)
}

// Returns the hash of a key that has no cell.
inline fn Entries.hash_of(self, entry: Entry, hasher: Hasher) -> Hash {
  if entry.form <= max_short_size {
    return hasher.hash_short(ShortKey.new(entry.bytes[..entry.form]))
  }

  var buffer = [u8(0); max_four_block_size]
  size = @prefixes.join(entry.bytes, edit buffer)
  hasher.hash_long(buffer[..size])
}
