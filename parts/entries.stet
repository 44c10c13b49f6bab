// The map's keys and values, in one list with no gaps.
//
// A key's *position* is where a search finds it. For a short key that's the number of its entry,
// and for a long one it's its cell, so either takes one read from memory. A long key's entry is
// only there for scans.
import ./group { Hash }
import ./hash { Hasher }
import ./keys { ShortBytes, ShortKey, max_short_size }
import ./long_keys { LongKeys, Place }
import ./paged { Paged }

// An entry takes half of a cache line. For a long key, `bytes` has its size and its cell.
type Entry { bytes: ShortBytes, short_size: u8, value: Int }

const blank_entry = Entry { bytes: [0; max_short_size], short_size: 0xff, value: 0 }
const cell_at = 8

inline fn Entry.is_long(self) -> Bool { @short_size > max_short_size }

inline fn Entry.place(self) -> Place {
  Place { key_size: Int(@bytes.load_le64(0)), cell: @bytes.load_le32(cell_at) }
}

// A page takes 256 KB. The allocator gets its first 32 MB of such blocks straight from the system,
// and frees them one at a time. Smaller ones would be freed together, which took 4 ms.
const page_bits = 13

pub type Entries { list: Paged<Entry, page_bits>, long_keys: LongKeys }

pub fn Entries.new() -> Entries { Entries { list: Paged.new(), long_keys: LongKeys.new() } }

pub inline fn Entries.size(self) -> Size { @list.size }

// Calls `visit` with an entry's key and value.
pub inline fn Entries.visit<E>(self, number: Size, visit: fn([u8], Int) fails E) fails E {
  entry = @list.at(number)
  if entry.is_long() {
    place = entry.place()
    visit(@long_keys.key(place), @long_keys.value(place))
  } else {
    visit(entry.bytes[..entry.short_size], entry.value)
  }
}

// These return the value at a position, if it has the key. The position may be that of a key of
// another size, and so mean nothing for this one.
pub inline fn Entries.short_value(self, position: u32, key: ShortKey) -> Int? {
  entry = try @list.get(position)
  if entry.short_size == key.size and key.is_stored_in(entry.bytes) { entry.value } else { none }
}

pub inline fn Entries.long_value(self, position: u32, key: [u8]) -> Int? {
  @long_keys.value_if_equal(position, key, owner => @list.at(owner).place().key_size)
}

pub inline fn Entries.value(self, position: u32, key: [u8]) -> Int? {
  if key.size > max_short_size { return @long_value(position, key) }
  @short_value(position, ShortKey.new(key))
}

pub inline fn Entries.set_value(edit self, key_size: Size, position: u32, value: Int) {
  if key_size <= max_short_size {
    @list.at(position).value = value
  } else {
    @long_keys.set_value(Place { key_size, cell: position }, value)
  }
}

// Adds a last entry, and returns the key's position.
pub inline fn Entries.push(edit self, key: [u8], hash: Hash, value: Int) -> ignorable u32 {
  tested claim @size() == (old self).size() + 1

  number = u32(@list.size)
  @list.push(blank_entry)
  edit entry = @list.at(number)
  if key.size <= max_short_size {
    entry.short_size = u8(key.size)
    entry.value = value
    ShortKey.new(key).store(edit entry.bytes)
    return number
  }

  cell = @long_keys.add(key, hash, value, number)
  entry.bytes.store_le64(0, u64(key.size))
  entry.bytes.store_le32(cell_at, cell)
  cell
}

// Removes a key, and moves the last entry into the place of its own. Scans rely on this being the
// only way that an entry moves. `repoint` gets the hash and the old and new positions of each key
// whose position changes.
pub inline fn Entries.swap_remove(
  edit self,
  key_size: Size,
  position: u32,
  hasher: Hasher,
  repoint: fn(Hash, u32, u32),
) {
  tested claim @size() == (old self).size() - 1

  var number = position
  if key_size > max_short_size {
    place = Place { key_size, cell: position }
    number = @long_keys.owner(place)
    if @long_keys.swap_remove(place) is some(moved) {
      @list.at(moved.owner).bytes.store_le32(cell_at, position)
      repoint(moved.hash, moved.from, position)
    }
  }

  last = u32(@list.size - 1)
  if number != last {
    entry = @list.at(last)
    if entry.is_long() {
      @long_keys.set_owner(entry.place(), number)
    } else {
      repoint(hasher.hash_short(ShortKey.new(entry.bytes[..entry.short_size])), last, number)
    }
  }

  @list.swap_remove(number)
}
