// The map's keys and values, in one list with no gaps.
import ./group { Hash }
import ./hash { Hasher }
import ./keys { ShortBytes, ShortKey, are_long_keys_equal, max_short_size }
import ./long_keys { LongKeys, Place }
import ./paged { Paged }

// An entry takes half of a cache line. A short key is kept in it, which saves a cache miss. For a
// long one, `bytes` has its size, its cell and its hash.
type Entry { bytes: ShortBytes, short_size: u8, value: Int }

const long_mark = 0xff

inline fn Entry.is_long(self) -> Bool { @short_size > max_short_size }

inline fn Entry.place(self) -> Place {
  Place { key_size: Int(@bytes.load_le64(0)), cell: @bytes.load_le32(8) }
}

pub type Entries { list: Paged<Entry>, long_keys: LongKeys }

pub fn Entries.new() -> Entries { Entries { list: Paged.new(), long_keys: LongKeys.new() } }

pub inline fn Entries.size(self) -> Size { @list.size }

pub inline fn Entries.key(self, position: Size) -> [u8] {
  entry = @list.at(position)
  if entry.is_long() { @long_keys.key(entry.place()) } else { entry.bytes[..entry.short_size] }
}

pub inline fn Entries.has_short_key(self, position: Size, key: ShortKey) -> Bool {
  entry = @list.at(position)
  entry.short_size == key.size and key.is_stored_in(entry.bytes)
}

pub inline fn Entries.has_long_key(self, position: Size, key: [u8]) -> Bool {
  entry = @list.at(position)
  if not entry.is_long() or entry.place().key_size != key.size { return false }
  are_long_keys_equal(key, @long_keys.key(Place { ..entry.place(), key_size: key.size }))
}

pub inline fn Entries.hash(self, position: Size, hasher: Hasher) -> Hash {
  entry = @list.at(position)
  if entry.is_long() {
    entry.bytes.load_le32(12)
  } else {
    hasher.hash(entry.bytes[..entry.short_size])
  }
}

pub inline fn Entries.value(self, position: Size) -> edit Int { @list.at(position).value }

pub inline fn Entries.push(edit self, key: [u8], hash: u32, value: Int) {
  tested claim @size() == (old self).size() + 1

  position = @list.size
  @list.push(Entry { bytes: [0; max_short_size], short_size: long_mark, value })
  edit entry = @list.at(position)
  if key.size <= max_short_size {
    entry.short_size = u8(key.size)
    ShortKey.new(key).store(edit entry.bytes)
  } else {
    entry.bytes.store_le64(0, u64(key.size))
    entry.bytes.store_le32(8, @long_keys.add(key, u32(position)).cell)
    entry.bytes.store_le32(12, hash)
  }
}

// Removes an entry, and moves the last one into its position. Scans rely on this being the only way
// that an entry moves.
pub fn Entries.swap_remove(edit self, position: Size) {
  require position < @size()
  tested claim @size() == (old self).size() - 1

  if @list.at(position).is_long() {
    gone = @list.at(position).place()
    if @long_keys.swap_remove(gone) is some(owner) {
      @list.at(owner).bytes.store_le32(8, gone.cell)
    }
  }

  @list.swap_remove(position)
  if position < @list.size and @list.at(position).is_long() {
    @long_keys.set_owner(@list.at(position).place(), u32(position))
  }
}
