// The map's keys and values, in one list with no gaps.
import ./hash { Hasher }
import ./long_keys { LongKeys, Place }
import ./paged { Paged }

// This is as many bytes as fit in an entry of 40.
const max_short_size = 23

type ShortSize = u8 where it <= max_short_size

// A short key is kept in its entry, which saves a cache miss. A long one has its hash there, so
// that moving the entry takes no longer for a huge key.
type StoredKey = short(ShortSize, [u8; max_short_size]) | long(Place, u32)

type Entry { key: StoredKey, value: Int }

pub type Entries { list: Paged<Entry>, long_keys: LongKeys }

pub fn Entries.new() -> Entries { Entries { list: Paged.new(), long_keys: LongKeys.new() } }

pub inline fn Entries.size(self) -> Size { @list.size }

pub inline fn Entries.key(self, position: Size) -> [u8] {
  match @list.at(position).key {
    :short(size, padded) => padded[..size]
    :long(place, _) => @long_keys.key(place)
  }
}

pub inline fn Entries.hash(self, position: Size, hasher: Hasher) -> u32 {
  match @list.at(position).key {
    :short(size, padded) => hasher.hash(padded[..size])
    :long(_, hash) => hash
  }
}

pub inline fn Entries.value(self, position: Size) -> edit Int { @list.at(position).value }

pub fn Entries.push(edit self, key: [u8], hash: u32, value: Int) {
  claim @size() == (old self).size() + 1

  if key.size <= max_short_size {
    var padded = [u8(0); max_short_size]
    padded[..key.size].copy_from(key)
    @list.push(Entry { key: :short(u8(key.size), padded), value })
  } else {
    place = @long_keys.add(key, u32(@list.size))
    @list.push(Entry { key: :long(place, hash), value })
  }
}

// Removes an entry, and moves the last one into its position. Scans rely on this being the only way
// that an entry moves.
pub fn Entries.swap_remove(edit self, position: Size) {
  require position < @size()
  claim @size() == (old self).size() - 1

  if @list.at(position).key is :long(gone, _) and @long_keys.swap_remove(gone) is some(owner) {
    :long(moved, hash) = @list.at(owner).key else panic("a long key's owner has a short one")
    @list.at(owner).key = :long(Place { ..moved, cell: gone.cell }, hash)
  }

  @list.swap_remove(position)
  if position < @list.size and @list.at(position).key is :long(place, _) {
    @long_keys.set_owner(place, u32(position))
  }
}
