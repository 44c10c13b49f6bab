// Keeps one copy of each beginning that long keys share, such as a path's folder. The rest of such
// a key fits in its entry, so it needs no cell.
//
// A key's *suffix* is its last 21 bytes. Its *prefix* is the bytes before those, or its first 16 if
// that's more. Keys only share a prefix if they're the same size.
import masks
import ./hash { Hasher }
import ./keys { ShortBytes, max_four_block_size, max_short_size }

part proofs/prefixes

const suffix_size = 21
const max_prefix_size = 48

// This many take 256 KB, so they stay in the cache, and growing their list is no pause. Once
// they're all in use, a key with another prefix gets a cell.
const max_prefix_count = 4096

pub type SplitSize = Int where max_short_size < it <= max_four_block_size

// A split key, as its entry has it: the suffix, and then the number of the prefix.
pub type SplitBytes = ShortBytes

// A prefix takes a cache line. It's free while it has no users.
type Prefix { bytes: [u8; max_prefix_size], key_size: SplitSize, hash: u32, user_count: u32 }

// `numbers` finds a prefix by its hash.
pub type Prefixes { list: List<Prefix>, numbers: Map<u32, u16>, free_numbers: List<u16> }
  // A prefix that's in use, or that can still be found, is never given to another beginning.
  claim every number in @free_numbers { number < @list.size and @list[number].user_count == 0 }
  claim every later in 0..@free_numbers.size {
    every at in 0..later { @free_numbers[at] != @free_numbers[later] }
  }
  claim every hash, number in @numbers {
    number < @list.size and @list[number].hash == hash and not @free_numbers.has(number)
  }

pub fn Prefixes.new() -> Prefixes {
  claim every number: Int { result.users(number) == 0 }

  Prefixes { list: [], numbers: Map(), free_numbers: [] }
}

inline fn prefix_size(key_size: SplitSize) -> Int { max(key_size - suffix_size, 16) }

inline fn prefix_hash(key: [u8], hasher: Hasher) -> u32 {
  hasher.hash(key[..prefix_size(key.size)]) ^ u32(key.size)
}

inline fn number_in(split: SplitBytes) -> u16 { split.load_le16(suffix_size) }

// Three blocks of 16 bytes cover a prefix. They may overlap, or be the same. Their places come from
// the key's size and not the prefix's, which would have to wait for memory.
inline fn Prefix.begins(self, key: [u8]) -> Bool {
  require max_short_size < key.size <= max_four_block_size
  claim result == @is_prefix_of(key)

  last = prefix_size(key.size) - 16
  middle = last >> 1
  same = masks.bitmask_x16(at => {
    front_change = (key[at] ^ @bytes[at]) | (key[middle + at] ^ @bytes[middle + at])
    (front_change | (key[last + at] ^ @bytes[last + at])) == 0
  })

  same == 0xffff and key.size == @key_size
}

// Returns whether this is the key that was split.
pub inline fn Prefixes.is_split_of(self, split: SplitBytes, key: [u8]) -> Bool {
  require key.size > max_short_size
  claim result == @holds(split, key)

  if key.size > max_four_block_size { return false }
  suffix = key[key.size - suffix_size..]
  last = suffix_size - 16
  same = masks.bitmask_x16(at => {
    ((suffix[at] ^ split[at]) | (suffix[last + at] ^ split[last + at])) == 0
  })

  same == 0xffff and @list[number_in(split)].begins(key)
}

// Puts a key back together in `buffer`, and returns its size.
pub inline fn Prefixes.join(
  self,
  split: SplitBytes,
  edit buffer: [u8; max_four_block_size],
) -> SplitSize {
  claim every key: List<u8> {
    if @holds(split, key) { buffer[..result] == key }
  }

  prefix = @list[number_in(split)]
  size = prefix.key_size
  buffer[..max_prefix_size].copy_from(prefix.bytes)
  buffer[size - suffix_size..][..suffix_size].copy_from(split[..suffix_size])
  size
}

// Splits a key into `split`, and counts it as a user of its prefix. Returns false if the key is too
// long, if there's no room for its prefix, or if another prefix has the same hash.
pub inline fn Prefixes.add(edit self, key: [u8], hasher: Hasher, edit split: SplitBytes) -> Bool {
  require key.size > max_short_size
  claim if result { @holds(split, key) }
  claim every number: Int {
    @users(number) == (old self).users(number) + Int(result and number == prefix_of(split))
  }

  claim @keeps_keys_of(old self)

  if key.size > max_four_block_size { return false }
  hash = prefix_hash(key, hasher)
  number = @numbers.get(hash) else @add_prefix(key, hash) else return false
  edit prefix = @list[number]
  if not prefix.begins(key) { return false }
  prefix.user_count += 1
  split[..suffix_size].copy_from(key[key.size - suffix_size..][..suffix_size])
  split.store_le16(suffix_size, number)
  true
}

fn Prefixes.add_prefix(edit self, key: [u8], hash: u32) -> u16? {
  claim if result is some(number) { @numbers.get(hash) == number }
  claim every number: Int { @users(number) == (old self).users(number) }
  claim @keeps_prefixes_of(old self)

  if @numbers.size == max_prefix_count { return none }
  var prefix = Prefix { bytes: [0; max_prefix_size], key_size: key.size, hash, user_count: 0 }
  size = prefix_size(key.size)
  prefix.bytes[..size].copy_from(key[..size])
  number = @free_numbers.pop() else u16(@list.size)
  if number == @list.size { @list.push(prefix) } else { @list[number] = prefix }
  @numbers[hash] = number
  number
}

// Frees a key's prefix, unless another key uses it.
pub inline fn Prefixes.remove(edit self, split: SplitBytes) {
  claim every number: Int {
    @users(number) == (old self).users(number) - Int(number == prefix_of(split))
  }

  claim @keeps_keys_of(old self)

  number = number_in(split)
  edit prefix = @list[number]
  prefix.user_count -= 1
  if prefix.user_count == 0 { @free(number) }
}

fn Prefixes.free(edit self, number: u16) {
  proved require @users(number) == 0 and not @free_numbers.has(number)
  claim @list == old @list

  @numbers.swap_remove(@list[number].hash)
  @free_numbers.push(number)
}
