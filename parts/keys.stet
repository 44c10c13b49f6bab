// Reads and compares keys in a fixed number of overlapping pieces. A loop over a key's bytes would
// end at a point that the processor can't predict.
import masks

// This is as many bytes as fit in an entry of 32.
pub const max_short_size = 23

// A long key of up to this size is covered by four blocks of 16 bytes.
pub const max_four_block_size = 64

pub type ShortSize = Int where 0 <= it <= max_short_size
pub type ShortBytes = [u8; max_short_size]

// Three words that cover a short key. Under eight bytes, each is the whole key, padded with zeros.
pub type ShortKey {
  pub readonly size: ShortSize,
  pub readonly first: u64,
  pub readonly middle: u64,
  pub readonly last: u64,
  last_at: Int where 0 <= it <= max_short_size - 8,
  pub readonly key: ProofOnly<List<u8>>,
}
  claim @size == @key.size and @last_at == max(@size - 8, 0)
  claim is_word_of(@first, @key, 0)
    and is_word_of(@middle, @key, @last_at / 2)
    and is_word_of(@last, @key, @last_at)

spec fn is_word_of(word: u64, key: [u8], start: Int) -> Bool {
  every at in 0..8 { byte_of(word, at) == (key.get(start + at) else 0) }
}

// Whether the bytes begin with the key, which is padded with zeros to a whole word.
pub spec fn has_short_key(bytes: ShortBytes, key: [u8]) -> Bool {
  opaque

  key.size <= max_short_size
    and every at in 0..max(key.size, 8) { bytes[at] == (key.get(at) else 0) }
}

pub inline fn ShortKey.new(key: [u8]) -> ShortKey {
  require key.size <= max_short_size
  claim result.key == key

  if key.size < 8 {
    word = key.load_le64_padded()
    return ShortKey {
      size: key.size,
      first: word,
      middle: word,
      last: word,
      last_at: 0,
      key: proof_only(key),
    }
  }

  last_at = key.size - 8
  ShortKey {
    size: key.size,
    first: key.load_le64(0),
    middle: key.load_le64(last_at >> 1),
    last: key.load_le64(last_at),
    last_at,
    key: proof_only(key),
  }
}

pub inline fn ShortKey.store(self, edit bytes: ShortBytes) {
  claim has_short_key(bytes, @key)

  bytes.store_le64(0, @first)
  bytes.store_le64(@last_at >> 1, @middle)
  bytes.store_le64(@last_at, @last)
}

// Returns whether this is what a key of the same size stored.
pub inline fn ShortKey.is_stored_in(self, bytes: ShortBytes) -> Bool {
  claim result == has_short_key(bytes, @key)

  proof three_words_cover_a_key(self, bytes)
  first_change = @first ^ bytes.load_le64(0)
  middle_change = @middle ^ bytes.load_le64(@last_at >> 1)
  last_change = @last ^ bytes.load_le64(@last_at)
  (first_change | middle_change | last_change) == 0
}

// Returns where a block of a long key begins. The last ones overlap, or are the same.
pub inline fn block_start(key_size: Size, block: Size) -> Size {
  require key_size > max_short_size and block < 4

  min(16 * block, key_size - 16)
}

pub inline fn are_long_keys_equal(a: [u8], b: [u8]) -> Bool {
  require a.size == b.size and a.size > max_short_size
  claim result == (a == b)

  if a.size > max_four_block_size { return a == b }
  second = block_start(a.size, 1)
  third = block_start(a.size, 2)
  last = a.size - 16
  same = masks.bitmask_x16(at => {
    front_change = (a[at] ^ b[at]) | (a[second + at] ^ b[second + at])
    back_change = (a[third + at] ^ b[third + at]) | (a[last + at] ^ b[last + at])
    (front_change | back_change) == 0
  })

  same == 0xffff
}

proof fn a_word_compares_its_bytes(word: u64, key: [u8], bytes: ShortBytes, start: Int) {
  require 0 <= start <= max_short_size - 8, is_word_of(word, key, start)
  claim (word == bytes.load_le64(start))
    == every at in start..start + 8 { bytes[at] == (key.get(at) else 0) }
}

proof fn three_words_cover_a_key(short: ShortKey, bytes: ShortBytes) {
  claim has_short_key(bytes, short.key)
    == (short.first == bytes.load_le64(0)
      and short.middle == bytes.load_le64(short.last_at >> 1)
      and short.last == bytes.load_le64(short.last_at))

  a_word_compares_its_bytes(short.middle, short.key, bytes, short.last_at >> 1)
}
