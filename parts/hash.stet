// Hashes a key as wyhash does, by wide multiplications. It isn't cryptographic.
import ./group { Hash }
import ./keys { ShortKey, block_start, max_four_block_size, max_short_size }

pub type Hasher { left_mask: u64, right_mask: u64 }

// These are the first hexadecimal digits of pi's fraction, so that their bits have no pattern.
const pi: [u64; 4] = [
  0x243f_6a88_85a3_08d3, 0x1319_8a2e_0370_7344, 0xa409_3822_299f_31d0, 0x082e_fa98_ec4e_6c89,
]

pub fn Hasher.new(seed: u64) -> Hasher {
  // The last xor keeps a seed that cancels its constant from making a mask 0.
  Hasher {
    left_mask: mix(seed ^ pi[0], pi[1]) ^ pi[2],
    right_mask: mix(seed ^ pi[2], pi[3]) ^ pi[0],
  }
}

// A key's hash, for proofs that only need it to be the same each time.
pub spec fn Hasher.hash_for(self, key: [u8]) -> u32 {
  opaque

  if key.size <= Size.max_items() { @hash(key) } else { 0 }
}

pub inline fn Hasher.hash(self, key: [u8]) -> Hash {
  if key.size <= max_short_size { @hash_short(ShortKey.new(key)) } else { @hash_long(key) }
}

pub inline fn Hasher.hash_short(self, key: ShortKey) -> Hash {
  ends = mix(key.first ^ @left_mask, key.last ^ @right_mask)
  finish(mix(ends ^ u64(key.size), key.middle ^ @left_mask))
}

pub inline fn Hasher.hash_long(self, key: [u8]) -> Hash {
  require key.size > max_short_size

  var state = @right_mask
  if key.size <= max_four_block_size {
    for block in 0..3 { state = @absorb(state, key, block_start(key.size, block)) }
  } else {
    for at in 0..key.size - 16 by 16 { state = @absorb(state, key, at) }
  }

  finish(@absorb(state, key, key.size - 16) ^ u64(key.size))
}

inline fn Hasher.absorb(self, state: u64, key: [u8], at: Size) -> u64 {
  mix(key.load_le64(at) ^ @left_mask, key.load_le64(at + 8) ^ state)
}

// Linear probing suffers from any pattern that's left, so every bit is spread into the top ones.
// The low bit is set because 0 marks an empty slot.
inline fn finish(state: u64) -> Hash { u32((state *% pi[0]) >> 32) | 1 }

inline fn mix(a: u64, b: u64) -> u64 { (a *% b) ^ a.mul_high(b) }
