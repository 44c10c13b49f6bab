// Hashes a key as wyhash does, by wide multiplications. It isn't cryptographic.
import ./group { Hash }

pub type Hasher { left_mask: u64, right_mask: u64 }

// These are the first hexadecimal digits of pi's fraction, so that their bits have no pattern.
const pi: [u64; 4] = [
  0x243f_6a88_85a3_08d3, 0x1319_8a2e_0370_7344, 0xa409_3822_299f_31d0, 0x082e_fa98_ec4e_6c89,
]

pub fn Hasher.new(seed: u64) -> Hasher {
  // The last xor keeps a seed that cancels its constant from making a mask 0.
  Hasher {
    left_mask: mix(seed ^ pi[0], pi[1]) ^ pi[2],
    right_mask: mix(seed ^ pi[2], pi[3]) ^ pi[0],
  }
}

pub inline fn Hasher.hash(self, key: [u8]) -> Hash {
  size = key.size
  var state = @right_mask, left: u64 = 0, right: u64 = 0

  // The two words cover the last 16 bytes, or all of a shorter key, and may overlap.
  if size > 16 {
    for at in 0..size - 16 by 16 {
      state = mix(key.load_le64(at) ^ @left_mask, key.load_le64(at + 8) ^ state)
    }

    (left, right) = (key.load_le64(size - 16), key.load_le64(size - 8))
  } else if size >= 8 {
    (left, right) = (key.load_le64(0), key.load_le64(size - 8))
  } else {
    left = key.load_le64_padded()
  }

  // Linear probing suffers from any pattern that's left, so the result is mixed a second time.
  mixed = mix(left ^ @left_mask, right ^ state)
  max(u32(mix(mixed ^ u64(size), pi[0]) >> 32), 1)
}

inline fn mix(a: u64, b: u64) -> u64 { (a *% b) ^ a.mul_high(b) }
