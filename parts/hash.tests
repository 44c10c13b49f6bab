test "each byte of a key, and its size, goes into its hash" {
  hasher = Hasher.new(0)
  var hashes = Set<u32>(), key_count = 0
  for size in 0..70 {
    // The last of these keys is all zeros.
    for changed in 0..=size {
      hashes.add(hasher.hash(List.filled_by(size, at => u8(Int(at == changed)))))
      key_count += 1
    }
  }

  expect hashes.size == key_count
}

test "another seed gives other hashes" {
  key = "k".repeat(each(0, 3, 12, 40))
  expect Hasher.new(0).hash(key) != Hasher.new(1).hash(key)
}

type Pattern = decimal | little_endian | big_endian | long_prefix | long_suffix | middle

fn key_like(pattern: Pattern, n: Size) -> List<u8> {
  match pattern {
    :decimal => concat(["{n}"])
    :little_endian => u64(n).le_bytes().list()
    :big_endian => u64(n).be_bytes().list()
    :long_prefix => concat(["assets/textures/terrain/tile-{n}"])
    :middle => concat(["trigger:{n.zero_pad(7)}:enabled"])
    :long_suffix => concat(["{n}/assets/textures/terrain/tile.png"])
  }
}

// For random hashes, chi-squared would be 1,023 with a standard deviation of 45.
test "similar keys are spread as random ones would be" {
  pattern = each(Pattern.all)
  hasher = Hasher.new(each(0, 1))
  var counts = List.filled(1024, 0)
  for n in 0..16 * 1024 { counts[hasher.hash(key_like(pattern, n)) >> 22] += 1 }
  chi_squared = counts.sum(count => (count - 16) * (count - 16)) / 16
  expect chi_squared < 1023 + 4 * 45
}

// A mask of 0 would make a product 0 for a whole family of keys.
test "a seed that's one of the hash's own constants is as good as any" {
  hasher = Hasher.new(pi[each(0..4)])
  short_keys = List.filled_by(100, n => u32(n).le_bytes().list())
  zero_led_keys = short_keys.map(key => concat([[u8(0); 8], key]))
  expect Set.of((short_keys + zero_led_keys).map(key => hasher.hash(key))).size == 200
}
