// What proofs know of the shared beginnings.
part of prefixes

spec fn Prefix.is_prefix_of(self, key: [u8]) -> Bool {
  key.size == @key_size and every at in 0..max(key.size - suffix_size, 16) { key[at] == @bytes[at] }
}

pub spec fn prefix_of(split: SplitBytes) -> u16 {
  opaque

  number_in(split)
}

// Whether these bytes, with the prefix that they name, make up the key.
pub spec fn Prefixes.holds(self, split: SplitBytes, key: [u8]) -> Bool {
  opaque

  claim if result { max_short_size < key.size <= max_four_block_size }

  prefix = @list.get(prefix_of(split)) else return false
  prefix.is_prefix_of(key) and key[key.size - suffix_size..] == split[..suffix_size]
}

pub spec fn Prefixes.users(self, number: Int) -> Int {
  opaque

  if @list.get(number) is some(prefix) { Int(prefix.user_count) } else { 0 }
}

spec fn Prefixes.keeps_prefixes_of(self, before: Prefixes) -> Bool {
  @list.size >= before.list.size
    and every number, prefix in before.list { prefix.user_count == 0 or @list[number] == prefix }
}

// Whether every key whose prefix had a user is as it was.
pub spec fn Prefixes.keeps_keys_of(self, before: Prefixes) -> Bool {
  every split: SplitBytes {
    every key: List<u8> {
      if before.holds(split, key) and before.users(prefix_of(split)) > 0 { @holds(split, key) }
    }
  }
}
