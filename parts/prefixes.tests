import sim

const hasher = Hasher.new(0)

fn Prefixes.split(edit self, key: [u8]) -> SplitBytes? {
  var split = [u8(0); max_short_size]
  if @add(key, hasher, edit split) { split } else { none }
}

fn Prefixes.joined(self, split: SplitBytes) -> List<u8> {
  var buffer = [u8(0); max_four_block_size]
  size = @join(split, edit buffer)
  copy buffer[..size]
}

fn path_in(folder: Int, name: Int = 0) -> Text { "{folder.zero_pad(20)}/{name.zero_pad(20)}" }

test "a split key comes back whole, and differs from one that has any byte changed" {
  key = List.filled_by(each(max_short_size + 1..=max_four_block_size), at => u8(at + 1))
  var prefixes = Prefixes.new()
  split = prefixes.split(key) else panic("it wasn't split")
  expect prefixes.joined(split) == key and prefixes.is_split_of(split, key)
  for at in 0..key.size {
    var other = copy key
    other[at] = 0
    expect not prefixes.is_split_of(split, other)
  }
}

test "a prefix is shared until its last key goes, and its number is then used again" {
  var prefixes = Prefixes.new()
  first = prefixes.split(path_in(1, 1)) else panic("it wasn't split")
  second = prefixes.split(path_in(1, 2)) else panic("it wasn't split")
  expect prefixes.list.size == 1
  prefixes.remove(first)
  _ = prefixes.split(path_in(2))
  expect prefixes.list.size == 2 and prefixes.joined(second) == path_in(1, 2).bytes
  prefixes.remove(second)
  third = prefixes.split(path_in(3)) else panic("it wasn't split")
  expect prefixes.list.size == 2 and prefixes.joined(third) == path_in(3).bytes
}

test "a key isn't split if it's too long, or there's no room for its prefix" {
  var prefixes = Prefixes.new()
  expect prefixes.split("k".repeat(max_four_block_size + 1)) is none
  splits = List.filled_by(max_prefix_count, folder => prefixes.split(path_in(folder)))
  expect prefixes.split(path_in(max_prefix_count)) is none
  expect prefixes.split(path_in(0, 1)) is not none
  prefixes.remove(splits[1] else panic("it wasn't split"))
  expect prefixes.split(path_in(max_prefix_count)) is not none
}

// Among 2^32 hashes, this takes about 2^16 tries.
fn colliding_folders() -> (Int, Int) {
  var seen = Map<u32, Int>(), folder = 0
  loop {
    hash = prefix_hash(path_in(folder), hasher)
    if seen.get(hash) is some(earlier) { return (earlier, folder) }
    seen[hash] = folder
    folder += 1
  }
}

test "a key isn't split if another prefix has the same hash" {
  (first, second) = colliding_folders()
  var prefixes = Prefixes.new()
  split = prefixes.split(path_in(first)) else panic("it wasn't split")
  expect prefixes.split(path_in(second)) is none
  expect prefixes.joined(split) == path_in(first).bytes
}

test "a prefix takes 64 bytes" {
  prefix = Prefix { bytes: [0; max_prefix_size], key_size: 24, hash: 1, user_count: 0 }
  expect sim.bytes_allocated(() => { expect List.filled(100, prefix).size == 100 }) / 100 == 64
}

// This is the one list that's copied whole, so its limit is what keeps that from being a pause.
test "however many folders there are, the table takes under 400 KB" {
  var prefixes = Prefixes.new()
  for folder in 0..20_000 {
    path = path_in(folder)
    expect sim.bytes_allocated(() => { _ = prefixes.split(path) }) < 400_000
  }

  var copies = List<Prefixes>()
  expect 256_000 < sim.bytes_allocated(() => copies.push(copy prefixes)) < 400_000
}
