fn key_of(size: Size) -> List<u8> { List.filled_by(size, at => u8(at + 1)) }

test "a short key is stored as its bytes, and differs from one that has any byte changed" {
  key = key_of(each(0..=max_short_size))
  var bytes = [u8(0xff); max_short_size]
  ShortKey.new(key).store(edit bytes)
  expect bytes[..key.size] == key and ShortKey.new(key).is_stored_in(bytes)
  for at in 0..key.size {
    var other = copy key
    other[at] = 0
    expect not ShortKey.new(other).is_stored_in(bytes)
  }
}

test "a long key differs from one that has any byte changed" {
  key = key_of(each(max_short_size + 1..=max_four_block_size + 20))
  expect are_long_keys_equal(key, key)
  for at in 0..key.size {
    var other = copy key
    other[at] = 0
    expect not are_long_keys_equal(key, other)
  }
}
