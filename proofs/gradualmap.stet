// Why the entries and the index together behave as a map.
part of gradualmap

spec fn find_key(items: [Item], key: [u8]) -> Int? {
  opaque

  claim if result is some(at) {
    0 <= at < items.size and items[at].key == key
  } else {
    every item in items { item.key != key }
  }

  items.find_where(item => item.key == key)
}

spec fn GradualMap.has_searched(self, key: [u8], found: Found) -> Bool {
  found.hash == @hasher.hash_for(key)
    and @index.is_end_of_search(found.probe, found.hash)
    and if found.probe.position is some(position) {
      found.value is not none and found.value == @entries.value_at(position, key)
    } else {
      found.value is none and every position: Position {
        not @index.has(found.hash, position) or @entries.value_at(position, key) is none
      }
    }
}

proof fn a_search_finds_the_value(map: GradualMap, key: [u8], found: Found) {
  require map.has_searched(key, found)
  claim found.value == map.value_of(key)

  positions_lead_back(map.entries)

  // A key that has an entry has a slot too, so the search must have tried its position.
  if find_key(map.entries.items, key) is some(number) {
    slot = map.entries.items[number].slot
    prove copies_in(map.entries.items, slot) > 0 and map.index.copies(slot) > 0
    prove map.index.has(found.hash, slot.position)
      and map.entries.value_at(slot.position, key) is not none
  }
}

// The last key takes the place of the one that's gone, and no other moves.
spec fn follows_removal(items: [Item], before: [Item], gone: Int, key: [u8]) -> Bool {
  was = find_key(before, key) else return find_key(items, key) is none
  now = find_key(items, key) else return was == gone
  was != gone and now <= was and items[now].value == before[was].value
}

proof fn a_removal_keeps_the_rest(items: [Item], before: [Item], gone: Int) {
  require has_no_key_twice(before), 0 <= gone < before.size, is_swap_removal(items, before, gone)
  claim has_no_key_twice(items)
  claim every key: List<u8> { follows_removal(items, before, gone, key) } by {
    if find_key(before, key) is some(was) and was != gone {
      prove items[if was == items.size { gone } else { was }].key == key
    }
  }
}
