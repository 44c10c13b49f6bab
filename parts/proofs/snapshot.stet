// How the copies, with the map's entries or the inherited ones, stand for the entries that a
// snapshot began with.
part of snapshot

pub spec fn Snapshot.has_copy(self, number: Int) -> Bool { @copy_numbers.item(number) is not none }

// Whether the item at `at` has the key and the value that the entry `number` began with.
spec fn Snapshot.is_original(self, number: Int, items: [Item], at: Int) -> Bool {
  0 <= number < @items.size
    and 0 <= at < items.size
    and items[at].key == @items[number].key
    and items[at].value == @items[number].value
}

pub spec fn Snapshot.is_valid(self) -> Bool {
  opaque

  claim if result { @owed <= @items.size }

  @copies.is_valid()
    and @copy_numbers.is_valid()
    and @owed <= @items.size == @copy_numbers.size
    and (if @inherited is some(inherited) { inherited.is_valid() })
    and every number in 0..@items.size {
      if @copy_numbers.item(number) is some(at) { @is_original(number, @copies.items, at) }
    }
}

// Whether each entry that's owed has been copied, or is still as it was in `source`.
spec fn Snapshot.can_read_from(self, source: [Item]) -> Bool {
  every number in 0..@owed { @has_copy(number) or @is_original(number, source, number) }
}

// Once a snapshot has inherited its entries, it's in step with the map whatever that holds.
pub spec fn Snapshot.is_in_step_with(self, live: [Item]) -> Bool {
  if @inherited is some(inherited) { @can_read_from(inherited.items) } else { @can_read_from(live) }
}
