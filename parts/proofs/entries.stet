// How the entries, the prefixes and the cells together stand for one plain list of items.
part of entries

// `prefix` is the number of the key's prefix, or -1.
pub spec data Item { key: List<u8>, value: Int, slot: Slot, prefix: Int }

spec fn Entries.entry(self, number: Int) -> Entry { @list.item(number) else blank_entry }

spec fn key_size_in(bytes: ShortBytes) -> Int {
  opaque

  Int(bytes.load_le64(0))
}

spec fn cell_number_in(bytes: ShortBytes) -> u32 {
  opaque

  bytes.load_le32(cell_at)
}

spec fn stands_for(
  entry: Entry,
  number: Int,
  item: Item,
  prefixes: Prefixes,
  cells: LongKeys,
) -> Bool {
  match item.slot.position.location() {
    :entry(own) => own == number
      and entry.value == item.value
      and if item.key.size <= max_short_size {
        entry.form == item.key.size and item.prefix == -1 and has_short_key(entry.bytes, item.key)
      } else {
        entry.form == split_form
          and item.prefix == prefix_of(entry.bytes)
          and prefixes.holds(entry.bytes, item.key)
      }
    :cell(cell) => entry.form == cell_form
      and item.prefix == -1
      and key_size_in(entry.bytes) == item.key.size
      and max_short_size < item.key.size <= 1 << 56
      and cell_number_in(entry.bytes) == cell
      and cell < cells.count(shelf_of(item.key.size))
      and cells.at(shelf_of(item.key.size), cell)
        .holds(item.key, item.slot.hash, item.value, number)
  }
}

spec fn Entries.is_stored(self, number: Int) -> Bool {
  0 <= number < @items.size
    and stands_for(@entry(number), number, @items[number], @prefixes, @long_keys)
}

spec fn Entries.is_owned(self, shelf: Int, cell: Number, gap: Int) -> Bool {
  owner = @long_keys.at(shelf, cell).owner
  owner != gap
    and owner < @items.size
    and @items[owner].slot.position.location() == :cell(cell)
    and shelf_of(@items[owner].key.size) == shelf
}

// Whether all is well, but that the entry `gap` has given up its prefix or its cell.
spec fn Entries.is_valid_but(self, gap: Int) -> Bool {
  @list.passed == 0
    and @items.size == @list.size
    and @list.size <= max_count
    and (every number in 0..@items.size {
      if number == gap { @items[number].prefix == -1 } else { @is_stored(number) }
    })
    and (every shelf: Int {
      every cell: Number {
        cell >= @long_keys.count(shelf) or @is_owned(shelf, cell, gap)
      }
    })
    and every prefix: u16 {
      @prefixes.users(prefix) == @items.count(item => item.prefix == prefix)
    }
}

pub spec fn Entries.is_valid(self) -> Bool { @has_gap(-1) }

pub spec fn Entries.has_gap(self, gap: Int) -> Bool {
  opaque

  claim if result { @items.size == @list.size }

  @is_valid_but(gap)
}

// The number of the item that a position leads to.
pub spec fn Entries.number_at(self, key_size: Int, position: Position) -> Int {
  opaque

  claim 0 <= result < 1 << 32

  match position.location() {
    :entry(number) => Int(number)
    :cell(cell) => Int(@long_keys.at(shelf_of(key_size), cell).owner)
  }
}

pub spec fn Entries.has_position(self, key_size: Int, position: Position) -> Bool {
  number = @number_at(key_size, position)
  number < @items.size
    and @items[number].slot.position == position
    and @items[number].key.size == key_size
}

pub spec fn Entries.value_at(self, position: Position, key: [u8]) -> Int? {
  number = @number_at(key.size, position)
  if @has_position(key.size, position) and @items[number].key == key {
    @items[number].value
  } else {
    none
  }
}

pub proof fn positions_lead_back(entries: Entries) {
  require entries.is_valid()
  claim every number, item in entries.items {
    entries.number_at(item.key.size, item.slot.position) == number
  }
}

proof fn prefixes_are_in_use(entries: Entries) {
  require entries.is_valid()
  claim entries.is_valid_but(-1)
  claim every item in entries.items { item.prefix == -1 or entries.prefixes.users(item.prefix) > 0 }
}

proof fn a_position_has_one_key(entries: Entries, position: Position, key: [u8]) {
  spec number = entries.number_at(key.size, position)

  require entries.is_valid(), max_short_size < key.size <= 1 << 56

  claim entries.is_valid_but(-1) and (number >= entries.items.size or entries.is_stored(number))
  claim if number < entries.items.size
      and entries.entry(number).form == split_form
      and entries.prefixes.holds(entries.entry(number).bytes, key) {
    entries.items[number].key == key
  }

  claim if position.location() is :cell(cell)
      and cell < entries.long_keys.count(shelf_of(key.size))
      and has_key(entries.long_keys.at(shelf_of(key.size), cell).rest, key) {
    entries.is_owned(shelf_of(key.size), cell, -1)
      and (entries.items[number].key == key)
        == (key.size < 256 or key.size == entries.items[number].key.size)
  }

  prove entries.is_valid_but(-1)

  if position.location() is :cell(cell) and cell < entries.long_keys.count(shelf_of(key.size)) {
    rest = entries.long_keys.at(shelf_of(key.size), cell).rest
    if has_key(rest, key) { a_cell_has_one_key(rest, key, entries.items[number].key) }
  }
}

pub spec fn has_no_key_twice(items: [Item]) -> Bool {
  every later in 0..items.size {
    every at in 0..later { items[at].key != items[later].key }
  }
}

pub spec fn has_hashes(items: [Item], hasher: Hasher) -> Bool {
  every item in items { item.slot.hash == hasher.hash_for(item.key) }
}

pub spec fn is_alike(a: Item, b: Item) -> Bool {
  a.key == b.key and a.value == b.value and a.slot.hash == b.slot.hash
}

pub spec fn copies_in(items: [Item], slot: Slot) -> Int { items.count(item => item.slot == slot) }

// How many more slots like this one there are after a change.
pub spec fn gain(change: PositionChange?, slot: Slot) -> Int {
  found = change else return 0
  Int(slot == Slot { hash: found.hash, position: found.to })
    - Int(slot == Slot { hash: found.hash, position: found.from })
}

spec fn item_for(entry: Entry, key: [u8], value: Int, slot: Slot) -> Item {
  Item {
    key,
    value,
    slot,
    prefix: if entry.form == split_form { Int(prefix_of(entry.bytes)) } else { -1 },
  }
}

// Whether the last entry stands for this item, and has taken only the prefix or the cell it needs.
spec fn Entries.has_added(self, before: Entries, item: Item) -> Bool {
  stands_for(@entry(before.list.size), before.list.size, item, @prefixes, @long_keys)
    and @prefixes.keeps_keys_of(before.prefixes)
    and (every prefix: u16 {
      @prefixes.users(prefix) == before.prefixes.users(prefix) + Int(item.prefix == prefix)
    })
    and if item.slot.position.location() is :cell(cell) {
      item.key.size <= 1 << 56
        and @long_keys.is_edit_of(before.long_keys, Place { key_size: item.key.size, cell }, 1)
    } else {
      @long_keys == before.long_keys
    }
}

spec fn Entries.is_release(self, before: Entries, gap: Int, change: PositionChange?) -> Bool {
  @has_gap(gap)
    and 0 <= gap < @items.size == before.items.size
    and @items[gap].slot == before.items[gap].slot
    and (every number, item in @items { is_alike(item, before.items[number]) })
    and every slot: Slot {
      copies_in(@items, slot) == copies_in(before.items, slot) + gain(change, slot)
    }
}

pub spec fn is_swap_removal(items: [Item], before: [Item], gone: Int) -> Bool {
  items.size == before.size - 1 and every number, item in items {
    is_alike(item, before[if number == gone { items.size } else { number }])
  }
}
