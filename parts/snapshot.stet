// The map's entries as they stood at one moment.
//
// A snapshot goes down the entries' numbers, from the last to the first. Before the map first
// changes the entry at a number that's still owed, the snapshot takes a copy. So each number has
// either a copy or the entry that it began with, and reading never has to skip one.
//
// If the map is cleared, the snapshot inherits its entries whole, and has no more need of the map.
import ./entries { Entries, Item, hand_over, has_no_key_twice }
import ./hash { Hasher }
import ./sparse { Sparse }

part proofs/snapshot

// The numbers below `owed` have yet to be handed over. `copy_numbers` says where their copies are.
pub type Snapshot {
  pub readonly owed: Size,
  copies: Entries,
  copy_numbers: Sparse,
  inherited: Box<Entries>? = none,
  // The entries that it began with.
  pub readonly items: ProofOnly<List<Item>>,
}

pub fn Snapshot.new(entries: Entries, edit work: Int) -> Snapshot {
  require entries.size() > 0
  proved require entries.is_valid()
  claim result.items == entries.items and result.owed == entries.size()
  claim result.is_valid() and result.is_in_step_with(entries.items)

  size = entries.size()
  Snapshot {
    owed: size,
    copies: Entries.new(),
    copy_numbers: Sparse.new(size, edit work),
    items: proof_only(entries.items),
  }
}

// Whether it reads the map's entries, and so has to hear of each change to them.
pub inline fn Snapshot.follows_map(self) -> Bool { @inherited is none }

// Takes the entries of a map that's being cleared.
pub fn Snapshot.inherit(edit self, take entries: Entries) {
  proved require @follows_map() and @is_valid()
  proved require entries.is_valid() and @is_in_step_with(entries.items)
  claim @is_valid() and @owed == old @owed and @items == old @items
  claim every live: List<Item> { @is_in_step_with(live) }

  @inherited = Box.of(entries)
}

// Copies an entry that's about to be changed, moved or removed, if it's owed and has no copy yet.
// Returns the work that it did.
pub fn Snapshot.keep(edit self, entries: Entries, number: Size, hasher: Hasher) -> Int {
  proved require @is_valid() and entries.is_valid() and @is_in_step_with(entries.items)
  claim @is_valid() and @owed == old @owed and @items == old @items
  claim @follows_map() == (old self).follows_map()
  claim if not @follows_map() { identical(self, old self) }
  claim every other in 0..@owed {
    @has_copy(other) == ((other == number and @follows_map()) or (old self).has_copy(other))
  }

  if not @follows_map() { return 0 }
  var work = 0
  if number >= @owed or @copy_numbers.get(number, edit work) is not none { return work }
  @copy_numbers.set(number, u32(@copies.size()), edit work)
  @copies.push_copy(entries, number, hasher)
  work + 1
}

// Calls `visit` with the next `limit` keys and the values that they had, or as many as are owed.
pub inline fn Snapshot.read<E>(
  edit self,
  entries: Entries,
  limit: Size,
  edit work: Int,
  visit: fn([u8], Int) fails E,
) fails E {
  spec start = old @owed

  proved require @is_valid() and entries.is_valid() and @is_in_step_with(entries.items)
  proved require has_no_key_twice(@items)

  end = max(@owed - limit, 0)
  while @owed > end {
    invariant @is_valid() and @is_in_step_with(entries.items) and @items == old @items
    invariant end <= @owed <= start

    // The keys that have been handed over are just those that are no longer owed.
    invariant hand_over.calls.size == start - @owed
    invariant every number in @owed..start { hand_over(@items[number].key) returned _ }
    invariant every number in 0..@owed { not hand_over(@items[number].key) called }
    invariant not hand_over failed _
    decreases @owed

    work += 1
    if @copy_numbers.get(@owed - 1, edit work) is some(copy_number) {
      prove @is_original(@owed - 1, @copies.items, copy_number)
      @copies.visit(copy_number, visit)
    } else if @inherited is some(inherited) {
      prove @is_original(@owed - 1, inherited.items, @owed - 1)
      inherited.visit(@owed - 1, visit)
    } else {
      prove @is_original(@owed - 1, entries.items, @owed - 1)
      entries.visit(@owed - 1, visit)
    }

    @owed -= 1
  }
}

// Returns about how much memory it has kept.
pub fn Snapshot.byte_count(self) -> Int {
  (@inherited?.byte_count() else 0) + @copies.byte_count() + @copy_numbers.byte_count()
}

// Frees a page, or returns false if there's none. The snapshot is good for nothing else afterward.
pub fn Snapshot.free_page(edit self) -> Bool {
  if edit @inherited is some(inherited) and inherited.free_page() { return true }
  @copies.free_page() or @copy_numbers.free_page()
}
