// The map's entries as they stood at one moment.
//
// A snapshot goes down the entries' numbers, from the last to the first. Before the map first
// changes the entry at a number that's still owed, the snapshot takes a copy. So each number has
// either a copy or the entry that it began with, and reading never has to skip one.
import ./entries { Entries }
import ./hash { Hasher }
import ./sparse { Count, Sparse }

// The numbers below `owed` have yet to be handed over. `copy_numbers` says where their copies are.
pub type Snapshot { pub readonly owed: Size, copies: Entries, copy_numbers: Sparse }

pub fn Snapshot.new(entries: Entries, edit work: Int) -> Snapshot {
  require entries.size() > 0

  size = entries.size()
  Snapshot { owed: size, copies: Entries.new(), copy_numbers: Sparse.new(size, edit work) }
}

// Copies an entry that's about to be changed, moved or removed, if it's owed and has no copy yet.
// Returns the work that it did.
pub fn Snapshot.keep(edit self, entries: Entries, number: Size, hasher: Hasher) -> Int {
  var work = 0
  if number >= @owed or @copy_numbers.get(number, edit work) is not none { return work }
  @copy_numbers.set(number, u32(@copies.size()), edit work)
  @copies.push_copy(entries, number, hasher)
  work + 1
}

// Calls `visit` with the next `limit` keys and the values that they had, or as many as are owed.
pub inline fn Snapshot.read<E>(
  edit self,
  entries: Entries,
  limit: Size,
  edit work: Int,
  visit: fn([u8], Int) fails E,
) fails E {
  end = max(@owed - limit, 0)
  while @owed > end {
    decreases @owed

    work += 1
    if @copy_numbers.get(@owed - 1, edit work) is some(copy_number) {
      @copies.visit(copy_number, visit)
    } else {
      entries.visit(@owed - 1, visit)
    }

    @owed -= 1
  }
}
