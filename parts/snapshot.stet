// The map's entries as they stood at one moment.
//
// A snapshot goes down the entries' numbers, from the last to the first. Before the map first
// changes the entry at a number that's still owed, the snapshot takes a copy. So each number has
// either a copy or the entry that it began with, and reading never has to skip one.
import ./entries { Entries }
import ./hash { Hasher }
import ./sparse { Count, Sparse }

// The numbers below `owed` have yet to be handed over. `copy_numbers` says where their copies are.
pub type Snapshot { pub readonly owed: Size, copies: Entries, copy_numbers: Sparse }

pub fn Snapshot.new(entries: Entries, edit work: Int) -> Snapshot {
  require entries.size() > 0

  size = entries.size()
  Snapshot { owed: size, copies: Entries.new(), copy_numbers: Sparse.new(size, edit work) }
}

// Copies an entry that's about to be changed, moved or removed, if it's owed and has no copy yet.
// Returns the work that it did.
pub fn Snapshot.keep(edit self, entries: Entries, number: Size, hasher: Hasher) -> Int {
  var work = 0
  if number >= @owed or @copy_numbers.get(number, edit work) is not none { return work }
  @copy_numbers.set(number, u32(@copies.size()), edit work)
  @copies.push_copy(entries, number, hasher)
  work + 1
}

// Calls `visit` with the next `limit` keys and the values that they had, or as many as are owed.
pub inline fn Snapshot.read<E>(
  edit self,
  entries: Entries,
  limit: Size,
  edit work: Int,
  visit: fn([u8], Int) fails E,
) fails E {
  end = max(@owed - limit, 0)
  while @owed > end {
    decreases @owed

    work += 1
    if @copy_numbers.get(@owed - 1, edit work) is some(copy_number) {
      @copies.visit(copy_number, visit)
    } else {
      entries.visit(@owed - 1, visit)
    }

    @owed -= 1
  }
}

// Snapshots that were finished or abandoned, and whose memory is being given back.
pub type Leftovers { snapshots: List<Box<Snapshot>> }

// A call copies at most two keys, and a large one takes a page. Freeing has to keep up with that.
const pieces_per_call = 2

pub fn Leftovers.new() -> Leftovers { Leftovers { snapshots: [] } }

pub inline fn Leftovers.is_empty(self) -> Bool { @snapshots.is_empty() }

pub fn Leftovers.add(edit self, take closed: Box<Snapshot>) { @snapshots.push(closed) }

// Does one call's share of freeing, and returns the number of pieces that it freed. A piece is a
// page, or what's left of a snapshot that has no more pages.
pub fn Leftovers.free_some(edit self) -> Int {
  require not @is_empty()

  for count in 1..=pieces_per_call {
    edit last = @snapshots[@snapshots.size - 1]
    if not (last.copies.free_page() or last.copy_numbers.free_page()) { _ = @snapshots.pop() }
    if @is_empty() {
      @snapshots = []
      return count
    }
  }

  pieces_per_call
}
