// Gives back the memory that the map is done with, a little in each call.
import ./entries { Entries }
import ./index { Index }
import ./slots { Groups, bytes_in }
import ./snapshot { Snapshot }

// A snapshot that was finished or abandoned, or a part of a map that was cleared.
type Leftover = snapshot(Box<Snapshot>) | entries(Box<Entries>) | array(Groups)

fn Leftover.free_page(edit self) -> Bool {
  match edit self {
    :snapshot(snapshot) => snapshot.free_page()
    :entries(entries) => entries.free_page()
    :array(groups) => groups.free_last_page()
  }
}

fn Leftover.byte_count(self) -> Int {
  match self {
    :snapshot(snapshot) => snapshot.byte_count()
    :entries(entries) => entries.byte_count()
    :array(groups) => bytes_in(groups)
  }
}

// The last leftover is freed first. `batch_bytes` is how much has been freed since the allocator
// was last nudged, and `peak_bytes` is the most that the whole map has taken at a nudge.
type Backlog { list: List<Leftover> = [], batch_bytes: Int = 0, peak_bytes: Int = 0 }

// The backlog is boxed so that a map that has none stays small.
pub type Leftovers { backlog: Box<Backlog>? }

// A call copies at most two keys, and a large one takes a page. Freeing has to keep up with that.
const pieces_per_call = 2

// The allocator is nudged each time that this much has been freed. A smaller backlog is left to it,
// so that the next snapshot or level can use the same memory.
const full_batch_bytes = 32 << 20

// The allocator would keep a smaller block to use again, and not map it afresh.
const min_block_bytes = 32 << 20

pub fn Leftovers.new() -> Leftovers { Leftovers { backlog: none } }

pub inline fn Leftovers.is_empty(self) -> Bool { @backlog is none }

fn Leftovers.add(edit self, take leftover: Leftover) {
  var backlog = @backlog.take() else Box.of(Backlog {})
  backlog.list.push(leftover)
  @backlog = backlog
}

// Closes the open snapshot, if there is one.
pub fn Leftovers.take_from(edit self, edit open: Box<Snapshot>?) {
  if open.take() is some(closed) { @add(:snapshot(closed)) }
}

pub fn Leftovers.add_entries(edit self, take entries: Entries) { @add(:entries(Box.of(entries))) }

pub fn Leftovers.add_index(edit self, take index: Index) {
  for groups in take index.into_arrays() { @add(:array(groups)) }
}

// Does one call's share of freeing, and returns the number of pieces that it freed. A piece is a
// page, or what remains of a leftover that has no more pages. `bytes_in_use` is what the rest of
// the map takes.
pub fn Leftovers.free_some(edit self, bytes_in_use: Int) -> Int {
  edit backlog = @backlog else panic("there's nothing to free")
  for count in 1..=pieces_per_call {
    backlog.free_piece(bytes_in_use)
    if backlog.list.is_empty() {
      @backlog = none
      return count
    }
  }

  pieces_per_call
}

fn Backlog.free_piece(edit self, bytes_in_use: Int) {
  edit last = @list[@list.size - 1]
  before = last.byte_count()
  if not last.free_page() {
    _ = @list.pop()
    return
  }

  @batch_bytes += before - last.byte_count()
  if @batch_bytes < full_batch_bytes { return }
  @batch_bytes = 0
  @peak_bytes = max(@peak_bytes, bytes_in_use + @list.sum(leftover => leftover.byte_count()))
  nudge_allocator(@peak_bytes)
}

// Has the allocator give the pages that were freed back to the system. Left alone, it keeps them
// until half of its heap is free, and then returns them all in one call.
//
// No call asks for this. But the allocator does it before it maps a large block, if that block and
// the free pages come to an eighth of the heap. A sixth of the map leaves some room for the rest of
// the program. The block is never written to, so it only takes address space.
fn nudge_allocator(map_bytes: Int) {
  // The first such block since the heap grew has no effect.
  for _ in 0..2 {
    var block = List<u8>()
    block.reserve_exact(max(map_bytes / 6, min_block_bytes))
  }
}
