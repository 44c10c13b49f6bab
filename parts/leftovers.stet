// Gives back the memory that the map is done with, a little in each call.
import ./snapshot { Snapshot }

// Snapshots that were finished or abandoned, and whose memory is being given back.
pub type Leftovers { snapshots: List<Box<Snapshot>> }

// A call copies at most two keys, and a large one takes a page. Freeing has to keep up with that.
const pieces_per_call = 2

pub fn Leftovers.new() -> Leftovers { Leftovers { snapshots: [] } }

pub inline fn Leftovers.is_empty(self) -> Bool { @snapshots.is_empty() }

// Closes the open snapshot, if there is one.
pub fn Leftovers.take_from(edit self, edit open: Box<Snapshot>?) {
  if open.take() is some(closed) { @snapshots.push(closed) }
}

// Does one call's share of freeing, and returns the number of pieces that it freed. A piece is a
// page, or what's left of a snapshot that has no more pages.
pub fn Leftovers.free_some(edit self) -> Int {
  require not @is_empty()

  for count in 1..=pieces_per_call {
    if not @snapshots[@snapshots.size - 1].free_page() { _ = @snapshots.pop() }
    if @is_empty() {
      @snapshots = []
      return count
    }
  }

  pieces_per_call
}
