// Gives back the memory that the map is done with, a little in each call.
import ./entries { Entries }
import ./index { Index }
import ./slots { Groups }
import ./snapshot { Snapshot }

// A snapshot that was finished or abandoned, or a part of a map that was cleared.
type Leftover = snapshot(Box<Snapshot>) | entries(Box<Entries>) | array(Groups)

fn Leftover.free_page(edit self) -> Bool {
  match edit self {
    :snapshot(snapshot) => snapshot.free_page()
    :entries(entries) => entries.free_page()
    :array(groups) => groups.free_last_page()
  }
}

// The last one is freed first.
pub type Leftovers { list: List<Leftover> }

// A call copies at most two keys, and a large one takes a page. Freeing has to keep up with that.
const pieces_per_call = 2

pub fn Leftovers.new() -> Leftovers { Leftovers { list: [] } }

pub inline fn Leftovers.is_empty(self) -> Bool { @list.is_empty() }

// Closes the open snapshot, if there is one.
pub fn Leftovers.take_from(edit self, edit open: Box<Snapshot>?) {
  if open.take() is some(closed) { @list.push(:snapshot(closed)) }
}

pub fn Leftovers.add_entries(edit self, take entries: Entries) {
  @list.push(:entries(Box.of(entries)))
}

pub fn Leftovers.add_index(edit self, take index: Index) {
  for groups in take index.into_arrays() { @list.push(:array(groups)) }
}

// Does one call's share of freeing, and returns the number of pieces that it freed. A piece is a
// page, or what remains of a leftover that has no more pages.
pub fn Leftovers.free_some(edit self) -> Int {
  require not @is_empty()

  for count in 1..=pieces_per_call {
    if not @list[@list.size - 1].free_page() { _ = @list.pop() }
    if @is_empty() {
      @list = []
      return count
    }
  }

  pieces_per_call
}
