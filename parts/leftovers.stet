// Keeps the parts that the map is done with, and frees them a little in each call.
import ./allocator { Nudger }
import ./entries { Entries }
import ./index { Index }
import ./slots { Groups }
import ./snapshot { Snapshot }

// A snapshot that was finished or abandoned, or a part of a map that was cleared.
type Leftover = snapshot(Box<Snapshot>) | entries(Box<Entries>) | array(Groups)

fn Leftover.free_page(edit self) -> Bool {
  match edit self {
    :snapshot(snapshot) => snapshot.free_page()
    :entries(entries) => entries.free_page()
    :array(groups) => groups.free_page()
  }
}

fn Leftover.byte_count(self) -> Int {
  match self {
    :snapshot(snapshot) => snapshot.byte_count()
    :entries(entries) => entries.byte_count()
    :array(groups) => slots.byte_count(groups)
  }
}

// The last leftover is freed first.
type Backlog { list: List<Leftover> = [], nudger: Nudger = Nudger.new() }

// The backlog is boxed so that a map that has none stays small.
pub type Leftovers { backlog: Box<Backlog>? }

// A call copies at most two keys, and a large one takes a page. Freeing has to keep up with that.
const pieces_per_call = 2

pub fn Leftovers.new() -> Leftovers { Leftovers { backlog: none } }

pub inline fn Leftovers.is_empty(self) -> Bool { @backlog is none }

fn Leftovers.add(edit self, take leftover: Leftover) {
  var backlog = @backlog.take() else Box.of(Backlog {})
  backlog.list.push(leftover)
  @backlog = backlog
}

pub fn Leftovers.add_snapshot(edit self, take snapshot: Box<Snapshot>) { @add(:snapshot(snapshot)) }

pub fn Leftovers.add_entries(edit self, take entries: Entries) { @add(:entries(Box.of(entries))) }

pub fn Leftovers.add_index(edit self, take index: Index) {
  for groups in take index.into_arrays() { @add(:array(groups)) }
}

// Does one call's share of freeing, and returns the number of pieces that it freed, which is 0 if
// there were none. A piece is a page, or what remains of a leftover that has no more pages.
// `live_byte_count` is what the rest of the map takes.
pub fn Leftovers.free_some(edit self, live_byte_count: Int) -> Int {
  edit backlog = @backlog else return 0
  for count in 1..=pieces_per_call {
    backlog.free_piece(live_byte_count)
    if backlog.list.is_empty() {
      @backlog = none
      return count
    }
  }

  pieces_per_call
}

fn Backlog.free_piece(edit self, live_byte_count: Int) {
  edit last = @list[@list.size - 1]
  before = last.byte_count()
  if not last.free_page() {
    _ = @list.pop()
    return
  }

  @nudger.count_freed(before - last.byte_count(), () => {
    live_byte_count + @list.sum(leftover => leftover.byte_count())
  })
}
