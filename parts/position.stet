// A key's *position* is where a search finds it, in one read from memory. That's either an entry or
// a cell. It's a type of its own so that it can't be mistaken for the number of either.

// A map has at most this many entries, and a shelf this many cells.
pub const max_count = 1 << 31

// The number of an entry or a cell.
pub type Number = u32 where it < max_count

// The top bit is set for a cell.
pub type Position = distinct u32

pub type Location = entry(Number) | cell(Number)

pub inline fn Position.of_entry(number: Number) -> Position {
  claim result.location() == :entry(number)

  Position(number)
}

pub inline fn Position.of_cell(number: Number) -> Position {
  claim result.location() == :cell(number)

  Position(number + max_count)
}

pub inline fn Position.location(self) -> Location {
  bits = u32(self)
  if bits < max_count { :entry(bits) } else { :cell(bits - max_count) }
}
