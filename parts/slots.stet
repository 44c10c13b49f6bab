// One array of slots, searched by linear probing.
//
// A slot holds a key's hash and the position of its entry. The key's home is given by the top bits
// of its hash, and it sits there or later, with no empty slot between. The slots are kept in order
// of hash, as in Robin Hood hashing, so a search can stop at the first larger one. Probing never
// wraps around: a run that reaches the end makes the array longer.
//
// Each method adds the number of slots that it reads or writes to `work`.
import ./paged { Paged }

// An array has 2^bits homes.
pub type Bits = Int where min_bits <= it <= max_bits

pub const min_bits = 4
pub const max_bits = 32

pub type Position = Int where 0 <= it < 1 << 31

type Slot { hash: u32, position: u32 }

// No hash is larger than this one's, so it ends a search with no test of its own.
const empty = Slot { hash: 0xffff_ffff, position: 0xffff_ffff }

inline fn Slot.is_empty(self) -> Bool { @position == empty.position }

// Where a search ended. If it found nothing, `at` is where the key belongs.
pub data Probe { at: Size, position: Position? }

// Slots past the end of `items` count as empty. Those before `front` have moved to another array.
pub type Slots { items: Paged<Slot>, pub readonly bits: Bits, front: Size = 0 }

pub fn Slots.new(bits: Bits) -> Slots {
  var items = Paged<Slot>.new()
  items.grow_to(1 << bits, empty)
  Slots { items, bits }
}

// Makes an array that has no slots yet, for `move_front` to fill. It takes no time to clear.
pub fn Slots.unfilled(bits: Bits) -> Slots { Slots { items: Paged.new(1 << bits), bits } }

inline fn Slots.home(self, hash: u32) -> Size { max(Int(hash) >> (32 - @bits), @front) }

inline fn Slots.slot(self, at: Size) -> Slot { @items.get(at) else empty }

// Looks for a slot that has this hash, and a position that `is_wanted` accepts.
pub inline fn Slots.find(
  self,
  hash: u32,
  edit work: Int,
  is_wanted: fn(Position) -> Bool,
) -> Probe {
  home = @home(hash)
  var at = home, slot = @slot(at)
  while slot.hash < hash {
    at += 1
    slot = @slot(at)
  }

  while slot.hash == hash and not slot.is_empty() {
    if is_wanted(slot.position) {
      work += at - home + 1
      return Probe { at, position: Int(slot.position) }
    }

    at += 1
    slot = @slot(at)
  }

  work += at - home + 1
  Probe { at, position: none }
}

// Adds a slot where a search ended, and shifts the rest of the run to make room.
pub fn Slots.insert(edit self, start: Size, hash: u32, position: Position, edit work: Int) {
  claim @bits == old @bits and @remaining() <= (old self).remaining() + 1

  var carried = Slot { hash, position: u32(position) }, at = start
  while at < @items.size and not carried.is_empty() {
    swap(edit carried, edit @items.at(at))
    at += 1
  }

  if not carried.is_empty() {
    if at > @items.size { panic("a search ended past the array's end") }
    @items.push(carried)
    at += 1
  }

  work += at - start
}

// Empties a slot, and shifts the rest of the run back toward their homes. So there are no
// tombstones to slow later searches.
pub fn Slots.remove(edit self, start: Size, edit work: Int) {
  claim @bits == old @bits and @remaining() == (old self).remaining()

  var hole = start
  loop {
    next = @slot(hole + 1)
    if next.is_empty() or @home(next.hash) > hole { break }
    @items.at(hole) = next
    hole += 1
  }

  @items.at(hole) = empty
  work += hole - start + 2
}

// Records that an entry has moved.
pub fn Slots.repoint(edit self, hash: u32, from: Position, to: Position, edit work: Int) {
  claim @bits == old @bits and @remaining() == (old self).remaining()

  probe = @find(hash, edit work, position => position == from)
  if probe.position is none { panic("an entry has no slot") }
  @items.at(probe.at).position = u32(to)
}

// Returns how many slots `move_front` has yet to pass.
pub fn Slots.remaining(self) -> Int { @items.size - @front }

// Moves the next `count` slots to `target`, or all that remain if that's fewer. Returns a boundary:
// `target` is now the place for every hash below it, and this array for the rest.
//
// Both arrays are in order of hash, so this reads one and writes the other from front to back.
pub fn Slots.move_front(edit self, count: Size, edit target: Slots, edit work: Int) -> Int {
  require count > 0
  claim 0 <= @remaining() <= max((old self).remaining() - count, 0)
  claim target.bits == old target.bits

  // A boundary can't come between equal hashes.
  var end = min(@front + count, @items.size)
  while not @slot(end).is_empty() and @slot(end).hash == @slot(end - 1).hash { end += 1 }

  next = @slot(end)
  boundary = min(end << (32 - @bits), if next.is_empty() { 1 << 32 } else { Int(next.hash) })

  // The target needs a home for each hash below the boundary.
  homes = boundary.ceil_div(1 << (32 - target.bits))
  work += max(homes - target.items.size, 0)
  target.items.grow_to(homes, empty)

  var to = 0
  for start in @front..end by 64 {
    var in_use = @in_use_bits(start, min(end - start, 64))
    while in_use != 0 {
      to = target.append(@items.at(start + in_use.trailing_zeros()), to, edit work) + 1
      in_use &= in_use - 1
    }
  }

  work += end - @front + 1
  @items.free_passed(@front, end)
  @front = end
  boundary
}

// Returns a bit for each of `count` slots, which is set if it's in use. A branch on each slot would
// often be mispredicted.
inline fn Slots.in_use_bits(self, start: Size, count: Size) -> u64 {
  var bits: u64 = 0
  for at in reverse start..start + count { bits = (bits <<% 1) | u64(not @items.at(at).is_empty()) }
  bits
}

// Adds a slot that belongs after all the others, at `earliest` or later, and returns where it went.
inline fn Slots.append(edit self, slot: Slot, earliest: Size, edit work: Int) -> Size {
  start = max(@home(slot.hash), earliest)
  var at = start
  while not @slot(at).is_empty() { at += 1 }
  if at == @items.size { @items.push(slot) } else { @items.at(at) = slot }
  work += at - start + 1
  at
}
