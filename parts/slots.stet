// One array of slots, searched by linear probing, a group of eight at a time.
//
// A key's home is the group that's given by the top bits of its hash. The key sits there or later,
// with no empty slot between. No hash in a group is larger than one in the next, as in Robin Hood
// hashing, so a search can stop at a group that has a larger one. Probing never wraps around: a run
// that reaches the end makes the array longer.
//
// Each method adds eight slots to `work` for each group that it reads or writes.
import ./group { Group, Hash, Lane, Slot, empty_group, group_size }
import ./paged { Paged }
import ./position { Position }

// An array has 2^bits slots, apart from those that a run adds to its end.
pub type Bits = Int where min_bits <= it <= max_bits

type Shift = Int where 3 <= it <= 31

// A page takes 64 KB. These pages are freed while the map grows, and if they were as large as the
// entries', that would stop the allocator from getting those straight from the system.
const page_bits = 10

pub const min_bits = 4
pub const max_bits = 32

// The group and the slot where a search ended. If it found nothing, the key belongs in that group.
pub data Probe { at: Size, lane: Lane, position: Position? }

// Groups past the end of `groups` count as empty. Those before `front` have moved to another array.
// A home has 2^shift hashes.
pub type Slots {
  groups: Paged<Group, page_bits>,
  pub readonly bits: Bits,
  shift: Shift,
  front: Size = 0,
}

fn home_count(bits: Bits) -> Size { (1 << bits) / group_size }

pub fn Slots.new(bits: Bits) -> Slots {
  var groups = Paged<Group, page_bits>.new()
  groups.grow_to(home_count(bits), empty_group)
  Slots { groups, bits, shift: 35 - bits }
}

// Makes an array that has no slots yet, for `move_front` to fill. It takes no time to clear.
pub fn Slots.unfilled(bits: Bits) -> Slots {
  Slots { groups: Paged.new(home_count(bits)), bits, shift: 35 - bits }
}

inline fn Slots.home(self, hash: u32) -> Size { max(Int(hash) >> @shift, @front) }

// Makes the first step of a search, which nearly always settles it: it tries the first slot in the
// home group that has this hash. Returns none if it takes `find` to be sure.
//
// `may_have_moved` has to be true if `move_front` has been called.
pub inline fn Slots.glance(
  self,
  hash: Hash,
  may_have_moved: Bool,
  is_wanted: fn(Position) -> Bool,
) -> Probe? {
  at = if may_have_moved { @home(hash) } else { Int(hash) >> @shift }
  group = @groups.at(at)
  lanes = group.matches(hash)
  if lanes == 0 {
    return if group.is_full() { none } else { Probe { at, lane: 0, position: none } }
  }

  lane = lanes.trailing_zeros()
  position = group.positions[lane]
  if is_wanted(position) { Probe { at, lane, position } } else { none }
}

// Looks for a slot that has this hash, and a position that `is_wanted` accepts.
pub inline fn Slots.find(
  self,
  hash: Hash,
  edit work: Int,
  is_wanted: fn(Position) -> Bool,
) -> Probe {
  var at = @home(hash)
  loop {
    work += group_size
    group = @groups.get(at) else break
    var lanes = group.matches(hash)
    while lanes != 0 {
      lane = lanes.trailing_zeros()
      position = group.positions[lane]
      if is_wanted(position) { return Probe { at, lane, position } }
      lanes &= lanes - 1
    }

    if not group.is_full() or group.largest_hash() > hash { break }
    at += 1
  }

  Probe { at, lane: 0, position: none }
}

// Adds a slot to the group `at`, where it belongs. Returns the group whose empty slot was used.
pub inline fn Slots.insert(edit self, at: Size, slot: Slot, edit work: Int) -> ignorable Size {
  claim @bits == old @bits and @remaining() == (old self).remaining()

  if edit @groups.get(at) is some(group) and not group.is_full() {
    group.push(slot)
    work += group_size
    return at
  }

  end = @insert_in_run(at, slot)
  work += (end - at + 1) * group_size
  end
}

// Each full group passes its largest hash on to the next.
simd fn Slots.insert_in_run(edit self, start: Size, slot: Slot) -> Size {
  claim @bits == old @bits and @remaining() == (old self).remaining()

  var carried = slot, at = start
  loop {
    if at == @groups.size { @groups.push(empty_group) }
    edit group = @groups.at(at)
    if not group.is_full() {
      group.push(carried)
      return at
    }

    largest = group.largest_hash()
    if largest > carried.hash {
      lane = group.lane_of(largest)
      evicted = group.slot(lane)
      group.set(lane, carried)
      carried = evicted
    }

    at += 1
  }
}

// Empties the slot that a search found. It leaves no tombstone to slow later searches.
pub inline fn Slots.remove(edit self, probe: Probe, edit work: Int) {
  claim @bits == old @bits and @remaining() == (old self).remaining()

  edit group = @groups.at(probe.at)
  was_full = group.is_full()
  group.swap_remove(probe.lane)
  work += group_size
  if was_full { work += (@close_gap(probe.at) - probe.at) * group_size }
}

// Each group of a run gives its smallest hash back to the one before, if that's no earlier than its
// home. Returns the last group that was read.
simd fn Slots.close_gap(edit self, start: Size) -> Size {
  claim @bits == old @bits and @remaining() == (old self).remaining()

  var at = start + 1
  loop {
    smallest = @groups.get(at)?.smallest_hash() else 0
    if smallest == 0 or @home(smallest) >= at { return at }
    edit group = @groups.at(at)
    lane = group.lane_of(smallest)
    slot = group.slot(lane)
    was_full = group.is_full()
    group.swap_remove(lane)
    @groups.at(at - 1).push(slot)
    if not was_full { return at }
    at += 1
  }
}

// Records that a key has a new position.
pub inline fn Slots.repoint(edit self, hash: Hash, from: Position, to: Position, edit work: Int) {
  claim @bits == old @bits and @remaining() == (old self).remaining()

  probe = @find(hash, edit work, position => position == from)
  if probe.position is none { panic("a key has no slot") }
  @groups.at(probe.at).set(probe.lane, Slot { hash, position: to })
}

// Returns how many homes `move_front` has yet to pass.
pub fn Slots.remaining(self) -> Int { max(home_count(@bits) - @front, 0) }

// Moves the next `count` groups to `target`. The last home takes any groups that follow it. Returns
// a boundary: `target` is now the place for every hash below it, and this array for the rest.
//
// Both arrays are in order of hash, so this reads one and writes the other from front to back.
pub inline fn Slots.move_front(edit self, count: Size, edit target: Slots, edit work: Int) -> Int {
  require count > 0 and @groups.size >= home_count(@bits)
  claim @remaining() <= max((old self).remaining() - count, 0)
  claim target.bits == old target.bits

  (end, boundary) = @cut_after(count, edit work)

  var at = @front, reached = 0
  while at < end {
    moved = @move_whole(at, end, edit target, edit work)
    if moved == 0 { reached = @move_each(at, reached, edit target, edit work) }
    at += max(moved, 1)
  }

  target.add_homes_below(boundary, edit work)
  work += (end - @front) * group_size
  @groups.free_passed(@front, end)
  @front = end
  boundary
}

// Splits a group into two new ones of `target`, or joins two into one, if no key has overflowed
// into the old or the new. Returns how many groups it has moved, which is 0 if it can't.
inline fn Slots.move_whole(self, at: Size, end: Size, edit target: Slots, edit work: Int) -> Size {
  claim target.bits == old target.bits

  lowest = at << @shift
  if at >= home_count(@bits) or lowest != target.groups.size << target.shift { return 0 }
  group = @groups.at(at)
  if group.lanes_below(u32(lowest)) != 0 { return 0 }

  if target.shift == @shift - 1 {
    (low, high) = group.split(u32(lowest + (1 << target.shift)))
    target.groups.push(low)
    target.groups.push(high)
    work += 2 * group_size
    return 1
  }

  if target.shift != @shift + 1 or at + 1 == end { return 0 }
  next = @groups.at(at + 1)
  if group.count() + next.count() > group_size { return 0 }
  target.groups.push(group.joined(next))
  work += group_size
  2
}

// Inserts a group's slots into `target`, at the group `earliest` or later, and returns the last one
// that they reached. Starting there next time saves walking a long run again for each key.
simd fn Slots.move_each(
  self,
  at: Size,
  earliest: Size,
  edit target: Slots,
  edit work: Int,
) -> Size {
  claim target.bits == old target.bits

  target.add_homes_below(min((at + 1) << @shift, 1 << 32), edit work)
  group = @groups.at(at)
  var reached = earliest
  for lane in 0..group.count() {
    slot = group.slot(lane)
    start = max(target.home(slot.hash), earliest)
    reached = max(reached, target.insert(start, slot, edit work))
  }

  reached
}

inline fn Slots.add_homes_below(edit self, limit: Int, edit work: Int) {
  claim @bits == old @bits

  homes = (limit + (1 << @shift) - 1) >> @shift
  if homes <= @groups.size { return }
  work += (homes - @groups.size) * group_size
  @groups.grow_to(homes, empty_group)
}

// Returns where a move of `count` groups ends, and the boundary that it leaves.
inline fn Slots.cut_after(self, count: Size, edit work: Int) -> (Size, Int) {
  var end = @front + count
  while end < home_count(@bits) {
    last = @groups.at(end - 1)
    if not last.is_full() { return (end, end << @shift) }

    // Some keys may have overflowed, and a boundary can't come between equal hashes.
    work += group_size
    next = @groups.at(end).smallest_hash()
    if next == 0 { return (end, end << @shift) }
    if next > last.largest_hash() { return (end, min(end << @shift, Int(next))) }
    end += 1
  }

  (@groups.size, 1 << 32)
}
