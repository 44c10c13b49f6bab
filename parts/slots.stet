// One array of slots, searched by linear probing, a group of eight at a time.
//
// A key's home is the group that's given by the top bits of its hash. The key sits there or later,
// with no empty slot between. No hash in a group is larger than one in the next, as in Robin Hood
// hashing, so a search can stop at a group that has a larger one. Probing never wraps around: a run
// that reaches the end makes the array longer.
//
// Each method adds eight slots to `work` for each group that it reads or writes.
import ./allocator { group_page_bits }
import ./group {
  Group, Hash, Lane, Slot, empty_group, group_size, hash_bits, lane_bits, copies_are_in_lanes,
  first_lanes_add_up, lanes_are_in_bounds, low_is_a_hash, one_more_lane,
}
import ./paged { Paged }
import ./position { Position }

part proofs/slots, proofs/moves

// An array has 2^bits slots, apart from those that a run adds to its end.
pub type Bits = Int where min_bits <= it <= max_bits

type Shift = Int where 3 <= it <= 31

const group_bytes = 8 * group_size

pub const min_bits = 4
pub const max_bits = 32

// The group and the slot where a search ended. If it found nothing, the key belongs in that group.
pub data Probe { at: Size, lane: Lane, position: Position? }

pub type Groups = Paged<Group, group_page_bits>

// Groups past the end of `groups` count as empty. Those before `front` have moved to another array.
//
// There are 2^(bits - lane_bits) homes, and the top `bits - lane_bits` bits of a hash pick one.
// `shift` is the number of the other bits, and a home has 2^shift hashes.
pub type Slots { groups: Groups, pub readonly bits: Bits, shift: Shift, front: Size = 0 }
  claim @shift == hash_bits - (@bits - lane_bits) and @groups.passed <= @front <= @groups.size

fn home_count(bits: Bits) -> Size { (1 << bits) / group_size }

pub fn Slots.new(bits: Bits) -> Slots {
  claim result.bits == bits and result.is_fresh()

  var slots = Slots.unfilled(bits), work = 0
  slots.add_homes_below(1 << 32, edit work)
  slots
}

// Makes an array that has no slots yet, for `move_front` to fill. It takes no time to clear.
pub fn Slots.unfilled(bits: Bits) -> Slots {
  claim result.bits == bits and result.is_fresh()

  Slots { groups: Paged.new(home_count(bits)), bits, shift: hash_bits - (bits - lane_bits) }
}

// Returns about how much memory an array's groups take, or took before some were moved.
pub fn byte_count(groups: Groups) -> Int { groups.size * group_bytes }

pub fn Slots.byte_count(self) -> Int { byte_count(@groups) }

// Gives up the array's memory, so that it can be freed a page at a time.
pub fn Slots.into_groups(take self) -> Groups { take @groups }

inline fn Slots.home(self, hash: u32) -> Size { max(Int(hash) >> @shift, @front) }

// Every change to a group is one of these four, so no other proof has to look into the pages.
inline fn Slots.add_group(edit self, added: Group) {
  claim @is_edit_of(old self, old @groups.size) and @group(old @groups.size) == added

  @groups.push(added)
  proof one_group_was_edited(self, old self, old @groups.size)
}

inline fn Slots.push_slot(edit self, at: Size, slot: Slot) {
  proved require at >= @front
  claim @is_edit_of(old self, at) and @groups.size == old @groups.size
  claim @group(at).is_with((old self).group(at), slot)

  @groups.at(at).push(slot)
  proof one_group_was_edited(self, old self, at)
}

inline fn Slots.remove_slot(edit self, at: Size, lane: Lane) {
  spec before = (old self).group(at)

  proved require at >= @front
  claim @is_edit_of(old self, at) and @groups.size == old @groups.size
  claim before.is_with(@group(at), before.slot(lane))

  @groups.at(at).swap_remove(lane)
  proof one_group_was_edited(self, old self, at)
}

inline fn Slots.set_slot(edit self, at: Size, lane: Lane, slot: Slot) {
  spec before = (old self).group(at)

  proved require at >= @front
  claim @is_edit_of(old self, at) and @groups.size == old @groups.size
  claim @group(at).is_exchanged(before, before.slot(lane), slot)

  @groups.at(at).set(lane, slot)
  proof one_group_was_edited(self, old self, at)
}

inline fn Slots.group_at(self, at: Size) -> read Group {
  proved require at >= @front
  claim at < @groups.size and result == @group(at)

  @groups.at(at)
}

inline fn Slots.get_group(self, at: Size) -> read Group? {
  proved require at >= @front
  claim if result is some(found) {
    at < @groups.size and found == @group(at)
  } else {
    at >= @groups.size
  }

  @groups.get(at)
}

// Makes the first step of a search, which nearly always settles it: it finds the first slot in the
// home group that has this hash. Returns none if it takes `find` to be sure that there's none.
pub inline fn Slots.glance(self, hash: Hash, may_have_moved: Bool) -> Probe? {
  proved require @is_in_order() and (may_have_moved or not @has_moved())
  claim if result is some(probe) { @is_end_of_search(probe, hash) }
  claim if result is some(probe) and probe.position is none {
    every position: Position { not @has(hash, position) }
  }

  at = if may_have_moved { @home(hash) } else { Int(hash) >> @shift }
  proof search_starts_at_home(self, at, hash)
  proof search_skips_nothing(self, at, hash)
  group = @group_at(at)
  lanes = group.matches(hash)
  if lanes == 0 {
    return if group.is_full() { none } else { Probe { at, lane: 0, position: none } }
  }

  lane = lanes.trailing_zeros()
  Probe { at, lane, position: group.positions[lane] }
}

// Looks for a slot that has this hash, and a position that `is_wanted` accepts.
pub inline fn Slots.find(
  self,
  hash: Hash,
  edit work: Int,
  is_wanted: fn(Position) -> Bool,
) -> Probe {
  proved require @is_in_order()
  claim @is_end_of_search(result, hash)
  claim if result.position is some(position) {
    is_wanted(position)
  } else {
    every position: Position {
      if @has(hash, position) { not is_wanted(position) }
    }
  }

  var at = @home(hash)
  proof search_starts_at_home(self, at, hash)
  loop {
    invariant every other: Position {
      if @has(hash, other) { @has_from(at, hash, other) or not is_wanted(other) }
    }

    proof search_skips_nothing(self, at, hash)
    work += group_size
    group = @get_group(at) else break
    var lanes = group.matches(hash)
    while lanes != 0 {
      invariant every other in 0..group_size {
        if has_bit32(lanes, other) {
          group.hashes[other] == hash
        } else {
          group.hashes[other] != hash or not is_wanted(group.positions[other])
        }
      }

      lane = lanes.trailing_zeros()
      position = group.positions[lane]
      if is_wanted(position) { return Probe { at, lane, position } }
      lanes &= lanes - 1
    }

    if not group.is_full() or group.largest_hash() > hash { break }
    at += 1
  }

  Probe { at, lane: 0, position: none }
}

// Adds a slot to the group `at`, where it belongs. Returns the group whose empty slot was used.
pub inline fn Slots.insert(edit self, at: Size, slot: Slot, edit work: Int) -> ignorable Size {
  proved require @is_in_order() and @belongs_at(at, slot.hash)
  claim @is_insertion(old self, slot) and @group(result).used() > 0

  if @get_group(at) is some(group) and not group.is_full() {
    @push_slot(at, slot)
    work += group_size
    return at
  }

  end = @insert_in_run(at, slot)
  work += (end - at + 1) * group_size
  end
}

// Each full group passes its largest hash on to the next.
simd fn Slots.insert_in_run(edit self, start: Size, slot: Slot) -> Size {
  proved require @is_in_order() and @belongs_at(start, slot.hash)
  claim @is_insertion(old self, slot) and @group(result).used() > 0

  var carried = slot, at = start
  loop {
    invariant @is_in_order() and @has_grown_from(old self) and @belongs_at(at, carried.hash)
    invariant every other: Slot {
      @copies(other) + Int(other == carried) == (old self).copies(other) + Int(other == slot)
    }

    if at == @groups.size { @append(empty_group) }
    group = @group_at(at)
    if not group.is_full() {
      @push_slot(at, carried)
      return at
    }

    largest = group.largest_hash()
    if largest > carried.hash {
      lane = group.lane_of(largest)
      evicted = group.slot(lane)
      @set_slot(at, lane, carried)
      carried = evicted
    }

    at += 1
  }
}

// Adds a last group, whose slots are all at home there.
inline fn Slots.append(edit self, added: Group) {
  proved require @is_in_order()
  proved require added.used() == 0
    or (start_of(@groups.size, @shift) <= added.low()
      and added.high() < start_of(@groups.size + 1, @shift))
  claim @is_in_order()
    and @has_grown_from(old self)
    and @differs_only_at(old self, old @groups.size)
  claim every slot: Slot {
    @copies(slot) == (old self).copies(slot) + added.copies(slot)
  }

  @add_group(added)
}

// Empties the slot that a search found. It leaves no tombstone to slow later searches.
pub inline fn Slots.remove(edit self, probe: Probe, edit work: Int) {
  proved require @is_in_order() and probe.at >= @front
  claim @is_in_order() and @has_shape_of(old self)
  claim every slot: Slot {
    @copies(slot) == (old self).copies(slot) - Int(slot == (old self).slot_at(probe))
  }

  was_full = @group_at(probe.at).is_full()
  @remove_slot(probe.at, probe.lane)
  work += group_size
  if was_full { work += (@close_gap(probe.at) - probe.at) * group_size }
}

// Each group of a run gives its smallest hash back to the one before, if that's no earlier than its
// home. Returns the last group that was read.
simd fn Slots.close_gap(edit self, start: Size) -> Size {
  proved require @has_gap_before(start + 1)
  claim @is_in_order() and @has_shape_of(old self)
  claim every slot: Slot { @copies(slot) == (old self).copies(slot) }

  var at = start + 1
  loop {
    // The gap moves along the run, and all the rest stays in order.
    invariant @has_gap_before(at) and @has_shape_of(old self)

    smallest = @get_group(at)?.smallest_hash() else 0
    proof hash_is_in_its_home(smallest, @shift)
    if smallest == 0 or @home(smallest) >= at { return at }
    was_full = @group_at(at).is_full()
    @hand_back(at, smallest)
    if not was_full { return at }
    at += 1
  }
}

inline fn Slots.hand_back(edit self, at: Size, smallest: u32) {
  proved require @has_gap_before(at)
    and smallest == @group(at).low()
    and smallest < start_of(at, @shift)
  claim if (old self).group(at).used() == group_size {
    @has_gap_before(at + 1)
  } else {
    @is_in_order()
  }

  claim @has_shape_of(old self) and every slot: Slot { @copies(slot) == (old self).copies(slot) }

  lane = @group_at(at).lane_of(smallest)
  slot = @group_at(at).slot(lane)
  prove @is_placed(at - 1) and @is_placed(at + 1)
  @remove_slot(at, lane)
  @push_slot(at - 1, slot)
  prove @is_placed(at - 1) and @is_placed(at)
}

// Records that a key has a new position.
pub inline fn Slots.repoint(edit self, hash: Hash, from: Position, to: Position, edit work: Int) {
  proved require @is_in_order()
  claim @is_in_order() and @has_shape_of(old self)
  claim every slot: Slot {
    @copies(slot) + Int(slot == Slot { hash, position: from })
      == (old self).copies(slot) + Int(slot == Slot { hash, position: to })
  }

  probe = @find(hash, edit work, position => position == from)
  if probe.position is none { panic("a key has no slot") }
  @set_slot(probe.at, probe.lane, Slot { hash, position: to })
  work += group_size
}

// Returns how many homes `move_front` has yet to pass.
pub fn Slots.remaining(self) -> Int { max(home_count(@bits) - @front, 0) }

// Moves the next `count` groups to `target`. The last home takes any groups that follow it. Returns
// a boundary: `target` is now the place for every hash below it, and this array for the rest.
//
// Both arrays are in order of hash, so this reads one and writes the other from front to back.
pub inline fn Slots.move_front(edit self, count: Size, edit target: Slots, edit work: Int) -> Int {
  require count > 0 and @groups.size >= home_count(@bits)
  proved require @is_moving_to(target)
  claim @remaining() <= max((old self).remaining() - count, 0)
  claim target.bits == old target.bits
  claim @shares_with(target, result)
  claim every slot: Slot {
    @copies(slot) + target.copies(slot) == (old self).copies(slot) + (old target).copies(slot)
  }

  claim if @remaining() == 0 { @is_empty() }

  (end, boundary) = @cut_after(count, edit work)
  @copy_front(end, edit target, edit work)
  proof the_cut_is_clean(self, end, old target, target)
  target.add_homes_below(boundary, edit work)
  work += (end - @front) * group_size
  @drop_front(end)
  proof nothing_is_below_the_boundary(self)
  boundary
}

// Adds the slots of the groups before `end` to `target`.
inline fn Slots.copy_front(self, end: Size, edit target: Slots, edit work: Int) {
  proved require @is_moving_to(target) and end >= @front
  claim target.has_taken(old target, self, @front, end)

  var at = @front, reached = 0
  while at < end {
    invariant reached == 0 or (reached > 0 and target.group(reached).used() > 0)

    proof taken_slots_come_first(self, at, old target, target)
    moved = @move_whole(at, end, edit target, edit work)
    if moved == 0 { reached = @move_each(at, reached, edit target, edit work) }
    at += max(moved, 1)
  }
}

inline fn Slots.drop_front(edit self, end: Size) {
  proved require @is_in_order()
  claim @is_in_order() and @is_rest_of(old self) and @front == end
  claim every slot: Slot { @copies(slot) == (old self).copies_from(end, slot) }

  @groups.free_passed(@front, end)
  @front = end
  prove @is_rest_of(old self)
}

// Splits a group into two new ones of `target`, or joins two into one, if no key has overflowed
// into the old or the new. Returns how many groups it has moved, which is 0 if it can't.
inline fn Slots.move_whole(self, at: Size, end: Size, edit target: Slots, edit work: Int) -> Size {
  proved require @is_in_order() and target.is_in_order() and @front <= at < end
  claim at + result <= end and target.has_taken(old target, self, at, at + result)

  lowest = at << @shift
  if at >= home_count(@bits) or lowest != target.groups.size << target.shift { return 0 }
  proof homes_line_up(target.groups.size, target.shift, at, @shift)
  proof floors_rise(self, at)
  proof copies_start_with_a_group(self, at)
  group = @group_at(at)
  if group.lanes_below(u32(lowest)) != 0 { return 0 }

  if target.shift == @shift - 1 {
    (low, high) = group.split(u32(lowest + (1 << target.shift)))
    target.append(low)
    target.append(high)
    work += 2 * group_size
    return 1
  }

  if target.shift != @shift + 1 or at + 1 == end { return 0 }
  next = @group_at(at + 1)
  if group.count() + next.count() > group_size { return 0 }
  target.append(group.joined(next))
  work += group_size
  2
}

// Inserts a group's slots into `target`, at the group `earliest` or later, and returns the last one
// that they reached. Starting there next time saves walking a long run again for each key.
simd fn Slots.move_each(
  self,
  at: Size,
  earliest: Size,
  edit target: Slots,
  edit work: Int,
) -> Size {
  proved require at >= @front and target.is_in_order() and target.front == 0
  proved require target.is_below(@group(at).low() + 1)
  proved require earliest == 0 or target.group(earliest).used() > 0
  claim target.has_taken(old target, self, at, at + 1)
  claim result == 0 or target.group(result).used() > 0

  proof a_group_is_below(target, earliest, @group(at).low() + 1)
  proof copies_start_with_a_group(self, at)
  proof lanes_are_in_bounds(@group(at))
  target.add_homes_below(min((at + 1) << @shift, 1 << 32), edit work)
  group = @group_at(at)
  proof first_lanes_add_up(group)
  var reached = earliest
  for lane in 0..group.count() {
    invariant target.is_in_order() and target.has_grown_from(old target)
    invariant every other: Slot {
      target.copies(other) == (old target).copies(other) + group.copies_before(lane, other)
    }

    slot = group.slot(lane)
    start = max(target.home(slot.hash), earliest)
    proof a_run_can_be_skipped(target, start, earliest, slot.hash)
    proof one_more_lane(group, lane)
    reached = max(reached, target.insert(start, slot, edit work))
  }

  reached
}

inline fn Slots.add_homes_below(edit self, limit: Int, edit work: Int) {
  proved require @is_in_order()
  claim @is_in_order() and @has_grown_from(old self)
  claim every slot: Slot { @copies(slot) == (old self).copies(slot) }

  homes = (limit + (1 << @shift) - 1) >> @shift
  if homes <= @groups.size { return }
  work += (homes - @groups.size) * group_size
  @groups.grow_to(homes, empty_group)
  proof empty_groups_change_nothing(self, old self)
}

// Returns where a move of `count` groups ends, and the boundary that it leaves.
inline fn Slots.cut_after(self, count: Size, edit work: Int) -> (Size, Int) {
  proved require @is_in_order() and count > 0 and @groups.size >= home_count(@bits)
  claim result.0 >= @front and result.1 == @floor(result.0) and @can_be_cut_at(result.0)
  claim result.0 < home_count(@bits) or result.0 == @groups.size

  prove start_of(home_count(@bits), @shift) == 1 << 32
  var end = @front + count
  while end < home_count(@bits) {
    prove end << @shift == start_of(end, @shift)
    proof floors_rise(self, end - 1)
    last = @group_at(end - 1)
    if not last.is_full() { return (end, end << @shift) }

    // Some keys may have overflowed, and a boundary can't come between equal hashes.
    work += group_size
    next = @group_at(end).smallest_hash()
    if next == 0 { return (end, end << @shift) }
    if next > last.largest_hash() { return (end, min(end << @shift, Int(next))) }
    end += 1
  }

  (@groups.size, 1 << 32)
}
