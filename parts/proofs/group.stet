// What proofs know of a group. Those outside it only need four numbers, and never its lanes.
part of group

// The number of slots in use.
pub spec fn Group.used(self) -> Int {
  opaque

  claim 0 <= result <= group_size
  claim every lane in 0..group_size { (@hashes[lane] != 0) == (lane < result) }

  @hashes.find(0) else group_size
}

// The largest hash, or 0.
pub spec fn Group.high(self) -> Int {
  opaque

  claim 0 <= result < 1 << 32

  [a, b, c, d, e, f, g, h] = @hashes
  max(max(max(a, b), max(c, d)), max(max(e, f), max(g, h)))
}

// The smallest hash, or a number that's above them all.
pub spec fn Group.low(self) -> Int {
  opaque

  claim 0 < result <= 1 << 32

  front = min(min(@rank(0), @rank(1)), min(@rank(2), @rank(3)))
  min(front, min(min(@rank(4), @rank(5)), min(@rank(6), @rank(7))))
}

spec fn Group.rank(self, lane: Lane) -> Int {
  if @hashes[lane] == 0 { 1 << 32 } else { Int(@hashes[lane]) }
}

// How many of the slots in use are like this one. Two keys' slots can be just alike.
pub spec fn Group.copies(self, slot: Slot) -> Int {
  opaque

  claim result >= 0

  @copies_in(0xff, slot)
}

spec fn Group.copies_in(self, lanes: u8, slot: Slot) -> Int {
  @copy_at(lanes, 0, slot)
    + @copy_at(lanes, 1, slot)
    + @copy_at(lanes, 2, slot)
    + @copy_at(lanes, 3, slot)
    + @copy_at(lanes, 4, slot)
    + @copy_at(lanes, 5, slot)
    + @copy_at(lanes, 6, slot)
    + @copy_at(lanes, 7, slot)
}

spec fn Group.copy_at(self, lanes: u8, lane: Lane, slot: Slot) -> Int {
  if has_bit32(lanes, lane) and @has_at(lane, slot) { 1 } else { 0 }
}

pub spec fn Group.has_at(self, lane: Lane, slot: Slot) -> Bool {
  slot.hash != 0 and @hashes[lane] == slot.hash and @positions[lane] == slot.position
}

// Whether this group has the slots of `smaller`, and one more.
pub spec fn Group.is_with(self, smaller: Group, added: Slot) -> Bool {
  @used() == smaller.used() + 1
    and @high() == max(smaller.high(), added.hash)
    and @low() == min(smaller.low(), added.hash)
    and every slot: Slot { @copies(slot) == smaller.copies(slot) + Int(slot == added) }
}

// Whether this group has the slots of `before`, with `added` in place of `gone`.
pub spec fn Group.is_exchanged(self, before: Group, gone: Slot, added: Slot) -> Bool {
  @used() == before.used()
    and @high() <= max(before.high(), added.hash)
    and (added.hash > gone.hash or @low() == min(before.low(), added.hash))
    and every slot: Slot {
      @copies(slot) == before.copies(slot) + Int(slot == added) - Int(slot == gone)
    }
}

pub proof fn lanes_are_in_bounds(group: Group) {
  claim every lane in 0..group.used() { group.low() <= group.hashes[lane] <= group.high() }
}

pub proof fn copies_are_in_lanes(group: Group, slot: Slot) {
  claim (group.copies(slot) > 0) == any lane in 0..group_size { group.has_at(lane, slot) }
  claim if group.copies(slot) > 0 { group.low() <= slot.hash <= group.high() }
}

spec fn Group.is_taken(self, from: u8, hash: u32, position: Position) -> Bool {
  if from < group_size { hash == @hashes[from] and position == @positions[from] } else { hash == 0 }
}

spec fn times_listed(list: [u8; group_size], lane: Int) -> Int {
  Int(list[0] == lane)
    + Int(list[1] == lane)
    + Int(list[2] == lane)
    + Int(list[3] == lane)
    + Int(list[4] == lane)
    + Int(list[5] == lane)
    + Int(list[6] == lane)
    + Int(list[7] == lane)
}

spec fn lists_lanes(list: [u8; group_size], lanes: u8) -> Bool {
  (every lane in 0..group_size { times_listed(list, lane) == Int(has_bit32(lanes, lane)) })
    and every at in 1..group_size { list[at - 1] <= list[at] }
}

proof fn each_lane_is_listed_once(lanes: u8) { claim lists_lanes(lane_lists[lanes], lanes) }

proof fn taking_keeps_copies(
  group: Group,
  lanes: u8,
  list: [u8; group_size],
  taken: Group,
  slot: Slot,
) {
  require lists_lanes(list, lanes)
  require every at in 0..group_size {
    group.is_taken(list[at], taken.hashes[at], taken.positions[at])
  }

  claim taken.copies(slot) == group.copies_in(lanes, slot)
}

pub spec fn Group.copies_before(self, lane: Int, slot: Slot) -> Int {
  opaque

  if 0 <= lane <= group_size { @copies_in(u8((1 << lane) - 1), slot) } else { 0 }
}

pub proof fn first_lanes_add_up(group: Group) {
  claim every slot: Slot { group.copies_before(0, slot) == 0 }
  claim every slot: Slot {
    group.copies_before(group.used(), slot) == group.copies(slot)
  }
}

pub proof fn one_more_lane(group: Group, lane: Lane) {
  require lane < group.used()
  claim every slot: Slot {
    group.copies_before(lane + 1, slot)
      == group.copies_before(lane, slot) + Int(slot == group.slot(lane))
  }
}

pub proof fn low_is_a_hash(group: Group, limit: Int) {
  require limit <= 1 << 32, every slot: Slot { slot.hash >= limit or group.copies(slot) == 0 }
  claim group.low() >= limit

  prove every lane in 0..group.used() { group.hashes[lane] >= limit } by {
    copies_are_in_lanes(group, group.slot(lane))
  }
}
