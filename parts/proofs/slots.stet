// What it means for an array to be in order, and why a search then finds every slot.
part of slots

spec fn Slots.group(self, at: Int) -> Group {
  opaque

  claim if at >= @groups.size { result == empty_group }
  claim if at >= @groups.size { result.used() == 0 }
  claim if result.used() == 0 {
    result.low() == 1 << 32 and result.high() == 0
  } else {
    result.low() <= result.high()
  }

  if at < @groups.size { @groups.item(at) else empty_group } else { empty_group }
}

// The first hash whose home is the group `at`.
spec fn start_of(at: Int, shift: Shift) -> Int {
  opaque

  at * (1 << shift)
}

proof fn hash_is_in_its_home(hash: u32, shift: Shift) {
  claim start_of(Int(hash) >> shift, shift) <= hash < start_of((Int(hash) >> shift) + 1, shift)
}

// Whether a search for this hash, if it's begun by then, goes on to the group `at`.
spec fn Slots.leads_to(self, at: Int, hash: Int) -> Bool {
  at <= @front
    or hash >= start_of(at, @shift)
    or (@group(at - 1).used() == group_size and @group(at - 1).high() <= hash)
}

// Whether a slot with this hash may be added to the group `at`.
pub spec fn Slots.belongs_at(self, at: Int, hash: Int) -> Bool {
  at >= @front and hash < start_of(at + 1, @shift) and @leads_to(at, hash)
}

spec fn Slots.is_placed(self, at: Int) -> Bool {
  @group(at).high() < start_of(at + 1, @shift)
    and (@group(at).used() == 0 or @leads_to(at, @group(at).low()))
}

pub spec fn Slots.is_in_order(self) -> Bool {
  every at in @front..@groups.size { @is_placed(at) }
}

// Whether it's in order, but for one empty slot in the group before `at`.
spec fn Slots.has_gap_before(self, at: Int) -> Bool {
  next = @group(at)
  at > @front
    and @group(at - 1).used() == group_size - 1
    and next.high() < start_of(at + 1, @shift)
    and (next.used() == 0
      or (@group(at - 1).high() <= next.low() and @leads_to(at - 1, next.low())))
    and every other in @front..@groups.size { other == at or @is_placed(other) }
}

// How many slots like this one the array has.
pub spec fn Slots.copies(self, slot: Slot) -> Int { @copies_from(@front, slot) }

spec fn Slots.copies_from(self, at: Int, slot: Slot) -> Int {
  opaque

  decreases @groups.size - at
  claim result >= 0

  if at >= @groups.size { 0 } else { @group(at).copies(slot) + @copies_from(at + 1, slot) }
}

// Whether a search ended at a slot that has this hash, or else where one belongs.
pub spec fn Slots.is_end_of_search(self, probe: Probe, hash: u32) -> Bool {
  position = probe.position else return @belongs_at(probe.at, hash)
  probe.at >= @front and @group(probe.at).has_at(probe.lane, Slot { hash, position })
}

// The slot that a search found.
pub spec fn Slots.slot_at(self, probe: Probe) -> Slot { @group(probe.at).slot(probe.lane) }

spec fn Slots.has_shape_of(self, before: Slots) -> Bool {
  @bits == before.bits
    and @shift == before.shift
    and @front == before.front
    and @groups.size >= before.groups.size
}

spec fn Slots.differs_only_at(self, before: Slots, at: Int) -> Bool {
  @has_shape_of(before)
    and @groups.size == max(before.groups.size, at + 1)
    and every other in @front..@groups.size { other == at or @group(other) == before.group(other) }
}

// Whether the array has gained and lost just what the group `at` has.
spec fn Slots.is_edit_of(self, before: Slots, at: Int) -> Bool {
  @differs_only_at(before, at) and every slot: Slot {
    @copies(slot) - before.copies(slot) == @group(at).copies(slot) - before.group(at).copies(slot)
  }
}

proof fn copies_follow_a_group(after: Slots, before: Slots, at: Int, from: Int, slot: Slot) {
  require after.differs_only_at(before, at), from >= after.front
  decreases after.groups.size - from
  claim after.copies_from(from, slot) - before.copies_from(from, slot)
    == if at < from { 0 } else { after.group(at).copies(slot) - before.group(at).copies(slot) }

  if from < after.groups.size { copies_follow_a_group(after, before, at, from + 1, slot) }
}

proof fn one_group_was_edited(after: Slots, before: Slots, at: Int) {
  require after.differs_only_at(before, at), at >= after.front
  claim after.is_edit_of(before, at)

  prove every slot: Slot {
    after.copies(slot) - before.copies(slot)
      == after.group(at).copies(slot) - before.group(at).copies(slot)
  } by {
    copies_follow_a_group(after, before, at, after.front, slot)
  }
}

// No hash in the group `at` or a later one is below this.
spec fn Slots.floor(self, at: Int) -> Int { min(start_of(at, @shift), @group(at).low()) }

proof fn floors_rise(slots: Slots, at: Int) {
  require slots.is_in_order(), at >= slots.front
  claim max(slots.floor(at), slots.group(at).high()) <= slots.floor(at + 1)
  claim slots.group(at).high() < start_of(at + 1, slots.shift)
  claim slots.group(at).used() == group_size
    or slots.floor(at + 1) == min(start_of(at + 1, slots.shift), 1 << 32)
}

proof fn nothing_is_below_the_floor(slots: Slots, at: Int, slot: Slot) {
  require slots.is_in_order(), at >= slots.front
  decreases slots.groups.size - at
  claim if slot.hash < slots.floor(at) { slots.copies_from(at, slot) == 0 }

  if at < slots.groups.size { nothing_is_below_the_floor(slots, at + 1, slot) }
}

proof fn nothing_is_before_its_home(slots: Slots, at: Int, slot: Slot) {
  require slots.is_in_order(), at >= slots.front
  require at == slots.front or slot.hash >= start_of(at, slots.shift)
  decreases at
  claim slots.copies(slot) == slots.copies_from(at, slot)

  if at > slots.front { nothing_is_before_its_home(slots, at - 1, slot) }
}

// Whether this slot is in the group `at` or a later one.
spec fn Slots.has_from(self, at: Int, hash: u32, position: Position) -> Bool {
  @copies_from(at, Slot { hash, position }) > 0
}

pub spec fn Slots.has(self, hash: u32, position: Position) -> Bool {
  @has_from(@front, hash, position)
}

proof fn search_starts_at_home(slots: Slots, at: Int, hash: u32) {
  require slots.is_in_order(), at == max(Int(hash) >> slots.shift, slots.front)
  claim slots.belongs_at(at, hash)
  claim every position: Position {
    slots.has(hash, position) == slots.has_from(at, hash, position)
  }

  prove every position: Position {
    slots.has(hash, position) == slots.has_from(at, hash, position)
  } by {
    nothing_is_before_its_home(slots, at, Slot { hash, position })
  }
}

// Whether a slot that's yet to be passed is in this group, or else the search goes on toward it.
spec fn Slots.is_not_skipped(self, at: Int, hash: u32, position: Position) -> Bool {
  not @has_from(at, hash, position)
    or (any lane in 0..group_size { @group(at).has_at(lane, Slot { hash, position }) })
    or (@group(at).used() == group_size
      and @group(at).high() <= hash
      and @has_from(at + 1, hash, position))
}

proof fn search_skips_nothing(slots: Slots, at: Int, hash: u32) {
  require slots.is_in_order(), slots.belongs_at(at, hash)
  claim every position: Position { slots.is_not_skipped(at, hash, position) } by {
    nothing_is_below_the_floor(slots, at + 1, Slot { hash, position })
  }
}

pub spec fn Slots.has_moved(self) -> Bool { @front > 0 }

// An insertion never raises a group's smallest hash, which lets a move skip the start of a run.
spec fn Slots.has_grown_from(self, before: Slots) -> Bool {
  @has_shape_of(before)
    and every at in @front..before.groups.size { @group(at).low() <= before.group(at).low() }
}

// Whether it has the slots that it had before, and this one, and is still in order.
pub spec fn Slots.is_insertion(self, before: Slots, added: Slot) -> Bool {
  @is_in_order()
    and @has_grown_from(before)
    and every slot: Slot { @copies(slot) == before.copies(slot) + Int(slot == added) }
}
