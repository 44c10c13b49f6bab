// Why moving slots to another array loses none, and leaves each on its own side of the boundary.
part of slots

pub spec fn Slots.is_empty(self) -> Bool {
  every slot: Slot { @copies(slot) == 0 }
}

pub spec fn Slots.is_fresh(self) -> Bool { @is_in_order() and not @has_moved() and @is_empty() }

spec fn Slots.boundary(self) -> Int { @floor(@front) }

spec fn Slots.is_below(self, limit: Int) -> Bool {
  every slot: Slot { slot.hash < limit or @copies(slot) == 0 }
}

// Whether `target` has the hashes below the boundary, and this array has the rest.
pub spec fn Slots.shares_with(self, target: Slots, boundary: Int) -> Bool {
  @is_in_order()
    and target.is_in_order()
    and not target.has_moved()
    and target.is_below(boundary)
    and boundary <= start_of(@front, @shift)
    and every slot: Slot { slot.hash >= boundary or @copies(slot) == 0 }
}

pub spec fn Slots.is_moving_to(self, target: Slots) -> Bool {
  @is_in_order()
    and target.is_in_order()
    and not target.has_moved()
    and target.is_below(@boundary())
}

// Whether it has gained just the slots in the groups `from..to` of `source`.
spec fn Slots.has_taken(self, before: Slots, source: Slots, from: Int, to: Int) -> Bool {
  @is_in_order() and @has_grown_from(before) and every slot: Slot {
    @copies(slot)
      == before.copies(slot) + source.copies_from(from, slot) - source.copies_from(to, slot)
  }
}

// Whether no hash is on both sides of a cut before the group `end`.
spec fn Slots.can_be_cut_at(self, end: Int) -> Bool {
  @floor(end) == 1 << 32
    or (end > @front and max(@floor(end - 1), @group(end - 1).high()) < @floor(end))
}

proof fn nothing_is_below_the_boundary(slots: Slots) {
  require slots.is_in_order()
  claim every slot: Slot { slot.hash >= slots.boundary() or slots.copies(slot) == 0 } by {
    nothing_is_below_the_floor(slots, slots.front, slot)
  }
}

pub proof fn a_move_can_go_on(source: Slots, target: Slots, boundary: Int) {
  require source.shares_with(target, boundary)
  claim source.is_moving_to(target)

  first = source.group(source.front)
  low_is_a_hash(first, min(boundary, 1 << 32))
}

proof fn copies_start_with_a_group(slots: Slots, at: Int) {
  claim every slot: Slot {
    slots.copies_from(at, slot) == slots.group(at).copies(slot) + slots.copies_from(at + 1, slot)
  }
}

// A home of the smaller array has the hashes of two homes of the larger.
proof fn homes_line_up(wide: Int, wide_shift: Shift, narrow: Int, shift: Shift) {
  require start_of(wide, wide_shift) == start_of(narrow, shift)
  claim start_of(narrow + 1, shift) == start_of(narrow, shift) + (1 << shift)
  claim if wide_shift == shift + 1 {
    start_of(wide + 1, wide_shift) == start_of(narrow + 2, shift)
  }
}

proof fn passed_slots_are_no_higher(slots: Slots, at: Int, slot: Slot) {
  require slots.is_in_order(), at >= slots.front
  decreases at
  claim slots.boundary() <= slots.floor(at) and slots.copies(slot) >= slots.copies_from(at, slot)
  claim slot.hash <= slots.floor(at) or slots.copies(slot) == slots.copies_from(at, slot)

  if at > slots.front { passed_slots_are_no_higher(slots, at - 1, slot) }
}

proof fn taken_slots_come_first(source: Slots, at: Int, before: Slots, target: Slots) {
  require source.is_moving_to(before), at >= source.front
  require target.has_taken(before, source, source.front, at)
  claim every slot: Slot { slot.hash <= source.floor(at) or target.copies(slot) == 0 } by {
    passed_slots_are_no_higher(source, at, slot)
  }
}

proof fn the_cut_is_clean(source: Slots, end: Int, before: Slots, target: Slots) {
  require source.is_moving_to(before), source.can_be_cut_at(end)
  require target.has_taken(before, source, source.front, end)
  claim every slot: Slot { slot.hash < source.floor(end) or target.copies(slot) == 0 } by {
    if source.floor(end) < 1 << 32 {
      passed_slots_are_no_higher(source, end - 1, slot)
      copies_start_with_a_group(source, end - 1)
    }
  }
}

proof fn a_group_is_below(slots: Slots, at: Int, limit: Int) {
  require slots.is_in_order(), slots.is_below(limit), at >= slots.front
  claim slots.group(at).used() == 0 or slots.group(at).low() < limit

  first = slots.group(at).slot(0)
  copies_are_in_lanes(slots.group(at), first)
}

// If a smaller hash has reached the group `earliest`, then this one needn't start before it.
proof fn a_run_can_be_skipped(slots: Slots, start: Int, earliest: Int, hash: u32) {
  require slots.is_in_order(), slots.front == 0, start == max(Int(hash) >> slots.shift, earliest)
  require earliest == 0 or (earliest > 0 and slots.group(earliest).low() <= hash)
  claim slots.belongs_at(start, hash)
}

// Whether it has the same groups from its own front on, counting those past the end as empty.
spec fn Slots.is_rest_of(self, before: Slots) -> Bool {
  @bits == before.bits
    and @shift == before.shift
    and @front >= before.front
    and @groups.size >= before.groups.size
    and every at in @front..@groups.size { @group(at) == before.group(at) }
}

proof fn the_rest_keeps_its_copies(after: Slots, before: Slots, at: Int, slot: Slot) {
  require after.is_rest_of(before), at >= after.front
  decreases after.groups.size - at
  claim after.copies_from(at, slot) == before.copies_from(at, slot)

  if at < after.groups.size { the_rest_keeps_its_copies(after, before, at + 1, slot) }
}

proof fn empty_groups_change_nothing(after: Slots, before: Slots) {
  require before.is_in_order(), after.is_rest_of(before), after.front == before.front
  claim after.is_in_order() and after.has_grown_from(before)
  claim every slot: Slot { after.copies(slot) == before.copies(slot) } by {
    the_rest_keeps_its_copies(after, before, after.front, slot)
  }
}
