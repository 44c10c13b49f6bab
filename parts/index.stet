// Finds a key's position from its hash. It decides when to resize, and how fast.
//
// During a resize there are two arrays, and a boundary that rises through the hashes. A hash below
// the boundary belongs to the new array, and any other to the old one. So a key is never in both,
// and a search only looks in one.
import ./group { Hash, Slot }
import ./position { Position }
import ./slots { Bits, Groups, Probe, Slots, max_bits, min_bits }

// A resize passes `pace` groups of the old array in each call.
type Resize { source: Slots, boundary: Int, pace: Size }

// `newest` is the only array, unless there's a resize.
// `advance` has nothing to do while the size is strictly between `quiet_above` and `quiet_below`.
pub type Index {
  newest: Slots,
  resize: Resize? = none,
  pub readonly size: Size = 0,
  quiet_above: Int = shrink_size_of(min_bits),
  quiet_below: Int = capacity_of(min_bits),
}
  claim @newest.is_in_order() and not @newest.has_moved()
  claim if @resize is some(resize) { resize.source.shares_with(@newest, resize.boundary) }

// An array is full when it has half as many keys as slots. Past that, the longest run of slots, and
// so the slowest call, grows quickly.
fn capacity_of(bits: Bits) -> Size { 1 << (bits - 1) }

pub const max_size = capacity_of(max_bits)

// An array halves when it's down to a quarter full. The smallest never does, since no size is -1.
fn shrink_size_of(bits: Bits) -> Int {
  if bits == min_bits { -1 } else { capacity_of(bits) / 4 }
}

// An array doubles when it's full. Like halving, that leaves it half full.
fn wanted_bits(bits: Bits, size: Size) -> Bits {
  if size >= capacity_of(bits) and bits < max_bits { return bits + 1 }
  if size <= shrink_size_of(bits) { return bits - 1 }
  bits
}

// Returns the pace that ends a resize before the size can change by an eighth. That moves about
// eight keys in a call. The new array could wait longer, but the old one is still taking keys.
fn pace_for(group_count: Size, size: Size) -> Size {
  claim result >= 1 and group_count <= result * max(size / 8, 1)
  claim calls_to_pass(group_count, result) <= max(size / 8, 1)
  claim if group_count <= 8 * max(size / 8, 1) { result <= 8 }

  max(group_count.ceil_div(max(size / 8, 1)), 1)
}

// The slots that `Index.new` writes.
pub const new_slot_count = 1 << min_bits

pub fn Index.new() -> Index {
  claim every slot: Slot { result.copies(slot) == 0 }

  Index { newest: Slots.new(min_bits) }
}

pub fn Index.capacity(self) -> Size { capacity_of(@newest.bits) }

pub fn Index.is_resizing(self) -> Bool { @resize is not none }

// Returns about how much memory its one or two arrays take.
pub fn Index.byte_count(self) -> Int {
  @newest.byte_count() + (@resize?.source.byte_count() else 0)
}

// Gives up the memory of its one or two arrays.
pub fn Index.into_arrays(take self) -> List<Groups> {
  Index { newest, resize, .. } = take self
  var arrays: List<Groups> = [newest.into_groups()]
  if take resize is some(Resize { source, .. }) { arrays.push(source.into_groups()) }
  arrays
}

inline fn Index.array_for(self, hash: Hash) -> edit Slots {
  if edit @resize is some(resize) and hash >= resize.boundary { resize.source } else { @newest }
}

// The probe is only good until the index is next changed, which includes `advance`.
pub inline fn Index.find(
  self,
  hash: Hash,
  edit work: Int,
  is_wanted: fn(Position) -> Bool,
) -> Probe {
  claim @is_end_of_search(result, hash)
  claim if result.position is some(position) {
    is_wanted(position)
  } else {
    every position: Position {
      if @has(hash, position) { not is_wanted(position) }
    }
  }

  proof a_hash_has_one_array(self, hash)
  @array_for(hash).find(hash, edit work, is_wanted)
}

pub inline fn Index.glance(self, hash: Hash) -> Probe? {
  claim if result is some(probe) { @is_end_of_search(probe, hash) }
  claim if result is some(probe) and probe.position is none {
    every position: Position { not @has(hash, position) }
  }

  @array_for(hash).glance(hash, @is_resizing())
}

// Adds a slot where a search for it failed.
pub inline fn Index.insert(edit self, slot: Slot, probe: Probe, edit work: Int) {
  require @size < max_size
  claim @size == old @size + 1
  claim if (old self).is_on_schedule() { @is_at_most_a_call_behind() }
  claim @is_resizing() == (old self).is_resizing() and @calls_left() == (old self).calls_left()

  proved require probe.position is none and @is_end_of_search(probe, slot.hash)
  claim every other: Slot {
    @copies(other) == (old self).copies(other) + Int(other == slot)
  }

  @array_for(slot.hash).insert(probe.at, slot, edit work)
  @size += 1
}

// Removes the slot that a search found.
pub inline fn Index.remove(edit self, hash: Hash, probe: Probe, edit work: Int) {
  claim @size == old @size - 1
  claim if (old self).is_on_schedule() { @is_at_most_a_call_behind() }
  claim @is_resizing() == (old self).is_resizing() and @calls_left() == (old self).calls_left()

  proved require probe.position is not none and @is_end_of_search(probe, hash)
  claim every slot: Slot {
    @copies(slot)
      == (old self).copies(slot) - Int(slot.hash == hash and slot.position == probe.position)
  }

  @array_for(hash).remove(probe, edit work)
  @size -= 1
}

// Records that a key has a new position.
pub inline fn Index.repoint(edit self, hash: Hash, from: Position, to: Position, edit work: Int) {
  claim @size == old @size
  claim if (old self).is_at_most_a_call_behind() { @is_at_most_a_call_behind() }
  claim @is_resizing() == (old self).is_resizing() and @calls_left() == (old self).calls_left()
  claim every slot: Slot {
    @copies(slot) + Int(slot == Slot { hash, position: from })
      == (old self).copies(slot) + Int(slot == Slot { hash, position: to })
  }

  @array_for(hash).repoint(hash, from, to, edit work)
}

// Does one call's share of resizing. It has to follow each insertion and removal.
pub inline fn Index.advance(edit self, edit work: Int) {
  claim @size == old @size
  claim if (old self).is_at_most_a_call_behind() { @is_on_schedule() }
  claim @has_slots_of(old self)
  claim if (old self).is_at_most_a_call_behind() { @has_counted_down_from(old self) }

  if not @quiet_above < @size < @quiet_below { work += @take_step() }
}

// Returns the work that it did.
simd fn Index.take_step(edit self) -> Int {
  claim @size == old @size
  claim if (old self).is_at_most_a_call_behind() { @is_on_schedule() }
  claim @has_slots_of(old self)
  claim if (old self).is_at_most_a_call_behind() { @has_counted_down_from(old self) }

  var work = 0
  if @resize is none { @resize_if_due() }
  if edit @resize is some(resize) {
    proof slots.a_move_can_go_on(resize.source, @newest, resize.boundary)
    spec before = resize.source.remaining()
    resize.boundary = resize.source.move_front(resize.pace, edit @newest, edit work)
    proof a_step_saves_a_call(before, resize.source.remaining(), resize.pace)
    if resize.source.remaining() == 0 { @end_resize() }
  }

  work
}

inline fn Index.end_resize(edit self) {
  // The old array holds no key when it's dropped.
  proved require @resize is some(resize) and resize.source.is_empty()
  claim @has_slots_of(old self)

  @resize = none
  @quiet_above = shrink_size_of(@newest.bits)
  @quiet_below = @capacity()
}

inline fn Index.resize_if_due(edit self) {
  // There are never three arrays.
  proved require @resize is none
  claim @has_slots_of(old self)

  bits = wanted_bits(@newest.bits, @size)
  if bits == @newest.bits { return }
  source = replace(edit @newest, Slots.unfilled(bits))
  pace = pace_for(source.remaining(), @size)
  @resize = Resize { source, boundary: 0, pace }
  @quiet_below = 0
}

// How many slots like this one there are, in either array.
pub spec fn Index.copies(self, slot: Slot) -> Int {
  opaque

  @newest.copies(slot) + if @resize is some(resize) { resize.source.copies(slot) } else { 0 }
}

pub spec fn Index.has(self, hash: u32, position: Position) -> Bool {
  @copies(Slot { hash, position }) > 0
}

pub spec fn Index.has_slots_of(self, before: Index) -> Bool {
  every slot: Slot { @copies(slot) == before.copies(slot) }
}

spec fn Index.side_of(self, hash: u32) -> Slots {
  if @resize is some(resize) and hash >= resize.boundary { resize.source } else { @newest }
}

pub spec fn Index.is_end_of_search(self, probe: Probe, hash: u32) -> Bool {
  opaque

  @side_of(hash).is_end_of_search(probe, hash)
}

proof fn a_hash_has_one_array(index: Index, hash: u32) {
  claim every position: Position {
    index.has(hash, position) == index.side_of(hash).has(hash, position)
  }
}

// Whether the old array will be empty before the new one is full, even if every call adds a key.
pub spec fn Index.is_on_schedule(self) -> Bool {
  if not (@is_quiet_when_safe() and @is_unhurried(@size)) { return false }
  resize = @resize else return @size < @capacity() or @size == @capacity() == max_size
  resize.pace >= 1 and 0 < resize.source.remaining() <= @groups_passed_in_time(resize.pace)
}

// Whether one `advance` will put the index on schedule.
pub spec fn Index.is_at_most_a_call_behind(self) -> Bool {
  if not (@is_quiet_when_safe() and @is_unhurried(@size + 1)) { return false }
  resize = @resize else return @size <= @capacity()
  resize.pace >= 1
    and @size < @capacity()
    and resize.source.remaining() <= @groups_passed_in_time(resize.pace) + resize.pace
}

// Whether `advance` will act in each call of a resize, and when the array fills.
spec fn Index.is_quiet_when_safe(self) -> Bool {
  @quiet_below == if @resize is none { @capacity() } else { 0 }
}

// The groups of the old array that each call sets out to move.
pub spec fn Index.pace(self) -> Int { @resize?.pace else 0 }

// Whether this resize is slow, and a shrink would begin with enough keys to be slow too, even if
// every call removes one.
spec fn Index.is_unhurried(self, size: Int) -> Bool {
  // This checks `shrink_size_of`, so it doesn't call it.
  shrinks_at = if @newest.bits == min_bits { -1 } else { @capacity() / 4 }
  @pace() <= 8
    and size - @calls_left() > shrinks_at
    and if @resize is none { @quiet_above == shrinks_at } else { @calls_left() > 0 }
}

// How far a resize will get, at the least, while the new array has room for another key.
spec fn Index.groups_passed_in_time(self, pace: Int) -> Int { (@capacity() - 1 - @size) * pace }

// The most calls that the resize can still take.
pub spec fn Index.calls_left(self) -> Int {
  resize = @resize else return 0
  calls_to_pass(resize.source.remaining(), resize.pace)
}

spec fn calls_to_pass(group_count: Int, pace: Int) -> Int {
  opaque

  group_count.ceil_div(max(pace, 1))
}

pub spec fn Index.has_counted_down_from(self, before: Index) -> Bool {
  not @is_resizing()
    or 0 < @calls_left() < if before.is_resizing() { before.calls_left() } else { @size / 8 }
}

proof fn a_step_saves_a_call(before: Int, after: Int, pace: Int) {
  claim if pace >= 1 and 0 < after <= before - pace {
    0 < calls_to_pass(after, pace) < calls_to_pass(before, pace)
  }
}
