// Finds an entry's position from its key's hash. It decides when to resize, and how fast.
//
// During a resize there are two arrays, and a boundary that rises through the hashes. A hash below
// the boundary belongs to the new array, and any other to the old one. So a key is never in both,
// and a search only looks in one.
import ./slots { Bits, Position, Probe, Slots, max_bits, min_bits }

// A resize passes `pace` slots of the old array in each call.
type Resize { source: Slots, boundary: Int, pace: Size }

// `newest` is the only array, unless there's a resize.
pub type Index { newest: Slots, resize: Resize? = none, pub readonly size: Size = 0 }

// An array is full when it has half as many keys as homes. Past that, the longest run of slots, and
// so the slowest call, grows quickly.
fn capacity_of(bits: Bits) -> Size { 1 << (bits - 1) }

pub const max_size = capacity_of(max_bits)

// An array doubles when it's full, and halves when it's a quarter full. Either leaves it half full.
fn wanted_bits(bits: Bits, size: Size) -> Bits {
  if size >= capacity_of(bits) and bits < max_bits { return bits + 1 }
  if size <= capacity_of(bits) / 4 and bits > min_bits { return bits - 1 }
  bits
}

// Returns the pace that ends a resize before the size can change by an eighth. That moves about
// eight keys in a call. The new array could wait longer, but the old one is still taking keys.
fn pace_for(slot_count: Size, size: Size) -> Size {
  claim result >= 1 and slot_count <= (result - 1) * max(size / 8, 1)

  calls = max(size / 8, 1)

  // The extra slot is for the one that an insertion may add to the old array's end.
  slot_count.ceil_div(calls) + 1
}

pub fn Index.new() -> Index { Index { newest: Slots.new(min_bits) } }

pub fn Index.capacity(self) -> Size { capacity_of(@newest.bits) }

pub fn Index.is_resizing(self) -> Bool { @resize is not none }

inline fn Index.array_for(self, hash: u32) -> edit Slots {
  if edit @resize is some(resize) and hash >= resize.boundary { resize.source } else { @newest }
}

// The probe is only good until the index is next changed, which includes `advance`.
pub inline fn Index.find(
  self,
  hash: u32,
  edit work: Int,
  is_wanted: fn(Position) -> Bool,
) -> Probe {
  @array_for(hash).find(hash, edit work, is_wanted)
}

// Adds a slot for a new last entry, where a search for it failed.
pub fn Index.insert(edit self, hash: u32, probe: Probe, edit work: Int) {
  require @size < max_size
  claim @size == old @size + 1
  claim if (old self).is_on_schedule() { @is_at_most_a_call_behind() }

  position = @size
  @array_for(hash).insert(probe.at, hash, position, edit work)
  @size += 1
}

// Removes the slot that a search found. The last entry, whose hash is `last_hash`, takes over its
// position.
pub fn Index.swap_remove(edit self, hash: u32, probe: Probe, last_hash: u32, edit work: Int) {
  claim @size == old @size - 1
  claim if (old self).is_on_schedule() { @is_at_most_a_call_behind() }

  position = probe.position else panic("the search found nothing to remove")
  @array_for(hash).remove(probe.at, edit work)
  @size -= 1
  last = @size
  if position != last {
    @array_for(last_hash).repoint(last_hash, last, position, edit work)
  }
}

// Does one call's share of resizing. It has to follow each insertion and removal.
pub inline fn Index.advance(edit self, edit work: Int) {
  claim @size == old @size
  claim if (old self).is_at_most_a_call_behind() { @is_on_schedule() }

  if @resize is none { @resize_if_due() }
  if edit @resize is some(resize) {
    resize.boundary = resize.source.move_front(resize.pace, edit @newest, edit work)
    if resize.source.remaining() == 0 { @resize = none }
  }
}

inline fn Index.resize_if_due(edit self) {
  bits = wanted_bits(@newest.bits, @size)
  if bits == @newest.bits { return }
  source = replace(edit @newest, Slots.unfilled(bits))
  pace = pace_for(source.remaining(), @size)
  @resize = Resize { source, boundary: 0, pace }
}

// Whether the old array will be empty before the new one is full, even if every call adds a key.
pub spec fn Index.is_on_schedule(self) -> Bool {
  resize = @resize else return @size < @capacity() or @size == @capacity() == max_size
  resize.pace >= 1 and 0 < resize.source.remaining() <= @slots_passed_in_time(resize.pace)
}

// Whether one `advance` will put the index on schedule.
pub spec fn Index.is_at_most_a_call_behind(self) -> Bool {
  resize = @resize else return @size <= @capacity()
  resize.pace >= 1
    and @size < @capacity()
    and resize.source.remaining() <= @slots_passed_in_time(resize.pace) + resize.pace
}

// How far a resize will get, at the least, while the new array has room for another key.
spec fn Index.slots_passed_in_time(self, pace: Int) -> Int {
  (@capacity() - 1 - @size) * (pace - 1)
}
