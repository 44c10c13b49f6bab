// Eight neighboring slots, which fill one cache line and are searched together.
//
// A slot holds a key's hash and its position. The slots in use come first.
import ./position { Position }

part proofs/group

// A slot's place in its group is its *lane*.
pub const lane_bits = 3
pub const group_size = 1 << lane_bits

pub const hash_bits = 32

// A hash of 0 marks an empty slot.
pub type Hash = u32 where it > 0
pub type Lane = Int where 0 <= it < group_size

pub data Slot { hash: u32, position: Position }

pub type Group {
  pub readonly hashes: [u32; group_size],
  pub readonly positions: [Position; group_size],
}
  claim every lane in 1..group_size { @hashes[lane - 1] != 0 or @hashes[lane] == 0 }

pub const empty_group = Group { hashes: [0; group_size], positions: [0; group_size] }

pub inline fn Group.slot(self, lane: Lane) -> Slot {
  Slot { hash: @hashes[lane], position: @positions[lane] }
}

// Replaces a slot that's in use.
pub inline fn Group.set(edit self, lane: Lane, slot: Slot) {
  require @hashes[lane] != 0 and slot.hash != 0
  claim @is_exchanged(old self, (old self).slot(lane), slot)

  @write(lane, slot)
}

inline fn Group.write(edit self, lane: Lane, slot: Slot) {
  proved require if slot.hash == 0 { lane == @used() - 1 } else { lane <= @used() }

  @hashes[lane] = slot.hash
  @positions[lane] = slot.position
}

// Returns a bit for each slot, which is set if it has this hash. That's one vector comparison. A
// branch on each slot would often be mispredicted, and only after the wait for memory.
pub inline fn Group.matches(self, hash: u32) -> u32 {
  claim result < 1 << group_size
  claim every lane in 0..group_size { has_bit32(result, lane) == (@hashes[lane] == hash) }

  var lanes: u32 = 0
  for lane in 0..group_size {
    lanes |= if @hashes[lane] == hash { u32(1) << lane } else { 0 }
  }

  lanes
}

pub inline fn Group.is_full(self) -> Bool {
  claim result == (@used() == group_size)

  @hashes[group_size - 1] != 0
}

pub inline fn Group.count(self) -> Size {
  claim result == @used()

  (@matches(0) | (1 << group_size)).trailing_zeros()
}

pub inline fn Group.largest_hash(self) -> u32 {
  claim result == @high()

  var largest: u32 = 0
  for lane in 0..group_size { largest = max(largest, @hashes[lane]) }
  largest
}

// Returns 0 if the group is empty. Subtracting 1 makes an empty slot's hash the largest.
pub inline fn Group.smallest_hash(self) -> u32 {
  claim result == if @used() == 0 { 0 } else { @low() }

  var smallest = u32.max_value()
  for lane in 0..group_size { smallest = min(smallest, @hashes[lane] -% 1) }
  smallest +% 1
}

// Returns the first slot that has this hash, which has to be there.
pub inline fn Group.lane_of(self, hash: u32) -> Lane {
  claim @hashes[result] == hash and every lane in 0..result { @hashes[lane] != hash }

  @matches(hash).trailing_zeros()
}

// The group mustn't be full.
pub inline fn Group.push(edit self, slot: Slot) {
  require slot.hash != 0
  claim @is_with(old self, slot)

  @write(@lane_of(0), slot)
}

// Empties a slot, and moves the last one in use into its place.
pub inline fn Group.swap_remove(edit self, lane: Lane) {
  require @hashes[lane] != 0
  claim (old self).is_with(self, (old self).slot(lane))

  last = @count() - 1
  @write(lane, @slot(last))
  @write(last, Slot { hash: 0, position: 0 })
}

// Returns a bit for each slot that's in use and has a hash below `limit`.
pub inline fn Group.lanes_below(self, limit: u32) -> u8 {
  claim every lane in 0..group_size { has_bit32(result, lane) == (0 < @hashes[lane] < limit) }
  claim if result == 0 { @low() >= limit }

  var lanes: u32 = 0
  for lane in 0..group_size {
    lanes |= if @hashes[lane] < limit { u32(1) << lane } else { 0 }
  }

  u8.wrap(lanes & ~@matches(0))
}

// For each set of lanes, this lists them in order, and is padded with `group_size`.
const lane_lists: [[u8; group_size]; 256] = list_lanes()

fn list_lanes() -> [[u8; group_size]; 256] {
  var lists = [[u8(group_size); group_size]; 256]
  for lanes in 0..256 {
    var count = 0
    for lane in 0..group_size {
      if (lanes >> lane) & 1 == 1 {
        lists[lanes][count] = u8(lane)
        count += 1
      }
    }
  }

  lists
}

// Returns a group that has just these slots. Like `joined`, it compiles to a few vector shuffles.
inline fn Group.only(self, lanes: u8) -> Group {
  claim every at in 0..result.used() {
    any lane in 0..group_size {
      has_bit32(lanes, lane) and @hashes[lane] == result.hashes[at]
    }
  }

  proved require every lane in 0..group_size {
    if has_bit32(lanes, lane) { @hashes[lane] != 0 }
  }

  claim every slot: Slot { result.copies(slot) == @copies_in(lanes, slot) }

  var hashes = [u32(0); group_size], positions = [Position(0); group_size]
  for lane in 0..group_size {
    invariant every done in 0..lane {
      @is_taken(lane_lists[lanes][done], hashes[done], positions[done])
    }

    from = lane_lists[lanes][lane]
    hash = @hashes[from & 7]
    hashes[lane] = if from < group_size { hash } else { 0 }
    positions[lane] = @positions[from & 7]
  }

  proof each_lane_is_listed_once(lanes)
  taken = Group { hashes, positions }
  prove every slot: Slot { taken.copies(slot) == @copies_in(lanes, slot) } by {
    taking_keeps_copies(self, lanes, lane_lists[lanes], taken, slot)
  }

  taken
}

// Returns the slots whose hashes are below `limit`, and then the others.
pub inline fn Group.split(self, limit: u32) -> (Group, Group) {
  claim every slot: Slot {
    result.0.copies(slot) == if slot.hash < limit { @copies(slot) } else { 0 }
  }

  claim every slot: Slot {
    result.1.copies(slot) == if slot.hash < limit { 0 } else { @copies(slot) }
  }

  claim result.0.low() >= @low() and result.0.high() < max(limit, 1)
  claim result.1.low() >= limit and result.1.high() <= @high()

  low = @lanes_below(limit)
  (@only(low), @only(u8.wrap(~@matches(0)) ^ low))
}

// Returns a group with the slots of both, which have to fit.
pub inline fn Group.joined(self, other: Group) -> Group {
  proved require @used() + other.used() <= group_size
  claim result.low() >= min(@low(), other.low()) and result.high() <= max(@high(), other.high())
  claim every slot: Slot { result.copies(slot) == @copies(slot) + other.copies(slot) }

  count = u32(@count())
  var hashes = @hashes, positions = @positions
  for lane in 0..group_size {
    from = (u32(lane) -% count) & 7
    (hash, position) = (other.hashes[from], other.positions[from])
    hashes[lane] = if u32(lane) < count { hashes[lane] } else { hash }
    positions[lane] = if u32(lane) < count { positions[lane] } else { position }
  }

  Group { hashes, positions }
}
