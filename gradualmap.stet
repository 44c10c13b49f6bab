// A hash map from byte strings to integers that never stops to resize. Each call moves a few keys
// from the old array to the new one instead.
//
//     var scores = GradualMap.new()
//     scores.put("ann", 12)
//     expect scores.get("ann") == 12

pub module

import ./parts/entries {
  Entries, Item, copies_in, hand_over, has_hashes, has_no_key_twice, is_swap_removal,
  positions_lead_back,
}
import ./parts/group { Hash, Slot, group_size }
import ./parts/hash { Hasher }
import ./parts/index { Index, max_size, new_slot_count }
import ./parts/keys { ShortKey, max_four_block_size, max_short_size }
import ./parts/leftovers { Leftovers }
import ./parts/position { Position }
import ./parts/slots { Probe }
import ./parts/snapshot { Snapshot }

part proofs/gradualmap

// The entries are kept in one list with no gaps, and the index's arrays say where each key is. So a
// resize moves eight bytes for each key, and never touches a key or a value.
pub type GradualMap {
  entries: Entries,
  index: Index,
  hasher: Hasher,
  // The open snapshot. It's boxed so that a map that takes none stays small.
  snapshot: Box<Snapshot>? = none,
  leftovers: Leftovers = Leftovers.new(),
  // The most work that one call has done: the array slots that it read or wrote, and the keys that
  // it handed over or copied. It starts at what a `peek` into an empty map reads.
  pub readonly most_work: Int = group_size,
}
  // Each key has one entry, and the index has one slot for each entry, under its key's hash.
  claim @entries.is_valid()
    and has_no_key_twice(@entries.items)
    and has_hashes(@entries.items, @hasher)
  claim every slot: Slot { @index.copies(slot) == copies_in(@entries.items, slot) }
  claim if @snapshot is some(open) {
    // An open snapshot owes a key, and can still find each one that it owes.
    open.owed > 0
      and has_no_key_twice(open.items)
      and open.is_valid()
      and open.is_in_step_with(@entries.items)
  }
  claim every pub method except [start_snapshot, read_snapshot, abandon_snapshot] {
    @owes_the_same_as(old self)
  }
  claim every pub method except [put, remove, clear] {
    // Only those three change the map that lookups and scans see.
    @size() == (old self).size()
      and every any_key: List<u8> { @value_of(any_key) == (old self).value_of(any_key) }
  }
  claim every pub method {
    // No key that stays in the map gets behind any scan.
    every kept: List<u8> {
      every mark: Bookmark {
        if (old self).is_ahead(kept, mark) and @value_of(kept) is not none { @is_ahead(kept, mark) }
      }
    }
  }
  claim every pub method { @most_work >= old @most_work }
  claim every pub method {
    // The old array is gone before the new one is full, and no array is ever more than full.
    if (old self).is_on_schedule() {
      @is_on_schedule()
        and if @is_resizing() { @size() < @capacity() } else { @size() <= @capacity() }
    }
  }
  claim every pub method {
    // A resize ends within an eighth as many calls as there were keys when it began.
    if (old self).is_on_schedule() and @is_resizing() {
      0
        < @calls_left()
        < if (old self).is_resizing() { (old self).calls_left() } else { @size() / 8 }
    }
  }
  claim every pub method {
    // However large the map is, a call sets out to move at most 64 slots of the old array.
    if (old self).is_on_schedule() { @index.pace() * group_size <= 64 }
  }

// A key's one current value.
pub spec fn GradualMap.value_of(self, key: [u8]) -> Int? {
  @entries.items[try find_key(@entries.items, key)].value
}

// Whether a scan has yet to reach a key that's in the map. That's never so of one that's done.
pub spec fn GradualMap.is_ahead(self, key: [u8], bookmark: Bookmark) -> Bool {
  claim if result { not bookmark.is_done() }

  find_key(@entries.items, key) is some(number) and number < bookmark.remaining
}

// The value that the open snapshot has yet to hand over for a key.
pub spec fn GradualMap.owed_value(self, key: [u8]) -> Int? {
  claim if @keys_owed() == 0 { result is none }

  open = try @snapshot
  number = try find_key(open.items, key)
  if number < open.owed { open.items[number].value } else { none }
}

pub spec fn GradualMap.owes_the_same_as(self, before: GradualMap) -> Bool {
  @keys_owed() == before.keys_owed()
    and every key: List<u8> { @owed_value(key) == before.owed_value(key) }
}

// The most calls that a resize can still take, not counting those that only read the map.
pub spec fn GradualMap.calls_left(self) -> Int { @index.calls_left() }

// This holds of a new map, and every method keeps it.
pub spec fn GradualMap.is_on_schedule(self) -> Bool {
  @entries.size() == @index.size and @index.is_on_schedule()
}

// A map holds at most 2^31 keys, which take about 100 GB.
pub data Full {}

Full is Shown {
  fn text(self) -> Text {
    "the map already has 2^31 keys, which is all that it can hold"
  }
}

// Makes an empty map. If strangers choose the keys, pass a random seed, so that they can't work out
// beforehand which keys collide.
pub fn GradualMap.new(seed: u64 = 0) -> GradualMap {
  claim result.size() == 0 and result.keys_owed() == 0 and result.is_on_schedule()
  claim every key: List<u8> { result.value_of(key) is none }

  GradualMap { entries: Entries.new(), index: Index.new(), hasher: Hasher.new(seed) }
}

// Returns the number of keys.
pub fn GradualMap.size(self) -> Size { @entries.size() }

// Returns the number of keys that fill the newest array.
pub fn GradualMap.capacity(self) -> Size { @index.capacity() }

// Returns whether there's an old array that's still being emptied.
pub fn GradualMap.is_resizing(self) -> Bool { @index.is_resizing() }

// Returns a key's value. It edits the map because it does its share of a resize, and of freeing a
// closed snapshot or cleared keys.
pub inline fn GradualMap.get(edit self, key: [u8]) -> Int? {
  claim result == @value_of(key)

  // The fewer instructions a call has, the more calls can wait for memory at once. So each kind of
  // key gets its own copy of the code.
  if key.size <= max_short_size { @get_short(key) } else { @get_long(key) }
}

simd fn GradualMap.get_short(edit self, key: [u8]) -> Int? {
  require key.size <= max_short_size
  claim result == @value_of(key) and @entries.items == old @entries.items

  @get_at_a_glance(key)
}

simd fn GradualMap.get_long(edit self, key: [u8]) -> Int? {
  require key.size > max_short_size
  claim result == @value_of(key) and @entries.items == old @entries.items

  @get_at_a_glance(key)
}

inline fn GradualMap.get_at_a_glance(edit self, key: [u8]) -> Int? {
  claim result == @value_of(key) and @entries.items == old @entries.items

  // A glance reads one group, and `most_work` is never less than that.
  if not @is_resizing() and @leftovers.is_empty() and @glance(key) is some(found) {
    proof a_search_finds_the_value(self, key, found)
    return found.value
  }

  @get_in_full(key)
}

simd fn GradualMap.get_in_full(edit self, key: [u8]) -> Int? {
  claim result == @value_of(key) and @entries.items == old @entries.items

  var work = 0
  value = @find(key, edit work).value
  @end_call(work)
  value
}

// Returns a key's value, for code that can only read the map. It doesn't help with a resize. It
// can't raise `most_work`, and needn't, since the call that built a run read as much of it.
pub simd fn GradualMap.peek(self, key: [u8]) -> Int? {
  claim result == @value_of(key)

  var work = 0
  @find(key, edit work).value
}

// Sets a key's value, and returns the one that it replaced.
pub simd fn GradualMap.put(edit self, key: [u8], value: Int) -> ignorable Int? fails Full {
  claim if fails { @size() == 1 << 31 and identical(self, old self) }
  claim if succeeds {
    result == (old self).value_of(key) and @value_of(key) == value
  }

  claim if succeeds { @size() == (old self).size() + Int(result is none) }
  claim every other: List<u8> {
    other == key or @value_of(other) == (old self).value_of(other)
  }

  var work = 0
  found = @find(key, edit work)
  if found.probe.position is some(position) {
    if edit @snapshot is some(open) {
      work += open.keep(@entries, @entries.number_of(key.size, position), @hasher)
    }

    @entries.set_value(key.size, position, value)
  } else {
    if @entries.size() == max_size { fail Full {} }
    position = @entries.push(key, found.hash, value, @hasher)
    @index.insert(Slot { hash: found.hash, position }, found.probe, edit work)
  }

  @end_call(work)
  found.value
}

// Removes a key, and returns the value that it had.
pub simd fn GradualMap.remove(edit self, key: [u8]) -> ignorable Int? {
  claim result == (old self).value_of(key) and @value_of(key) is none
  claim @size() == (old self).size() - Int(result is not none)
  claim every other: List<u8> {
    other == key or @value_of(other) == (old self).value_of(other)
  }

  var work = 0
  if @snapshot is not none { work += @keep_for_removal(key) }
  found = @find(key, edit work)
  if found.probe.position is some(position) {
    @index.remove(found.hash, found.probe, edit work)
    @entries.swap_remove(key.size, position, @hasher, (hash, from, to) => {
      @index.repoint(hash, from, to, edit work)
    })

    proof a_removal_keeps_the_rest(
      @entries.items,
      old @entries.items,
      (old @entries).number_at(key.size, position),
    )
  }

  @end_call(work)
  found.value
}

// Has the snapshot copy a key's entry, and the last one, which will move into the gap. Returns the
// work that it did. It makes its own search, since a call in the middle of `remove` would slow a
// map that takes no snapshots.
simd fn GradualMap.keep_for_removal(edit self, key: [u8]) -> Int {
  var work = 0
  found = @find(key, edit work)
  if found.probe.position is some(position) and edit @snapshot is some(open) {
    work += open.keep(@entries, @entries.number_of(key.size, position), @hasher)
    work += open.keep(@entries, @entries.size() - 1, @hasher)
  }

  work
}

// Removes every key, and returns how many there were. It's quick however many that is, since later
// calls free their memory. An open snapshot still hands over the keys that it owes.
pub fn GradualMap.clear(edit self) -> ignorable Size {
  claim result == (old self).size() and @size() == 0
  claim every key: List<u8> { @value_of(key) is none }
  claim @capacity() == 8 and not @is_resizing() and @is_on_schedule()
  claim @hasher == old @hasher

  count = @size()
  @leftovers.add_index(replace(edit @index, Index.new()))
  entries = replace(edit @entries, Entries.new())
  if edit @snapshot is some(open) and open.follows_map() {
    open.inherit(entries)
  } else {
    @leftovers.add_entries(entries)
  }

  // Even an empty map leaves three pieces, which is more than the share that `end_call` frees. So
  // this frees another, or a run of very short levels would pile up.
  pieces_freed = @free_some()
  @end_call(new_slot_count + pieces_freed)
  count
}

// A scan's place in a map. It's eight bytes, and the map doesn't know of it, so it can be copied or
// dropped at any time. Use it only with the map that it came from.
//
// A scan goes through the entries from the last to the first, and `remaining` is how many it has
// yet to pass. An entry only ever moves toward the first, so none can get behind the scan.
pub type Bookmark { pub readonly remaining: Size }

pub fn Bookmark.is_done(self) -> Bool { @remaining == 0 }

// Starts a scan, which will visit every key that's in the map from now until the bookmark is done.
// A key that's added or removed meanwhile may or may not be visited. A key can only come twice if
// another was removed before the scan had passed it, which takes a visit that succeeds.
pub fn GradualMap.start_scan(self) -> Bookmark {
  claim result.remaining == @size()
  claim every key: List<u8> { @is_ahead(key, result) == (@value_of(key) is not none) }

  Bookmark { remaining: @entries.size() }
}

// Calls `visit` with the next `limit` keys and their values, or as many as remain. If `visit`
// fails, the scan stops there, and its next installment begins with the same entry.
pub fn GradualMap.scan<E>(
  edit self,
  edit bookmark: Bookmark,
  limit: Size,
  visit: fn([u8], Int) fails E,
) fails E {
  // It only passes a key by visiting it, and only visits keys with their current values.
  claim every key: List<u8> {
    if (old self).is_ahead(key, old bookmark) and not @is_ahead(key, bookmark) {
      hand_over(key) returned _
    }
  }

  claim before hand_over(key, value) { (old self).value_of(key) == value }

  // A scan ends, however many keys are added between its installments.
  claim if succeeds { bookmark.remaining <= max(old bookmark.remaining - limit, 0) }
  claim if succeeds and limit >= old bookmark.remaining { bookmark.is_done() }

  // A failure doesn't set a scan back, or end it.
  claim bookmark.remaining <= old bookmark.remaining and (succeeds or not bookmark.is_done())

  // It passes no more entries than it's asked to, so it doesn't end early.
  claim bookmark.remaining >= min(old bookmark.remaining, @size()) - limit

  start = min(bookmark.remaining, @entries.size())
  end = max(start - limit, 0)

  // This comes first so that a failure can't skip it.
  @end_call(start - end)

  bookmark.remaining = start
  while bookmark.remaining > end {
    // Each entry that the bookmark has passed has been visited.
    invariant every number in bookmark.remaining..start {
      hand_over(@entries.items[number].key) returned _
    }

    decreases bookmark.remaining

    @entries.visit(bookmark.remaining - 1, visit)
    bookmark.remaining -= 1
  }
}

pub data SnapshotOpen {}

SnapshotOpen is Shown {
  fn text(self) -> Text {
    "the map already has a snapshot open, so finish or abandon that first"
  }
}

// Starts a snapshot, which will hand over each key that the map has now, once, with the value that
// it has now. If one is open already, this fails and leaves that one as it was.
pub fn GradualMap.start_snapshot(edit self) fails SnapshotOpen {
  claim fails == ((old self).keys_owed() > 0)
  claim if fails { @owes_the_same_as(old self) }
  claim if succeeds {
    @keys_owed() == @size() and every key: List<u8> { @owed_value(key) == @value_of(key) }
  }

  var work = 0
  is_refused = @snapshot is not none
  if not is_refused and @size() > 0 { @snapshot = Box.of(Snapshot.new(@entries, edit work)) }
  @end_call(work)
  if is_refused { fail SnapshotOpen {} }
}

// Returns how many keys the snapshot has yet to hand over. It's 0 just when there's none open.
pub fn GradualMap.keys_owed(self) -> Size { @snapshot?.owed else 0 }

// Calls `visit` with the snapshot's next `limit` keys and their values, or as many as are owed. If
// `visit` fails, the installment stops there, and that key is still owed.
pub fn GradualMap.read_snapshot<E>(edit self, limit: Size, visit: fn([u8], Int) fails E) fails E {
  spec due = min(limit, (old self).keys_owed())

  // It only hands over what's owed, and no key twice.
  claim before hand_over(key, value) { (old self).owed_value(key) == value }
  claim before hand_over(key, _) { not hand_over(key) called }

  // A key is owed until its visit succeeds, and no longer.
  claim every key: List<u8> {
    @owed_value(key) == if hand_over(key) returned _ { none } else { (old self).owed_value(key) }
  }

  claim if succeeds { hand_over.calls.size == due and not hand_over failed _ }
  claim if fails { hand_over.calls.size <= due and hand_over failed _ }
  claim @keys_owed() == (old self).keys_owed() - hand_over.calls.size + Int(fails)

  var work = 0
  if edit @snapshot is some(open) {
    open.read(@entries, limit, edit work, visit) catch failure {
      @end_call(work)
      fail failure
    }

    if open.owed == 0 and @snapshot.take() is some(finished) { @leftovers.add_snapshot(finished) }
  }

  @end_call(work)
}

// Gives up the open snapshot, if there is one. Another can be started straight away. No keys are
// owed afterward, as if it had been finished, so a save that was under way has to be thrown away.
pub fn GradualMap.abandon_snapshot(edit self) {
  claim @keys_owed() == 0

  if @snapshot.take() is some(abandoned) { @leftovers.add_snapshot(abandoned) }
  @end_call(0)
}

type Found { hash: Hash, probe: Probe, value: Int? }

// A slot doesn't say which shelf a key's cell is on. If another key's slot has the same hash and
// position, this may find that one instead, which does as well.
inline fn GradualMap.find(self, key: [u8], edit work: Int) -> Found {
  claim @has_searched(key, result) and result.value == @value_of(key)

  if @glance(key) is some(found) {
    proof a_search_finds_the_value(self, key, found)
    work += group_size
    return found
  }

  (found, search_work) = @search(key)

  // A full search is right for the same reason that a glance is.
  proof a_search_finds_the_value(self, key, found)
  work += search_work
  found
}

inline fn GradualMap.glance(self, key: [u8]) -> Found? {
  claim if result is some(found) { @has_searched(key, found) }

  if key.size <= max_short_size {
    short = ShortKey.new(key)
    return @glance_by(@hasher.hash_short(short), at => @entries.short_value(at, short))
  }

  if key.size > max_four_block_size { return none }
  @glance_by(@hasher.hash_long(key), at => @entries.long_value(at, key))
}

inline fn GradualMap.glance_by(self, hash: Hash, value_at: fn(Position) -> Int?) -> Found? {
  probe = try @index.glance(hash)
  position = probe.position else return Found { hash, probe, value: none }
  Found { hash, probe, value: try value_at(position) }
}

simd fn GradualMap.search(self, key: [u8]) -> (Found, Int) {
  claim @has_searched(key, result.0)

  var work = 0
  hash = @hasher.hash(key)
  probe = @index.find(hash, edit work, position => @has_key_at(position, key) != false)
  position = probe.position else return (Found { hash, probe, value: none }, work)
  value = @entries.value(position, key) else panic("a search found another key")
  (Found { hash, probe, value }, work)
}

// Returns whether the key is at this position. As the code runs, the result is never none, so
// `search`'s `!= false` just means that it's true. The optional is only there for the proof.
//
// To prove that a key is absent, `search` needs this claim for each position that it turned down.
// But a claim only covers a call that returns, and the prover can't rule out a panic in here. It
// treats the optional result of such a call as none (`stet doc PROVE-MORE.grows`). So `search` only
// turns a position down on `false`, which shows that the call returned, as `== true` wouldn't.
inline fn GradualMap.has_key_at(self, position: Position, key: [u8]) -> Bool? {
  claim result == (@entries.value_at(position, key) is not none)

  @entries.value(position, key) is not none
}

// Does the call's share of resizing and freeing, and records all the work that the call did.
inline fn GradualMap.end_call(edit self, own_work: Int) {
  var work = own_work
  @index.advance(edit work)

  // Most calls have nothing to free, and this spares them adding up the map's memory.
  if not @leftovers.is_empty() { work += @free_some() }
  @most_work = max(@most_work, work)
}

// Does one share of freeing, and returns the work that it did.
fn GradualMap.free_some(edit self) -> Int { @leftovers.free_some(@byte_count()) }

// Returns about how much memory the map takes, apart from its leftovers.
fn GradualMap.byte_count(self) -> Int {
  @entries.byte_count() + @index.byte_count() + (@snapshot?.byte_count() else 0)
}
