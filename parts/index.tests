import random
import sim
import ./slots { NamedGroups }

test wanted_bits {
  4, 0        => 4
  4, 7        => 4
  4, 8        => 5
  5, 5        => 5
  5, 4        => 4
  31, 1 << 30 => 32
  32, 1 << 31 => 32
}

test pace_for {
  2, 8             => 2
  1 << 17, 1 << 19 => 2
  1 << 17, 1 << 17 => 8
  1 << 29, 1 << 29 => 8
}

// All but the first are what a hostile choice of keys would give.
type Hashes = even | all_lowest | all_highest | near_the_end | few | rising | at_the_boundary

// An index, beside the hash of the entry at each position.
type Trial { index: Index = Index.new(), model: List<u32> = [], rng: random.Rng, hashes: Hashes }

fn Trial.next_hash(edit self) -> u32 {
  match @hashes {
    :even => u32(max(@rng.below(1 << 32), 1))
    :all_lowest => 1
    :all_highest => 0xffff_ffff
    :near_the_end => u32(0xffff_ffff - @rng.below(1 << 26))
    :few => u32(max(@rng.below(8) << 29, 1))
    :rising => u32((@model.size + 1) << 20)
    :at_the_boundary => {
      near = (@index.resize?.boundary else @rng.below(1 << 32)) + @rng.below(3) - 1
      u32(near.clamp(1, 0xffff_ffff))
    }
  }
}

// It also checks that a glance either agrees with the search, or leaves it open.
fn Index.locate(self, hash: u32, wanted: Size) -> Probe {
  var work = 0
  probe = @find(hash, edit work, position => position == Position(wanted))
  if @glance(hash) is some(glanced)
      and (glanced.position else Position(wanted)) == Position(wanted) {
    expect glanced == probe
  }

  probe
}

pub fn groups_searched(index: Index, hash: Hash, is_present: Bool) -> Size {
  slots.groups_searched(index.array_for(hash), hash, is_present)
}

pub fn groups_of(index: Index) -> NamedGroups {
  var groups: NamedGroups = Map()
  slots.add_groups(edit groups, index.newest)
  if index.resize is some(resize) { slots.add_groups(edit groups, resize.source) }
  groups
}

// Adds a slot whose position is the next in turn.
fn Index.add(edit self, hash: u32) {
  var work = 0
  probe = @locate(hash, @size)
  expect probe.position is none
  @insert(Slot { hash, position: Position(@size) }, probe, edit work)
}

pub fn filled_index(size: Size) -> Index {
  var index = Index.new(), work = 0
  for n in 0..size {
    index.add((u32(n) *% 0x9e37_79b9) | 1)
    index.advance(edit work)
  }

  index
}

fn Trial.insert(edit self) {
  hash = @next_hash()
  @index.add(hash)
  @model.push(hash)
  @advance_and_check()
}

fn Trial.remove(edit self) {
  var work = 0
  position = @rng.below(@model.size)
  hash = @model[position]
  @index.remove(hash, @index.locate(hash, position), edit work)
  last = @model.size - 1
  if position != last {
    @index.repoint(@model[last], Position(last), Position(position), edit work)
  }

  @model.swap_remove(position)
  @advance_and_check()
}

fn Trial.advance_and_check(edit self) {
  var work = 0
  @index.advance(edit work)
  expect @index.size == @model.size
  expect @index.size < @index.capacity()
  if @index.is_resizing() or @model.size % 16 == 0 {
    for position, hash in @model {
      expect @index.locate(hash, position).position == Position(position)
    }
  }
}

test "whatever the hashes, a resize loses nothing, and ends before the new array fills" (seed: u8) {
  var trial = Trial { rng: random.new(seed), hashes: each(Hashes.all) }
  while trial.model.size < 80 {
    if trial.rng.below(5) == 0 and trial.model.size > 0 { trial.remove() } else { trial.insert() }
  }

  expect trial.index.capacity() == 128
  while trial.model.size > 0 {
    if trial.rng.below(5) == 0 { trial.insert() } else { trial.remove() }
  }

  expect trial.index.capacity() == 8 and not trial.index.is_resizing()
}

test "a resize is spread over an eighth as many calls as there are keys" {
  var trial = Trial { rng: random.new(1), hashes: :even }
  while trial.model.size < 256 { trial.insert() }
  while trial.index.is_resizing() { trial.insert() }
  expect 256 + 28 <= trial.model.size < 256 + 32
}

test "a shrink is too, though its array has four times as many slots for each key" {
  var trial = Trial { rng: random.new(1), hashes: :even }
  while trial.model.size < 600 { trial.insert() }
  while trial.model.size > 256 { trial.remove() }
  while trial.index.is_resizing() { trial.remove() }
  expect 256 - 32 < trial.model.size <= 256 - 28
}

test "a run is still found after the resize has freed the page that it overflowed from" {
  // An array that 8,192 keys fill has two pages, and these hashes' home is the first's last group.
  crowd = List.filled_by(100, n => u32((1 << 31) - 1 - n))
  var index = Index.new(), work = 0, calls_within_run = 0
  for hash in crowd + List.filled_by(8192 - crowd.size, n => (u32(n) *% 0x9e37_79b9) | 1) {
    index.add(hash)
    index.advance(edit work)
  }

  while index.resize is some(resize) {
    if resize.source.remaining() <= 1024 and resize.boundary <= crowd[0] { calls_within_run += 1 }
    for position, hash in crowd {
      expect index.locate(hash, position).position == Position(position)
    }

    index.advance(edit work)
  }

  expect calls_within_run > 0
}

test "no call allocates more than a page of slots, as an array grows to 2 MB and shrinks again" {
  hashes = List.filled_by(80_000, n => (u32(n) *% 0x9e37_79b9) | 1)
  var index = Index.new(), work = 0
  for hash in hashes {
    allocated = sim.bytes_allocated(() => {
      index.add(hash)
      index.advance(edit work)
    })

    expect allocated < 70_000
  }

  expect index.capacity() == 1 << 17
  for position, hash in hashes {
    allocated = sim.bytes_allocated(() => {
      index.remove(hash, index.locate(hash, position), edit work)
      index.advance(edit work)
    })

    expect allocated < 70_000
  }
}
