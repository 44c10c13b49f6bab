// A map that panics if one of its calls gives too much memory back to the system.
import gradualmap { GradualMap }
import io

pub const megabyte = 1_000_000

const most_given_back = 128 * megabyte

// The allocator may keep this much of what was freed.
const most_kept = 150 * megabyte

// Reading the resident size takes longer than a call does, so it's read once for this many.
const calls_per_reading = 16

pub type Watched { map: GradualMap, statm: io.File, last_reading: Int = 0, call_count: Int = 0 }

pub fn Watched.new() -> Watched {
  Watched { map: GradualMap.new(), statm: io.open("/proc/self/statm") }
}

// Returns the program's resident size.
pub fn Watched.memory(self) -> Int {
  var line = [u8(0); 128]
  size = @statm.read_at(0, edit line)
  4096 * (line[..size].split(' ').get(1)?.to_int() else panic("the resident size is unknown"))
}

fn Watched.count_call(edit self) {
  @call_count += 1
  if @call_count % calls_per_reading != 0 { return }
  reading = @memory()
  drop = @last_reading - reading
  if drop > most_given_back {
    Log.line("one call gave back {drop / megabyte} MB")
    panic("a call gave back too much")
  }

  @last_reading = reading
}

pub fn Watched.put(edit self, key: Str, value: Int) -> ignorable Int? {
  replaced = @map.put(key, value)
  @count_call()
  replaced
}

pub fn Watched.get(edit self, key: Str) -> Int? {
  value = @map.get(key)
  @count_call()
  value
}

pub fn Watched.clear(edit self) -> ignorable Size {
  count = @map.clear()
  @count_call()
  count
}

pub fn Watched.start_snapshot(edit self) {
  @map.start_snapshot()
  @count_call()
}

pub fn Watched.abandon_snapshot(edit self) {
  @map.abandon_snapshot()
  @count_call()
}

// Reads the snapshot to its end, a thousand keys at a time.
pub fn Watched.finish_snapshot(edit self, visit: fn([u8], Int)) {
  while @map.keys_owed() > 0 {
    @map.read_snapshot(1000, visit)
    @count_call()
  }
}

// Makes more than enough calls to free whatever the map is done with.
pub fn Watched.make_lookups(edit self) {
  for _ in 0..40_000 {
    if @get("absent") is not none { panic("an absent key was found") }
  }
}

pub fn Watched.check_memory_returns(edit self, memory_in_use: Int) {
  @make_lookups()
  kept = @memory() - memory_in_use
  if kept >= most_kept {
    Log.line("{kept / megabyte} MB was kept")
    panic("the memory wasn't given back")
  }
}
