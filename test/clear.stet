// Fills and clears a map level after level, and checks its answers, its work and its memory.
import gradualmap { GradualMap }
import /bench/measure { peak_memory }

// Returns how much the peak memory grew after the tenth level.
fn play(level_count: Size, key_count: Size, holds_snapshot: Bool) -> Int {
  var map = GradualMap.new(), early_peak = 0
  for level in 1..=level_count {
    for n in 0..key_count {
      if map.put("k{n}", level) is not none { panic("k{n} outlasted level {level - 1}") }
    }

    if holds_snapshot and level == 1 { map.start_snapshot() }
    if map.clear() != key_count { panic("level {level} had the wrong number of keys") }
    if level == 10 { early_peak = peak_memory() }
  }

  if map.most_work >= 400 { panic("one call took {map.most_work} steps") }
  var saved_count = 0
  map.read_snapshot(key_count, (_, level) => {
    if level != 1 { panic("the snapshot has a key of level {level}") }
    saved_count += 1
  })

  if holds_snapshot and saved_count != key_count { panic("{saved_count} keys were saved") }
  peak_memory() - early_peak
}

fn main() {
  // The smaller maps come first, since a larger one's peak would hide their own. A level of a
  // thousand keys takes 48 KB, and one of a million takes 48 MB.
  for (level_count, key_count, holds_snapshot, growth_limit) in [
    (1_000_000, 1, false, 500_000),
    (1000, 1000, false, 500_000),
    (1000, 1000, true, 500_000),
    (20, 1_000_000, false, 5_000_000),
  ] {
    growth = play(level_count, key_count, holds_snapshot)
    if growth > growth_limit {
      panic("levels of {key_count} keys grew the peak by {growth} bytes")
    }
  }
}
