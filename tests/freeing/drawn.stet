// Plays a drawn game, which mixes snapshots and levels of keys of many sizes. Whatever it does, no
// call may give much memory back, and it all has to come back in the end.
//
// Its argument is the seed.
import random
import ./watched { Watched, megabyte }

// There's no step that removes keys, since a shrinking map is allowed the allocator's pauses.
type Step = put_all | put_half | start | finish | abandon | clear | make_lookups

const step_count = 16
const padding_sizes: [Int; 8] = [5, 30, 60, 90, 200, 500, 990, 4000]

// A key takes about this much beside its padding.
const key_overhead = 70

// The keys take turns with the paddings.
type Level { key_count: Size, paddings: List<Text> }

fn draw_level(edit rng: random.Rng) -> Level {
  paddings = List.filled_by(1 + rng.below(4), _ => {
    "x".repeat(padding_sizes[rng.below(padding_sizes.size)])
  })

  key_bytes = key_overhead + paddings.sum(padding => padding.size) / paddings.size
  Level { key_count: (200 + rng.below(300)) * megabyte / key_bytes, paddings }
}

fn put_keys(edit map: Watched, level: Level, stride: Int) {
  for n in 0..level.key_count / stride {
    number = n * stride
    map.put("{level.paddings[number % level.paddings.size]}{number}", stride)
  }
}

fn play(seed: Int) {
  var rng = random.new(seed), map = Watched.new()
  var level = draw_level(edit rng)
  put_keys(edit map, level, 1)
  for _ in 0..step_count {
    match Step.all[rng.below(Step.all.size)] {
      :put_all => put_keys(edit map, level, 1)
      :put_half => put_keys(edit map, level, 2)
      :start => {
        map.abandon_snapshot()
        map.start_snapshot()
        put_keys(edit map, level, 1 + rng.below(2))
      }
      :finish => map.finish_snapshot((_, _) => {})
      :abandon => map.abandon_snapshot()
      :clear => {
        map.clear()
        level = draw_level(edit rng)
      }
      :make_lookups => map.make_lookups()
    }
  }

  map.abandon_snapshot()
  map.clear()
  map.check_memory_returns(0)
}

fn main() -> u8 {
  if Env.args() is [word] and word.to_int() is some(seed) {
    play(seed)
    return 0
  }

  Log.line("usage: freeing_drawn SEED")
  2
}
