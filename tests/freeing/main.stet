// Plays one game, and checks that its memory goes back to the system, a little at a time.
//
// Its arguments are the game, the number of rounds, the number of keys, and the x's in each key.
import /bench/measure { peak_memory }
import ./watched { Watched }

type Game = abandon | finish | clear | clear_under_snapshot | refill

// Each key is the padding, and then a number that counts up from `first_number`.
type Keys { count: Size, padding: Text }

const first_number = 1_000_000_000

fn Keys.key(self, n: Int) -> Text { "{@padding}{first_number + n}" }

fn put_all(edit map: Watched, keys: Keys, value: Int, replaced: Int?) {
  for n in 0..keys.count {
    if map.put(keys.key(n), value) != replaced { panic("key {n} had the wrong value") }
  }
}

fn save_all(edit map: Watched, keys: Keys, value: Int) {
  var is_saved = List.filled(keys.count, false)
  map.finish_snapshot((key, saved) => {
    n = (key.strip_prefix(keys.padding)?.to_int() else panic("that's no key")) - first_number
    if saved != value or is_saved[n] { panic("key {n} was saved twice, or with the wrong value") }
    is_saved[n] = true
  })

  if is_saved.has(false) { panic("a key wasn't saved") }
}

fn clear_all(edit map: Watched, keys: Keys) {
  if map.clear() != keys.count { panic("the level had the wrong number of keys") }
}

fn play_snapshots(edit map: Watched, keys: Keys, round_count: Int, is_finished: Bool) {
  put_all(edit map, keys, 1, none)
  memory_in_use = map.memory()
  for round in 0..round_count {
    if round > 0 { put_all(edit map, keys, 1, -1) }
    map.start_snapshot()
    put_all(edit map, keys, -1, 1)
    if is_finished { save_all(edit map, keys, 1) } else { map.abandon_snapshot() }
    map.check_memory_returns(memory_in_use)
  }

  for n in 0..keys.count {
    if map.get(keys.key(n)) != -1 { panic("key {n} lost its value") }
  }
}

fn play_levels(edit map: Watched, keys: Keys, level_count: Int, has_snapshot: Bool) {
  for level in 1..=level_count {
    put_all(edit map, keys, level, none)
    if has_snapshot {
      map.start_snapshot()
      put_all(edit map, keys, -1, level)
    }

    clear_all(edit map, keys)
    if has_snapshot { save_all(edit map, keys, level) }
    map.check_memory_returns(0)
  }
}

// Each level's puts have to free the one before.
fn play_without_lookups(edit map: Watched, keys: Keys, level_count: Int) {
  var early_peak = 0
  for level in 1..=level_count {
    put_all(edit map, keys, level, none)
    clear_all(edit map, keys)
    peak = peak_memory()
    if level <= 2 { early_peak = peak }
    if peak > early_peak + early_peak / 50 { panic("the levels are piling up") }
  }
}

fn play(game: Game, round_count: Int, keys: Keys) {
  var map = Watched.new()
  match game {
    :abandon => play_snapshots(edit map, keys, round_count, false)
    :finish => play_snapshots(edit map, keys, round_count, true)
    :clear => play_levels(edit map, keys, round_count, false)
    :clear_under_snapshot => play_levels(edit map, keys, round_count, true)
    :refill => play_without_lookups(edit map, keys, round_count)
  }
}

fn main() -> u8 {
  if Env.args() is [name, rounds, count, padding]
      and Game.from_name(name.utf8_lossy()) is some(game)
      and rounds.to_int() is some(round_count)
      and Size.of(count.to_int() else -1) is some(key_count)
      and Size.of(padding.to_int() else -1) is some(padding_size) {
    play(game, round_count, Keys { count: key_count, padding: "x".repeat(padding_size) })
    return 0
  }

  Log.line("usage: freeing GAME ROUND_COUNT KEY_COUNT PADDING_SIZE")
  2
}
