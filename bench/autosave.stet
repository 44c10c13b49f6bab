// Times an autosave: each frame changes 400 purses, removes 20 of them, and saves 1,000.
//
// Its arguments are the number of purses, and what to do. `play` takes no snapshot, `save` reads
// one to its end, and `rewrite` first changes every purse, which is the most that a snapshot can
// copy.
import gradualmap { GradualMap }
import random
import ./measure { Timer, peak_memory }

type Mode = play | save | rewrite

const keys_per_frame = 1000
const changes_per_frame = 400

fn name_of(player: Int) -> Text { "user:{player.zero_pad(10)}" }

fn run(purse_count: Size, mode: Mode) {
  var purses = GradualMap.new(), rng = random.new(1), gold = 0
  var starting = Timer {}, rewriting = Timer {}, playing = Timer {}, saving = Timer {}
  for player in 0..purse_count { purses.put(name_of(player), 100) }

  if mode is not :play { starting.time(() => purses.start_snapshot()) }
  if mode is :rewrite {
    for player in 0..purse_count {
      name = name_of(player)
      rewriting.time(() => { purses.put(name, 0) })
    }
  }

  for frame in 0..purse_count.ceil_div(keys_per_frame) {
    names = List.filled_by(changes_per_frame, _ => name_of(rng.below(purse_count)))
    playing.time(() => {
      for at, name in names {
        if at % 20 == 0 { purses.remove(name) } else { purses.put(name, frame) }
      }
    })

    saving.time(() => purses.read_snapshot(keys_per_frame, (_, value) => { gold += value }))
  }

  var freeing = Timer {}
  for _ in 0..1000 {
    freeing.time(() => { _ = purses.get("absent") })
  }

  starting.print("the start")
  rewriting.print("a rewrite")
  playing.print("a frame's changes")
  saving.print("an installment")
  freeing.print("a later get")
  peak = peak_memory()
  Console.print("saved {gold} gold, most work {purses.most_work}, peak {peak / 1000} KB")
}

fn main() -> u8 {
  if Env.args() is [count, word]
      and Size.of(count.to_int() else -1) is some(purse_count)
      and Mode.from_name(word.utf8_lossy()) is some(mode) {
    run(purse_count, mode)
    return 0
  }

  Log.line("usage: autosave PURSE_COUNT play|save|rewrite")
  2
}
