// Takes snapshots of large maps, and checks their answers, their work and their memory.
import gradualmap { GradualMap }
import random
import /bench/measure { peak_memory }

fn abandon_a_hundred_times() {
  var map = GradualMap.new(), early_peak = 0
  for n in 0..100_000 { map.put("k{n}", 0) }
  for round in 1..=100 {
    map.start_snapshot()
    for n in 0..100_000 { map.put("k{n}", round) }
    var values = List<Int>()
    map.read_snapshot(1, (_, value) => values.push(value))
    if values != [round - 1] { panic("round {round} gave {values}") }
    map.abandon_snapshot()
    if round == 10 { early_peak = peak_memory() }
  }

  if map.most_work >= 1000 { panic("one call took {map.most_work} steps") }

  // Each round's copies take 3.6 MB.
  growth = peak_memory() - early_peak
  if growth > 3_000_000 { panic("the peak grew by {growth} bytes after ten rounds") }
}

const purse_count = 1_000_000

// Moves gold between two players. If the giver leaves, that's all of it.
fn trade(edit purses: GradualMap, edit players: List<Int>, edit rng: random.Rng, leaves: Bool) {
  giver = players.swap_remove(rng.below(players.size))
  taker = players[rng.below(players.size)]
  gold = purses.get("{giver}") else panic("the giver has no purse")
  gift = if leaves { gold } else { rng.below(gold + 1) }
  purses.put("{taker}", gift + (purses.peek("{taker}") else panic("the taker has no purse")))
  if leaves {
    purses.remove("{giver}")
  } else {
    purses.put("{giver}", gold - gift)
    players.push(giver)
  }
}

fn save_a_million_purses() {
  var purses = GradualMap.new(), players = List.filled_by(purse_count, n => n), rng = random.new(1)
  for player in players { purses.put("{player}", 100) }

  var times_saved = List.filled(purse_count, 0)
  purses.start_snapshot()
  for frame in 1..=1000 {
    for pair in 0..200 { trade(edit purses, edit players, edit rng, pair % 10 == 0) }
    purses.read_snapshot(1000, (name, gold) => {
      if gold != 100 { panic("a purse was saved with {gold} gold") }
      times_saved[name.to_int() else panic("that's no player's name")] += 1
    })

    if purses.keys_owed() != purse_count - 1000 * frame { panic("frame {frame} is out of step") }
  }

  if times_saved.any(times => times != 1) { panic("a purse wasn't saved just once") }
  if not 1000 <= purses.most_work < 5000 { panic("the most work was {purses.most_work}") }
  total = players.sum(player => purses.peek("{player}") else panic("a purse is lost"))
  if total != 100 * purse_count { panic("the map has {total} gold") }
}

fn main() {
  // This comes first, since the larger map's peak would hide its own.
  abandon_a_hundred_times()
  save_a_million_purses()
}
