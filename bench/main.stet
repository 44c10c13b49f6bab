// Times GradualMap beside the standard Map: the mean call, and the slowest one.
//
// Its arguments are the number of keys, and optionally a prefix that makes them longer.
import gradualmap { GradualMap }
import random

type Operation = put | get | get_absent | remove

trait Timed {
  perform(edit self, operation: Operation, key: [u8]) -> Bool fails gradualmap.Full
}

// Each returns whether the key was there.
GradualMap is Timed {
  fn perform(edit self, operation: Operation, key: [u8]) -> Bool fails gradualmap.Full {
    match operation {
      :put => @put(key, 1) is not none
      :get | :get_absent => @get(key) is not none
      :remove => @remove(key) is not none
    }
  }
}

type Standard { map: Map<List<u8>, Int> = Map() }

Standard is Timed {
  fn perform(edit self, operation: Operation, key: [u8]) -> Bool {
    match operation {
      :put => @map.get_or_insert(key, 1) != 1
      :get | :get_absent => @map.get(key) is not none
      :remove => @map.swap_remove(key) is not none
    }
  }
}

// The keys all have the same size, and are packed together so that reading them costs little.
type Keys { bytes: List<u8>, key_size: Size }

fn shuffled_keys(prefix: [u8], first: Int, count: Int, seed: Int) -> Keys {
  var numbers = List.filled_by(count, n => first + n), rng = random.new(seed), bytes = List<u8>()
  rng.shuffle(edit numbers)
  for n in numbers {
    bytes.extend(prefix)
    bytes.extend(n.zero_pad(10))
  }

  Keys { bytes, key_size: prefix.size + 10 }
}

fn run<T: Timed>(edit map: T, operation: Operation, keys: Keys, after_call: fn()) {
  for key in keys.bytes.chunks(keys.key_size) {
    was_there = map.perform(operation, key)
    if was_there != (operation is :get | :remove) { panic("{operation.name} gave a wrong answer") }
    after_call()
  }
}

// Reading the clock takes as long as a call does, so the mean and the slowest call are measured in
// separate passes. Each pass ends with the map empty.
fn report<T: Timed>(name: Str, edit first: T, edit second: T, count: Int, keys: [Keys]) {
  var means = List<Int>()
  for operation in Operation.all {
    start = Clock.monotonic()
    run(edit first, operation, keys[Int(operation)], () => {})
    means.push((Clock.monotonic() - start).micros() * 1000 / count)
  }

  for operation in Operation.all {
    var slowest = 0us, last = Clock.monotonic()
    run(edit second, operation, keys[Int(operation)], () => {
      now = Clock.monotonic()
      slowest = max(slowest, now - last)
      last = now
    })

    mean = "{means[Int(operation)]} ns".pad_start(7)
    Console.print("{name.pad_end(11)}{operation.name.pad_end(11)}mean {mean}, slowest {slowest}")
  }
}

fn main() -> u8 {
  args = Env.args()
  count = args.first()?.to_int() else 0
  if count <= 0 or args.size > 2 {
    Log.line("usage: bench KEY_COUNT [KEY_PREFIX]")
    return 2
  }

  prefix = if args.size == 2 { concat([args[1]]) } else { concat(["user:"]) }
  keys = Operation.all.map(operation => {
    shuffled_keys(prefix, if operation is :get_absent { count } else { 0 }, count, Int(operation))
  })

  var first = GradualMap.new(), second = GradualMap.new()
  report("GradualMap", edit first, edit second, count, keys)
  Console.print("GradualMap most work {second.most_work}")

  var first_standard = Standard {}, second_standard = Standard {}
  report("Map", edit first_standard, edit second_standard, count, keys)
  0
}
