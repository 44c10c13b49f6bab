// Times three levels of a game, each of which fills the map and clears it, and the calls that free
// the last one.
//
// Its arguments are the number of keys in a level, and optionally a prefix that makes them longer.
import gradualmap { GradualMap }
import unix { Process }

const level_count = 3

fn time<E>(work: fn() fails E) -> Duration fails E {
  start = Clock.monotonic()
  work()
  Clock.monotonic() - start
}

fn run(key_count: Size, prefix: Str) {
  var map = GradualMap.new()
  for level in 1..=level_count {
    var slowest_put = 0us
    for n in 0..key_count {
      key = prefix + n.zero_pad(10)
      slowest_put = max(slowest_put, time(() => { map.put(key, level) }))
    }

    clearing = time(() => { map.clear() })
    :ok(_, _, peak) = Process.resource_usage() else panic("the peak memory is unknown")
    Console.print(
      "level {level}: slowest put {slowest_put}, clear {clearing}, peak {peak / 1000} KB"
    )
  }

  var slowest_get = 0us
  for _ in 0..key_count {
    slowest_get = max(slowest_get, time(() => { _ = map.get("absent") }))
  }

  Console.print("afterward: slowest get {slowest_get}, most work {map.most_work}")
}

fn main() -> u8 {
  args = Env.args()
  if args.size <= 2 and Size.of(args.first()?.to_int() else -1) is some(key_count) {
    run(key_count, args.get(1)?.utf8_lossy() else "user:")
    return 0
  }

  Log.line("usage: levels KEY_COUNT [KEY_PREFIX]")
  2
}
