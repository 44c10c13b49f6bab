// Times three levels of a game, each of which fills the map and clears it, and the calls that free
// the last one.
//
// Its arguments are the number of keys in a level, and optionally a prefix that makes them longer.
import gradualmap { GradualMap }
import ./measure { Timer, peak_memory }

const level_count = 3

fn run(key_count: Size, prefix: Str) {
  var map = GradualMap.new()
  for level in 1..=level_count {
    var puts = Timer {}, clearing = Timer {}
    for n in 0..key_count {
      key = prefix + n.zero_pad(10)
      puts.time(() => { map.put(key, level) })
    }

    clearing.time(() => { map.clear() })
    peak = peak_memory()
    Console.print(
      "level {level}: slowest put {puts.slowest}, clear {clearing.total}, peak {peak / 1000} KB"
    )
  }

  var gets = Timer {}
  for _ in 0..key_count {
    gets.time(() => { _ = map.get("absent") })
  }

  Console.print("afterward: slowest get {gets.slowest}, most work {map.most_work}")
}

fn main() -> u8 {
  args = Env.args()
  if args.size <= 2 and Size.of(args.first()?.to_int() else -1) is some(key_count) {
    run(key_count, args.get(1)?.utf8_lossy() else "user:")
    return 0
  }

  Log.line("usage: levels KEY_COUNT [KEY_PREFIX]")
  2
}
