// Times a game's table of live things, in all and by its slowest call.
//
// One map grows to two million keys, serves ten million mixed calls, and shrinks to a thousand
// keys. Then two hundred maps live the same life with ten thousand keys, and end empty. The
// argument `slowest` times each call instead, which takes as long as the call does. A number
// spreads the paths over that many worlds, so that fewer of them begin alike.
import gradualmap { Bookmark, GradualMap }
import random

const calls_per_frame = 1000
const keys_scanned_per_frame = 500

// With seven digits after them, these make names of 8 to 20 bytes and paths of 30 to 60.
const kinds: List<Text> = [
  "e", "fx:", "npc:", "item:", "entity:", "trigger:", "projectile:", "spawn_marker:",
]

const folders: List<Text> = [
  "world/zones/north/props/", "world/zones/north/dungeon/doors/",
  "world/zones/north/dungeon/level_2/chests/",
  "world/zones/north/dungeon/level_2/throne_room/lights/",
]

fn add_key(edit bytes: List<u8>, id: Int, world_count: Int) {
  // The id is scrambled so that the processor can't predict the key's size.
  scrambled = (u64(id) *% 0x9e37_79b9_7f4a_7c15).swap_bytes() *% 0x9e37_79b9_7f4a_7c15
  pick = Int(scrambled >> 59)
  start = bytes.size
  bytes.extend(if pick < 24 { kinds[pick % 8] } else { folders[pick % 4] })
  if world_count > 1 and pick >= 24 { bytes.store_le32(start, u32(id % world_count)) }
  bytes.extend_number(1_000_000 + id, 10)
}

type Operation = get | put | remove

// A call's key is the frame's bytes from `start` to `end`.
type Call { operation: Operation, start: Size, end: Size }

// A frame's calls are chosen before any is made, so that choosing them isn't timed.
type Game {
  map: GradualMap = GradualMap.new(),
  bookmark: Bookmark? = none,
  rng: random.Rng,
  world_count: Int,
  live_ids: List<u32> = [],
  next_id: Int = 0,
  calls: List<Call> = [],
  key_bytes: List<u8> = [],
}

// The checksum covers every answer, so that two builds can be compared.
type Tally {
  times_each_call: Bool,
  total: Duration = 0us,
  slowest: Duration = 0us,
  slow_calls: Int = 0,
  checksum: Int = 0,
}

inline fn Tally.add_answer(edit self, answer: Int) { @checksum = @checksum *% 31 +% answer }

fn Tally.end_call(edit self, edit start: MonotonicTime) {
  now = Clock.monotonic()
  @slowest = max(@slowest, now - start)
  if now - start > 100us { @slow_calls += 1 }
  start = now
}

fn Tally.print(self, name: Str) {
  time = if @times_each_call {
    "slowest {@slowest.micros()} us, {@slow_calls} over 100 us"
  } else {
    "{@total.ms()} ms"
  }

  Console.print("{name.pad_end(8)}{time.pad_end(36)}checksum {u32.wrap(@checksum).hex(8)}")
}

fn Game.plan(edit self, operation: Operation, id: Int) {
  start = @key_bytes.size
  add_key(edit @key_bytes, id, @world_count)
  @calls.push(Call { operation, start, end: @key_bytes.size })
}

fn Game.plan_live(edit self, operation: Operation) {
  at = @rng.below(@live_ids.size)
  @plan(operation, @live_ids[at])
  if operation is :remove { @live_ids.swap_remove(at) }
}

fn Game.plan_new(edit self) {
  @plan(:put, @next_id)
  @live_ids.push(u32(@next_id))
  @next_id += 1
}

fn Game.play_frame(edit self, edit tally: Tally, scans: Bool) {
  start = Clock.monotonic()
  var call_start = start
  for call in @calls {
    key = @key_bytes[call.start..call.end]
    answer = match call.operation {
      :get => @map.get(key)
      :put => @map.put(key, call.start)
      :remove => @map.remove(key)
    }

    tally.add_answer(answer else -1)
    if tally.times_each_call { tally.end_call(edit call_start) }
  }

  if scans {
    var bookmark = @bookmark else @map.start_scan()
    @map.scan(edit bookmark, keys_scanned_per_frame, (key, value) => {
      tally.add_answer(value + Int(key[key.size - 1]))
    })

    @bookmark = if bookmark.is_done() { none } else { bookmark }
    if tally.times_each_call { tally.end_call(edit call_start) }
  }

  tally.total += Clock.monotonic() - start
  @calls.clear()
  @key_bytes.clear()
}

fn Game.grow(edit self, size: Size, edit tally: Tally) {
  while @live_ids.size < size {
    @plan_new()
    for _ in 0..2 { @plan_live(:get) }
    if @calls.size >= calls_per_frame or @live_ids.size == size { @play_frame(edit tally, false) }
  }
}

fn Game.serve(edit self, call_count: Size, edit tally: Tally) {
  for _ in 0..call_count / calls_per_frame {
    for _ in 0..calls_per_frame {
      match @rng.below(100) {
        0..=69 => @plan_live(:get)
        70..=79 => @plan(:get, @next_id + @rng.below(1_000_000))
        80..=89 => @plan_live(:put)
        90..=94 => @plan_new()
        else => @plan_live(:remove)
      }
    }

    @play_frame(edit tally, true)
  }
}

fn Game.shrink(edit self, size: Size, edit tally: Tally) {
  while @live_ids.size > size {
    @plan_live(:remove)
    if @calls.size == calls_per_frame or @live_ids.size == size { @play_frame(edit tally, true) }
  }
}

fn main() {
  fresh = Tally { times_each_call: Env.args().any(arg => arg == "slowest") }
  var growing = copy fresh, serving = copy fresh, shrinking = copy fresh, small = copy fresh
  world_count = Env.args().filter_map(arg => arg.to_int()).first() else 1
  var large = Game { rng: random.new(0), world_count }
  large.grow(2_000_000, edit growing)
  large.serve(10_000_000, edit serving)
  large.shrink(1000, edit shrinking)
  for seed in 1..=200 {
    var game = Game { rng: random.new(seed), world_count }
    game.grow(10_000, edit small)
    game.serve(50_000, edit small)
    game.shrink(0, edit small)
  }

  growing.print("grow")
  serving.print("serve")
  shrinking.print("shrink")
  small.print("small")
  total = growing.total + serving.total + shrinking.total + small.total
  Console.print("in all  {total.ms()} ms, and the large map's most work was {large.map.most_work}")
}
