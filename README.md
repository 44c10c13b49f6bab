# gradualmap
This package is a hash map from byte strings to integers, for games and other programs that can't afford a pause. An ordinary map stops to copy itself when it grows. This one keeps two arrays for a while, and each call moves about eight keys across. You can also walk through a large map, save it or clear it without a long wait.

This page shows [how to use it](#using-it), and then gives its [warnings and limits](#warnings-and-limits), [what it costs](#what-it-costs), and [what's proved](#whats-proved-and-whats-only-tested).

## Using it
Add it to your project with `stet add PATH/TO/THIS/FOLDER local/gradualmap`.

```stet
import local/gradualmap { GradualMap }

fn main() {
  var scores = GradualMap.new()
  scores.put("ann", 12)
  scores.put("bo", 7)
  scores.remove("bo")

  // This prints "ann has 12, and bo has 0."
  Console.print("ann has {scores.get("ann") else 0}, and bo has {scores.get("bo") else 0}.")
}
```

### Walking through the keys
A *scan* visits a few keys at a time, and keeps its place in a bookmark. You can change the map in between. The scan visits every key that's there from its start to its finish, in no particular order, and gives each one's current value. It may or may not visit a key that's added or removed meanwhile.

```stet
import local/gradualmap { GradualMap }

fn main() {
  var scores = GradualMap.new()
  for player in 0..250 { scores.put("player {player}", player) }

  var bookmark = scores.start_scan()
  while not bookmark.is_done() {
    scores.scan(edit bookmark, 100, (name, score) => Console.print("{name.utf8_lossy()}: {score}"))
    // Put or remove keys here, or come back in the next frame.
  }
}
```

demo/main.stet is a game that uses a scan to sweep out expired sparks. Run it with `stet build demo/main.stet -o tmp/demo && tmp/demo`.

### Saving while the game goes on
A scan mixes many moments, so gold that changes hands during one can be counted twice, or not at all. For a save, use a *snapshot*. It hands over just the keys that the map had when it started, each once and in any order, with the values that they had then. Lookups and scans still see the current map.

```stet
import local/gradualmap { GradualMap }

fn main() {
  var purses = GradualMap.new()
  for player in 0..10_000 { purses.put("player {player}", 100) }

  var save = List<(List<u8>, Int)>()
  purses.start_snapshot()
  while purses.keys_owed() > 0 {
    // Each pass is a frame, and the game goes on.
    purses.put("player 7", 200)
    purses.remove("player 8")
    purses.read_snapshot(1000, (name, gold) => save.push((copy name, gold)))
  }

  // This prints "Saved 10000 purses, with 1000000 gold."
  Console.print("Saved {save.size} purses, with {save.sum(purse => purse.1)} gold.")
}
```

### Clearing between levels
`clear()` removes every key at once, and leaves the map with a new one's size and capacity. Later calls free the old keys' memory, so you can start the next level straight away. A scan or a snapshot that's under way goes on as if you had removed each key, so the snapshot still hands over the keys that it owes.

### All of the calls
| Call | What it does |
|-|-|
| `GradualMap.new(seed)` | Makes an empty map. If you leave out the seed, it's 0. |
| `put(key, value)` | Sets a value, and returns the one that it replaced. |
| `get(key)` | Returns a value, or none. It helps with resizing and freeing, so it needs a map that can be edited. |
| `peek(key)` | Returns a value, or none, from a map that can only be read. It helps with neither. |
| `remove(key)` | Removes a key, and returns its value. |
| `clear()` | Removes every key, and returns how many there were. The map keeps its seed and `most_work`. |
| `start_scan()` | Returns an eight-byte bookmark. You can have any number of them, and copy or drop one at any time. |
| `scan(edit bookmark, limit, visit)` | Visits up to `limit` more keys. If `visit` fails, the bookmark stays at that key. |
| `start_snapshot()` | Starts a snapshot. It fails with `SnapshotOpen` if there's one already. |
| `read_snapshot(limit, visit)` | Visits the snapshot's next `limit` keys, or all that remain. If `visit` fails, that key is still owed. |
| `keys_owed()` | Returns the number of keys that the snapshot has yet to hand over. At 0 it's closed. |
| `abandon_snapshot()` | Gives up the open snapshot, if there is one. |
| `size()`, `capacity()`, `is_resizing()` | Return the number of keys, the number that fill the newest array, and whether there's an old one. |
| `most_work` | Holds the most steps that one call has taken. A step is an array slot read or written, a key handed over or copied, or a page of a snapshot or of cleared keys freed. Slots are read eight at a time, so it starts at 8. |

## Warnings and limits

### Keys, scans and snapshots
- **If strangers choose your keys, pass a random seed.** Anyone can make keys that collide under the default one. The answers stay right, but 40,000 such keys took 7 s to put, and a resize moves them all in one call. The hash isn't cryptographic, so a seed makes that harder but not impossible.
- **A map holds at most 2^31 keys.** After that, `put` fails with `Full` for a new key.
- **A scan can visit a key twice** if you remove one that it hasn't passed yet, which includes one that `visit` has just failed at. It's safe to remove keys whose visits succeeded.
- **A bookmark is only good for the map that it came from,** and nothing checks that. If you replace a map, as when you load a game, start a new scan.
- **An abandoned snapshot owes 0 keys, just as a finished one does.** So the loop above would end as usual with a partial save, which you must throw away.

### Memory
- **An open snapshot keeps a cleared level in memory** until it's closed. Abandon it if you don't want those keys.
- **An idle map doesn't free a cleared level or a closed snapshot,** and nor does one that's only peeked at. To release a level on a loading screen, call `get` with any key, about once for each thousand keys that the level had and once more for each 200 KB of them. So 15,000 lookups are plenty for ten million keys of 100 bytes. If a snapshot had copied every key, make twice as many after it's closed.
- **Leave room under a task's memory limit, or a limit on address space.** While the map frees a large level or snapshot, it nudges the allocator to give the memory back, by briefly reserving a block. The block takes no memory, but it counts toward those limits. It's 32 MB, or a sixth of the map if that's more.
- **Another allocator may ignore that nudge.** A program that uses tasks has one that kept the freed memory to use again, with no long pause. JavaScript, Wasm and other languages' hosts weren't measured.

### Pauses that remain
- **Memory from removals doesn't go back in small batches.** While 150 million keys (9 GB) were removed, seven calls took over 1.5 ms, and the slowest took 19 ms. That memory can also go back all at once when a level or a snapshot is freed later. When half of ten million keys of 100 bytes were removed and the rest cleared, one call gave back 722 MB, and took 5 ms.
- **The rest of your program can make the pauses longer.** If it's much larger than the map, a call can give back about an eighth of the heap.
- **Copying or dropping a whole map is done all at once,** along with its snapshot and anything that it has yet to free.

## What it costs
These figures are from one core of a Xeon server. Unless they say otherwise, the keys have 15 bytes. To repeat a benchmark, build it and run it, as in `stet build bench/main.stet -o tmp/bench && tmp/bench 10000000`. The top of each file explains its arguments.

### Ordinary calls
bench/main.stet gave these times for ten million keys.

| | Mean call | Slowest call | Standard Map's mean | Standard Map's slowest |
|-|-:|-:|-:|-:|
| `put` | 140 ns | 0.7 ms | 150 ns | 155 ms |
| `get` | 90 ns | 0.1 ms | 125 ns | 0.1 ms |
| `remove` | 215 ns | 1 ms | 260 ns | 16 ms |

On a map that fits in the cache, `remove` takes about half as long again as the standard Map's. bench/game.stet times a game's mix of calls and key sizes.

A key of up to 23 bytes takes 48 to 64 bytes in all as the map grows, and up to 96 before it shrinks. So does a key of up to 64 bytes, if it differs from many others of its size only in its last 21, and not in its first 16. The map keeps one copy of up to 4,096 such beginnings. On top of that, any other key takes its own size plus 17 bytes, rounded up by at most an eighth.

### Snapshots
A snapshot takes about 8 µs to start, however large the map is, and under 1.5 KB if the map doesn't change. It copies a key the first time that it's changed or moved while it's owed. A copy takes 32 bytes, and more for a key of over 23 bytes. Finding the copies takes up to about 4 bytes for each key in the map.

In bench/autosave.stet, a game with a million keys makes 400 changes in each frame. They take 60 µs, or 110 µs during an autosave, and at most 0.6 ms. Reading 1,000 keys takes about 21 µs. The program peaks at 50 MB with no snapshot, 61 MB with an autosave, and 88 MB if every key changes before it's read.

### Clearing and freeing
`clear()` takes under 0.1 ms, even for fifty million keys. A cleared level or a closed snapshot then goes back to the system about 32 MB at a time, and the allocator may keep about 100 MB to use again. In bench/levels.stet and bench/autosave.stet, with up to 3 GB to free, the slowest call usually took 1 to 3 ms, or up to 5.5 ms with the system's huge pages off.

## What's proved, and what's only tested
It's proved that keys keep their values, and that scans and snapshots miss none. **That calls are quick, and how much memory they take, is only tested.**

### Proved
These hold for any keys and any order of calls, so long as the calls return.
- `get`, `peek`, `put` and `remove` return the value that was put last, or none if the key was never put, or has been removed or cleared since. Only `put`, `remove` and `clear` change a value, and the first two change no other key's. `size()` goes up or down by one as a key is added or removed.
- `put` only fails when there are 2^31 keys, and then changes nothing. No test gets that far.
- `clear` returns the size that the map had, and removes every key. Afterward the size is 0, the capacity is 8, the map isn't resizing, and its seed is the same.
- By the time a scan is done, it has visited every key that was in the map throughout, whatever other calls were made. It only visits keys that are in the map, with their current values.
- A scan ends, however many keys are added. It starts with `size()` keys to pass, and each call of `scan` that succeeds takes at least `limit` off that count, or finishes the scan. One that fails doesn't set the scan back, or end it.
- A snapshot starts out owing just the map's keys, with their values, and hands over only what it owes. A key is owed until its visit succeeds or the snapshot is abandoned. No other call changes what's owed, not even `clear`. Nothing is owed once `keys_owed()` is 0.
- A `read_snapshot` that succeeds hands over exactly `limit` keys, or all that remain. It fails just when a visit does. `start_snapshot` is refused just when keys are owed, and they then stay owed.
- A resize ends before `size()` reaches `capacity()`, and `size()` is never more than that. One that begins with n keys ends within n / 8 calls, not counting those that only read the map, such as `peek`. Its pace is set at no more than 64 slots a call.
- The old array holds no key when a resize drops it, and there are never three arrays in use.
- `most_work` never falls.

`scan` and `read_snapshot` are proved with this package's own `visit` closures, and not with yours. Those in proved.stet may fail at any key. The proofs count a visit as a call of `hand_over`, the one-line function that calls `visit`.

### Only tested
- Calls return, and don't panic or loop forever. Many indexes and sums are checked as the code runs, so a bug in one would panic. The tests compare the map with the standard Map, and a snapshot with a whole copy, on keys of many sizes and on hashes that all collide.
- A call of `scan` visits at most `limit` keys, and a scan repeats a key only as the warning says. After a clearing, it visits the same keys as if each had been removed.
- Calls keep close to a resize's pace. `most_work` stays within 300 as a map grows to three million keys and shrinks again. That's no bound: fifty million keys have reached 376, and the keys that a call hands over add to it.
- `most_work` covers the slots that a call searched or changed, the keys that it handed over or copied, and the pages that it freed. It also covers the longest search that a `peek` could make.
- With keys of ordinary size and nothing left to free, a call allocates a few pages at most. That was under 850 KB for 160,000 keys, and under 1.4 MB while a snapshot copied 100,000.
- A closed snapshot or a cleared level is freed two pages a call, or four by `clear` itself, and they don't pile up. The lookups that a loading screen is told to make do free a level.
- No call gives back over 128 MB of a closed snapshot or a cleared level, and all but 150 MB of it comes back. That's tested on Linux, for up to 3 GB.
- Another seed spreads out keys that were made to collide.

No test covers the pauses under "Pauses that remain".

## Working on the package
NOTES.md has the rules that the map must keep, parts/README.md says how it works, and tests/README.md says where each test goes. To check a change, run `stet prove --thorough` and `stet test --thorough --scripts`.
