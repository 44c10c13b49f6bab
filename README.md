# gradualmap
A hash map from byte strings to integers that never stops to resize. When it grows or shrinks it keeps two arrays for a while, and each call moves about eight keys across. You can walk its keys a few at a time with a bookmark, and change it in between. A snapshot lets you read it that way as it stood at one moment.

Add it to a project with `stet add PATH/TO/THIS/FOLDER local/gradualmap`.

```stet
import local/gradualmap { GradualMap }

fn main() {
  var scores = GradualMap.new()
  scores.put("ann", 12)
  scores.put("bo", 7)
  Console.print("ann has {scores.get("ann") else 0}")

  var bookmark = scores.start_scan()
  while not bookmark.is_done() {
    scores.scan(edit bookmark, 100, (name, score) => Console.print("{name.utf8_lossy()}: {score}"))
    // Put or remove keys here, or come back in the next frame.
  }

  Console.print("The busiest call took {scores.most_work} steps.")
}
```

| Call | What it does |
|-|-|
| `GradualMap.new(seed)` | Makes an empty map. The seed is optional. |
| `put(key, value)` | Sets a value, and returns the one it replaced. It fails with `Full` at 2^31 keys. |
| `get(key)` | Returns a value, or none. It helps with a resize, so it needs a map that can be edited. |
| `peek(key)` | The same for a read-only map. It doesn't help with a resize, and never reads more than `most_work` already says. |
| `remove(key)` | Removes a key, and returns its value. |
| `clear()` | Removes every key, and returns how many there were. The map keeps its seed and `most_work`. |
| `start_scan()` | Returns an eight-byte bookmark. You can have any number of them, and drop one at any time. |
| `scan(edit bookmark, limit, visit)` | Visits up to `limit` more keys. If `visit` fails, the bookmark stays at that key. |
| `start_snapshot()` | Starts a snapshot of the map as it is now. It fails with `SnapshotOpen` if there's one already. |
| `read_snapshot(limit, visit)` | Visits the snapshot's next `limit` keys, or all that remain. If `visit` fails, that key is still owed. |
| `keys_owed()` | The number of keys that the snapshot has yet to hand over. At 0 it's closed. |
| `abandon_snapshot()` | Gives up the open snapshot, if there is one. It then owes 0 keys, so throw away a save that was under way. |
| `most_work` | The most steps that one call has taken. A step is an array slot read or written, a key handed over or copied, or a page of a snapshot or of cleared keys freed. Slots are read eight at a time, so it starts at 8. |
| `size()`, `capacity()`, `is_resizing()` | The number of keys, the number that fill the newest array, and whether there's an old one. |

A scan visits every key that's in the map from its start to its finish, with the value that it has when it's visited. A key that's added or removed meanwhile may or may not be visited. **A key can come twice** if you remove one that the scan hasn't passed yet, which includes one that `visit` has just failed at. Removing keys whose visits succeeded is safe from that.

A bookmark is only good for the map that it came from, and nothing checks that. If you replace a map, as when you load a game, start a new scan.

If strangers choose your keys, pass a random seed. Anyone can make keys that collide under the default one. The answers stay right, but 40,000 such keys took 7 s to put, and a resize moves them all in one call. The hash isn't cryptographic, so a seed makes that harder and not impossible.

demo/main.stet is a game that sweeps out expired sparks a little in each frame. Run it with `stet build demo/main.stet -o tmp/demo && tmp/demo`.

## Clearing between levels
`clear()` leaves a map with a new one's size and capacity, ready to be filled again. It takes under 0.1 ms even for fifty million keys, because it doesn't free them all at once. It frees up to four pages of their memory, and each later call that can edit the map frees two. So levels don't pile up, and the memory goes back to the system about 32 MB at a time (see Giving memory back).

A cleared map that's idle, or only peeked at, keeps the rest until it's dropped. To release a level on a loading screen, call `get` with any key: about once for each thousand keys that the level had, and once more for each 200 KB of them. So 15,000 lookups are plenty for ten million keys of 100 bytes. If a snapshot had copied every key, make twice as many, after it's closed.

A scan or a snapshot that's under way goes on as if you had removed each key. So a snapshot still hands over the keys that it owes, and keeps that level's entries in memory until it's closed. Call `abandon_snapshot()` too if you don't want them. **An abandoned snapshot owes 0 keys, just as a finished one does.** So an autosave loop then ends as usual with a partial save, which you must throw away.

With a million keys of 15 bytes in a level, a program peaks at 50.0 MB in the first level and 50.4 MB by the third. To repeat that, run `stet build bench/levels.stet -o tmp/levels && tmp/levels 1000000`.

## An autosave
A scan mixes many moments, so gold that changes hands during one can be saved twice, or not at all. A snapshot hands over just the keys that the map had when it started, each once and in any order, with the values that they had then. Lookups and scans still see the current map.

```stet
import local/gradualmap { GradualMap }

fn main() {
  var purses = GradualMap.new()
  for player in 0..10_000 { purses.put("player {player}", 100) }

  var save = List<(List<u8>, Int)>()
  purses.start_snapshot()
  while purses.keys_owed() > 0 {
    // Each pass is a frame, and the game goes on.
    purses.put("player 7", 200)
    purses.remove("player 8")
    purses.read_snapshot(1000, (name, gold) => save.push((copy name, gold)))
  }

  // This prints "Saved 10000 purses, with 1000000 gold."
  Console.print("Saved {save.size} purses, with {save.sum(purse => purse.1)} gold.")
}
```

These costs are for a million keys of 15 bytes. Each frame makes 380 puts and 20 removals at drawn keys, and then reads 1,000 keys. To repeat them, run `stet build bench/autosave.stet -o tmp/autosave && tmp/autosave 1000000 save`, and then with `play` or `rewrite` in place of `save`.

| | No snapshot (`play`) | Autosave (`save`) | Every key changed first (`rewrite`) |
|-|-:|-:|-:|
| Starting | | about 8 µs | about 8 µs |
| A frame's changes, mean | 60 µs | 110 µs | 85 µs |
| A frame's changes, slowest | 0.2 ms | 0.6 ms | 0.2 ms |
| Reading 1,000 keys, mean | | 21 µs | 9 µs |
| Reading 1,000 keys, slowest | | 80 µs | 30 µs |
| `most_work` | 304 | 2,128 | 2,128 |
| The program's peak memory | 50 MB | 61 MB | 88 MB |

In the last column, the million puts that come first take 230 ns each, and the slowest takes 0.6 ms. With a hundred million keys, starting takes no longer, and the slowest of those puts takes about 1 ms.

A snapshot copies a key the first time that it's changed or moved while it's owed. A copy takes 32 bytes, and a long key's cell or beginning as well. Finding the copies takes up to about 4 bytes for each key in the map, and if the map doesn't change, a snapshot takes under 1.5 KB in all. Once it's finished or abandoned, each call that can edit the map frees two pages of it (see Giving memory back). A map that takes no snapshots is as fast as it was without them, and 32 bytes larger (408 in place of 376, beside what it allocates).

## Speed
These are for ten million keys of 15 bytes, on one core of a Xeon server. To repeat them, run `stet build bench/main.stet -o tmp/bench && tmp/bench 10000000`.

| | Mean call | Slowest call | Standard Map's mean | Standard Map's slowest |
|-|-:|-:|-:|-:|
| `put` | 140 ns | 0.7 ms | 150 ns | 155 ms |
| `get` | 90 ns | 0.1 ms | 125 ns | 0.1 ms |
| `remove` | 215 ns | 1 ms | 260 ns | 16 ms |

`most_work` was 344 there, so the slowest calls' time goes to the allocator and the operating system. On a map that fits in the cache, `remove` takes about half as long again as the standard Map's.

bench/game.stet times a game's table of names and paths: one map of two million keys, and two hundred of ten thousand. Its 36 million calls and its scans take about 3 s, the slowest call takes about 0.4 ms, and the program peaks at 105 MB. If no paths begin alike, that's up to 3.6 s, 0.6 ms and 138 MB.

A key of up to 23 bytes takes 48 to 64 bytes in all as the map grows, and up to 96 before it shrinks. So does a key of up to 64 bytes, if it differs from many others of its size only in its last 21, and not in its first 16. The map keeps one copy of up to 4,096 such beginnings. On top of that, any other key takes its own size plus 17 bytes, rounded up by at most an eighth.

Some pauses remain:
- As a map shrinks by removals, the allocator hands its memory back to the system in batches. While 150 million keys (9 GB) were removed, seven calls took over 1.5 ms, and the slowest took 19 ms.
- Copying or dropping a whole map is done all at once, along with anything that its snapshots still hold, and any cleared keys that aren't freed yet.

## Giving memory back
A closed snapshot or a cleared level goes back to the system about 32 MB at a time, however large it was, and even if the map is refilled straight away. The allocator may keep up to about 100 MB to use again. These are the most that one call gave back, and the slowest call:

| | Given back | Slowest call | With the system's huge pages off |
|-|-:|-:|-:|
| A snapshot of a million keys of 15 bytes, all changed | 35 MB | 0.3 ms | 1.7 ms |
| The same, of ten million keys of 100 bytes (1.6 GB) | 36 MB | 0.7 ms | 2 ms |
| The same, of twenty million (3.1 GB) | 36 MB | 1.3 ms | 3 ms |
| Levels of ten million keys of 100 bytes (1.8 GB) | 36 MB | 1.4 ms | 5.5 ms |
| Levels of fifty million keys of 15 bytes (2.7 GB) | 38 MB | 1.6 ms | 5 ms |

To time your own sizes, run bench/autosave.stet with `rewrite`, or bench/levels.stet, which also takes a prefix for its keys.

Left alone, Stet's allocator would return most of that memory in one call. So after each 32 MB that it frees, the map nudges the allocator by reserving a large block and dropping it untouched. That has limits:
- **The block counts toward a task's memory limit, or a limit on address space,** though it takes no memory. It's 32 MB, or a sixth of the map if that's more, so leave that much room. A map that takes no snapshots and is never cleared doesn't reserve one.
- What the rest of your program allocates can put the pauses beyond the map's control. If the rest is much larger than the map, the batches grow, to about an eighth of the heap.
- A batch includes whatever else the allocator has kept, even from keys that you removed earlier. When half of ten million keys of 100 bytes were removed and the rest cleared, one call gave back 722 MB, and took 5 ms.
- Another allocator may ignore the nudge. A program that uses tasks has one that kept the freed memory to use again, with no long pause. JavaScript, Wasm and other languages' hosts weren't measured.

## How it works
The entries are in one list with no gaps, and a scan goes down that list, so a resize doesn't concern it (parts/entries.stet). A long key is split into its end and a beginning that it shares (parts/prefixes.stet), or else kept in a cell of its own (parts/long_keys.stet). The arrays hold each key's hash and its entry's position, and are searched by linear probing, a cache line of eight slots at a time (parts/slots.stet). Those groups are kept in order of hash, so a resize is a boundary that rises through the hashes, and each key belongs to just one array (parts/index.stet). Memory comes and goes in pages, so no array is allocated, cleared or freed in one piece (parts/paged.stet).

A snapshot goes down the list of entries too, and takes a copy of one just before the map first changes it (parts/snapshot.stet). It finds its copies by an array that only takes memory where it's used (parts/sparse.stet).

Clearing swaps in new entries and a new array. The old ones join the closed snapshots in a list that's freed a little in each call (parts/leftovers.stet), unless an open snapshot inherits the entries first.

## What's proved, and what's tested
It's proved that keys keep their values, and that scans and snapshots miss none. **That calls are quick, and how much memory they take, is only tested.**

Proved, for any keys and any order of calls that return:
- A key has one current value, whichever array holds it and whatever the hashes. `get`, `peek`, `put` and `remove` return the value that was put last, or none if the key was never put, or has been removed or cleared since. A call that's given a key changes no other key's value. `size()` goes up or down by one as a key is added or removed.
- `put` only fails when there are 2^31 keys, and then changes nothing. No test gets that far.
- `clear` returns the size that the map had, and removes every key. A key stays gone until it's put again. Afterward the size is 0, the capacity is 8, the map isn't resizing, and its seed is the same.
- A scan misses no key. By the time its bookmark is done, it has visited every key that was in the map throughout. It only visits keys that are in the map, with their current values.
- A scan ends, however many keys are added. It starts with `size()` keys to pass, and each call of `scan` that succeeds takes at least `limit` off that count, or finishes the scan. One that fails doesn't set the scan back, or end it.
- A snapshot gives the map as it stood. It starts out owing just the map's keys, with their values. It hands over only what it owes. A key is owed until its visit succeeds or the snapshot is abandoned, so it only comes again if its visit failed. No other call changes what's owed, not even `clear`. Nothing is owed once `keys_owed()` is 0.
- A `read_snapshot` that succeeds hands over exactly `limit` keys, or all that remain. It fails just when a visit does. `start_snapshot` is refused just when keys are owed, and they then stay owed.
- Starting, reading or abandoning a snapshot changes no key's current value, and makes no scan miss a key.
- A resize always ends before `size()` reaches `capacity()`, and `size()` is never more than `capacity()`. One that begins with n keys ends within n / 8 calls, not counting those that only read the map, such as `peek`.
- A resize's pace is set at no more than 64 slots a call, however large the map is. That calls keep close to that pace is only tested.
- The old array holds no key when a resize drops it, and there are never three arrays in use.
- `most_work` never falls.

`scan` and `read_snapshot` are proved with this package's own `visit` closures, including ones that may fail at any key (proved.stet), and not with yours. A visit there means a call of `hand_over`, the one-line function that calls `visit`. Most lemmas are in proofs/ and parts/proofs/.

Only tested:
- Calls do return, and don't panic or loop forever. The map is compared with the standard Map, and a snapshot with a whole copy, on keys of many sizes and shapes, and each part with a plain list, even with hashes that all collide.
- A call of `scan` visits at most `limit` keys, and a scan repeats a key only as described above. After a clearing, it visits the same keys as if each had been removed.
- `most_work` covers the groups that each call had to search or change, and the longest search that a `peek` could make. In the test that grows a map to three million keys and shrinks it again, it stays within 300. That's no bound: fifty million keys have reached 376, and a scan's own keys add to it.
- With keys of ordinary size, no snapshot open and nothing left to free, a call allocates at most a page of slots (64 KB), one of entries (512 KB), and one of cells (256 KB) or a larger table of beginnings. As the map shrinks, it's only the page of slots. That's tested to 160,000 keys. The call that starts a resize also reserves a list of pages, at 3 KB for a million slots.
- A snapshot's work and memory. Its keys and copies count toward `most_work`, and changing a key again allocates nothing for it. While 100,000 keys are copied, no call allocates over 1.4 MB. A closed snapshot is freed two pages a call, and a hundred abandoned ones take about as much memory as ten.
- Clearing's work and memory. It counts toward `most_work`, and it frees at most four pages, and each later call two. A thousand levels take about as much memory as ten, and so do a million levels of one key. The lookups that a loading screen is told to make do free a level.
- No call gives back over 128 MB of a closed snapshot or a cleared level, and all but 150 MB of it comes back. Scripts check that by the resident size on Linux, for up to 3 GB, and for drawn mixes of snapshots, levels and key sizes. No test covers the pauses that are listed under Speed.
- Another seed spreads out keys that were made to collide.

Many indexes and sums are checked as the code runs, and aren't proved. A bug there would panic.
