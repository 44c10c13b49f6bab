# gradualmap
A hash map from byte strings to integers that never stops to resize. When it grows or shrinks it keeps two arrays for a while, and each call moves about eight keys across. You can walk its keys a few at a time with a bookmark, and change it in between.

Add it to a project with `stet add PATH/TO/THIS/FOLDER local/gradualmap`.

```stet
import local/gradualmap { GradualMap }

fn main() {
  var scores = GradualMap.new()
  scores.put("ann", 12)
  scores.put("bo", 7)
  Console.print("ann has {scores.get("ann") else 0}")

  var bookmark = scores.start_scan()
  while not bookmark.is_done() {
    scores.scan(edit bookmark, 100, (name, score) => Console.print("{name.utf8_lossy()}: {score}"))
    // Put or remove keys here, or come back in the next frame.
  }

  Console.print("The busiest call took {scores.most_work} steps.")
}
```

| Call | What it does |
|-|-|
| `GradualMap.new(seed)` | Makes an empty map. The seed is optional. |
| `put(key, value)` | Sets a value, and returns the one it replaced. It fails with `Full` at 2^31 keys. |
| `get(key)` | Returns a value, or none. It helps with a resize, so it needs a map that can be edited. |
| `peek(key)` | The same for a read-only map. It doesn't help with a resize, and its work isn't counted. |
| `remove(key)` | Removes a key, and returns its value. |
| `start_scan()` | Returns an eight-byte bookmark. You can have any number of them, and drop one at any time. |
| `scan(edit bookmark, limit, visit)` | Visits up to `limit` more keys. If `visit` fails, the bookmark stays at that key. |
| `most_work` | The most steps that one call has taken. A step is an array slot read or written, or a key scanned. |
| `size()`, `capacity()`, `is_resizing()` | The number of keys, the number that fill the newest array, and whether there's an old one. |

A scan visits every key that's in the map from its start to its finish, with the value that it has when it's visited. A key that's added or removed meanwhile may or may not be visited. **A key can come twice** if you remove one that the scan hasn't reached yet. Removing keys that it has already given you is safe from that.

If strangers choose your keys, pass a random seed. Keys that are made to collide slow the calls down, though the answers stay right. The hash isn't cryptographic, so a seed makes that harder and not impossible.

demo/main.stet is a game that sweeps out expired sparks a little in each frame. Run it with `stet build demo/main.stet -o tmp/demo && tmp/demo`.

## Speed
These are for ten million keys of 15 bytes, on one core of a Xeon server. To repeat them, run `stet build bench/main.stet -o tmp/bench && tmp/bench 10000000`.

| | Mean call | Slowest call | Standard Map's mean | Standard Map's slowest |
|-|-:|-:|-:|-:|
| `put` | 185 ns | 0.9 ms | 180 ns | 180 ms |
| `get` | 160 ns | 1 ms | 210 ns | 0.5 ms |
| `remove` | 360 ns | 1.1 ms | 255 ns | 25 ms |

`most_work` was 137 there, and 144 at 150 million keys, so the slowest calls' time goes to the allocator and the operating system. On a map that fits in the cache, or with long keys, `put` and `remove` can take two or three times as long as the standard Map's. A key of up to 23 bytes takes 56 to 72 bytes in all as the map grows, and up to 104 before it shrinks.

Some pauses remain:
- The allocator hands freed memory back to the system in batches. While 150 million keys (10 GB) were removed, eight calls took over 1.5 ms, and the slowest took 17 ms.
- Copying or dropping a whole map is done all at once.

## How it works
The entries are in one list with no gaps, and a scan goes down that list, so a resize doesn't concern it (parts/entries.stet). The arrays hold each key's hash and its entry's position, and are searched by linear probing (parts/slots.stet). They're kept in order of hash, so a resize is a boundary that rises through the hashes, and each key belongs to just one array (parts/index.stet). Memory comes and goes in pages, so no array is allocated, cleared or freed in one piece (parts/paged.stet).

## What's proved, and what's tested
Proved, for any keys and any order of calls:
- A resize always ends before `size()` reaches `capacity()`, and `size()` is never more than `capacity()`. That the resize has moved every key by then is only tested.
- A scan ends, however many keys are added. It starts with `size()` entries to pass, and each installment that succeeds passes `limit` of them, or all that remain.
- `put` only fails when there are 2^31 keys, and then changes nothing. No test gets that far.

Only tested:
- Each key has the value that was put last. The map is compared with the standard Map, and each part with a plain list, even with hashes that all collide.
- A scan misses no key, and repeats one only as described above.
- `most_work` counts what it should, and stays under 200 while the map grows to three million keys and shrinks again, apart from a scan's own keys. With keys of ordinary size, no call allocates more than a few pages.

Many indexes and sums are checked as the code runs, and aren't proved. A bug there would panic.
