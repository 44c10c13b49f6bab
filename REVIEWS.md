# Reviews

## 2027-01-07, at 8e87db1
**One bug found:** a pause after a snapshot. I saw no wrong answer, lost key or panic in the map.

### Bug: after a large snapshot closes, one call waits for most of its memory to be freed
**Input.** In a new process, put ten million keys, each 90 `x`s and a ten-digit number. Start a
snapshot, and put every key again, in any order. Read the snapshot to its end, or abandon it. Then
call `get("absent")` 20,000 times, and time each call. The project's own benchmark shows it too, as
the slowest of "a later get":

    stet build bench/autosave.stet -o tmp/autosave && tmp/autosave 30000000 rewrite

**The right answer.** No call should take much longer than it does for a small snapshot. Rule 9 in
NOTES.md, which is the snapshot ticket's third "must hold", says that no call waits for all that a
snapshot has kept to be freed. README.md says that each later call frees two pages, "which takes
about 0.2 ms at most". NOTES.md accepts the allocator's pauses only for a map that shrinks or is
cleared, and this one does neither. Nor is this among the pauses that README.md lists.

**What it did.** One `get`, about the 2,440th, gave 1,081 of the snapshot's 1,565 MB back to the
system, and took 12 to 22 ms. That's about a frame, and it grows with the snapshot. `most_work`
doesn't show it, and was 296 when the snapshot was abandoned. It happened in every run of that
input, in a plain build and in a release of a project that added the package.

| Keys, all changed | Freed by one `get` | Its time | Without huge pages |
|-|-:|-:|-:|
| 1 million of 100 bytes | 136 of 158 MB | 0.7 to 0.9 ms | 4 ms |
| 10 million of 100 bytes | 1,081 of 1,565 MB | 12 to 22 ms | 56 to 104 ms |
| 20 million of 100 bytes | 2,163 of 3,123 MB | 22 to 23 ms | 222 ms |
| 1 million of 1,000 bytes | 895 of 1,061 MB | 5 to 6 ms | 32 to 56 ms |
| 30 million of 15 bytes | 752 of 1,086 MB | 6 to 10 ms | 50 ms |

The memory is the resident size, from /proc/self/statm. Huge pages were turned off for the one
process, by `prctl(PR_SET_THP_DISABLE)`.

It's worst for a process's first snapshot, so a test has to time that one. For later ones the
slowest call took at most 1.6 ms, or 15 ms without huge pages. It also needs many keys to change.
With half of the ten million changed, or with 400 changes for each 1,000 keys read, the slowest
`get` took under 0.6 ms. But changing just the first two million gave 1.7 ms.

### What else I tried
- Pauses where the last review didn't look: growing to 140 million keys, and growing a copy of a
  map. The slowest `put` took 3.6 ms, and handed no memory back.
- 40 levels of 200 MB, whose keys changed in size from level to level, between 15 and 300,000 bytes.
  Memory didn't pile up: it was 241 MB after every eighth level.
- 24 million random steps against a plain Map, in each of four builds: plain, `--no-avx512`, `--min`
  and `--dev`. They mixed clearings, snapshots, scans and visitors that fail, with more beginnings
  than their table holds, the extreme values, and the seeds that cancel the hash's constants. Two
  million steps under valgrind reported nothing.
- Visitors that read or change the map that they're visiting. The compiler refuses them, so the map
  is never silently copied for one.

I didn't try JavaScript, Wasm or another processor. The last review's four questions are still open,
and its first is the same kind of pause, after `clear`.

## 2027-01-07, at 5ba9255
**No bug found:** no wrong answer, lost key or panic. The first question below matters most.

### What I tried
- 100 million random steps against a plain Map, mixing puts, removals, clearings, copies of the map,
  snapshots, three scans at once and visitors that fail. Keys had 0 to 393,000 bytes and were nearly
  equal. Their hashes were spread, identical, or crowded at the start, middle or end of the array.
- `most_work` against the groups that calls changed and the longest possible `peek`, on such crowds.
- 18 families of 1.1 million ordinary keys (integers, floats, coordinates, addresses, dates, single
  bits) under five seeds. None was slow, and `most_work` stayed within 336.
- The time and memory of clearing, during a resize and under a snapshot, with up to 50 million keys,
  and with keys of up to 200 MB. `clear` itself took at most 0.03 ms, and levels didn't pile up.
- The README's examples, and a scan and a snapshot of one map inside those of another, in a separate
  project that added the package and was released. The demo, and the benchmarks but for game.stet.

### For the owner to decide
README.md or NOTES.md allows each of these, but each could hurt a user.

1. **Is it acceptable that one call after `clear` pauses about as long as dropping the whole map?**
   Put ten million keys of 100 bytes, clear, and call `get` over and over, for three levels. From the
   second level on, one `get`, about the 4,800th, gives 1,442 of the map's 1,793 MB back to the
   system. `most_work` stays at 296. The pause grows with the map, and if the next level is filled
   straight away, a `put` takes it. The slowest call in the second and third levels was:

   | Keys of 100 bytes | After `clear` | Dropping the map | Removing each key |
   |-|-:|-:|-:|
   | 10 million | 7 ms | 7 to 8 ms | 3 to 4 ms |
   | 20 million | 12 to 15 ms | 20 to 21 ms | 5 ms |
   | 2 million, without huge pages | 6 to 11 ms | 11 to 14 ms | 5 to 6 ms |
   | 10 million, without huge pages | 67 to 81 ms | 94 to 162 ms | 30 to 31 ms |

   Ten million keys of 15 bytes took 2 to 3 ms, or 23 to 86 ms without huge pages. Those were turned
   off for the one process, by `prctl(PR_SET_THP_DISABLE)`. `bench/levels.stet` shows the pause too,
   given 10000000 and a prefix of 90 bytes.

   Rule 5 says that no call waits for the whole map to be freed. I don't count this as a bug only
   because NOTES.md accepts the allocator's pauses. But you accepted them for a *shrinking* map. The
   words "or is cleared" were added in 5ba9255, and the ticket doesn't have them.
2. **Should a cleared map that's left idle keep its memory?** Five million keys took 299 MB. After
   `clear` and a million calls of `peek` they still did, and after 6,000 of `get` it was 20 MB. The
   ticket says that the memory is given back, and no call tells a game that some is still held.
3. **Should an abandoned snapshot look like a finished one?** Run the README's autosave loop on 1,000
   keys. After 300, end the level with `clear()` and `abandon_snapshot()`, as the README suggests.
   `keys_owed()` is 0, so the loop ends as usual with 300 keys saved, and nothing warns it. If the
   snapshot isn't abandoned, it goes on to hand over the cleared keys, as rule 7 asks.
4. **Should another map's bookmark be refused?** A new bookmark from a map of 10 keys, used on one of
   1,000, visits 10 and is done. A game that replaces its map with a loaded one could do that.

You've already accepted slow calls on crafted keys: 40,000 took 9 s to put under the default seed,
and 11 ms under seed 1.
