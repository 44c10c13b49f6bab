# Reviews

## 2027-01-07, at 5ba9255
**No bug found:** no wrong answer, lost key or panic. The first question below matters most.

### What I tried
- 100 million random steps against a plain Map, mixing puts, removals, clearings, copies of the map,
  snapshots, three scans at once and visitors that fail. Keys had 0 to 393,000 bytes and were nearly
  equal. Their hashes were spread, identical, or crowded at the start, middle or end of the array.
- `most_work` against the groups that calls changed and the longest possible `peek`, on such crowds.
- 18 families of 1.1 million ordinary keys (integers, floats, coordinates, addresses, dates, single
  bits) under five seeds. None was slow, and `most_work` stayed within 336.
- The time and memory of clearing, during a resize and under a snapshot, with up to 50 million keys,
  and with keys of up to 200 MB. `clear` itself took at most 0.03 ms, and levels didn't pile up.
- The README's examples, and a scan and a snapshot of one map inside those of another, in a separate
  project that added the package and was released. The demo, and the benchmarks but for game.stet.

### For the owner to decide
README.md or NOTES.md allows each of these, but each could hurt a user.

1. **Is it acceptable that one call after `clear` pauses about as long as dropping the whole map?**
   Put ten million keys of 100 bytes, clear, and call `get` over and over, for three levels. From the
   second level on, one `get`, about the 4,800th, gives 1,442 of the map's 1,793 MB back to the
   system. `most_work` stays at 296. The pause grows with the map, and if the next level is filled
   straight away, a `put` takes it. The slowest call in the second and third levels was:

   | Keys of 100 bytes | After `clear` | Dropping the map | Removing each key |
   |-|-:|-:|-:|
   | 10 million | 7 ms | 7 to 8 ms | 3 to 4 ms |
   | 20 million | 12 to 15 ms | 20 to 21 ms | 5 ms |
   | 2 million, without huge pages | 6 to 11 ms | 11 to 14 ms | 5 to 6 ms |
   | 10 million, without huge pages | 67 to 81 ms | 94 to 162 ms | 30 to 31 ms |

   Ten million keys of 15 bytes took 2 to 3 ms, or 23 to 86 ms without huge pages. Those were turned
   off for the one process, by `prctl(PR_SET_THP_DISABLE)`. `bench/levels.stet` shows the pause too,
   given 10000000 and a prefix of 90 bytes.

   Rule 5 says that no call waits for the whole map to be freed. I don't count this as a bug only
   because NOTES.md accepts the allocator's pauses. But you accepted them for a *shrinking* map. The
   words "or is cleared" were added in 5ba9255, and the ticket doesn't have them.
2. **Should a cleared map that's left idle keep its memory?** Five million keys took 299 MB. After
   `clear` and a million calls of `peek` they still did, and after 6,000 of `get` it was 20 MB. The
   ticket says that the memory is given back, and no call tells a game that some is still held.
3. **Should an abandoned snapshot look like a finished one?** Run the README's autosave loop on 1,000
   keys. After 300, end the level with `clear()` and `abandon_snapshot()`, as the README suggests.
   `keys_owed()` is 0, so the loop ends as usual with 300 keys saved, and nothing warns it. If the
   snapshot isn't abandoned, it goes on to hand over the cleared keys, as rule 7 asks.
4. **Should another map's bookmark be refused?** A new bookmark from a map of 10 keys, used on one of
   1,000, visits 10 and is done. A game that replaces its map with a loaded one could do that.

You've already accepted slow calls on crafted keys: 40,000 took 9 s to put under the default seed,
and 11 ms under seed 1.
