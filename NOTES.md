# Notes

## Open questions
- **May the map reserve address space in order to give memory back?** We found no other way to keep
  rule 12 without making every map larger. While it frees a large snapshot or level, it briefly
  reserves 32 MB or a sixth of its size, and never writes to that. A task's memory limit or
  `ulimit -v` counts it, so a program that has less room than that would be stopped.
- **Should removals give their memory back in small batches too?** They don't, since a shrinking
  map's pauses are accepted and a plain map has to stay as it was. But what the allocator has kept
  from removals goes back in one call when a snapshot or a level is next freed. That was 722 MB
  after half of ten million keys were removed and the rest cleared.

## Rules that must always hold
1. A key has one current value, the one that I put last, whichever array holds it. A key that I
   removed stays gone.
2. A scan returns every key that was there from its start to its finish, however the map grew or
   shrank meanwhile.
3. A scan ends, even if I add keys faster than I scan them.
4. The old array is empty before the new one fills, so there are never three arrays, and no call has
   to finish a resize in a rush.
5. No call makes me wait for the whole map to be copied, cleared or freed, unless my keys were
   crafted to collide under the map's seed.
6. The most work that the map reports is never less than what one of my calls did, even a `peek`.
7. A snapshot that I read to its end gives exactly the map as it stood at its start, each key once,
   whatever I did meanwhile.
8. A snapshot never changes a key's current value, or makes a scan miss a key.
9. No call makes me wait for all that a snapshot has kept to be copied, cleared or freed. This and
   rule 5 include starting, finishing and abandoning one.
10. A key that I cleared stays gone from the map until I put it again.
11. A key that I put after clearing has the value that I put last.
12. No call makes me wait for most of a large snapshot's or a large level's memory to be given back.
    With keys of ordinary size, none gives back over 128 MB of it, unless the rest of my program or
    another allocator puts that beyond the map's control.
13. That memory does come back, so long as I go on using the map.

## Other rules
- A scan may repeat a key, but only if a key that it hadn't passed yet was removed between two
  installments. That includes a key that the closure failed at.
- Work is the array slots that a call reads or writes, in whole groups of eight, and the keys that
  it hands over. A group counts once for each search or change that touches it. A key's length
  doesn't count, and nor does the time that the allocator takes. Nor does keeping the lists of
  pages, which have about one item for 8,192 slots, or a table of at most 4,096 shared beginnings.
- A snapshot's work is a step for each key that's copied or handed over, for each slot of its own
  that's read or written, and for each piece of its memory that's freed.
- A shrinking map frees its memory, and the allocator's pauses are accepted.
- The seed is optional, and defaults to 0.
- An array is full when it has half as many keys as slots. It then doubles, and it halves when it's
  a quarter full, down to 16 slots.
- A resize ends within an eighth as many calls as there were keys when it began. Calls that
  only read the map, such as `peek`, don't count.
- Shared beginnings are kept in the order that they come, and each until its last key goes. Their
  table doesn't shrink, and takes under 400 KB.
- A map that's been emptied by `remove` keeps a page of entries (up to 512 KB), and a page of cells
  (up to 256 KB) for each size of cell that it has used. Clearing gives those back, along with the
  table of shared beginnings, even if the map is empty.
- A scan's order is unspecified. A `limit` of 0 visits nothing.
- A bookmark is only good for the map that it came from. Nothing checks that.
- A scan whose closure fails counts the whole installment as work, and a `put` that's refused counts
  nothing.
- A snapshot's installment whose closure fails counts the work up to and including that key.
- Starting, reading and abandoning a snapshot each do a share of a resize, even if the start is
  refused or there's none open.
- A closed snapshot's memory is freed by the later calls that can edit the map, including `get`.
- Clearing is bound by rule 5, so the cleared keys' memory is freed the same way, a few pages a
  call. Levels never pile up, however short they are. Rule 4 doesn't count a cleared array that's
  waiting to be freed.
- Clearing is bound by rule 7, so an open snapshot stays open, and still hands over the keys that it
  owes. It keeps the memory of the first level that's cleared under it until it's closed.
- Clearing's work is the 16 slots of the new array, and a step for each piece of memory that it
  frees. The keys that it removes don't count.
- A scan that was under way at a clearing may visit keys that were put afterward, even one that it
  had visited before.
