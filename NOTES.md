# Notes

## Rules that must always hold
1. A key has one current value, the one that I put last, whichever array holds it and whatever a
   snapshot does. A key that I removed or cleared stays gone until I put it again.
2. A scan returns every key that was there from its start to its finish, however the map grew or
   shrank, and whatever a snapshot did. It ends, even if I add keys faster than I scan them.
3. A snapshot that I read to its end gives exactly the map as it stood at its start, each key once,
   whatever I did meanwhile.
4. The old array is empty before the new one fills, so there are never three arrays in use, and no
   call has to finish a resize in a rush.
5. No call makes me wait for the whole map, or all that a snapshot has kept, to be copied, cleared
   or freed, unless my keys were crafted to collide under the map's seed. Nor does one wait for most
   of a large snapshot's or a large level's memory to be given back. With keys of ordinary size,
   none gives back over 128 MB of that, unless the rest of my program or another allocator puts it
   beyond the map's control.
6. A closed snapshot's or a cleared level's memory does come back, so long as I go on using the map.
   Levels never pile up, however short they are.
7. The most work that the map reports is never less than what one of my calls did, even a `peek`.

## Other rules

### Resizing
- An array is full when it has half as many keys as slots. It then doubles, and it halves when it's
  a quarter full, down to 16 slots.
- Starting, reading and abandoning a snapshot each do a share of a resize, even if the start is
  refused or there's none open.

### Scans
- A `limit` of 0 visits nothing.
- A scan that was under way at a clearing may visit keys that were put afterward, even one that it
  had visited before.

### What counts as work
- A group of eight slots counts once for each search or change that touches it.
- A snapshot counts a step for each slot of its own that's read or written.
- Clearing counts the 16 slots of the new array, and not the keys that it removes.
- Freeing counts a step for each page, and one for what's left of a snapshot, a level's entries or
  an array once its pages are gone.
- If a closure fails, a scan counts its whole installment, and a snapshot counts up to and including
  that key. A `put` that's refused counts nothing.
- A key's length doesn't count, and nor does the time that the allocator takes. Nor does keeping the
  lists of pages, which have about one item for 8,192 slots, or the table of shared beginnings.

### Memory
- With keys of ordinary size, no snapshot open and nothing left to free, a call allocates at most a
  page of slots (64 KB), one of entries (512 KB), and one of cells (256 KB) or a larger table of
  beginnings. As the map shrinks, it's only the page of slots. The call that starts a resize also
  reserves a list of pages, at 3 KB for a million slots.
- Shared beginnings are kept in the order that they come, and each until its last key goes. Their
  table doesn't shrink, and takes under 400 KB.
- A map that's been emptied by `remove` keeps a page of entries, and a page of cells for each size
  of cell that it has used. Clearing gives those back, along with the table of shared beginnings,
  even if the map is empty.
- An open snapshot only holds on to the first level that's cleared under it.
