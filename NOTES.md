# Notes

## Open questions
- **May a scan return a key twice?** The spec only says that it misses none. We allow a repeat, but
  only if a key that the scan hadn't passed yet was removed between two installments. That includes
  a key that the closure failed at. Passing such a key would avoid the repeat, but never retry it.
- **What is "work"?** The spec gives no unit. We count the array slots that a call reads or writes,
  in whole groups of eight, and the entries that it hands to a scan. A group counts once for each
  search or change that touches it. A key's length doesn't
  count, and nor does the time that the allocator takes. Nor does keeping the lists of pages, which
  have about one item for 8,192 slots, or the table of at most 4,096 shared beginnings.
- **Should a shrinking map free its memory?** It does. But the allocator returns memory to the system
  in batches, which pauses a call for about 1 ms with ten million keys, and 19 ms with 150 million.
  Only keeping the memory would avoid that.
- **Should `new` demand a seed?** It defaults to 0, so anyone can make keys that all collide. A resize
  moves those in one call, which breaks rule 5. A required seed would change callers' code, and a
  random default would make them grant the package a port.

## Rules that must always hold
1. A key has one current value, the one that I put last, whichever array holds it. A key that I
   removed stays gone.
2. A scan returns every key that was there from its start to its finish, however the map grew or
   shrank meanwhile.
3. A scan ends, even if I add keys faster than I scan them.
4. The old array is empty before the new one fills, so there are never three arrays, and no call has
   to finish a resize in a rush.
5. No call makes me wait for the whole map to be copied, cleared or freed.
6. The most work that the map reports is never less than what one of my calls did, even a `peek`.

## Other rules
- An array is full when it has half as many keys as slots. It then doubles, and it halves when it's
  a quarter full, down to 16 slots.
- A resize ends within an eighth as many calls as there were keys when it began. Calls that
  only read the map, such as `peek`, don't count.
- Shared beginnings are kept in the order that they come, and each until its last key goes. Their
  table doesn't shrink, and takes under 400 KB.
- A map that's been emptied keeps a page of entries (up to 512 KB), and a page of cells (up to
  256 KB) for each size of cell that it has used.
- A scan's order is unspecified. A `limit` of 0 visits nothing.
- A bookmark is only good for the map that it came from. Nothing checks that.
- A scan whose closure fails counts the whole installment as work, and a `put` that's refused counts
  nothing.
