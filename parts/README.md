# How the map works
Each module begins by saying more. Most lemmas are in proofs/, here and at the top of the package.

The entries are in one list with no gaps, and a scan goes down that list, so a resize doesn't concern it (entries.stet). A long key is split into its end and a beginning that it shares (prefixes.stet), or else kept in a cell of its own (long_keys.stet).

The arrays hold each key's hash and its entry's position, and are searched by linear probing, a cache line of eight slots at a time (slots.stet). Those groups are kept in order of hash, so a resize is a boundary that rises through the hashes, and each key belongs to just one array (index.stet).

A snapshot goes down the list of entries too, and takes a copy of one just before the map first changes it (snapshot.stet). It finds its copies by a list that only takes memory where it's used (sparse.stet).

Clearing swaps in new entries and a new array. The old ones join the closed snapshots in a list that's freed a little in each call (leftovers.stet), unless an open snapshot inherits the entries first.

Memory comes and goes in pages, so nothing large is allocated, cleared or freed in one piece (paged.stet). The sizes of those pages suit Stet's allocator, which also has to be nudged to give them back to the system (allocator.stet).
