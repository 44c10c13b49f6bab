// What the map knows of Stet's allocator, and does about it, so that freeing memory is no pause.
//
// It was all found by experiment and isn't documented, so a new toolchain could change it.
// test/freeing.sh checks that the nudges still work.
//
// The allocator tidies up small blocks in batches. With a block for each of millions of keys, that
// made one removal take 35 ms. So the map gets and frees its memory in pages, of the sizes below.

// A page of 2^14 entries takes 512 KB, and so does one of 2^12 of a Sparse's nodes. The allocator
// gets its first 32 MB of such blocks straight from the system, and frees them one at a time. With
// smaller pages it returned more memory at once, which took 0.8 ms with 256 KB, and 4 ms with less.
pub const entry_page_bits = 14
pub const node_page_bits = 12

// A page of cells takes at most 2^18 bytes, which is 256 KB, unless it has only one cell. It takes
// over half of that, since smaller pages had the longest pauses.
pub const cell_page_size_bits = 18

// A page of 2^10 groups of slots takes 64 KB. These pages are freed while the map grows. If they
// were as large as the entries', the allocator would stop getting those straight from the system.
pub const group_page_bits = 10

// The allocator is nudged each time that this much has been freed. Less is left to it, so that the
// next snapshot or level can use the same memory.
const full_batch_bytes = 32 << 20

// The allocator would keep a smaller block to use again, and not map it afresh.
const min_block_bytes = 32 << 20

// Has freed pages given back to the system a batch at a time. Left alone, the allocator keeps them
// until half of its heap is free, and then returns them all in one call.
//
// `batch_bytes` is how much has been freed since the last nudge, and `peak_bytes` is the most that
// the whole map has taken at one.
pub type Nudger { batch_bytes: Int, peak_bytes: Int }

pub fn Nudger.new() -> Nudger { Nudger { batch_bytes: 0, peak_bytes: 0 } }

// Counts memory that has just been freed, and nudges the allocator if that completes a batch. Only
// then does it ask for `map_bytes`, which is what the whole map still takes.
pub fn Nudger.count_freed(edit self, freed_bytes: Int, map_bytes: fn() -> Int) {
  @batch_bytes += freed_bytes
  if @batch_bytes < full_batch_bytes { return }
  @batch_bytes = 0
  @peak_bytes = max(@peak_bytes, map_bytes())
  nudge(@peak_bytes)
}

// No call asks the allocator to give its free pages back. But it does so before it maps a large
// block, if that block and the free pages come to an eighth of the heap. A sixth of the map leaves
// some room for the rest of the program. The block is never written to, so it only takes address
// space.
fn nudge(map_bytes: Int) {
  // The first such block since the heap grew has no effect.
  for _ in 0..2 {
    var block = List<u8>()
    block.reserve_exact(max(map_bytes / 6, min_block_bytes))
  }
}
