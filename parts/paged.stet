// A list that gets and frees its memory a page at a time.
//
// A plain List copies all of its items when it outgrows its memory, and frees them all at once.
// Both are pauses of the kind that the map exists to avoid.

// A page has 2^page_bits items. It should take tens of kilobytes at least, or the list of pages
// falls out of the cache. The first page grows as any List does, so that a small list stays small.
pub type Paged<T: Owned, page_bits> {
  pages: List<List<T>>,
  pub readonly size: Size,
  // The items before this index may have been freed.
  pub readonly passed: ProofOnly<Size> = proof_only(0),
}
  claim @size <= @pages.size * (1 << page_bits)
  claim every number in @passed / (1 << page_bits)..@pages.size {
    @pages[number].size == min(max(@size - number * (1 << page_bits), 0), 1 << page_bits)
  }

// What `get` returns, for proofs that needn't know of pages.
pub spec fn Paged.item(self, index: Int) -> T? {
  opaque

  claim if index >= @passed { (result is not none) == (index < @size) }

  if index < 0 { return none }
  page = try @pages.get(index / (1 << page_bits))
  page.get(index % (1 << page_bits))
}

// Makes an empty list, whose list of pages won't be copied before it has `expected_size` items.
pub fn Paged.new(expected_size: Size = 0) -> Paged<T, page_bits> {
  claim result.size == 0 and result.passed == 0

  var pages = List<List<T>>()
  pages.reserve_exact(expected_size.ceil_div(1 << page_bits))
  Paged { pages, size: 0 }
}

// Returns an item that has to be there.
pub inline fn Paged.at(self, index: Size) -> edit T {
  @pages[index >> page_bits][index & ((1 << page_bits) - 1)]
}

// Returns an item, or none if the index is past the end or its page has been freed.
pub inline fn Paged.get(self, index: Size) -> edit T? {
  edit page = try @pages.get(index >> page_bits)
  page.get(index & ((1 << page_bits) - 1))
}

pub inline fn Paged.push(edit self, take item: T) {
  claim @size == old @size + 1
  claim @passed == old @passed
  claim if @passed < @size { identical(@item(old @size), some(item)) }
  claim every index in @passed..old @size { identical(@item(index), (old self).item(index)) }

  @open_page().push(item)
  @size += 1
}

// Adds copies of `item` until there are at least `size` items.
pub fn Paged.grow_to<T: Owned + Copy, page_bits>(edit self, size: Size, item: T) {
  claim @size == max(size, old @size)
  claim @passed == old @passed
  claim every index in @passed..@size {
    identical(@item(index), if index < old @size { (old self).item(index) } else { some(item) })
  }

  while @size < size {
    decreases size - @size

    count = min(size - @size, (1 << page_bits) - @size % (1 << page_bits))
    @open_page().grow_by(count, item)
    @size += count
  }
}

// Returns the page that the next item goes on.
inline fn Paged.open_page(edit self) -> edit List<T> {
  number = @size >> page_bits
  if number == @pages.size {
    var page = List<T>()
    if number > 0 { page.reserve_exact(1 << page_bits) }
    @pages.push(page)
  }

  @pages[number]
}

// Removes an item, and moves the last one into its place.
pub inline fn Paged.swap_remove(edit self, index: Size) {
  require index < @size
  claim @size == old @size - 1
  claim @passed == old @passed
  claim every other in @passed..@size {
    identical(@item(other), (old self).item(if other == index { @size } else { other }))
  }

  @size -= 1
  number = @size >> page_bits
  last = @pages[number].pop() else panic("the last item's page has been freed")
  if index < @size { @at(index) = last }

  // An empty page stays until the one before it is half empty. Otherwise a size that wavers at a
  // page's edge would allocate and free in every call.
  if @size % (1 << page_bits) < (1 << page_bits) / 2 { @pages.truncate(number + 1) }
}

// Frees the pages that a reader leaves behind as it goes from the index `from` to the index `to`.
// The other items keep their indexes.
pub fn Paged.free_passed(edit self, from: Size, to: Size) {
  require from <= to <= @size
  claim @size == old @size
  claim @passed == max(old @passed, to)
  claim every index in @passed..@size { identical(@item(index), (old self).item(index)) }

  for number in (from >> page_bits)..(to >> page_bits) { @pages[number] = [] }
  @passed = proof_only(max(@passed, to))
}

// Frees the last page, with its items. Returns false if there's none.
pub fn Paged.free_page(edit self) -> Bool {
  if @pages.pop() is none { return false }
  @size = min(@size, @pages.size << page_bits)
  true
}
