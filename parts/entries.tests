import sim
import ./long_keys { pages_of_cells }
import ./paged { pages_of }

const hasher = Hasher.new(0)

fn Entries.at(self, number: Size) -> (List<u8>, Int) {
  var seen = (List<u8>(), 0)
  @visit(number, (key, value) => { seen = (copy key, value) })
  seen
}

test "a key of any size comes back as it was stored" {
  key = List.filled_by(each(0..80), at => u8(at * 3))
  var entries = Entries.new()
  entries.push(key, 1, 7, hasher)
  expect entries.at(0) == (key, 7)
}

// The padding after a stored key is zeros too. The last two sizes share a shelf and a low byte.
test "keys of zeros are told apart by their sizes" {
  sizes = [0, 1, 7, 8, 22, 23, 24, 25, 63, 64, 65, 255, 256, 257, 9300, 9300 + 256]
  stored = sizes[each(0..sizes.size)]
  var entries = Entries.new()
  position = entries.push(List.filled(stored, u8(0)), 1, 7, hasher)
  for size in sizes {
    expect entries.value(position, List.filled(size, u8(0)))
      == if size == stored { 7 } else { none }
    expect entries.value(position + 1, List.filled(size, u8(0))) is none
  }
}

// These keys are short or split. With 40 more bytes they're split, or on one of a few shelves.
type KeySize = Int where 20 <= it <= 32
type Step = push(KeySize, Bool) | swap_remove(u8)

type Kept { key: List<u8>, value: Int, position: Position }

test "it behaves like a List, and reports each key whose position changes" (steps: List<Step>) {
  var entries = Entries.new(), model = List<Kept>()
  for value, step in steps {
    match step {
      :push(size, has_folder) => {
        folder = if has_folder { "folders/".repeat(5) } else { "" }
        rest = List.filled_by(size - 4, at => u8.wrap(value + at))
        key = concat([folder, u32(value).le_bytes(), rest])
        model.push(Kept {
          key,
          value,
          position: entries.push(key, hasher.hash(key), value, hasher),
        })
      }
      :swap_remove(pick) => if model.size > 0 {
        gone = model.swap_remove(Int(pick) % model.size)
        entries.swap_remove(gone.key.size, gone.position, hasher, (hash, from, to) => {
          edit moved = model.first_where(kept => hasher.hash(kept.key) == hash) else panic("no key")
          expect moved.position == from
          moved.position = to
        })
      }
    }

    expect entries.size() == model.size
    for number, kept in model {
      expect entries.at(number) == (kept.key, kept.value)
      expect entries.value(kept.position, kept.key) == kept.value
    }
  }
}

// There are more folders than there's room for prefixes, so a prefix that leaked would show.
test "removing a key releases its prefix, so later keys can still be split" {
  var entries = Entries.new()
  for folder in 0..5000 {
    key = "{folder.zero_pad(20)}/{0.zero_pad(20)}"
    position = entries.push(key, 1, folder, hasher)
    expect entries.list.at(0).form == split_form
    entries.swap_remove(key.size, position, hasher, (_, _, _) => {})
  }
}

test "long keys don't take an allocation each" {
  key = "k".repeat(each(36, 70))
  var entries = Entries.new(), allocating_calls = 0
  for n in 0..10_000 {
    if sim.bytes_allocated(() => { entries.push(key, 1, n, hasher) }) > 0 { allocating_calls += 1 }
  }

  expect allocating_calls < 50
}

test "an entry takes 32 bytes" {
  entry = Entry { bytes: [0; max_short_size], form: 0, value: 0 }
  expect sim.bytes_allocated(() => { expect List.filled(100, entry).size == 100 }) / 100 == 32
}

test "adding an entry allocates a page at most, and removing one allocates nothing" {
  var entries = Entries.new()
  for n in 0..70_000 {
    expect sim.bytes_allocated(() => { entries.push("k", 1, n, hasher) }) < 530_000
  }

  while entries.size() > 0 {
    expect sim.bytes_allocated(
      () => entries.swap_remove(1, Position.of_entry(0), hasher, (_, _, _) => {})
    ) == 0
  }
}

pub fn pages_of_entries(entries: Entries) -> Int {
  pages_of(entries.list) + pages_of_cells(entries.long_keys)
}
