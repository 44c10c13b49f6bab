// Lets the tests in tests/ reach the map's private fields, which only this file can.
import ./parts/index { groups_searched }

pub fn entries_of(map: GradualMap) -> read Entries { map.entries }

pub fn index_of(map: GradualMap) -> read Index { map.index }

pub fn leftovers_of(map: GradualMap) -> read Leftovers { map.leftovers }

pub fn byte_count_of(map: GradualMap) -> Int { map.byte_count() }

pub fn hash_of(map: GradualMap, key: Str) -> Hash { map.hasher.hash(key) }

// A test lowers `most_work` to see the work of the next call by itself.
pub fn set_most_work(edit map: GradualMap, work: Int) { map.most_work = work }

// Returns how many groups a call has to read to find a key, or to see that it's absent.
pub fn groups_to_find(map: GradualMap, key: Str) -> Size {
  groups_searched(map.index, map.hasher.hash(key), map.peek(key) is not none)
}

// The last key fills a removed one's gap. Returns how many groups it then takes to find its slot.
pub fn groups_to_fill_gap(map: GradualMap, gone: Str) -> Size {
  var arrays = copy map.index, work = 0, groups = 0
  found = map.find(gone, edit work)
  arrays.remove(found.hash, found.probe, edit work)
  map.entries.visit(map.size() - 1, (last, _) => {
    if last != gone.bytes {
      groups = groups_searched(arrays, map.hasher.hash(last), true)
    }
  })

  groups
}
