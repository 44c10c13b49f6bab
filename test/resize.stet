// Takes a map to millions of keys and back, with a scan under way throughout.
import gradualmap { GradualMap }

const key_count = 3_000_000
const kept_count = 1000
const stride = key_count / kept_count

fn main() {
  var map = GradualMap.new()
  for n in 0..key_count / 2 { map.put("key {n}", n) }

  var bookmark = map.start_scan(), is_seen = List.filled(key_count, false)
  for n in key_count / 2..key_count {
    map.put("key {n}", n)
    if n % 4 == 0 {
      map.scan(edit bookmark, 1, (_, value) => { is_seen[value] = true })
    }
  }

  // The keys that stay are spread among the others.
  for n in 0..key_count {
    found = if n % stride == 0 { map.get("key {n}") } else { map.remove("key {n}") }
    if found != n { panic("key {n} has the wrong value") }
    if n % 8 == 0 {
      map.scan(edit bookmark, 1, (_, value) => { is_seen[value] = true })
    }
  }

  while not bookmark.is_done() {
    map.scan(edit bookmark, 1, (_, value) => { is_seen[value] = true })
  }

  for n in 0..key_count / 2 by stride {
    if not is_seen[n] { panic("the scan missed key {n}") }
  }

  if map.size() != kept_count { panic("{map.size()} keys are left") }
  if map.capacity() > 4 * kept_count { panic("the map still has room for {map.capacity()} keys") }
  if map.most_work > 300 { panic("one call took {map.most_work} steps") }
}
