// Keys, maps and readers for the tests of any subject.
import gradualmap { Bookmark, GradualMap }
import /parts/hash { Hasher }

pub type Pairs = List<(Text, Int)>

// A visitor fails with this.
pub data Busy {}

pub fn map_of(pairs: Pairs) -> GradualMap {
  var map = GradualMap.new()
  for (key, value) in pairs { map.put(key, value) }
  map
}

// Returns k0, k1 and so on, each with its number.
pub fn numbered(count: Size) -> Pairs { List.filled_by(count, n => ("k{n}", n)) }

// These keys are on both sides of each size at which keys are kept in another way. They're sorted.
pub fn pairs_of_any_size() -> Pairs {
  [0, 23, 24, 64, 65, 5000].map(size => {
    (copy "abcdefghijklmnopqrstuvwxyz".repeat(200)[..size], size)
  })
}

// One key in four is too long to be kept in its entry, and half of those need a cell.
pub fn mixed_key(n: Int) -> Text {
  if n % 8 == 0 {
    return "a key that's too long to be short, and even too long to be split: {n}"
  }

  if n % 4 == 0 { "a key that's too long to be short: {n}" } else { "key {n}" }
}

// Returns a map of the first mixed keys, each with its number.
pub fn mixed_map(size: Size) -> GradualMap { map_of(List.filled_by(size, n => (mixed_key(n), n))) }

// Returns keys whose hashes under this seed are all in the lowest 256th of their range.
pub fn crowded_keys(seed: u64) -> List<Text> {
  hasher = Hasher.new(seed)
  List.filled_by(100_000, n => "{n}").filter(key => hasher.hash(key) < 1 << 24)
}

// Returns a scan's next installment, which can't have more keys than were asked for.
pub fn scan_pairs(edit map: GradualMap, edit bookmark: Bookmark, limit: Size) -> Pairs {
  var pairs: Pairs = []
  map.scan(edit bookmark, limit, (key, value) => pairs.push((text_of(key), value)))
  expect pairs.size <= limit
  pairs
}

// Returns the snapshot's next installment, which has to have `limit` keys, or all that were owed.
pub fn snapshot_pairs(edit map: GradualMap, limit: Size) -> Pairs {
  owed = map.keys_owed()
  var pairs: Pairs = []
  map.read_snapshot(limit, (key, value) => pairs.push((text_of(key), value)))
  expect pairs.size == min(limit, owed) and map.keys_owed() == owed - pairs.size
  pairs
}

fn text_of(key: [u8]) -> Text { key.utf8() else panic("not text") }
