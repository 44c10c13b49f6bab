import sim
import ./paged { pages_of }

pub fn pages_of_sparse(sparse: Sparse) -> Size { pages_of(sparse.nodes) }

type Step = get(u8) | set(u8, Number)

// The picks come in runs of neighbors, at both ends of the list and in between.
fn index_for(pick: u8, size: Count) -> Size {
  (Int(pick) / 64 * (size / 3) + Int(pick) % 64 - 32).floor_mod(size)
}

test "it behaves like a Map" (size: Count, steps: List<Step>) {
  var work = 0
  var sparse = Sparse.new(size, edit work), model = Map<Int, u32>()
  for step in steps {
    match step {
      :get(pick) => {
        index = index_for(pick, size)
        expect sparse.get(index, edit work) == model.get(index)
      }
      :set(pick, item) => {
        sparse.set(index_for(pick, size), item, edit work)
        model[index_for(pick, size)] = item
      }
    }
  }

  for index, item in model { expect sparse.get(index, edit work) == item }
}

test "every item has a link of its own, at the sizes where the tree gets deeper" {
  size = each(1, 16, 17, 31, 32, 33, 512, 513, 1023, 1024, 1025, 16_385)
  var work = 0
  var sparse = Sparse.new(size, edit work)
  for index in 0..size {
    expect sparse.get(index, edit work) is none
    sparse.set(index, u32(index), edit work)
    expect sparse.get(index, edit work) == u32(index)
  }

  for index in 0..size { expect sparse.get(index, edit work) == u32(index) }
}

test "in the largest list, setting an item takes a page at most, and counts its new nodes" {
  var work = 0
  var sparse = Sparse.new(max_count, edit work)
  for index in 0..max_count by 300_007 {
    node_count = sparse.nodes.size
    work = 0
    expect sim.bytes_allocated(() => sparse.set(index, max_count - 1, edit work)) < 530_000
    expect (sparse.nodes.size - node_count) * node_size < work <= 7 + 6 * (node_size + 1)
  }
}

test "reading neighbors takes little more than a step each" {
  var work = 0
  var sparse = Sparse.new(max_count, edit work)
  for index in 0..1024 { sparse.set(index, 0, edit work) }
  work = 0
  for index in 0..1024 { _ = sparse.get(index, edit work) }
  expect work == 1024 + 6 * 1024 / node_size
}
