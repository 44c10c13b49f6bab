// A long array of optional numbers, which starts as all none and only takes memory near the items
// that have been set.
//
// It's a tree, in which each link has an *id*. The root's is 0, and the node that the link `id`
// leads to holds the links from `32 * id` on. The items are the links from `size` to `2 * size`.
import ./paged { Paged }
import ./position { Number, max_count }

pub const node_size = 32

// A link is the number of a node, or one more than an item. It's 0 if there's none.
type Node = [u32; node_size]

// A page takes 512 KB, for the reason that entries.stet gives.
const page_bits = 12

pub type Count = Size where 1 <= it <= max_count

// `last_node` is where the link `last_id` leads, so that neighbors needn't be found from the root.
pub type Sparse {
  nodes: Paged<Node, page_bits>,
  pub readonly size: Count,
  last_id: Size = 0,
  last_node: u32? = 0,
}

pub fn Sparse.new(size: Count, edit work: Int) -> Sparse {
  var nodes = Paged<Node, page_bits>.new()
  nodes.push([0; node_size])
  work += node_size
  Sparse { nodes, size }
}

// Returns an item. It edits the array only to remember where it looked.
pub inline fn Sparse.get(edit self, index: Size, edit work: Int) -> u32? {
  require index < @size

  id = @size + index
  if id / node_size != @last_id {
    node = @find_node(id / node_size, edit work)
    (@last_id, @last_node) = (id / node_size, node)
  }

  link = @nodes.at(try @last_node)[id % node_size]
  work += 1
  if link == 0 { none } else { link - 1 }
}

pub fn Sparse.set(edit self, index: Size, item: Number, edit work: Int) {
  require index < @size

  id = @size + index
  node = @find_or_add_node(id / node_size, edit work)
  @nodes.at(node)[id % node_size] = item + 1
  work += 1
}

fn Sparse.find_node(self, id: Size, edit work: Int) -> u32? {
  claim terminates

  if id == 0 { return 0 }
  parent = try @find_node(id / node_size, edit work)
  link = @nodes.at(parent)[id % node_size]
  work += 1
  if link == 0 { none } else { link }
}

fn Sparse.find_or_add_node(edit self, id: Size, edit work: Int) -> u32 {
  claim terminates

  if id == 0 { return 0 }
  parent = @find_or_add_node(id / node_size, edit work)
  link = @nodes.at(parent)[id % node_size]
  work += 1
  if link != 0 { return link }

  node = u32(@nodes.size)
  @nodes.push([0; node_size])
  @nodes.at(parent)[id % node_size] = node
  (@last_id, @last_node) = (id, node)
  work += node_size + 1
  node
}

// Frees a page, or returns false if there's none. The array is good for nothing else afterward.
pub fn Sparse.free_page(edit self) -> Bool { @nodes.free_last_page() }
