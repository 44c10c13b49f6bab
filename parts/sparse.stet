// A long list of optional numbers, which starts as all none and only takes memory near the items
// that have been set.
//
// It's a tree, in which each link has an *id*. The root's is 0, and the node that the link `id`
// leads to holds the links from `32 * id` on. The items are the links from `size` to `2 * size`.
import ./allocator { node_page_bits }
import ./paged { Paged }
import ./position { Number, max_count }

part proofs/sparse

const node_size = 32
const node_bytes = 4 * node_size

// A link is the number of a node, or one more than an item. It's 0 if there's none.
type Node = [u32; node_size]

pub type Count = Size where 1 <= it <= max_count

// `last_node` is where the link `last_id` leads, so that neighbors needn't be found from the root.
pub type Sparse {
  nodes: Paged<Node, node_page_bits>,
  pub readonly size: Count,
  last_id: Size = 0,
  last_node: u32? = 0,
  // Each link by its id, and the id of the link that leads to each node.
  links: ProofOnly<SpecMap<Int, u32>> = proof_only(SpecMap()),
  ids: ProofOnly<List<Int>> = proof_only([0]),
}

// What `get` returns.
pub spec fn Sparse.item(self, index: Int) -> Int? {
  opaque

  link = @link(@size + index)
  if link == 0 { none } else { Int(link) - 1 }
}

pub fn Sparse.new(size: Count, edit work: Int) -> Sparse {
  claim result.is_valid() and result.size == size
  claim every index: Int { result.item(index) is none }

  var nodes = Paged<Node, node_page_bits>.new()
  nodes.push([0; node_size])
  work += node_size
  Sparse { nodes, size }
}

// Returns an item. It edits the list only to remember where it looked.
pub inline fn Sparse.get(edit self, index: Size, edit work: Int) -> u32? {
  require index < @size
  proved require @is_valid()
  claim @is_valid() and @size == old @size
  claim if result is some(item) { @item(index) == Int(item) } else { @item(index) is none }
  claim every other: Int { @item(other) == (old self).item(other) }

  id = @size + index
  if id / node_size != @last_id {
    node = @find_node(id / node_size, edit work)
    (@last_id, @last_node) = (id / node_size, node)
  }

  link = @nodes.at(try @last_node)[id % node_size]
  work += 1
  if link == 0 { none } else { link - 1 }
}

pub fn Sparse.set(edit self, index: Size, item: Number, edit work: Int) {
  require index < @size
  proved require @is_valid()
  claim @is_valid() and @size == old @size
  claim every other in 0..@size {
    @item(other) == if other == index { some(Int(item)) } else { (old self).item(other) }
  }

  id = @size + index
  node = @find_or_add_node(id / node_size, edit work)
  @nodes.at(node)[id % node_size] = item + 1
  @links = proof_only(@links.with_entry(id, item + 1))
  work += 1
}

fn Sparse.find_node(self, id: Size, edit work: Int) -> u32? {
  proved require @is_valid() and id < @size
  claim result == @node_of(id)
  claim terminates

  if id == 0 { return 0 }

  // allow(deep-input): an id has at most seven digits in base 32.
  parent = try @find_node(id / node_size, edit work)
  link = @nodes.at(parent)[id % node_size]
  work += 1
  if link == 0 { none } else { link }
}

fn Sparse.find_or_add_node(edit self, id: Size, edit work: Int) -> u32 {
  proved require @is_valid() and id < @size
  claim @is_valid() and @size == old @size and @node_of(id) == result
  claim every later: Int { later <= id or @link(later) == (old self).link(later) }
  claim terminates

  if id == 0 { return 0 }

  // allow(deep-input): an id has at most seven digits in base 32.
  parent = @find_or_add_node(id / node_size, edit work)
  link = @nodes.at(parent)[id % node_size]
  work += 1
  if link != 0 { return link }

  node = u32(@nodes.size)
  @nodes.push([0; node_size])
  @nodes.at(parent)[id % node_size] = node
  @links = proof_only(@links.with_entry(id, node))
  @ids = proof_only(@ids + [id])
  (@last_id, @last_node) = (id, node)
  work += node_size + 1
  node
}

// Returns about how much memory the nodes take.
pub fn Sparse.byte_count(self) -> Int { @nodes.size * node_bytes }

// Frees a page, or returns false if there's none. The list is good for nothing else afterward.
pub fn Sparse.free_page(edit self) -> Bool { @nodes.free_page() }
