// How the nodes stand for one plain list of links.
part of sparse

spec fn Sparse.link(self, id: Int) -> u32 { @links.get(id) else 0 }

// The node that a link leads to.
spec fn Sparse.node_of(self, id: Int) -> u32? {
  if id == 0 { 0 } else if @link(id) == 0 { none } else { @link(id) }
}

// What the nodes have for a link.
spec fn Sparse.stored_link(self, id: Int) -> u32 {
  parent = @node_of(id / node_size) else return 0
  node = @nodes.item(parent) else return 0
  node[id.floor_mod(node_size)]
}

// Whether no other link leads to this one's node.
spec fn Sparse.has_own_node(self, id: Int) -> Bool {
  node = @node_of(id) else return true
  node < @ids.size and @ids[node] == id
}

pub spec fn Sparse.is_valid(self) -> Bool {
  opaque

  @nodes.passed == 0
    and @ids.size == @nodes.size > 0
    and @last_id < @size
    and @last_node == @node_of(@last_id)
    and (every id in 0..@size { @has_own_node(id) })
    and every id in 1..2 * @size { @link(id) == @stored_link(id) }
}
