// What's true of the trees while a cut is being found. `now` is the number of paths filled so far,
// and a node is fresh if that's its stamp.

part of cut

spec fn Node.is_child(self) -> Bool { @side != :free and @role == :child }

spec fn Node.is_stale(self, now: Int) -> Bool { @side != :free and @stamp != now }

spec fn stale_count(nodes: [Node], now: Int) -> Int { nodes.count(node => node.is_stale(now)) }

spec fn Node.is_above(self, other: Node) -> Bool {
  @stamp > other.stamp or (@stamp == other.stamp and @depth < other.depth)
}

// A parent is above its child, so the trees have no cycles.
spec fn are_ordered(nodes: [Node], now: Int) -> Bool {
  every node in nodes {
    node.stamp <= now
      and node.depth >= 1
      and (node.role != :root or node.depth == 1)
      and (not node.is_child() or has_parent(nodes, node))
  }
}

spec fn has_parent(nodes: [Node], node: Node) -> Bool {
  node.is_child()
    and node.parent < nodes.size
    and nodes[node.parent].side == node.side
    and nodes[node.parent].is_above(node)
}

// While orphans are being adopted, a fresh node hangs from a root, and knows how far it is.
spec fn fresh_are_exact(nodes: [Node], now: Int) -> Bool {
  every node in nodes {
    if node.side != :free and node.stamp == now and node.role != :root {
      node.role == :child
        and node.parent < nodes.size
        and node.depth == nodes[node.parent].depth + 1
    }
  }
}
