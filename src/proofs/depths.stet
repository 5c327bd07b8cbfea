// Why a walk up a tree ends, and why the depths that it writes fit and keep the trees in order.

part of cut

// The number of nodes that are above this one. It falls at each step of a walk.
spec fn rank(nodes: [Node], node: Node) -> Int {
  opaque

  claim 0 <= result <= nodes.size

  nodes.count(other => other.is_above(node))
}

spec fn true_depth(nodes: [Node], at: u32) -> Int {
  require at < nodes.size
  decreases (Int.max_value() - nodes[at].stamp, nodes[at].depth)
  claim result >= 1

  if has_parent(nodes, nodes[at]) { true_depth(nodes, nodes[at].parent) + 1 } else { 1 }
}

// Where a walk stops, which is at a root, an orphan or a fresh node.
spec fn top_of(nodes: [Node], now: Int, at: u32) -> u32 {
  require at < nodes.size
  decreases true_depth(nodes, at)

  if has_parent(nodes, nodes[at]) and nodes[at].stamp != now {
    top_of(nodes, now, nodes[at].parent)
  } else {
    at
  }
}

proof fn depth_is_bounded(nodes: [Node], at: u32) {
  require at < nodes.size
  decreases true_depth(nodes, at)
  claim true_depth(nodes, at) <= rank(nodes, nodes[at]) + 1

  if has_parent(nodes, nodes[at]) {
    // Whatever is above the parent is above the child, and so is the parent itself.
    prove rank(nodes, nodes[nodes[at].parent]) < rank(nodes, nodes[at])
    depth_is_bounded(nodes, nodes[at].parent)
  }
}

proof fn fresh_depth_is_true(nodes: [Node], now: Int, at: u32) {
  require at < nodes.size, are_ordered(nodes, now), fresh_are_exact(nodes, now)
  decreases true_depth(nodes, at)
  claim if nodes[at].side != :free and nodes[at].stamp == now {
    nodes[at].depth == true_depth(nodes, at)
  }

  if has_parent(nodes, nodes[at]) { fresh_depth_is_true(nodes, now, nodes[at].parent) }
}

// All that has changed is that some stale roots and children have become fresh.
spec fn is_restamped(before: [Node], after: [Node], now: Int) -> Bool {
  after.size == before.size and every at, node in after {
    node == before[at]
      or (before[at].is_stale(now)
        and node.role != :orphan
        and node.stamp == now
        and node == Node { ..before[at], stamp: node.stamp, depth: node.depth })
  }
}

// Each node that has become fresh has its true depth, and its parent is fresh or is next.
spec fn is_stamped_below(before: [Node], after: [Node], now: Int, next: u32) -> Bool {
  after.size <= max_count and is_restamped(before, after, now) and every at, node in after {
    if node.stamp != before[at].stamp {
      node.depth == true_depth(before, u32(at))
        and (node.role == :root
          or node.parent == next
          or (node.parent < after.size and after[node.parent].stamp == now))
    }
  }
}

proof fn stamping_keeps_order(before: [Node], after: [Node], now: Int, top: u32) {
  require are_ordered(before, now), fresh_are_exact(before, now)
  require is_stamped_below(before, after, now, top), top < after.size, after[top].stamp == now
  claim are_ordered(after, now)
  claim fresh_are_exact(after, now)
  claim stale_count(after, now) <= stale_count(before, now)

  prove every at, node in after {
    if node.side != :free and node.stamp == now { node.depth == true_depth(before, u32(at)) }
  } by {
    fresh_depth_is_true(before, now, u32(at))
  }
}
