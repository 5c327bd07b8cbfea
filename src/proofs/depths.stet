// Why a walk up a tree ends, and why the depths that it writes fit and keep the trees in order.

part of cut

// The number of nodes that are above this one. It falls at each step of a walk.
spec fn rank<Id: Stored>(nodes: [Node<Id>], node: Node<Id>) -> Int {
  opaque

  claim 0 <= result <= nodes.size

  nodes.count(other => other.is_above(node))
}

spec fn true_depth<Id: Stored>(nodes: [Node<Id>], at: Size) -> Int {
  require at < nodes.size
  decreases (Int.max_value() - nodes[at].stamp, nodes[at].depth.int())
  claim result >= 1

  if has_parent(nodes, nodes[at]) { true_depth(nodes, nodes[at].parent.int()) + 1 } else { 1 }
}

// Where a walk stops, which is at a root, an orphan or a fresh node.
spec fn top_of<Id: Stored>(nodes: [Node<Id>], now: Int, at: Size) -> Size {
  require at < nodes.size
  decreases true_depth(nodes, at)

  if has_parent(nodes, nodes[at]) and nodes[at].stamp != now {
    top_of(nodes, now, nodes[at].parent.int())
  } else {
    at
  }
}

proof fn depth_is_bounded<Id: Stored>(nodes: [Node<Id>], at: Size) {
  require at < nodes.size
  decreases true_depth(nodes, at)
  claim true_depth(nodes, at) <= rank(nodes, nodes[at]) + 1

  if has_parent(nodes, nodes[at]) {
    // Whatever is above the parent is above the child, and so is the parent itself.
    prove rank(nodes, nodes[nodes[at].parent.int()]) < rank(nodes, nodes[at])
    depth_is_bounded(nodes, nodes[at].parent.int())
  }
}

proof fn fresh_depth_is_true<Id: Stored>(nodes: [Node<Id>], now: Int, at: Size) {
  require at < nodes.size, are_ordered(nodes, now), fresh_are_exact(nodes, now)
  decreases true_depth(nodes, at)
  claim if nodes[at].side != :free and nodes[at].stamp == now {
    nodes[at].depth.int() == true_depth(nodes, at)
  }

  if has_parent(nodes, nodes[at]) { fresh_depth_is_true(nodes, now, nodes[at].parent.int()) }
}

// All that has changed is that some stale roots and children have become fresh.
spec fn is_restamped<Id: Stored>(before: [Node<Id>], after: [Node<Id>], now: Int) -> Bool {
  after.size == before.size and every at, node in after {
    node == before[at]
      or (before[at].is_stale(now)
        and node.role != :orphan
        and node.stamp == now
        and node == Node { ..before[at], stamp: node.stamp, depth: node.depth })
  }
}

// Each node that has become fresh has its true depth, and its parent is fresh or is next.
spec fn is_stamped_below<Id: Stored>(
  before: [Node<Id>],
  after: [Node<Id>],
  now: Int,
  next: Size,
) -> Bool {
  is_restamped(before, after, now) and every at, node in after {
    if node.stamp != before[at].stamp {
      node.depth.int() == true_depth(before, at)
        and (node.role == :root
          or node.parent.int() == next
          or (node.parent.int() < after.size and after[node.parent.int()].stamp == now))
    }
  }
}

proof fn stamping_keeps_order<Id: Stored>(
  before: [Node<Id>],
  after: [Node<Id>],
  now: Int,
  top: Size,
) {
  require are_ordered(before, now), fresh_are_exact(before, now)
  require is_stamped_below(before, after, now, top), top < after.size, after[top].stamp == now
  claim are_ordered(after, now)
  claim fresh_are_exact(after, now)
  claim stale_count(after, now) <= stale_count(before, now)

  prove every at, node in after {
    if node.side != :free and node.stamp == now { node.depth.int() == true_depth(before, at) }
  } by {
    fresh_depth_is_true(before, now, at)
  }
}
