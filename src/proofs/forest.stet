// What's true of the trees while a cut is being found. `now` is the number of paths filled so far,
// and a node is fresh if that's its stamp.

part of cut

spec fn Node.is_child(self) -> Bool { @side != :free and @role == :child }

spec fn Node.is_orphan(self) -> Bool { @side != :free and @role == :orphan }

spec fn Node.is_stale(self, now: Int) -> Bool { @side != :free and @stamp != now }

spec fn stale_count<Id: Stored>(nodes: [Node<Id>], now: Int) -> Int {
  nodes.count(node => node.is_stale(now))
}

spec fn Node.is_above(self, other: Node<Id>) -> Bool {
  @stamp > other.stamp or (@stamp == other.stamp and @depth.int() < other.depth.int())
}

// A parent is above its child, so the trees have no cycles.
spec fn are_ordered<Id: Stored>(nodes: [Node<Id>], now: Int) -> Bool {
  every node in nodes {
    node.stamp <= now
      and node.depth.int() >= 1
      and (node.role != :root or node.depth.int() == 1)
      and (not node.is_child() or has_parent(nodes, node))
  }
}

spec fn has_parent<Id: Stored>(nodes: [Node<Id>], node: Node<Id>) -> Bool {
  node.is_child()
    and node.parent.int() < nodes.size
    and nodes[node.parent.int()].side == node.side
    and nodes[node.parent.int()].is_above(node)
}

// While orphans are being adopted, a fresh node hangs from a root, and knows how far it is.
spec fn fresh_are_exact<Id: Stored>(nodes: [Node<Id>], now: Int) -> Bool {
  every node in nodes {
    if node.side != :free and node.stamp == now and node.role != :root {
      node.role == :child
        and node.parent.int() < nodes.size
        and node.depth.int() == nodes[node.parent.int()].depth.int() + 1
    }
  }
}

// A child's tree arc joins it to its parent, the way that flow goes on its side, and has room.
spec fn have_tree_arcs<Id: Stored>(nodes: [Node<Id>], wires: [Wire], arcs: [Arc<Id>]) -> Bool {
  every at, node in nodes {
    (node.tree_arc.int() == 0 or node.tree_arc.int() < wires.size)
      and (not node.is_child()
        or is_tree_arc(wires, arcs, node.side, at, node.parent.int(), node.tree_arc.int()))
  }
}

spec fn is_tree_arc<Id: Stored>(
  wires: [Wire],
  arcs: [Arc<Id>],
  side: Side,
  child: Int,
  parent: Int,
  tree_arc: Size,
) -> Bool {
  tree_arc < wires.size
    and tree_arc < arcs.size
    and arcs[tree_arc].room > 0
    and if side == :source {
      wires[tree_arc].tail == parent and wires[tree_arc].head == child
    } else {
      wires[tree_arc].tail == child and wires[tree_arc].head == parent
    }
}

// Only a root has any excess, and its sign is that of the root's side.
spec fn roots_hold<Id: Stored>(nodes: [Node<Id>], excess: [Int]) -> Bool {
  nodes.size == excess.size and every at, node in nodes {
    (excess[at] > 0) == (node.role == :root and node.side == :source)
      and (excess[at] < 0) == (node.role == :root and node.side == :sink)
  }
}

spec fn lists_active<Id: Stored>(active: [Size], nodes: [Node<Id>]) -> Bool {
  (every at in active { at < nodes.size }) and every at, node in nodes {
    not node.is_active or any listed in active { listed == at }
  }
}

// The queue has each orphan once, apart from one that's being adopted, and has nothing else.
spec fn lists_orphans<Id: Stored>(orphans: [Size], nodes: [Node<Id>], current: Size?) -> Bool {
  every at: Size {
    orphans.count_of(at) == Int(at < nodes.size and nodes[at].is_orphan() and current != at)
  }
}

spec fn Forest.is_sound(self, network: Network<Id>) -> Bool {
  @paths_filled >= 0
    and roots_hold(@nodes, network.excess)
    and are_ordered(@nodes, @paths_filled)
    and have_tree_arcs(@nodes, network.wires, network.arcs)
    and lists_active(@active.items(), @nodes)
}

// Whether a tree could grow or send flow by this arc, though the node that has it isn't active.
spec fn is_overlooked<Id: Stored>(
  nodes: [Node<Id>],
  wires: [Wire],
  arcs: [Arc<Id>],
  arc: Int,
) -> Bool {
  if not 0 <= arc < min(wires.size, arcs.size) { return false }
  Wire { tail, head, twin, .. } = wires[arc]
  tail < nodes.size
    and head < nodes.size
    and twin < arcs.size
    and nodes[tail].side != :free
    and not nodes[tail].is_active
    and nodes[head].side != nodes[tail].side
    and if nodes[tail].side == :source { arcs[arc].room > 0 } else { arcs[twin].room > 0 }
}

// A repair may free nodes, but it moves none to another tree, and overlooks no more arcs.
spec fn is_repair<Id: Stored>(before: [Node<Id>], after: [Node<Id>], network: Network<Id>) -> Bool {
  after.size == before.size
    and (every at, node in after { node.side == before[at].side or node.side == :free })
    and every arc in 0..network.arcs.size {
      if is_overlooked(after, network.wires, network.arcs, arc) {
        is_overlooked(before, network.wires, network.arcs, arc)
      }
    }
}

// What holds from when a path has been filled until its last orphan has been dealt with.
spec fn Forest.is_adopting(self, network: Network<Id>, current: Size?) -> Bool {
  @is_sound(network)
    and fresh_are_exact(@nodes, @paths_filled)
    and lists_orphans(@orphans.items(), @nodes, current)
}

spec fn Forest.is_whole(self, network: Network<Id>) -> Bool {
  @is_sound(network) and @orphans.size == 0 and every node in @nodes { not node.is_orphan() }
}

// Whether an orphan's `parent` and `tree_arc` name a fresh node that could take it in.
spec fn Forest.has_candidate(self, network: Network<Id>, orphan: Size) -> Bool {
  @nodes.get(orphan) is some(node)
    and @nodes.get(node.parent.int()) is some(parent)
    and parent.side == node.side
    and parent.stamp == @paths_filled
    and parent.depth.int() < Id.most
    and is_tree_arc(
      network.wires,
      network.arcs,
      node.side,
      orphan,
      node.parent.int(),
      node.tree_arc.int(),
    )
}

// All that has changed is that some nodes have become orphans, or active.
spec fn is_shaken<Id: Stored>(before: [Node<Id>], after: [Node<Id>]) -> Bool {
  after.size == before.size and every at, node in after {
    node == Node { ..before[at], role: node.role, is_active: node.is_active }
      and (node.role == before[at].role or node.role == :orphan)
      and (node.is_active or not before[at].is_active)
  }
}

// Whether the node at an arc's head is ready for the one at its tail to be freed.
spec fn is_let_go<Id: Stored>(nodes: [Node<Id>], network: Network<Id>, arc: Int) -> Bool {
  Wire { tail, head, twin, .. } = network.wires.get(arc) else return false
  if tail >= nodes.size or head >= nodes.size { return false }
  nodes[head].side != nodes[tail].side
    or ((nodes[head].is_active
        or network.room(if nodes[tail].side == :source { twin } else { arc }) == 0)
      and not (nodes[head].is_child() and nodes[head].parent.int() == tail))
}

// This falls when a path is filled, which takes excess from both of its ends, and at each restart.
spec fn Forest.work_left(self, network: Network<Id>) -> Int { network.imbalance() + @paths_filled }
