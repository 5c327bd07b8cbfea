// Why the flow that's sent along a path always fits.

part of cut

// The most that can flow between a node and its root.
spec fn path_room<Id: Stored>(nodes: [Node<Id>], network: Network<Id>, at: Size) -> Int {
  require at < nodes.size
  decreases true_depth(nodes, at)

  if has_parent(nodes, nodes[at]) {
    min(network.room(nodes[at].tree_arc.int()), path_room(nodes, network, nodes[at].parent.int()))
  } else {
    excess = network.excess.get(at) else 0
    max(excess, -excess)
  }
}

// A path loses no room if nothing is taken from its first node, or from those above it on its side.
proof fn path_is_untouched<Id: Stored>(
  before: [Node<Id>],
  was: Network<Id>,
  after: [Node<Id>],
  network: Network<Id>,
  start: Size,
  amount: Int,
) {
  require start < before.size, after.size == before.size
  require was.excess.size == before.size, network.excess.size == before.size
  require every at, node in before {
    if node.side == before[start].side and (at == start or node.is_above(before[start])) {
      after[at] == node
        and network.excess[at] == was.excess[at]
        and (not node.is_child()
          or (has_parent(before, node)
            and network.room(node.tree_arc.int()) >= was.room(node.tree_arc.int())))
    }
  }

  require amount <= path_room(before, was, start)
  decreases true_depth(before, start)
  claim amount <= path_room(after, network, start)

  if has_parent(before, before[start]) {
    path_is_untouched(before, was, after, network, before[start].parent.int(), amount)
  }
}

// Whether the only nodes and excesses that differ are on this side, as are both ends of such arcs.
spec fn changes_one_side<Id: Stored>(
  before: [Node<Id>],
  was: Network<Id>,
  after: [Node<Id>],
  network: Network<Id>,
  side: Side,
) -> Bool {
  is_shaken(before, after)
    and was.excess.size == before.size
    and network.excess.size == before.size
    and (every at, node in before {
      node.side == side or (after[at] == node and network.excess[at] == was.excess[at])
    })
    and every arc, wire in was.wires {
      network.room(arc) == was.room(arc)
        or (before[wire.tail].side == side and before[wire.head].side == side)
    }
}

// Whether one network would be a flow from the other, if this node had `owed` more excess.
spec fn is_flow_but_for<Id: Stored>(
  was: Network<Id>,
  network: Network<Id>,
  node: Int,
  owed: Int,
) -> Bool {
  network.has_shape_of(was) and every at in 0..network.excess.size {
    network.excess[at] - network.held(at) + (if at == node { owed } else { 0 })
      == was.excess[at] - was.held(at)
  }
}
