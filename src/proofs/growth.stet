// Why the trees stop growing, and why they're a minimum cut when they do.

part of cut

spec fn free_count<Id: Stored>(nodes: [Node<Id>]) -> Int { nodes.count(node => node.side == :free) }

// Until the next path is filled, only an active node or a free one can have a turn to grow.
spec fn Forest.turns_left(self) -> Int { free_count(@nodes) + @active.size }

spec fn Forest.is_no_further_back(
  self,
  network: Network<Id>,
  before: Forest<Id>,
  was: Network<Id>,
) -> Bool {
  @work_left(network) < before.work_left(was)
    or (@work_left(network) == before.work_left(was) and @turns_left() <= before.turns_left())
}

spec fn Forest.is_new(self, excess: [Int]) -> Bool {
  @paths_filled == 0
    and @orphans.size == 0
    and roots_hold(@nodes, excess)
    and lists_active(@active.items(), @nodes)
    and every node in @nodes {
      node.role == :root
        and node.tree_arc.int() == 0
        and node.depth.int() == 1
        and node.stamp == 0
        and node.is_active == (node.side != :free)
    }
}

spec fn Forest.can_grow(self, network: Network<Id>) -> Bool {
  @is_whole(network)
    and @work_left(network) <= max_amount
    and (@paths_filled > 0 or are_shallow(@nodes))
}

// A depth can't drift until a path has been filled, so it never asks for a restart before then.
spec fn are_shallow<Id: Stored>(nodes: [Node<Id>]) -> Bool {
  every node in nodes { node.depth.int() <= nodes.size - free_count(nodes) + 1 }
}

// No arc is overlooked, apart from those in this range, which the growing node has yet to try.
spec fn Forest.overlooks_only(self, network: Network<Id>, first: Int, end: Int) -> Bool {
  every arc in 0..network.arcs.size {
    first <= arc < end or not is_overlooked(@nodes, network.wires, network.arcs, arc)
  }
}

proof fn closed_sets_have_sources<Id: Stored>(
  forest: Forest<Id>,
  network: Network<Id>,
  set: [Bool],
  at: Size,
) {
  require forest.is_whole(network), is_closed(network, set), at < forest.nodes.size
  decreases true_depth(forest.nodes, at)
  claim set[at] or forest.nodes[at].side != :source

  if forest.nodes[at].is_child() {
    closed_sets_have_sources(forest, network, set, forest.nodes[at].parent.int())
  }
}

proof fn grown_trees_are_a_cut<Id: Stored>(forest: Forest<Id>, network: Network<Id>) {
  require forest.is_whole(network), forest.overlooks_only(network, 0, 0), forest.active.size == 0

  spec sources = forest.nodes.map(node => node.side == :source)
  claim is_least_cut(network, sources)

  // No node is active, so an arc with room that left the sources would have been overlooked.
  prove network.has_no_way_out(sources)

  // A closed set has each source root, and so it has all that hangs from one.
  prove every other: List<Bool> {
    if is_closed(network, other) {
      every node, is_in in sources { other[node] or not is_in }
    }
  } by {
    prove every node, is_in in sources { other[node] or not is_in } by {
      closed_sets_have_sources(forest, network, other, node)
    }
  }
}
