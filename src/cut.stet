// Minimum cuts, by the algorithm of Boykov and Kolmogorov.
//
// A tree grows from each node that has excess, and from each that can absorb some. Where the two
// kinds touch, flow goes from one root to the other. The trees are then repaired, and not grown
// again from nothing, which is why this is fast on grids and maps.

part proofs/depths, proofs/forest, proofs/growth, proofs/paths

import ./network { Arc, Network, Wire, max_amount }
import ./stored { Stored }
import ./sweeps
import ./waves

// A long path is a sign that moving the excess in bulk would be quicker, so its steps cost more.
// These two come from tuning, and not from theory. Without them, the shuffled sensor in
// bench/chains.stet spent most of its time on long paths before its first sweep. They affect only
// speed, since every maximum flow has the same least cut.
const longest_short_path = 100
const long_step_cost = 8

type Side = source | sink | free

// An orphan has lost its way to a root, and is waiting for a new parent.
type Role = root | child | orphan

// A child's `tree_arc` carries flow between it and its `parent`, so it points away from
// the root on the source side, and toward the root on the sink side. `depth` was right when `stamp`
// paths had been filled, and is only an estimate after that.
type Node<Id: Stored> {
  side: Side,
  role: Role = :root,
  is_active: Bool,
  parent: Id = Id.store(0),
  tree_arc: Id = Id.store(0),
  depth: Id = Id.store(1),
  stamp: Int = 0,
}

// The trees grow from the `active` nodes.
type Forest<Id: Stored> {
  nodes: List<Node<Id>> = [],
  active: Deque<Size> = Deque(),
  orphans: Deque<Size> = Deque(),
  paths_filled: Int = 0,
  steps_left: Int,
}

// What the trees have to do after a node's turn to grow.
type Next = keep_growing | restart

// Chooses the set of nodes whose excess, less the room on the arcs that leave the set, is greatest.
// Of the sets that tie, it returns the smallest, which is inside all the others. It leaves a
// maximum flow in the network.
//
// Heavy edges can make the paths long and thin. So once the trees have taken `patience` steps for
// each node and arc, the excess is moved in bulk, and then they start again.
pub fn source_side<Id: Stored>(edit network: Network<Id>, patience: Int = 8) -> List<Bool> {
  require patience >= 1
  proved require patience <= 1_000, network.imbalance() <= max_amount
  claim never panics
  claim terminates
  claim network.is_flow_from(old network) and is_least_cut(network, result)
  claim network.imbalance() <= max_amount

  allowance = patience * (network.excess.size + network.arcs.size)
  var forest = Forest<Id>.new(network.excess, allowance)
  while forest.active.pop_front() is some(node) {
    invariant network.is_flow_from(old network) and forest.can_grow(network)
    invariant forest.overlooks_only(network, 0, 0)

    // A turn fills a path, or else it uses up an active node and only activates free ones.
    decreases (forest.work_left(network), forest.turns_left())

    forest.nodes[node].is_active = false
    if forest.grow(edit network, node) == :restart {
      move_in_bulk(edit network)
      forest = Forest<Id>.new(network.excess, allowance)
    }
  }

  proof grown_trees_are_a_cut(forest, network)
  forest.nodes.map(node => node.side == :source)
}

// Sweeps are best where a few wide routes can carry everything, and waves where it takes many
// routes. Both gather what's scattered sooner than they spread it out, so each sign has a turn.
fn move_in_bulk<Id: Stored>(edit network: Network<Id>) {
  proved require network.imbalance() <= max_amount
  claim never panics
  claim terminates
  claim network.is_flow_from(old network) and network.imbalance() <= (old network).imbalance()

  // A wave can tell that it has left nothing to do, but a sweep only that it found nothing to do.
  if sweeps.run_both(edit network) == :no_way { return }
  if waves.run(edit network, :positive) == :finished { return }
  if sweeps.run_both(edit network) == :no_way { return }
  _ = waves.run(edit network, :negative)
}

fn Forest.new(excess: [Int], steps_left: Int) -> Forest<Id> {
  proved require excess.size < Id.most
  claim never panics
  claim result.is_new(excess)

  var forest = Forest<Id> { steps_left }
  forest.nodes.reserve(excess.size)
  for node, amount in excess {
    side: Side = if amount > 0 { :source } else if amount < 0 { :sink } else { :free }
    forest.nodes.push(Node { side, is_active: side != :free })
    if side != :free { forest.active.push_back(node) }
  }

  forest
}

// Once the steps have run out, it doesn't matter by how many.
fn Forest.spend(edit self, steps: Size, cost: u8 = 1) {
  @steps_left = @steps_left.saturating_sub(steps * Int(cost))
}

fn step_cost(length: Size) -> u8 {
  if length > longest_short_path { long_step_cost } else { 1 }
}

// The steps don't run out until a path has been filled, or else the trees could restart forever.
fn Forest.is_out_of_steps(self) -> Bool { @steps_left < 0 and @paths_filled > 0 }

fn Forest.next_by_steps(self) -> Next {
  if @is_out_of_steps() { :restart } else { :keep_growing }
}

// Takes in the node's free neighbors, and sends all the flow that it can to or from the others. It
// asks for a restart, and may stop early, if the steps run out or a depth would overflow.
fn Forest.grow(edit self, edit network: Network<Id>, node: Size) -> Next {
  proved require node < @nodes.size, @can_grow(network)
  proved require @overlooks_only(network, network.first_arc(node), network.end_arc(node))
  claim never panics
  claim terminates
  claim network.is_flow_from(old network) and @can_grow(network)
  claim @is_no_further_back(network, old self, old network)
  claim if result == :restart { @paths_filled > 0 } else { @overlooks_only(network, 0, 0) }

  side = @nodes[node].side
  if side == :free { return @next_by_steps() }

  for arc in network.first_arc(node)..network.end_arc(node) {
    invariant network.is_flow_from(old network) and @can_grow(network) and @nodes[node].side == side
    invariant @is_no_further_back(network, old self, old network)
    invariant @overlooks_only(network, arc, (old network).end_arc(node))

    @spend(1)
    neighbor = network.arcs[arc].head.int()
    flow_arc = if side == :source { arc } else { network.arcs[arc].twin.int() }
    while network.arcs[flow_arc].room > 0 {
      invariant network.is_flow_from(old network) and @can_grow(network)
      invariant @nodes[node].side == side and @is_no_further_back(network, old self, old network)
      invariant @overlooks_only(network, arc, (old network).end_arc(node))
      decreases @work_left(network)

      if @nodes[neighbor].side == side {
        if @is_shortcut(neighbor, node) { @attach(neighbor, node, flow_arc) }
        break
      }

      if @nodes[neighbor].side == :free {
        // An estimate can drift above any true depth. Starting again keeps it from overflowing.
        if @nodes[node].depth.int() == Id.most { return :restart }
        @attach(neighbor, node, flow_arc)
        @activate(neighbor)
        break
      }

      @fill_path(edit network, flow_arc)
      @adopt_orphans(network)
      if @nodes[node].side == :free or @is_out_of_steps() { return @next_by_steps() }
    }
  }

  @next_by_steps()
}

// Whether the parent is nearer to a root, by an estimate that's at least as fresh. No descendant of
// the node can pass this test, so taking the shortcut never makes a cycle.
fn Forest.is_shortcut(self, node: Size, parent: Size) -> Bool {
  @nodes[node].stamp <= @nodes[parent].stamp
    and @nodes[node].depth.int() > @nodes[parent].depth.int()
}

fn Forest.attach(edit self, node: Size, parent: Size, tree_arc: Size) {
  Node { side, depth, stamp, .. } = @nodes[parent]
  @nodes[node] = Node {
    ..@nodes[node],
    side,
    role: :child,
    parent: Id.store(parent),
    tree_arc: Id.store(tree_arc),
    depth: Id.store(depth.int() + 1),
    stamp,
  }
}

fn Forest.activate(edit self, node: Size) {
  if @nodes[node].is_active { return }
  @nodes[node].is_active = true
  @active.push_back(node)
}

// Sends as much as fits from one root to another, by way of an arc that joins their trees.
fn Forest.fill_path(edit self, edit network: Network<Id>, bridge: Size) {
  proved require @is_whole(network), @work_left(network) <= max_amount
  proved require bridge < network.arcs.size, network.arcs[bridge].room > 0
  proved require @nodes[network.wires[bridge].tail].side == :source
  proved require @nodes[network.wires[bridge].head].side == :sink
  claim never panics
  claim terminates
  claim @is_adopting(network, none) and is_shaken(old @nodes, @nodes)
  claim network.is_flow_from(old network)
  claim @paths_filled > 0 and @work_left(network) < (old self).work_left(old network)
  claim every arc in 0..network.arcs.size {
    if is_overlooked(@nodes, network.wires, network.arcs, arc) {
      is_overlooked(old @nodes, network.wires, old network.arcs, arc)
    }
  }

  head = network.arcs[bridge].head.int()
  tail = network.arcs[network.arcs[bridge].twin.int()].head.int()
  amount =
    min(network.arcs[bridge].room, min(@room_to_root(network, tail), @room_to_root(network, head)))
  network.send(bridge, amount)
  proof path_is_untouched(old @nodes, old network, @nodes, network, tail, amount)
  @send_to_root(edit network, tail, amount)
  proof path_is_untouched(old @nodes, old network, @nodes, network, head, amount)
  @send_to_root(edit network, head, amount)
  @paths_filled += 1
}

fn Forest.room_to_root(self, network: Network<Id>, start: Size) -> Int {
  proved require network.imbalance() <= max_amount
  proved require @is_whole(network), start < @nodes.size, @nodes[start].side != :free
  claim never panics
  claim terminates
  claim 0 < result <= path_room(@nodes, network, start)

  var node = start, room = Int.max_value()
  while @nodes[node].role == :child {
    invariant node < @nodes.size and @nodes[node].side != :free and room > 0
    invariant min(room, path_room(@nodes, network, node)) <= path_room(@nodes, network, start)
    decreases true_depth(@nodes, node)

    room = min(room, network.arcs[@nodes[node].tree_arc.int()].room)
    node = @nodes[node].parent.int()
  }

  min(room, network.excess[node].abs())
}

// Orphans go to the front, so that those nearest to the root are adopted first.
fn Forest.send_to_root(edit self, edit network: Network<Id>, start: Size, amount: Int) {
  spec side = (old @nodes)[start].side
  spec owed = if side == :source { amount } else { -amount }

  proved require @is_sound(network), lists_orphans(@orphans.items(), @nodes, none)
  proved require start < @nodes.size, side != :free, 0 < amount <= path_room(@nodes, network, start)
  claim never panics
  claim terminates
  claim @is_sound(network) and lists_orphans(@orphans.items(), @nodes, none)
  claim changes_one_side(old @nodes, old network, @nodes, network, side)
  claim network.imbalance() == (old network).imbalance() - amount
  claim is_flow_but_for(old network, network, start, owed)

  cost = step_cost(@nodes[start].depth.int())
  var node = start
  while @nodes[node].role == :child {
    invariant node < @nodes.size and @nodes[node].side == side
    invariant @is_sound(network) and lists_orphans(@orphans.items(), @nodes, none)
    invariant changes_one_side(old @nodes, old network, @nodes, network, side)
    invariant amount <= path_room(@nodes, network, node)

    // The amount has got from `start` as far as `node`.
    invariant every at in 0..network.excess.size {
      network.held(at)
        == (old network).held(at)
          + (if at == start { owed } else { 0 })
          - (if at == node { owed } else { 0 })
    }

    decreases true_depth(old @nodes, node)

    spec nodes_before = @nodes
    spec network_before = network
    tree_arc = @nodes[node].tree_arc.int()
    network.send(tree_arc, amount)
    @spend(1, cost)
    if network.arcs[tree_arc].room == 0 {
      @nodes[node].role = :orphan
      @orphans.push_front(node)
    }

    proof path_is_untouched(
      nodes_before,
      network_before,
      @nodes,
      network,
      @nodes[node].parent.int(),
      amount,
    )
    node = @nodes[node].parent.int()
  }

  network.add_excess(node, if @nodes[node].side == :source { -amount } else { amount })
  if network.excess[node] == 0 {
    @nodes[node].role = :orphan
    @orphans.push_front(node)
  }
}

// One path can make many orphans, and each may walk a long way to look for a root. So if the steps
// run out, the rest are just freed.
fn Forest.adopt_orphans(edit self, network: Network<Id>) {
  proved require network.arcs.size > 0, @is_adopting(network, none)
  claim never panics
  claim terminates
  claim @is_whole(network) and is_repair(old @nodes, @nodes, network)

  while @orphans.pop_front() is some(orphan) {
    invariant @is_adopting(network, none) and is_repair(old @nodes, @nodes, network)

    // An orphan is freed or made fresh, and then it can't become an orphan again.
    decreases stale_count(@nodes, @paths_filled)

    if @is_out_of_steps() { @release(network, orphan) } else { @adopt(network, orphan) }
  }
}

// Gives an orphan a parent that's near a root, or frees it if no neighbor can reach one. The scan
// begins at the parent that it lost, and stops at one that's as good. Otherwise a node with very
// many neighbors would scan them all for each path that goes through it.
fn Forest.adopt(edit self, network: Network<Id>, orphan: Size) {
  proved require network.arcs.size > 0
  proved require @is_adopting(network, orphan), orphan < @nodes.size, @nodes[orphan].is_orphan()
  claim never panics
  claim terminates
  claim @is_adopting(network, none)
  claim is_repair(old @nodes, @nodes, network)
  claim stale_count(@nodes, @paths_filled) < stale_count(old @nodes, @paths_filled)

  (first, end) = (network.first_arc(orphan), network.end_arc(orphan))
  var arc = @tree_arc_for(network, orphan, @nodes[orphan].tree_arc.int()), best_depth = Id.most
  for _ in first..end {
    invariant @is_adopting(network, orphan) and @nodes[orphan].is_orphan()
    invariant is_repair(old @nodes, @nodes, network)
    invariant stale_count(@nodes, @paths_filled) <= stale_count(old @nodes, @paths_filled)
    invariant arc < network.arcs.size
    invariant best_depth == Id.most or @has_candidate(network, orphan)

    // A hub has very many neighbors, and each may walk a long way to look for a root.
    if @is_out_of_steps() { break }

    arc = if first <= arc + 1 < end { arc + 1 } else { first }
    @spend(1)
    neighbor = network.arcs[arc].head.int()
    if @nodes[neighbor].side != @nodes[orphan].side { continue }
    tree_arc = @tree_arc_for(network, orphan, arc)
    if network.arcs[tree_arc].room == 0 { continue }
    depth = @measure_depth(neighbor) else continue
    if depth >= best_depth { continue }

    best_depth = depth
    @nodes[orphan].parent = Id.store(neighbor)
    @nodes[orphan].tree_arc = Id.store(tree_arc)
    if depth < @nodes[orphan].depth.int() { break }
  }

  if best_depth == Id.most {
    @release(network, orphan)
  } else {
    @attach(orphan, @nodes[orphan].parent.int(), @nodes[orphan].tree_arc.int())
  }
}

// Frees an orphan. Its children become orphans, and the neighbors that could take it in again
// become active.
fn Forest.release(edit self, network: Network<Id>, orphan: Size) {
  proved require @is_adopting(network, orphan), orphan < @nodes.size, @nodes[orphan].is_orphan()
  claim never panics
  claim terminates
  claim @is_adopting(network, none)
  claim is_repair(old @nodes, @nodes, network)
  claim stale_count(@nodes, @paths_filled) < stale_count(old @nodes, @paths_filled)

  for arc in network.first_arc(orphan)..network.end_arc(orphan) {
    invariant @is_adopting(network, orphan) and @nodes[orphan].is_orphan()
    invariant is_shaken(old @nodes, @nodes)
    invariant every done in 0..arc {
      if network.wires[done].tail == orphan { is_let_go(@nodes, network, done) }
    }

    neighbor = network.arcs[arc].head.int()
    if @nodes[neighbor].side != @nodes[orphan].side { continue }
    if network.arcs[@tree_arc_for(network, orphan, arc)].room > 0 { @activate(neighbor) }
    if @nodes[neighbor].role == :child and @nodes[neighbor].parent.int() == orphan {
      @nodes[neighbor].role = :orphan
      @orphans.push_back(neighbor)
    }
  }

  @nodes[orphan].side = :free
}

// The tree arc that a node would have if its parent were at the head of this arc of its own. Given
// that tree arc, it returns the node's own.
fn Forest.tree_arc_for(self, network: Network<Id>, node: Size, arc: Size) -> Size {
  if @nodes[node].side == :source { network.arcs[arc].twin.int() } else { arc }
}

// Returns a node's true depth, or none if it hangs from an orphan. It stamps the nodes on the way,
// so that the next walk can stop at them.
fn Forest.measure_depth(edit self, start: Size) -> Size? {
  spec before = old @nodes

  proved require start < @nodes.size < Id.most, @nodes[start].side != :free
  proved require are_ordered(@nodes, @paths_filled), fresh_are_exact(@nodes, @paths_filled)
  claim never panics
  claim terminates
  claim is_restamped(before, @nodes, @paths_filled)
  claim are_ordered(@nodes, @paths_filled) and fresh_are_exact(@nodes, @paths_filled)
  claim stale_count(@nodes, @paths_filled) <= stale_count(before, @paths_filled)
  claim if result is some(depth) {
    @nodes[start].stamp == @paths_filled and @nodes[start].depth.int() == depth
  }

  proof depth_is_bounded(before, start)
  var top = start, steps: Size = 0
  while @nodes[top].role == :child and @nodes[top].stamp != @paths_filled {
    invariant top < before.size and before[top].side != :free
    invariant top_of(before, @paths_filled, top) == top_of(before, @paths_filled, start)
    invariant true_depth(before, top) + steps == true_depth(before, start)
    decreases true_depth(before, top)

    top = @nodes[top].parent.int()
    steps += 1
  }

  @spend(steps, step_cost(steps))
  if @nodes[top].role == :orphan { return none }
  proof fresh_depth_is_true(before, @paths_filled, top)
  @nodes[top].stamp = @paths_filled

  var node = start, depth = @nodes[top].depth.int() + steps
  while node != top {
    invariant top_of(before, @paths_filled, node) == top and depth == true_depth(before, node)
    invariant is_stamped_below(before, @nodes, @paths_filled, node)
    invariant node == start or @nodes[start].stamp == @paths_filled
    decreases depth

    @nodes[node].stamp = @paths_filled
    @nodes[node].depth = Id.store(depth)
    node = @nodes[node].parent.int()
    depth -= 1
  }

  proof stamping_keeps_order(before, @nodes, @paths_filled, top)
  @nodes[start].depth.int()
}

// The claims are written in terms of these definitions, which are never compiled.

// Whether a set has every node that has excess to send, and no arc with room leaves it.
pub spec fn is_closed<Id: Stored>(network: Network<Id>, set: [Bool]) -> Bool {
  network.has_no_way_out(set) and every node, excess in network.excess { excess <= 0 or set[node] }
}

// Whether this is the least closed set, and none of it can absorb anything, so no more could flow.
pub spec fn is_least_cut<Id: Stored>(network: Network<Id>, set: [Bool]) -> Bool {
  is_closed(network, set)
    and (every node, excess in network.excess { excess >= 0 or not set[node] })
    and every other: List<Bool> {
      if is_closed(network, other) {
        every node, is_in in set { other[node] or not is_in }
      }
    }
}
