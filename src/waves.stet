// Moves excess in bulk, by Hochbaum's pseudoflow method.
//
// A search for paths pays for a path's whole length, however little it carries. In a wave, a load
// goes as far as there's room and waits there, so amounts that go the same way merge and share the
// cost. The arcs that have carried a load join the nodes into trees, and only a root has any
// excess. A wave needn't reach a maximum flow, since cut.stet finishes whatever is left.

import ./network { Network, Sign, max_amount }
import ./stored { Stored }

// The heights go stale as arcs fill, and then a way down takes ever more steps to find. So a wave
// has only this many steps for each node and arc, but wins some back with each descent.
const steps_per_item = 4
const steps_per_descent = 200

// A node's `height` estimates how far it is from one that can absorb a load, and `up` is the arc to
// its parent, which is no higher. Its scan has got as far as `next_arc`, but has to come back to
// `missed_arc`, where it has gained a child since.
type Node<Id: Stored> {
  height: Id,
  up: Id? = none,
  next_arc: Id,
  missed_arc: Id? = none,
  is_queued: Bool = false,
}

// A root that has a load. The highest goes first.
data Turn { height: Size, root: Size }

// `counts` has the number of nodes at each height. `path` has the arcs from the root whose turn it
// is to the node that's being scanned.
type Wave<Id: Stored> {
  sign: Sign,
  nodes: List<Node<Id>>,
  counts: List<Int>,
  turns: Heap<Turn> = Heap(),
  path: List<Size> = [],
  steps_left: Int = 0,
}

// A wave that has finished leaves no load with a way to go. One that gave up may leave some.
pub type Ending = finished | gave_up

// Moves the loads that have this sign.
pub fn run<Id: Stored>(edit network: Network<Id>, sign: Sign) -> Ending {
  proved require network.imbalance() <= max_amount
  claim never panics
  claim terminates
  claim network.is_flow_from(old network) and network.imbalance() <= (old network).imbalance()

  size = network.excess.size + network.arcs.size
  var wave = Wave<Id>.new(network, sign), descents = 0
  wave.steps_left = steps_per_item * size
  while descents < size and wave.take_step() {
    invariant wave.fits(network) and wave.steps_left <= steps_per_item * size
    invariant network.is_flow_from(old network) and network.imbalance() <= (old network).imbalance()
    decreases (size - descents, wave.steps_left)

    Turn { height, root, .. } = wave.turns.pop(goes_before) else return :finished
    wave.nodes[root].is_queued = false
    if height > 0 and wave.counts[height - 1] == 0 {
      wave.strand(network, root)
    } else if wave.find_way_down(network, root) {
      descents += 1
      wave.steps_left = min(wave.steps_left + steps_per_descent, steps_per_item * size)
      wave.descend(edit network, root)
    } else {
      wave.enqueue(root)
    }
  }

  :gave_up
}

fn goes_before(a: Turn, b: Turn) -> Bool { a.height > b.height }

// Finds the true heights, by a breadth-first search. Each node starts as a tree of its own.
fn Wave.new(network: Network<Id>, sign: Sign) -> Wave<Id> {
  claim never panics
  claim terminates
  claim result.fits(network)

  count = network.excess.size
  nodes = List.filled_by(count, node => Node {
    height: Id.store(count),
    next_arc: Id.store(network.first_arc(node)),
  })

  var wave = Wave { sign, nodes, counts: List.filled(count, 0) + [count] }, found = List<Size>()
  for node in 0..count {
    invariant wave.fits(network) and every listed in found { listed < count }

    if not network.has_load(sign.opposite(), node) { continue }
    wave.set_height(node, 0)
    found.push(node)
  }

  // No node is found twice, so there's a turn for each.
  for turn in 0..count {
    invariant wave.fits(network) and every listed in found { listed < count }

    node = found.get(turn) else break
    if network.has_load(sign, node) { wave.enqueue(node) }
    for arc in network.first_arc(node)..network.end_arc(node) {
      invariant wave.fits(network) and every listed in found { listed < count }

      neighbor = network.arcs[arc].head.int()
      if wave.height(neighbor) != count or network.room_for(sign.opposite(), arc) == 0 { continue }
      wave.set_height(neighbor, wave.height_above(node))
      found.push(neighbor)
    }
  }

  wave
}

// Searches the lowest part of a tree for an arc that has room and leads down, and leaves the way to
// it in `path`. Each node that has none, and no child as low as itself, rises by one.
fn Wave.find_way_down(edit self, network: Network<Id>, root: Size) -> Bool {
  proved require @fits(network), root < @nodes.size
  claim never panics
  claim terminates
  claim @fits(network) and @steps_left <= old @steps_left

  height = @height(root)
  var node = root
  @path.clear()
  while @take_step() {
    invariant @fits(network) and @steps_left <= old @steps_left and node < @nodes.size
    decreases @steps_left

    arc = @nodes[node].next_arc.int()
    if arc < network.end_arc(node) {
      neighbor = network.arcs[arc].head.int()
      if @height(neighbor) == height - 1 and network.room_for(@sign, arc) > 0 {
        @path.push(arc)
        return true
      }

      if @height(neighbor) == height and @leads_to_child(network, arc) {
        @path.push(arc)
        node = neighbor
      } else {
        @nodes[node].next_arc = Id.store(arc + 1)
      }
    } else if @nodes[node].missed_arc.take() is some(missed) {
      @nodes[node].next_arc = missed
    } else {
      @set_height(node, @height_above(node))
      @nodes[node].next_arc = Id.store(network.first_arc(node))
      last = @path.pop() else break
      node = network.arcs[network.arcs[last].twin.int()].head.int()
    }
  }

  false
}

// Hangs a tree from the node at the end of `path`, and carries its load toward the new root.
fn Wave.descend(edit self, edit network: Network<Id>, root: Size) {
  proved require @fits(network), root < @nodes.size, network.imbalance() <= max_amount
  claim never panics
  claim terminates
  claim @fits(network) and @steps_left <= old @steps_left
  claim network.is_flow_from(old network) and network.imbalance() <= (old network).imbalance()

  var node = root
  for step in 0..@path.size {
    invariant @fits(network) and @steps_left <= old @steps_left and node < @nodes.size
    invariant network.is_flow_from(old network) and network.imbalance() <= (old network).imbalance()

    arc = @path[step]
    @pass_up(edit network, node, arc)
    node = network.arcs[arc].head.int()
    back = network.arcs[arc].twin
    if step + 1 < @path.size and back.int() < @nodes[node].next_arc.int() {
      @nodes[node].missed_arc = Id.store(min(back.int(), (@nodes[node].missed_arc else back).int()))
    }
  }

  while network.has_load(@sign, node) and @take_step() {
    invariant @fits(network) and @steps_left <= old @steps_left and node < @nodes.size
    invariant network.is_flow_from(old network) and network.imbalance() <= (old network).imbalance()
    decreases @steps_left

    up = @nodes[node].up else return @enqueue(node)
    @pass_up(edit network, node, up.int())
    node = network.arcs[up.int()].head.int()
  }
}

// Makes this the node's arc to its parent, and passes any load along it. If some is left, the node
// becomes a root instead.
fn Wave.pass_up(edit self, edit network: Network<Id>, node: Size, arc: Size) {
  proved require @fits(network), node < @nodes.size, arc < network.arcs.size
  proved require network.imbalance() <= max_amount
  claim never panics
  claim @fits(network)
  claim network.is_flow_from(old network) and network.imbalance() <= (old network).imbalance()

  if network.has_load(@sign, node) { network.pass_excess(arc) }
  if network.has_load(@sign, node) {
    @nodes[node].up = none
    @enqueue(node)
  } else {
    @nodes[node].up = Id.store(arc)
  }
}

// Gives up on a tree that has no way down, because no node is at the height below its root.
fn Wave.strand(edit self, network: Network<Id>, root: Size) {
  proved require @fits(network), root < @nodes.size
  claim never panics
  claim terminates
  claim @fits(network) and @steps_left <= old @steps_left

  var left: List<Size> = [root]
  while @take_step() and left.pop() is some(node) {
    invariant @fits(network) and every listed in left { listed < @nodes.size }
    decreases @steps_left

    @set_height(node, @nodes.size)
    for arc in network.first_arc(node)..network.end_arc(node) {
      if @leads_to_child(network, arc) { left.push(network.arcs[arc].head.int()) }
    }
  }
}

fn Wave.enqueue(edit self, root: Size) {
  if @height(root) == @nodes.size or replace(edit @nodes[root].is_queued, true) { return }
  @turns.push(Turn { height: @height(root), root }, goes_before)
}

fn Wave.leads_to_child(self, network: Network<Id>, arc: Size) -> Bool {
  @nodes[network.arcs[arc].head.int()].up == network.arcs[arc].twin
}

fn Wave.height(self, node: Size) -> Size { @nodes[node].height.int() }

// The greatest height is the number of nodes, and a node that's there has no way down.
fn Wave.height_above(self, node: Size) -> Size { min(@height(node) + 1, @nodes.size) }

fn Wave.set_height(edit self, node: Size, height: Size) {
  @counts[@height(node)] -= 1
  @counts[height] += 1
  @nodes[node].height = Id.store(height)
}

// Returns false, and takes none, if the steps have run out.
fn Wave.take_step(edit self) -> Bool {
  if @steps_left <= 0 { return false }
  @steps_left -= 1
  true
}

// The proofs only show that a wave ends, without a panic, and leaves a flow.
spec fn Wave.fits(self, network: Network<Id>) -> Bool {
  @nodes.size == network.excess.size
    and are_counted(@nodes, @counts)
    and (every node in @nodes {
      if node.up is some(up) { up.int() < network.arcs.size }
    })
    and (every turn in @turns.items() { turn.root < @nodes.size and turn.height <= @nodes.size })
    and every arc in @path { arc < network.arcs.size }
}

spec fn are_counted<Id: Stored>(nodes: [Node<Id>], counts: [Int]) -> Bool {
  counts.size == nodes.size + 1
    and (every node in nodes { node.height.int() <= nodes.size })
    and every height, count in counts { count == nodes.count(node => node.height.int() == height) }
}
