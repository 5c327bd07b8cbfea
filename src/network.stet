// A flow network whose shape is fixed, so that one can be used again for each move.

part proofs/flow, proofs/wiring

import ./stored { Narrow, Stored }

// The most room on an edge's two arcs together, and the most that a network's excesses may add up
// to, ignoring signs. A move needs twice its problem's `max_total`.
pub const max_amount = 2_000_000_000_000_000_000

// One direction of an edge. `room` is how much more can flow to `head`, and `twin` is the arc that
// goes the other way.
pub data Arc<Id: Stored> { head: Id, twin: Id, room: Int }

// Excess is moved in bulk one sign at a time, and what a node has of that sign is its load.
pub type Sign = positive | negative

pub fn Sign.opposite(self) -> Sign {
  if self == :positive { :negative } else { :positive }
}

// Whether this much excess is a load.
pub fn Sign.matches(self, excess: Int) -> Bool {
  if self == :positive { excess > 0 } else { excess < 0 }
}

// What the proofs know of an arc, apart from its room. It goes from `tail` to `head`.
pub data Wire { tail: Size, head: Size, twin: Size, edge: Size }

// A node's arcs lie together, from its place in `first_arcs` up to the next node's. Its `excess` is
// what it has yet to send, and is negative if it can still absorb some. An `Id` holds the number of
// a node or an arc.
pub type Network<Id: Stored = Narrow> {
  pub readonly arcs: List<Arc<Id>>,
  pub readonly excess: List<Int>,
  first_arcs: List<Id>,
  forward_arcs: List<Size>,
  pub readonly wires: ProofOnly<List<Wire>>,
}
  claim @excess.size < Id.most and @first_arcs.size == @excess.size + 1
  claim @arcs.size <= Id.most and follows_wires(@arcs, @wires)
  claim are_paired(@wires, @excess.size)
  claim are_grouped(@wires, @first_arcs.map(arc => arc.int()))
  claim are_numbered(@wires, @forward_arcs)
  claim rooms_fit(@arcs, @wires)

// Makes a network with an edge for each pair of nodes. It has no room and no excess.
pub fn Network.new(node_count: Size, ends: [(Size, Size)]) -> Network<Id> {
  require node_count < Id.most, 2 * ends.size <= Id.most
  proved require are_nodes(ends, node_count)
  claim never panics
  claim result.is_for(node_count, ends)

  first_arcs = find_first_arcs(node_count, ends)
  var arcs = List.filled(2 * ends.size, Arc { head: Id.store(0), twin: Id.store(0), room: 0 })
  var next_arcs = copy first_arcs, forward_arcs = List<Size>()
  spec var wires = arcs.map(_ => Wire { tail: 0, head: 0, twin: 0, edge: 0 })
  proof first_arcs_rise(ends, first_arcs)
  for edge, (from, to) in ends {
    // Each node has used one place for each of its arcs among the edges so far.
    invariant arcs.size == 2 * ends.size and follows_wires(arcs, wires)
    invariant forward_arcs.size == edge and next_arcs.size == node_count + 1
    invariant every node in 0..node_count {
      next_arcs[node] == first_arcs[node] + degree(ends[..edge], node)
    }

    invariant are_placed(ends, wires, first_arcs, next_arcs, forward_arcs)

    proof edge_has_places(ends, first_arcs, edge)
    spec next_before = next_arcs
    forward = next_arcs[from]
    next_arcs[from] += 1
    backward = next_arcs[to]
    next_arcs[to] += 1
    arcs[forward] = Arc { head: Id.store(to), twin: Id.store(backward), room: 0 }
    arcs[backward] = Arc { head: Id.store(from), twin: Id.store(forward), room: 0 }
    proof placing_an_edge(
      ends, wires, first_arcs, next_before, next_arcs, forward_arcs, forward, backward,
    )
    spec wires = with_edge(wires, edge, from, to, forward, backward)
    forward_arcs.push(forward)
  }

  proof all_are_placed(ends, wires, first_arcs, next_arcs, forward_arcs)
  stored_first_arcs = first_arcs.map(arc => Id.store(arc))
  prove stored_first_arcs.map(arc => arc.int()) == first_arcs
  Network {
    arcs,
    excess: List.filled(node_count, 0),
    first_arcs: stored_first_arcs,
    forward_arcs,
    wires: proof_only(wires),
  }
}

fn find_first_arcs(node_count: Size, ends: [(Size, Size)]) -> List<Size> {
  proved require are_nodes(ends, node_count)
  claim never panics
  claim result.size == node_count + 1 and are_first_arcs(ends, result)

  var first_arcs = List<Size>.filled(node_count + 1, 0)
  for edge, (from, to) in ends {
    // Each node's arcs so far are counted in the place after its own.
    invariant every node, count in first_arcs {
      count == degree(ends[..edge], node - 1) and count <= 2 * edge
    }

    first_arcs[from + 1] += 1
    first_arcs[to + 1] += 1
  }

  for node in 0..node_count {
    invariant every other, count in first_arcs {
      count == if other <= node { arcs_before(ends, other) } else { degree(ends, other - 1) }
    }

    first_arcs[node + 1] += first_arcs[node]
  }

  first_arcs
}

pub fn Network.set_excess(edit self, node: Int, excess: Int) { @excess[node] = excess }

pub fn Network.set_room(edit self, edge: Int, forward: Int, backward: Int) {
  require forward >= 0, backward >= 0
  proved require 0 <= edge < @edge_count(), forward + backward <= max_amount
  claim never panics
  claim @forward_rooms() == (old self).forward_rooms().with_item_at(edge, forward)
  claim @capacities() == (old self).capacities().with_item_at(edge, forward + backward)

  arc = @forward_arcs[edge]
  @arcs[arc].room = forward
  @arcs[@arcs[arc].twin.int()].room = backward
}

pub fn Network.forward_room(self, edge: Int) -> Int { @arcs[@forward_arcs[edge]].room }

pub fn Network.first_arc(self, node: Size) -> Size { @first_arcs[node].int() }

pub fn Network.end_arc(self, node: Size) -> Size {
  require node < @excess.size
  claim never panics
  claim are_arcs_of(@wires, node, @first_arc(node), result)

  @first_arcs[node + 1].int()
}

// Sends flow along one arc of a path. The nodes at the path's ends need `add_excess` too.
pub fn Network.send(edit self, arc: Size, amount: Int) {
  spec wire = (old @wires)[arc]
  spec before = old @arcs

  proved require arc < @arcs.size, -@arcs[wire.twin].room <= amount <= @arcs[arc].room
  claim never panics
  claim is_sent(before, @arcs, arc, wire.twin, amount)
  claim @capacities() == (old self).capacities()
  claim every node in 0..@excess.size {
    @held(node) == (old self).held(node) - outflow(wire, node, amount)
  }

  @arcs[arc].room -= amount
  @arcs[@arcs[arc].twin.int()].room += amount
  proof sending_moves_flow(old self, self, arc, amount)
}

pub fn Network.add_excess(edit self, node: Size, amount: Int) { @excess[node] += amount }

pub fn Network.has_load(self, sign: Sign, node: Size) -> Bool { sign.matches(@excess[node]) }

// How much excess of this sign could pass along an arc. A shortfall moves against the flow.
pub fn Network.room_for(self, sign: Sign, arc: Size) -> Int {
  @arcs[if sign == :positive { arc } else { @arcs[arc].twin.int() }].room
}

// Passes as much as fits of the excess at an arc's tail to its head, whichever its sign.
pub fn Network.pass_excess(edit self, arc: Size) {
  proved require arc < @arcs.size, @imbalance() <= max_amount
  claim never panics
  claim @is_flow_from(old self) and @imbalance() <= (old self).imbalance()

  (head, twin, room) = (@arcs[arc].head.int(), @arcs[arc].twin.int(), @arcs[arc].room)
  tail = @arcs[twin].head.int()
  amount = @excess[tail].clamp(-@arcs[twin].room, room)
  @send(arc, amount)
  @excess[tail] -= amount
  @excess[head] += amount
}

// The claims are written in terms of these definitions, which are never compiled.

pub spec fn are_nodes(ends: [(Size, Size)], node_count: Int) -> Bool {
  every pair in ends { pair.0 < node_count and pair.1 < node_count }
}

pub spec fn Network.edge_count(self) -> Int { @forward_arcs.size }

pub spec fn Network.is_for(self, node_count: Int, ends: [(Size, Size)]) -> Bool {
  @excess.size == node_count
    and @edge_count() == ends.size
    and every edge, pair in ends { @joins(edge, pair.0, pair.1) }
}

spec fn Network.joins(self, edge: Int, from: Int, to: Int) -> Bool {
  @forward_arcs.get(edge) is some(arc)
    and @wires.get(arc) is some(wire)
    and wire.tail == from
    and wire.head == to
}

spec fn follows_wires<Id: Stored>(arcs: [Arc<Id>], wires: [Wire]) -> Bool {
  arcs.size == wires.size and every at, arc in arcs {
    arc.head.int() == wires[at].head and arc.twin.int() == wires[at].twin
  }
}

// Each arc has a twin, which joins the same nodes the other way.
spec fn are_paired(wires: [Wire], node_count: Int) -> Bool {
  every arc, wire in wires {
    wire.tail < node_count
      and wire.head < node_count
      and wire.twin < wires.size
      and wire.twin != arc
      and wires[wire.twin].twin == arc
      and wires[wire.twin].tail == wire.head
      and wires[wire.twin].head == wire.tail
  }
}

// A node's arcs are just those from its first arc up to the next node's.
spec fn are_grouped(wires: [Wire], first_arcs: [Size]) -> Bool {
  opaque

  every node in 0..first_arcs.size - 1 {
    are_arcs_of(wires, node, first_arcs[node], first_arcs[node + 1])
  }
}

pub spec fn are_arcs_of(wires: [Wire], node: Int, first: Int, end: Int) -> Bool {
  first <= end <= wires.size
    and every arc, wire in wires { (wire.tail == node) == (first <= arc < end) }
}

// An edge's arcs are just its forward arc and that one's twin.
spec fn are_numbered(wires: [Wire], forward_arcs: [Size]) -> Bool {
  opaque

  (every edge, arc in forward_arcs { arc < wires.size and wires[arc].edge == edge })
    and every arc, wire in wires {
      wire.edge < forward_arcs.size
        and wire.twin < wires.size
        and wires[wire.twin].edge == wire.edge
        and (forward_arcs[wire.edge] == arc or forward_arcs[wire.edge] == wire.twin)
    }
}

spec fn rooms_fit<Id: Stored>(arcs: [Arc<Id>], wires: [Wire]) -> Bool {
  arcs.size == wires.size and every at, arc in arcs {
    0 <= arc.room <= max_amount
      and wires[at].twin < arcs.size
      and arc.room + arcs[wires[at].twin].room <= max_amount
  }
}

pub spec fn is_sent<Id: Stored>(
  before: [Arc<Id>],
  after: [Arc<Id>],
  arc: Int,
  twin: Int,
  amount: Int,
) -> Bool {
  after.size == before.size and every at in 0..after.size {
    after[at].room
      == before[at].room + if at == arc { -amount } else if at == twin { amount } else { 0 }
  }
}

pub spec fn Network.room(self, arc: Int) -> Int {
  if 0 <= arc < @arcs.size { @arcs[arc].room } else { 0 }
}

// For each edge, the room on its forward arc.
pub spec fn Network.forward_rooms(self) -> [Int] { forward_rooms_of(@arcs, @forward_arcs) }

spec fn forward_rooms_of<Id: Stored>(arcs: [Arc<Id>], forward_arcs: [Size]) -> [Int] {
  opaque

  claim result.size == forward_arcs.size

  forward_arcs.map(arc => arcs.get(arc)?.room else 0)
}

// For each edge, the room on its two arcs together.
pub spec fn Network.capacities(self) -> [Int] { capacities_of(@arcs, @forward_arcs) }

spec fn capacities_of<Id: Stored>(arcs: [Arc<Id>], forward_arcs: [Size]) -> [Int] {
  opaque

  claim result.size == forward_arcs.size

  forward_arcs.map(at => if arcs.get(at) is some(arc) {
    arc.room + (arcs.get(arc.twin.int())?.room else 0)
  } else {
    0
  })
}

// The forward room of the edges from a node, less that of the edges to it. Whatever flows out of
// the node lowers this, and whatever flows in raises it.
pub spec fn Network.held(self, node: Int) -> Int {
  held_by(@wires, @forward_arcs, @forward_rooms(), node)
}

spec fn held_by(wires: [Wire], forward_arcs: [Size], rooms: [Int], node: Int) -> Int {
  opaque

  range_list(0, rooms.size).sum(edge => held_on(wires, forward_arcs, rooms, node, edge))
}

spec fn held_on(wires: [Wire], forward_arcs: [Size], rooms: [Int], node: Int, edge: Int) -> Int {
  if forward_arcs.get(edge) is some(arc) and wires.get(arc) is some(wire) {
    outflow(wire, node, rooms.get(edge) else 0)
  } else {
    0
  }
}

// What a node loses when this amount goes along a wire.
pub spec fn outflow(wire: Wire, node: Int, amount: Int) -> Int {
  (if node == wire.tail { amount } else { 0 }) - (if node == wire.head { amount } else { 0 })
}

// What the excesses add up to, ignoring signs.
pub spec fn Network.imbalance(self) -> Int { total_size(@excess) }

pub spec fn total_size(amounts: [Int]) -> Int {
  claim result >= 0 and every amount in amounts { -result <= amount <= result }

  amounts.sum(amount => max(amount, -amount))
}

pub spec fn Network.has_shape_of(self, other: Network<Id>) -> Bool {
  @wires == other.wires
    and @first_arcs == other.first_arcs
    and @forward_arcs == other.forward_arcs
    and @capacities() == other.capacities()
}

// Whether sending flow could have made this network from the other, with no excess made or lost.
pub spec fn Network.is_flow_from(self, other: Network<Id>) -> Bool {
  @has_shape_of(other) and every node in 0..@excess.size {
    @excess[node] - @held(node) == other.excess[node] - other.held(node)
  }
}

pub spec fn Network.has_no_way_out(self, set: [Bool]) -> Bool {
  set.size == @excess.size
    and every arc, wire in @wires { @room(arc) == 0 or not set[wire.tail] or set[wire.head] }
}
