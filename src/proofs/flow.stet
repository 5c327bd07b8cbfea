// A cut works on arcs, and a move on edges. These lemmas go from one to the other.

part of network

proof fn sending_moves_flow<Id: Stored>(
  before: Network<Id>,
  after: Network<Id>,
  arc: Int,
  amount: Int,
) {
  require 0 <= arc < before.arcs.size
  require after.wires == before.wires, after.forward_arcs == before.forward_arcs

  spec wire = before.wires[arc]

  require is_sent(before.arcs, after.arcs, arc, wire.twin, amount)

  claim after.capacities() == before.capacities()
  claim every node in 0..before.excess.size {
    after.held(node) == before.held(node) - outflow(wire, node, amount)
  }

  change = if before.forward_arcs[wire.edge] == arc { -amount } else { amount }
  rooms = before.forward_rooms()
  prove after.forward_rooms() == rooms.with_item_at(wire.edge, rooms[wire.edge] + change)
  prove every node in 0..before.excess.size {
    after.held(node) == before.held(node) - outflow(wire, node, amount)
  } by {
    sum_differs_at(
      range_list(0, rooms.size),
      wire.edge,
      edge => held_on(before.wires, before.forward_arcs, after.forward_rooms(), node, edge),
      edge => held_on(before.wires, before.forward_arcs, rooms, node, edge),
    )
  }
}

pub proof fn edges_hold_their_flow<Id: Stored>(network: Network<Id>) {
  claim every edge, room in network.forward_rooms() { 0 <= room <= network.capacities()[edge] }
}

// What `Network.held` would be, if there were only the first `done` edges.
pub spec fn held_among(ends: [(Size, Size)], rooms: [Int], node: Int, done: Int) -> Int {
  require 0 <= done <= ends.size, rooms.size == ends.size

  if done == 0 { return 0 }
  (from, to) = ends[done - 1]
  held_among(ends, rooms, node, done - 1)
    + (if node == from { rooms[done - 1] } else { 0 })
    - (if node == to { rooms[done - 1] } else { 0 })
}

pub proof fn held_by_edges<Id: Stored>(network: Network<Id>, ends: [(Size, Size)], node: Int) {
  require network.is_for(network.excess.size, ends)
  claim network.held(node) == held_among(ends, network.forward_rooms(), node, ends.size)
}

// The room on whichever of an edge's arcs leaves the set.
pub spec fn room_leaving(set: [Bool], from: Int, to: Int, forward: Int, capacity: Int) -> Int {
  if set.get(from) == set.get(to) {
    0
  } else if set.get(from) == true {
    forward
  } else {
    capacity - forward
  }
}

pub proof fn ways_out_are_edges<Id: Stored>(
  network: Network<Id>,
  ends: [(Size, Size)],
  set: [Bool],
) {
  require network.is_for(set.size, ends)

  spec rooms = network.forward_rooms()
  spec capacities = network.capacities()
  claim network.has_no_way_out(set) == every edge, pair in ends {
    room_leaving(set, pair.0, pair.1, rooms[edge], capacities[edge]) == 0
  }
}
