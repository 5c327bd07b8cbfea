// A cut works on arcs, and a move on edges. These lemmas go from one to the other.

part of network

proof fn sending_moves_flow(before: Network, after: Network, arc: Int, amount: Int) {
  require 0 <= arc < before.arcs.size
  require after.wires == before.wires, after.forward_arcs == before.forward_arcs

  spec wire = before.wires[arc]

  require is_sent(before.arcs, after.arcs, arc, wire.twin, amount)

  claim after.capacities() == before.capacities()
  claim every node in 0..before.excess.size {
    after.held(node) == before.held(node) - outflow(wire, node, amount)
  }

  unfold are_numbered(before.wires, before.forward_arcs)
  change = if before.forward_arcs[wire.edge] == arc { -amount } else { amount }
  rooms = before.forward_rooms()
  prove after.forward_rooms() == rooms.with_item_at(wire.edge, rooms[wire.edge] + change)
  prove every node in 0..before.excess.size {
    after.held(node) == before.held(node) - outflow(wire, node, amount)
  } by {
    sum_differs_at(
      range_list(0, rooms.size),
      wire.edge,
      edge => held_on(before.wires, before.forward_arcs, after.forward_rooms(), node, edge),
      edge => held_on(before.wires, before.forward_arcs, rooms, node, edge),
    )
  }
}

pub proof fn edges_hold_their_flow(network: Network) {
  claim every edge, room in network.forward_rooms() { 0 <= room <= network.capacities()[edge] }
}

// What `Network.held` would be, if there were only the first `done` edges.
pub spec fn held_among(ends: [(Size, Size)], rooms: [Int], node: Int, done: Int) -> Int {
  require 0 <= done <= ends.size, rooms.size == ends.size

  if done == 0 { return 0 }
  (from, to) = ends[done - 1]
  held_among(ends, rooms, node, done - 1)
    + (if node == from { rooms[done - 1] } else { 0 })
    - (if node == to { rooms[done - 1] } else { 0 })
}

pub proof fn held_by_edges(network: Network, ends: [(Size, Size)], node: Int) {
  require network.is_for(network.excess.size, ends)
  claim network.held(node) == held_among(ends, network.forward_rooms(), node, ends.size)

  rooms = network.forward_rooms()
  prove every done in 0..=ends.size {
    held_among(ends, rooms, node, done) == range_list(0, done)
      .sum(edge => held_on(network.wires, network.forward_arcs, rooms, node, edge))
  }
}

// The room on whichever of an edge's arcs leaves the set.
pub spec fn room_leaving(set: [Bool], from: Int, to: Int, forward: Int, capacity: Int) -> Int {
  if set.get(from) == set.get(to) {
    0
  } else if set.get(from) == true {
    forward
  } else {
    capacity - forward
  }
}

pub proof fn ways_out_are_edges(network: Network, ends: [(Size, Size)], set: [Bool]) {
  require network.is_for(set.size, ends)

  spec rooms = network.forward_rooms()
  spec capacities = network.capacities()
  claim network.has_no_way_out(set) == every edge, pair in ends {
    room_leaving(set, pair.0, pair.1, rooms[edge], capacities[edge]) == 0
  }

  unfold are_numbered(network.wires, network.forward_arcs)
  prove every edge, pair in ends {
    arc = network.forward_arcs[edge]
    network.wires[arc].tail == pair.0
      and network.wires[arc].head == pair.1
      and rooms[edge] == network.room(arc)
      and capacities[edge] == rooms[edge] + network.room(network.wires[arc].twin)
  }

  prove every arc, wire in network.wires {
    pair = ends[wire.edge]
    if set[wire.tail] and not set[wire.head] {
      network.room(arc)
        == room_leaving(set, pair.0, pair.1, rooms[wire.edge], capacities[wire.edge])
    }
  }
}
