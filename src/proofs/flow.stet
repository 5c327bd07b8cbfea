// What sending flow along an arc does to the edge that it belongs to.

part of network

proof fn sending_moves_flow(before: Network, after: Network, arc: Int, amount: Int) {
  require 0 <= arc < before.arcs.size
  require after.wires == before.wires, after.forward_arcs == before.forward_arcs

  spec wire = before.wires[arc]

  require is_sent(before.arcs, after.arcs, arc, wire.twin, amount)

  claim after.capacities() == before.capacities()
  claim every node in 0..before.excess.size {
    after.held(node) == before.held(node) - outflow(wire, node, amount)
  }

  unfold are_numbered(before.wires, before.forward_arcs)
  change = if before.forward_arcs[wire.edge] == arc { -amount } else { amount }
  rooms = before.forward_rooms()
  prove after.forward_rooms() == rooms.with_item_at(wire.edge, rooms[wire.edge] + change)
  prove every node in 0..before.excess.size {
    after.held(node) == before.held(node) - outflow(wire, node, amount)
  } by {
    sum_differs_at(
      range_list(0, rooms.size),
      wire.edge,
      edge => held_on(before.wires, before.forward_arcs, after.forward_rooms(), node, edge),
      edge => held_on(before.wires, before.forward_arcs, rooms, node, edge),
    )
  }
}
