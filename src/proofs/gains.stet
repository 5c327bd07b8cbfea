// Why a move's network always holds its nodes' gains, and why those never overflow.

part of expansion

spec fn own_gain(problem: Problem, labels: [Int], offers: [Int], node: Int) -> Int {
  problem.cost(node, label_at(labels, node)) - problem.cost(node, label_at(offers, node))
}

// What an edge costs if its ends take their labels from two labelings.
spec fn price(problem: Problem, edge: Edge, at_from: [Int], at_to: [Int]) -> Int {
  problem.penalty(edge, label_at(at_from, edge.from), label_at(at_to, edge.to))
}

spec fn exact_room(problem: Problem, labels: [Int], offers: [Int], edge: Edge) -> Int {
  price(problem, edge, offers, labels)
    + price(problem, edge, labels, offers)
    - price(problem, edge, labels, labels)
    - price(problem, edge, offers, offers)
}

// Each node's gain, counting the first `done` edges, if their forward arcs have these rooms.
spec fn gains_of(problem: Problem, labels: [Int], offers: [Int], rooms: [Int], done: Int) -> [Int] {
  require 0 <= done <= problem.edges.size, rooms.size == problem.edges.size
  claim result.size == problem.node_count

  if done == 0 {
    return range_list(0, problem.node_count).map(node => own_gain(problem, labels, offers, node))
  }

  (edge, forward) = (problem.edges[done - 1], rooms[done - 1])
  only_from = price(problem, edge, offers, labels)
  var gains = gains_of(problem, labels, offers, rooms, done - 1)
  gains[edge.from] += price(problem, edge, labels, labels) - only_from + forward
  gains[edge.to] += only_from - price(problem, edge, offers, offers) - forward
  gains
}

spec fn can_offer(problem: Problem, labels: [Int], offers: [Int]) -> Bool {
  problem.is_labeling(labels)
    and problem.is_labeling(offers)
    and every edge in problem.edges { exact_room(problem, labels, offers, edge) >= 0 }
}

spec fn is_loaded<Id: Stored>(
  problem: Problem,
  labels: [Int],
  offers: [Int],
  network: Network<Id>,
) -> Bool {
  is_network_for(problem, network)
    and network.excess
      == gains_of(problem, labels, offers, network.forward_rooms(), problem.edges.size)
    and rooms_fit(problem, labels, offers, network.forward_rooms())
    and every index, edge in problem.edges {
      network.capacities()[index] == exact_room(problem, labels, offers, edge)
    }
}

spec fn rooms_fit(problem: Problem, labels: [Int], offers: [Int], rooms: [Int]) -> Bool {
  rooms.size == problem.edges.size and every index, edge in problem.edges {
    0 <= rooms[index] <= exact_room(problem, labels, offers, edge)
  }
}

// This is where the triangle inequality is needed.
proof fn offers_leave_room(problem: Problem, labels: [Int], label: Int, offers: [Int]) {
  require problem.allows(labels), problem.has_label(label), offers.size == labels.size
  require every node, offer in offers { offer == label or offer == labels[node] }
  claim can_offer(problem, labels, offers)

  prove every edge in problem.edges { exact_room(problem, labels, offers, edge) >= 0 } by {
    weight_keeps_triangles(problem, edge, labels[edge.from], label, labels[edge.to])
  }
}

proof fn weight_keeps_triangles(problem: Problem, edge: Edge, from: Int, via: Int, to: Int) {
  require edge.weight >= 0, problem.has_label(from), problem.has_label(via), problem.has_label(to)
  claim problem.penalty(edge, via, via) == 0
  claim problem.penalty(edge, from, to)
    <= problem.penalty(edge, from, via) + problem.penalty(edge, via, to)
}

proof fn own_gain_is_limited(problem: Problem, labels: [Int], offers: [Int], node: Int) {
  require problem.has_node(node)

  spec limit = 2 * problem.node_limit(node)
  claim -limit <= own_gain(problem, labels, offers, node) <= limit <= max_amount

  problems.limits_fit(problem, node + 1, 0)
}

proof fn gains_are_limited(
  problem: Problem,
  labels: [Int],
  offers: [Int],
  rooms: [Int],
  done: Int,
) {
  require 0 <= done <= problem.edges.size, rooms_fit(problem, labels, offers, rooms)

  spec limit = problem.limit_of_nodes(problem.node_count) + problem.limit_of_edges(done)
  claim total_size(gains_of(problem, labels, offers, rooms, done)) <= 2 * limit <= max_amount

  problems.limits_fit(problem, problem.node_count, done)
  if done == 0 {
    prove every node in 0..problem.node_count {
      gain = own_gain(problem, labels, offers, node)
      max(gain, -gain) <= 2 * problem.node_limit(node)
    }
  } else {
    // Each end's share lies between two differences of the edge's prices, so it's within its limit.
    edge = problem.edges[done - 1]
    price_is_limited(problem, edge, labels, offers)
    gains_are_limited(problem, labels, offers, rooms, done - 1)
  }
}

proof fn price_is_limited(problem: Problem, edge: Edge, at_from: [Int], at_to: [Int]) {
  require problem.edges.has(edge)
  claim 0 <= price(problem, edge, at_from, at_to) <= edge.limit(problem.tables) <= max_total

  problems.penalty_is_limited(problem, edge, label_at(at_from, edge.from), label_at(at_to, edge.to))
}

proof fn positive_gains_are_limited(gains: [Int]) {
  claim every done in 0..=gains.size {
    0 <= gains[..done].sum(gain => max(gain, 0)) <= total_size(gains)
  }
}

// Sending flow moves excess just as changing the edges' rooms moves gain.
proof fn flow_keeps_gains<Id: Stored>(
  problem: Problem,
  labels: [Int],
  offers: [Int],
  loaded: Network<Id>,
  network: Network<Id>,
) {
  require is_loaded(problem, labels, offers, loaded), network.is_flow_from(loaded)
  claim is_loaded(problem, labels, offers, network)

  networks.edges_hold_their_flow(network)
  gains = gains_of(problem, labels, offers, network.forward_rooms(), problem.edges.size)
  prove every node, excess in network.excess { excess == gains[node] } by {
    networks.held_by_edges(loaded, ends_of(problem), node)
    networks.held_by_edges(network, ends_of(problem), node)
    rooms_move_gain(
      problem,
      labels,
      offers,
      loaded.forward_rooms(),
      network.forward_rooms(),
      node,
      problem.edges.size,
    )
  }
}

proof fn rooms_move_gain(
  problem: Problem,
  labels: [Int],
  offers: [Int],
  before: [Int],
  after: [Int],
  node: Int,
  done: Int,
) {
  require 0 <= done <= problem.edges.size, problem.has_node(node)
  require before.size == problem.edges.size, after.size == before.size
  claim gains_of(problem, labels, offers, after, done)[node]
      - networks.held_among(ends_of(problem), after, node, done)
    == gains_of(problem, labels, offers, before, done)[node]
      - networks.held_among(ends_of(problem), before, node, done)

  if done > 0 {
    rooms_move_gain(problem, labels, offers, before, after, node, done - 1)
  }
}
