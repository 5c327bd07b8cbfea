// The choice that a move encodes in its network, and why its gains never overflow.

part of expansion

spec fn own_gain(move: Expansion, node: Int) -> Int {
  move.problem.cost(node, label_at(move.labels, node))
    - move.problem.cost(node, label_at(move.offers, node))
}

spec fn own_gains(move: Expansion) -> [Int] {
  range_list(0, move.problem.node_count).map(node => own_gain(move, node))
}

// What an edge costs if its ends take their labels from two labelings.
spec fn price(problem: Problem, edge: Edge, at_from: [Int], at_to: [Int]) -> Int {
  problem.penalty(edge, label_at(at_from, edge.from), label_at(at_to, edge.to))
}

spec fn edge_pair(move: Expansion, edge: Edge) -> Pair {
  opaque

  claim result.from == edge.from and result.to == edge.to

  Pair {
    from: edge.from,
    to: edge.to,
    neither: price(move.problem, edge, move.labels, move.labels),
    only_from: price(move.problem, edge, move.offers, move.labels),
    only_to: price(move.problem, edge, move.labels, move.offers),
    both: price(move.problem, edge, move.offers, move.offers),
  }
}

spec fn link_pair(link: (Size, Size)) -> Pair {
  Pair { from: link.0, to: link.1, neither: 0, only_from: 0, only_to: max_amount, both: 0 }
}

spec fn choice_of(move: Expansion) -> Choice {
  opaque

  claim result.own.size == move.problem.node_count + move.hub_gains().size
  claim result.pairs.size == move.problem.edges.size + move.links().size

  Choice {
    own: own_gains(move) + move.hub_gains(),
    pairs: move.problem.edges.map(edge => edge_pair(move, edge))
      + move.links().map(link => link_pair(link)),
  }
}

spec fn Pair.is_within(self, limit: Int) -> Bool {
  0 <= @neither <= limit
    and 0 <= @only_from <= limit
    and 0 <= @only_to <= limit
    and 0 <= @both <= limit
}

// The forward room that `encode` gives an edge or a link.
spec fn first_room(problem: Problem, choice: Choice, index: Int) -> Int {
  if index < problem.edges.size and choice.pairs.get(index) is some(pair) {
    pair.room() / 2
  } else {
    0
  }
}

// Whether the wide gains are the exact ones, and no larger than `done` pairs could have made them.
spec fn are_gains(wide: [i128], exact: [Int], done: Int) -> Bool {
  limit = 2 * max_amount * (done + 1)
  wide.size == exact.size
    and every node, gain in wide { gain == exact[node] and -limit <= gain <= limit }
}

// Whether all the nodes that are offered a new label are offered the same one.
spec fn can_offer(problem: Problem, labels: [Int], offers: [Int]) -> Bool {
  problem.is_labeling(labels) and problem.is_labeling(offers) and every a, offer in offers {
    every b, other in offers { offer == labels[a] or other == labels[b] or offer == other }
  }
}

proof fn choice_has_parts(move: Expansion) {
  spec choice = choice_of(move)
  claim choice.is_valid() and choice.ends() == ends_of(move)
  claim every node, gain in choice.own {
    gain
      == if node < move.problem.node_count {
        own_gain(move, node)
      } else {
        move.hub_gains()[node - move.problem.node_count]
      }
  }

  claim every index, pair in choice.pairs {
    pair
      == if index < move.problem.edges.size {
        edge_pair(move, move.problem.edges[index])
      } else {
        link_pair(move.links()[index - move.problem.edges.size])
      }
  }
}

proof fn first_rooms_fit(move: Expansion) {
  claim every index, pair in choice_of(move).pairs { pair.room() >= 0 } by {
    if index < move.problem.edges.size { edge_has_room(move, move.problem.edges[index]) }
  }
}

// This is where the triangle inequality is needed.
proof fn edge_has_room(move: Expansion, edge: Edge) {
  require move.problem.edges.has(edge)
  claim edge_pair(move, edge).room() >= 0

  weight_keeps_triangles(
    move.problem,
    edge,
    move.labels[edge.from],
    move.offers[edge.from],
    move.labels[edge.to],
  )
}

proof fn weight_keeps_triangles(problem: Problem, edge: Edge, from: Int, via: Int, to: Int) {
  require edge.weight >= 0, problem.has_label(from), problem.has_label(via), problem.has_label(to)
  claim problem.penalty(edge, via, via) == 0
  claim problem.penalty(edge, from, to)
    <= problem.penalty(edge, from, via) + problem.penalty(edge, via, to)
}

proof fn own_gain_is_limited(move: Expansion, node: Int) {
  require move.problem.has_node(node)

  spec limit = 2 * move.problem.node_limit(node)
  claim -limit <= own_gain(move, node) <= limit <= max_amount

  problems.limits_fit(move.problem, node + 1, 0)
}

proof fn gains_are_limited(move: Expansion, rooms: [Int], done: Int) {
  spec choice = choice_of(move)

  require choice.is_valid(), choice.has_room_for(rooms)
  require 0 <= done <= move.problem.edges.size

  spec limit = move.problem.limit_of_nodes(move.problem.node_count)
    + move.problem.limit_of_edges(done)
    + move.problem.limit_of_fees()
  claim total_size(choice.gains(rooms, done)) <= 2 * limit <= max_amount

  problems.limits_fit(move.problem, move.problem.node_count, done)
  if done == 0 {
    prove every node in 0..move.problem.node_count {
      gain = own_gain(move, node)
      max(gain, -gain) <= 2 * move.problem.node_limit(node)
    }

    prove total_size(own_gains(move)) <= 2 * move.problem.limit_of_nodes(move.problem.node_count)
  } else {
    // Each end's share lies between two differences of the edge's prices, so it's within its limit.
    edge = move.problem.edges[done - 1]
    prove choice.pairs[done - 1].is_within(edge.limit(move.problem.tables)) by {
      choice_has_parts(move)
    }

    gains_are_limited(move, rooms, done - 1)
  }
}

proof fn positive_gains_are_limited(gains: [Int]) {
  claim every done in 0..=gains.size {
    0 <= gains[..done].sum(gain => max(gain, 0)) <= total_size(gains)
  }
}
