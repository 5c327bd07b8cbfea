// Why the cut always meets `lower_bound`, and why every set that ties with it has all of its nodes.
//
// A set saves exactly its gains less the room that leaves it. So it saves all the positive gains if
// it has those, has no negative ones, and has no way out. The cut is the least such set.

part of expansion

// Whether `mix` comes from giving their offers to the nodes in the set.
spec fn takes(labels: [Int], offers: [Int], set: [Bool], mix: [Int]) -> Bool {
  labels.size == set.size
    and offers.size == set.size
    and mix.size == set.size
    and every node, is_in in set {
      mix[node] == if is_in { offers[node] } else { labels[node] }
    }
}

spec fn gains_in(gains: [Int], set: [Bool]) -> Int {
  range_list(0, gains.size).sum(node => gain_in(gains, set, node))
}

spec fn gain_in(gains: [Int], set: [Bool], node: Int) -> Int {
  if set.get(node) == true { gains.get(node) else 0 } else { 0 }
}

spec fn way_out(
  problem: Problem,
  labels: [Int],
  offers: [Int],
  rooms: [Int],
  set: [Bool],
  index: Int,
) -> Int {
  edge = problem.edges.get(index) else return 0
  networks.room_leaving(
    set,
    edge.from,
    edge.to,
    rooms.get(index) else 0,
    exact_room(problem, labels, offers, edge),
  )
}

spec fn ways_out(
  problem: Problem,
  labels: [Int],
  offers: [Int],
  rooms: [Int],
  set: [Bool],
  done: Int,
) -> Int {
  range_list(0, done).sum(index => way_out(problem, labels, offers, rooms, set, index))
}

proof fn adding_a_share(gains: [Int], set: [Bool], node: Int, share: Int) {
  require 0 <= node < gains.size, set.size == gains.size

  spec after = gains.with_item_at(node, gains[node] + share)
  claim gains_in(after, set) == gains_in(gains, set) + if set[node] { share } else { 0 }

  sum_differs_at(
    range_list(0, gains.size),
    node,
    at => gain_in(after, set, at),
    at => gain_in(gains, set, at),
  )
}

proof fn saving_is_exact(
  problem: Problem,
  labels: [Int],
  offers: [Int],
  rooms: [Int],
  set: [Bool],
  mix: [Int],
  done: Int,
) {
  require 0 <= done <= problem.edges.size, rooms.size == problem.edges.size
  require set.size == problem.node_count, takes(labels, offers, set, mix)
  claim partial_total(problem, labels, done) - partial_total(problem, mix, done)
    == gains_in(gains_of(problem, labels, offers, rooms, done), set)
      - ways_out(problem, labels, offers, rooms, set, done)

  if done > 0 {
    (edge, forward) = (problem.edges[done - 1], rooms[done - 1])
    from_share =
      price(problem, edge, labels, labels) - price(problem, edge, offers, labels) + forward
    to_share = price(problem, edge, offers, labels) - price(problem, edge, offers, offers) - forward
    before = gains_of(problem, labels, offers, rooms, done - 1)
    adding_a_share(before, set, edge.from, from_share)
    adding_a_share(
      before.with_item_at(edge.from, before[edge.from] + from_share),
      set,
      edge.to,
      to_share,
    )
    prove problem.penalty_under(edge, labels) - problem.penalty_under(edge, mix)
      == (if set[edge.from] { from_share } else { 0 })
        + (if set[edge.to] { to_share } else { 0 })
        - way_out(problem, labels, offers, rooms, set, done - 1)
    one_more_edge(problem, labels, done - 1)
    one_more_edge(problem, mix, done - 1)
    saving_is_exact(problem, labels, offers, rooms, set, mix, done - 1)
  }
}

proof fn saving_in_network<Id: Stored>(
  problem: Problem,
  labels: [Int],
  offers: [Int],
  network: Network<Id>,
  set: [Bool],
  mix: [Int],
) {
  require is_loaded(problem, labels, offers, network),
    set.size == problem.node_count,
    takes(labels, offers, set, mix)

  spec saving = problem.exact_total(labels) - problem.exact_total(mix)
  claim saving <= gains_in(network.excess, set)
  claim (saving == gains_in(network.excess, set)) == network.has_no_way_out(set)

  (rooms, edges) = (network.forward_rooms(), range_list(0, problem.edges.size))
  saving_is_exact(problem, labels, offers, rooms, set, mix, problem.edges.size)
  prove network.has_no_way_out(set) == every index in 0..problem.edges.size {
    way_out(problem, labels, offers, rooms, set, index) == 0
  } by {
    networks.ways_out_are_edges(network, ends_of(problem), set)
  }

  sums_tie(edges.size, _ => 0, index => way_out(problem, labels, offers, rooms, set, index))
}

// If no term of one sum is above the other's, they're equal only if all of their terms are.
proof fn sums_tie(count: Int, low: fn(Int) -> Int, high: fn(Int) -> Int) {
  require count >= 0, every at in 0..count { low(at) <= high(at) }
  claim range_list(0, count).sum(low) <= range_list(0, count).sum(high)
  claim (range_list(0, count).sum(low) == range_list(0, count).sum(high))
    == every at in 0..count { low(at) == high(at) }

  if count > 0 { sums_tie(count - 1, low, high) }
}

proof fn best_gains(gains: [Int], set: [Bool]) {
  require set.size == gains.size
  claim gains_in(gains, set) <= gains.sum(gain => max(gain, 0))
  claim (gains_in(gains, set) == gains.sum(gain => max(gain, 0))) == every node, gain in gains {
    if set[node] { gain >= 0 } else { gain <= 0 }
  }
}

proof fn cut_meets_bound<Id: Stored>(
  problem: Problem,
  labels: [Int],
  offers: [Int],
  network: Network<Id>,
  switches: [Bool],
  moved: [Int],
) {
  require is_loaded(problem, labels, offers, network),
    cut.is_least_cut(network, switches),
    takes(labels, offers, switches, moved)
  claim problem.exact_total(moved)
    == problem.exact_total(labels) - network.excess.sum(gain => max(gain, 0))

  saving_in_network(problem, labels, offers, network, switches, moved)
  best_gains(network.excess, switches)
}

proof fn ties_switch_more<Id: Stored>(
  problem: Problem,
  labels: [Int],
  offers: [Int],
  network: Network<Id>,
  switches: [Bool],
  moved: [Int],
  other: [Int],
) {
  require is_loaded(problem, labels, offers, network),
    cut.is_least_cut(network, switches),
    takes(labels, offers, switches, moved)
  require is_mix(labels, offers, other), problem.exact_total(other) <= problem.exact_total(moved)
  claim switches_no_more(labels, moved, other)

  set = range_list(0, labels.size).map(node => label_at(other, node) == label_at(offers, node))
  cut_meets_bound(problem, labels, offers, network, switches, moved)
  saving_in_network(problem, labels, offers, network, set, other)
  best_gains(network.excess, set)
}
