// One move of alpha expansion: the best set of nodes to switch to a label.
//
// A move offers each node one label, and the node takes it or keeps its own. If a node is pinned,
// or the label is ruled out for it, it's offered the label that it has. So no cost is infinite.
//
// What an edge saves when both of its ends switch is shared between them, and added to what each
// node saves by itself. That's the node's gain. When only one end switches, the edge costs more
// than that end's share allowed for, and the difference is the room on the arc that leaves it. So a
// set of nodes saves its gains less the room that leaves it, and the best set is a minimum cut.
//
// The fees that a move could save are counted by extra nodes, which hubs.stet describes.

part proofs/fees, proofs/gains, proofs/tight

import ./cut
import ./hubs { Hubs, first_fee_hub }
import ./network as networks { Network, max_amount, total_size }
import ./problem as problems { Edge, Fee, Problem, ProblemError, label_at, max_total }
import ./stored { Narrow, Stored, Wide }

// What an edge costs, by which of its ends take their offers.
data Outcomes { neither: Int, only_from: Int, only_to: Int, both: Int }

internal data Moved { labels: List<Int>, total: Int }

// The move that would be best if it didn't pay the fees that it adds, and what the flow says that
// any such move could save.
data Proposal { labels: List<Int>, most_saved: Int }

// Returns the cheapest labeling that comes from switching nodes that can take `label` to it. A node
// switches only if every cheapest one switches it, so nothing changes unless the total falls.
pub fn expand(problem: Problem, labels: [Int], label: Int) -> List<Int> fails ProblemError {
  claim succeeds == (problem.allows(labels) and problem.has_label(label))
  claim if succeeds { is_best_move(problem, labels, label, result) }
  claim if succeeds { problem.exact_total(result) <= problem.exact_total(labels) }

  problem.check_start(labels)
  problem.check_label(label)

  var network = network_for<Narrow>(problem)
  best_move(problem, labels, problem.total(labels), label, edit network).labels
}

internal fn network_for<Id: Stored>(problem: Problem, hubs: Hubs = Hubs {}) -> Network<Id> {
  proved require hubs.fit(problem), can_number<Id>(problem, hubs)
  claim never panics
  claim is_network_for(problem, hubs, result)

  ends = problem.edges.map(edge => (edge.from, edge.to)) + hubs.links
  Network<Id>.new(problem.node_count + hubs.gains.size, ends)
}

fn can_number<Id: Stored>(problem: Problem, hubs: Hubs) -> Bool {
  problem.node_count + hubs.gains.size < Id.most
    and 2 * (problem.edges.size + hubs.links.size) <= Id.most
}

// `total` is what the labels cost now. The network is reused by the moves that need no hubs.
internal fn best_move(
  problem: Problem,
  labels: [Int],
  total: Int,
  label: Int,
  edit network: Network,
) -> Moved {
  proved require problem.allows(labels), problem.has_label(label)
  proved require total == problem.exact_total(labels)
  proved require is_network_for(problem, Hubs {}, network)
  claim never panics
  claim terminates
  claim is_network_for(problem, Hubs {}, network)
  claim is_best_move(problem, labels, label, result.labels)
  claim result.total == problem.exact_total(result.labels)

  offers = List.filled_by(labels.size, node => {
    if problem.can_take(node, label) { label } else { labels[node] }
  })

  hubs = Hubs.new(problem, labels, offers)
  proposal = if hubs.gains.is_empty() {
    move_by_cut(problem, labels, offers, hubs, edit network)
  } else if can_number<Narrow>(problem, hubs) {
    move_by_new_network<Narrow>(problem, labels, offers, hubs)
  } else {
    move_by_new_network<Wide>(problem, labels, offers, hubs)
  }

  // The flow vouches for the cut. This is proved to pass, but it also lets any test catch a wrong
  // cut, while that code is being tuned and its proofs haven't been mended yet.
  new_total = problem.total(proposal.labels)
  proof problems.total_is_limited(problem, labels)
  proof gross_is_net_and_fees(problem, labels, proposal.labels)
  saved = total - new_total + added_fees(problem, labels, proposal.labels)
  if saved != proposal.most_saved { panic("the cut isn't a minimum") }

  // Every set that switches anything adds the same fees. So the cut's set is still the best, unless
  // it's as good to switch nothing.
  proof proposal_or_nothing_is_best(problem, labels, label, offers, proposal.labels, saved)
  if new_total >= total { return Moved { labels, total } }
  Moved { labels: take proposal.labels, total: new_total }
}

fn move_by_new_network<Id: Stored>(
  problem: Problem,
  labels: [Int],
  offers: [Int],
  hubs: Hubs,
) -> Proposal {
  proved require can_offer(problem, labels, offers), hubs.are_for(problem, labels, offers)
  proved require can_number<Id>(problem, hubs)
  claim never panics
  claim terminates
  claim saves_most(problem, labels, offers, result.labels, result.most_saved)

  var network = network_for<Id>(problem, hubs)
  move_by_cut(problem, labels, offers, hubs, edit network)
}

fn move_by_cut<Id: Stored>(
  problem: Problem,
  labels: [Int],
  offers: [Int],
  hubs: Hubs,
  edit network: Network<Id>,
) -> Proposal {
  proved require can_offer(problem, labels, offers), hubs.are_for(problem, labels, offers)
  proved require is_network_for(problem, hubs, network)
  claim never panics
  claim terminates
  claim is_network_for(problem, hubs, network)
  claim saves_most(problem, labels, offers, result.labels, result.most_saved)

  encode(problem, labels, offers, hubs, edit network)
  spec encoded = network
  switches = cut.source_side(edit network)
  moved =
    List.filled_by(labels.size, node => if switches[node] { offers[node] } else { labels[node] })

  spec choice = choice_of(problem, labels, offers, hubs)
  proof flow_keeps_gains(choice, encoded, network)
  proof cut_is_best(choice, network, switches)
  most = most_saved(problem, labels, offers, hubs, network)
  proof best_set_is_proposed(problem, labels, offers, hubs, switches, most, moved)
  Proposal { labels: moved, most_saved: most }
}

// The fees that `after` pays and `before` doesn't.
fn added_fees(problem: Problem, before: [Int], after: [Int]) -> Int {
  proved require problem.is_labeling(before), problem.is_labeling(after)
  claim never panics
  claim 0 <= result <= max_total and result == problem.fees_saved(after, before)

  added = problem.savings(after, before)
  proof problems.fee_sums_fit(problem, added)
  added.sum()
}

fn encode<Id: Stored>(
  problem: Problem,
  labels: [Int],
  offers: [Int],
  hubs: Hubs,
  edit network: Network<Id>,
) {
  spec choice = choice_of(problem, labels, offers, hubs)

  proved require can_offer(problem, labels, offers), hubs.fit(problem)
  proved require is_network_for(problem, hubs, network)
  claim never panics
  claim is_network_for(problem, hubs, network)
  claim is_encoded(choice, network) and network.imbalance() <= max_amount

  proof choice_has_parts(problem, labels, offers, hubs)
  for node in 0..labels.size + hubs.gains.size {
    invariant is_network_for(problem, hubs, network)
    invariant every done in 0..node { network.excess[done] == choice.own[done] }

    network.set_excess(node, gain_alone(problem, labels, offers, hubs, node))
  }

  spec rooms = range_list(0, choice.pairs.size).map(at => first_room(problem, choice, at))
  prove choice.has_room_for(rooms) by { first_rooms_fit(problem, labels, offers, hubs) }
  for index, edge in problem.edges {
    invariant is_network_for(problem, hubs, network)
    invariant network.excess == choice.gains(rooms, index)
    invariant every done in 0..index {
      network.forward_rooms()[done] == rooms[done]
        and network.capacities()[done] == choice.pairs[done].room()
    }

    proof gains_are_limited(problem, labels, offers, hubs, rooms, index)
    outcomes = outcomes_of(problem, edge, labels, offers)
    prove choice.pairs[index] == edge_pair(problem, labels, offers, edge)

    // Any split of the room is right. An even one leaves the least flow to find between like nodes.
    forward = outcomes.room() / 2
    prove forward == rooms[index]
    network.set_room(index, forward, outcomes.room() - forward)
    network.add_excess(edge.from, outcomes.from_share(forward))
    network.add_excess(edge.to, outcomes.to_share(forward))
  }

  proof gains_are_limited(problem, labels, offers, hubs, rooms, problem.edges.size)
  for index in problem.edges.size..problem.edges.size + hubs.links.size {
    invariant is_network_for(problem, hubs, network)
    invariant network.excess == choice.gains(rooms, index)
    invariant every done in 0..index {
      network.forward_rooms()[done] == rooms[done]
        and network.capacities()[done] == choice.pairs[done].room()
    }

    prove choice.pairs[index] == link_pair(hubs.links[index - problem.edges.size])
    prove rooms[index] == 0

    // A link has more room than all the fees could fill, so the cut never breaks one.
    network.set_room(index, 0, max_amount)
  }

  prove network.forward_rooms() == rooms
}

// Returns a saving that no choice among the offers can beat, even without the fees that it adds.
// Flow only moves gain from one end of an edge or a link to the other, and however it's shared, no
// set saves more than all the positive gains. This trusts nothing in the network, and the bound is
// tight if its flow is a maximum.
fn most_saved<Id: Stored>(
  problem: Problem,
  labels: [Int],
  offers: [Int],
  hubs: Hubs,
  network: Network<Id>,
) -> Int {
  spec choice = choice_of(problem, labels, offers, hubs)

  proved require can_offer(problem, labels, offers), hubs.fit(problem)
  proved require is_encoded(choice, network), network.imbalance() <= max_amount
  claim never panics
  claim result == positive_sum(network.excess)

  proof choice_has_parts(problem, labels, offers, hubs)

  // No gain ends up large, but a hub's links may carry any amount in and out again.
  var gains = List<i128>.filled_by(labels.size + hubs.gains.size, node => {
    gain_alone(problem, labels, offers, hubs, node)
  })

  spec rooms = network.forward_rooms()
  for index, edge in problem.edges {
    invariant are_gains(gains, choice.gains(rooms, index), index)

    outcomes = outcomes_of(problem, edge, labels, offers)
    forward = network.forward_room(index)
    prove forward == rooms[index]
    if not 0 <= forward <= outcomes.room() { panic("an edge carries more than it has room for") }
    gains[edge.from] += outcomes.from_share(forward)
    gains[edge.to] += outcomes.to_share(forward)
  }

  for link, (node, hub) in hubs.links {
    spec index = problem.edges.size + link

    invariant are_gains(gains, choice.gains(rooms, index), index)

    prove choice.pairs[index] == link_pair(hubs.links[link])
    flow = network.forward_room(problem.edges.size + link)
    prove flow == rooms[index]
    if flow < 0 { panic("a link carries flow the wrong way") }
    gains[node] += flow
    gains[hub] -= flow
  }

  var most = 0
  for node, gain in gains {
    invariant most == positive_sum(network.excess[..node])

    proof positive_gains_are_limited(network.excess)
    prove gain == network.excess[node]
    most += max(Int(gain), 0)
  }

  most
}

// What a node or a hub saves by itself.
fn gain_alone(problem: Problem, labels: [Int], offers: [Int], hubs: Hubs, node: Int) -> Int {
  proved require can_offer(problem, labels, offers), hubs.fit(problem)
  proved require 0 <= node < labels.size + hubs.gains.size
  claim never panics
  claim result == choice_of(problem, labels, offers, hubs).own[node]
  claim -max_amount <= result <= max_amount

  proof problems.limits_fit(problem, 0, 0)
  if node >= labels.size { return hubs.gains[node - labels.size] }

  proof own_gain_is_limited(problem, labels, offers, node)
  problem.node_cost(node, labels[node]) - problem.node_cost(node, offers[node])
}

fn outcomes_of(problem: Problem, edge: Edge, labels: [Int], offers: [Int]) -> Outcomes {
  spec pair = edge_pair(problem, labels, offers, edge)

  proved require problem.edges.has(edge), can_offer(problem, labels, offers)
  claim never panics
  claim result.neither == pair.neither and result.both == pair.both
  claim result.only_from == pair.only_from and result.only_to == pair.only_to
  claim pair.is_within(max_total)

  Outcomes {
    neither: problem.edge_cost(edge, labels[edge.from], labels[edge.to]),
    only_from: problem.edge_cost(edge, offers[edge.from], labels[edge.to]),
    only_to: problem.edge_cost(edge, labels[edge.from], offers[edge.to]),
    both: problem.edge_cost(edge, offers[edge.from], offers[edge.to]),
  }
}

// The room on an edge's two arcs together. The triangle inequality keeps it from being negative.
fn Outcomes.room(self) -> Int { @only_from + @only_to - @neither - @both }

// Each end's share of the edge's saving, if the arc from `from` to `to` has this much room.
fn Outcomes.from_share(self, forward: Int) -> Int { @neither - @only_from + forward }

fn Outcomes.to_share(self, forward: Int) -> Int { @only_from - @both - forward }

// The claims are written in terms of these definitions, which are never compiled.

// Whether `after` comes from switching to the label some of the nodes that may have it.
pub spec fn is_move(problem: Problem, before: [Int], label: Int, after: [Int]) -> Bool {
  problem.allows(after)
    and every node, given in after { given == label or given == label_at(before, node) }
}

// Whether no move to the label is cheaper, and each that's as cheap switches these nodes too.
pub spec fn is_best_move(problem: Problem, before: [Int], label: Int, after: [Int]) -> Bool {
  is_move(problem, before, label, after) and every other: List<Int> {
    if is_move(problem, before, label, other) {
      problem.exact_total(after) <= problem.exact_total(other)
        and (problem.exact_total(after) < problem.exact_total(other)
          or switches_no_more(before, after, other))
    }
  }
}

spec fn switches_no_more(before: [Int], after: [Int], other: [Int]) -> Bool {
  every node, given in after {
    given == label_at(before, node) or given == label_at(other, node)
  }
}

// Whether `moved` saves `most` before the fees that it adds, and no other mix is better.
spec fn saves_most(
  problem: Problem,
  labels: [Int],
  offers: [Int],
  moved: [Int],
  most: Int,
) -> Bool {
  is_mix(labels, offers, moved)
    and gross_saving(problem, labels, moved) == most
    and every other: List<Int> {
      if is_mix(labels, offers, other) { is_no_better(problem, labels, moved, most, other) }
    }
}

spec fn is_no_better(
  problem: Problem,
  labels: [Int],
  moved: [Int],
  most: Int,
  other: [Int],
) -> Bool {
  gross_saving(problem, labels, other) <= most
    and (gross_saving(problem, labels, other) < most or switches_no_more(labels, moved, other))
}

spec fn is_network_for<Id: Stored>(problem: Problem, hubs: Hubs, network: Network<Id>) -> Bool {
  network.is_for(problem.node_count + hubs.gains.size, ends_of(problem, hubs))
}

spec fn ends_of(problem: Problem, hubs: Hubs) -> [(Size, Size)] {
  problem.edges.map(edge => (edge.from, edge.to)) + hubs.links
}

// Whether each node in `mix` has its own label or its offer.
spec fn is_mix(labels: [Int], offers: [Int], mix: [Int]) -> Bool {
  mix.size == labels.size
    and every node, given in mix { given == labels[node] or given == label_at(offers, node) }
}
