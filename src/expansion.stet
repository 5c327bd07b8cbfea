// One move of alpha expansion: the best set of nodes to switch to a label.
//
// A move offers each node one label, and the node takes it or keeps its own. If a node is pinned,
// or the label is ruled out for it, it's offered the label that it has. So no cost is infinite.
//
// What an edge saves when both of its ends switch is shared between them, and added to what each
// node saves by itself. That's the node's gain. When only one end switches, the edge costs more
// than that end's share allowed for, and the difference is the room on the arc that leaves it. So a
// set of nodes saves its gains less the room that leaves it, and the best set is a minimum cut.
//
// The fees that a move could save are counted by extra nodes, which hubs.stet describes.

part proofs/fees, proofs/gains, proofs/tight

import ./cut
import ./hubs { Hubs, are_hubs_for, first_fee_hub, hub_index, link_edge }
import ./network as networks { Network, max_amount, total_size }
import ./problem as problems { Edge, Fee, Problem, ProblemError, label_at, max_total }
import ./stored { Narrow, Stored, Wide }

// A move that has yet to be chosen. Each node keeps its label or takes its offer. It has hubs only
// if it could save a fee.
type Expansion { problem: read Problem, labels: [Int], offers: List<Int>, hubs: Hubs? }
  // This spares the loops over the edges a second test of each index.
  where offers.size == labels.size
  claim can_offer(@problem, @labels, @offers)
  claim are_hubs_for(@problem, @labels, @offers, @hubs)

// What an edge costs, by which of its ends take their offers.
data Outcomes { neither: Int, only_from: Int, only_to: Int, both: Int }

internal data Moved { labels: List<Int>, total: Int }

// The move that would be best if it didn't pay the fees that it adds, and what the flow says that
// any such move could save.
data Proposal { labels: List<Int>, most_saved: Int }

// Returns the cheapest labeling that comes from switching nodes that can take `label` to it. A node
// switches only if every cheapest one switches it, so nothing changes unless the total falls.
pub fn expand(problem: Problem, labels: [Int], label: Int) -> List<Int> fails ProblemError {
  claim succeeds == (problem.allows(labels) and problem.has_label(label))
  claim if succeeds { is_best_move(problem, labels, label, result) }
  claim if succeeds { problem.exact_total(result) <= problem.exact_total(labels) }

  problem.check_start(labels)
  problem.check_label(label)

  var network = network_for(problem)
  best_move(problem, labels, problem.total(labels), label, edit network).labels
}

// The network of the problem's own nodes and edges, which every move without hubs can use.
internal fn network_for(problem: Problem) -> Network {
  claim never panics
  claim is_network_for(problem, result)

  Network.new(problem.node_count, edge_ends(problem))
}

fn edge_ends(problem: Problem) -> List<(Size, Size)> {
  problem.edges.map(edge => (edge.from, edge.to))
}

// `total` is what the labels cost now, and `network` comes from `network_for`.
internal fn best_move(
  problem: Problem,
  labels: [Int],
  total: Int,
  label: Int,
  edit network: Network,
) -> Moved {
  proved require problem.allows(labels), problem.has_label(label)
  proved require total == problem.exact_total(labels)
  proved require is_network_for(problem, network)
  claim never panics
  claim terminates
  claim is_network_for(problem, network)
  claim is_best_move(problem, labels, label, result.labels)
  claim result.total == problem.exact_total(result.labels)

  move = Expansion.new(problem, labels, label)
  proposal = move.propose(edit network)
  new_total = problem.total(proposal.labels)
  proposal.check_against_flow(problem, labels, total, new_total)

  // The cut leaves out the fees that a move adds, since every set that switches anything adds the
  // same ones. So its set is still the best, unless it's as good to switch nothing.
  proof proposal_or_nothing_is_best(move, label, proposal.labels, proposal.most_saved)
  if new_total >= total { return Moved { labels, total } }
  Moved { labels: take proposal.labels, total: new_total }
}

// The flow vouches for the cut. This is proved to pass, but it also lets any test catch a wrong
// cut, while that code is being tuned and its proofs haven't been mended yet.
fn Proposal.check_against_flow(self, problem: Problem, before: [Int], total: Int, new_total: Int) {
  proved require problem.is_labeling(before), total == problem.exact_total(before)
  proved require problem.is_labeling(@labels), new_total == problem.exact_total(@labels)
  proved require gross_saving(problem, before, @labels) == @most_saved
  claim never panics

  proof problems.total_is_limited(problem, before)
  proof problems.total_is_limited(problem, @labels)
  proof gross_is_net_and_fees(problem, before, @labels)
  saved = total - new_total + added_fees(problem, before, @labels)
  if saved != @most_saved { panic("the cut isn't a minimum") }
}

// The fees that `after` pays and `before` doesn't.
fn added_fees(problem: Problem, before: [Int], after: [Int]) -> Int {
  proved require problem.is_labeling(before), problem.is_labeling(after)
  claim never panics
  claim 0 <= result <= max_total and result == problem.fees_saved(after, before)

  // The fees that a change adds are just those that undoing it would save.
  added = problem.savings(after, before)
  proof problems.fee_sums_fit(problem, added)
  added.sum()
}

fn Expansion.new(problem: Problem, labels: [Int], label: Int) -> Expansion {
  proved require problem.is_labeling(labels), problem.has_label(label)
  claim never panics
  claim identical(result.problem, problem) and result.labels == labels and result.is_to(label)

  offers = List.filled_by(labels.size, node => {
    if problem.can_take(node, label) { label } else { labels[node] }
  })

  hubs = Hubs.of(problem, labels, offers)
  Expansion { problem, labels, offers, hubs }
}

fn Expansion.hub_gains(self) -> [Int] {
  if @hubs is some(hubs) { hubs.gains } else { [] }
}

fn Expansion.links(self) -> [(Size, Size)] {
  if @hubs is some(hubs) { hubs.links } else { [] }
}

// These two count the move's whole network, with its hubs and links.
fn Expansion.node_count(self) -> Size { @problem.node_count + @hub_gains().size }

fn Expansion.edge_count(self) -> Size { @problem.edges.size + @links().size }

// A move that has hubs needs a network of its own, with numbers that are wide enough for it.
fn Expansion.propose(self, edit plain_network: Network) -> Proposal {
  proved require is_network_for(@problem, plain_network)
  claim never panics
  claim terminates
  claim is_network_for(@problem, plain_network)
  claim saves_most(self, result.labels, result.most_saved)

  if @hubs is none {
    @cut_in(edit plain_network)
  } else if @can_number<Narrow>() {
    @cut_in_new_network<Narrow>()
  } else {
    @cut_in_new_network<Wide>()
  }
}

fn Expansion.can_number<Id: Stored>(self) -> Bool {
  @node_count() < Id.most and 2 * @edge_count() <= Id.most
}

fn Expansion.cut_in_new_network<Id: Stored>(self) -> Proposal {
  proved require @can_number<Id>()
  claim never panics
  claim terminates
  claim saves_most(self, result.labels, result.most_saved)

  var network = Network<Id>.new(@node_count(), edge_ends(@problem) + @links())
  @cut_in(edit network)
}

fn Expansion.cut_in<Id: Stored>(self, edit network: Network<Id>) -> Proposal {
  proved require @has_network(network)
  claim never panics
  claim terminates
  claim @has_network(network)
  claim saves_most(self, result.labels, result.most_saved)

  @encode(edit network)
  spec encoded = network
  switches = cut.source_side(edit network)
  moved =
    List.filled_by(@labels.size, node => if switches[node] { @offers[node] } else { @labels[node] })

  spec choice = choice_of(self)
  proof flow_keeps_gains(choice, encoded, network)
  proof cut_is_best(choice, network, switches)
  most = @most_saved(network)
  proof best_set_is_proposed(self, switches, most, moved)
  Proposal { labels: moved, most_saved: most }
}

// Gives each node its gain as its excess, and each edge and link its room.
fn Expansion.encode<Id: Stored>(self, edit network: Network<Id>) {
  spec choice = choice_of(self)

  proved require @has_network(network)
  claim never panics
  claim @has_network(network)
  claim is_encoded(choice, network) and network.imbalance() <= max_amount

  proof choice_has_parts(self)
  for node in 0..@node_count() {
    invariant @has_network(network)
    invariant every done in 0..node { network.excess[done] == choice.own[done] }

    network.set_excess(node, @gain_alone(node))
  }

  spec rooms = range_list(0, choice.pairs.size).map(at => first_room(@problem, choice, at))
  prove choice.has_room_for(rooms) by { first_rooms_fit(self) }
  for index, edge in @problem.edges {
    invariant @has_network(network)
    invariant network.excess == choice.gains(rooms, index)
    invariant every done in 0..index {
      network.forward_rooms()[done] == rooms[done]
        and network.capacities()[done] == choice.pairs[done].room()
    }

    proof gains_are_limited(self, rooms, index)
    outcomes = @outcomes_of(edge)
    prove choice.pairs[index] == edge_pair(self, edge)

    // Any split of the room is right. An even one leaves the least flow to find between like nodes.
    forward = outcomes.room() / 2
    prove forward == rooms[index]
    network.set_room(index, forward, outcomes.room() - forward)
    network.add_excess(edge.from, outcomes.from_share(forward))
    network.add_excess(edge.to, outcomes.to_share(forward))
  }

  proof gains_are_limited(self, rooms, @problem.edges.size)
  for link in 0..@links().size {
    spec index = @problem.edges.size + link

    invariant @has_network(network)
    invariant network.excess == choice.gains(rooms, index)
    invariant every done in 0..index {
      network.forward_rooms()[done] == rooms[done]
        and network.capacities()[done] == choice.pairs[done].room()
    }

    prove choice.pairs[index] == link_pair(@links()[link])
    prove rooms[index] == 0

    // A link has more room than all the fees could fill, so the cut never breaks one.
    network.set_room(link_edge(@problem, link), 0, max_amount)
  }

  prove network.forward_rooms() == rooms
}

// Returns a saving that no choice among the offers can beat, even without the fees that it adds.
// Flow only moves gain from one end of an edge or a link to the other, and however it's shared, no
// set saves more than all the positive gains. This trusts nothing in the network, and the bound is
// tight if its flow is a maximum.
fn Expansion.most_saved<Id: Stored>(self, network: Network<Id>) -> Int {
  spec choice = choice_of(self)

  proved require is_encoded(choice, network), network.imbalance() <= max_amount
  claim never panics
  claim result == positive_sum(network.excess)

  proof choice_has_parts(self)

  // No gain ends up large, but a hub's links may carry any amount in and out again.
  var gains = List<i128>.filled_by(@node_count(), node => @gain_alone(node))
  spec rooms = network.forward_rooms()
  for index, edge in @problem.edges {
    invariant are_gains(gains, choice.gains(rooms, index), index)

    outcomes = @outcomes_of(edge)
    forward = network.forward_room(index)
    prove forward == rooms[index]
    if not 0 <= forward <= outcomes.room() { panic("an edge carries more than it has room for") }
    gains[edge.from] += outcomes.from_share(forward)
    gains[edge.to] += outcomes.to_share(forward)
  }

  for link, (node, hub) in @links() {
    spec index = @problem.edges.size + link

    invariant are_gains(gains, choice.gains(rooms, index), index)

    prove choice.pairs[index] == link_pair(@links()[link])
    flow = network.forward_room(link_edge(@problem, link))
    prove flow == rooms[index]
    if flow < 0 { panic("a link carries flow the wrong way") }
    gains[node] += flow
    gains[hub] -= flow
  }

  var most = 0
  for node, gain in gains {
    invariant most == positive_sum(network.excess[..node])

    proof positive_gains_are_limited(network.excess)
    prove gain == network.excess[node]
    most += max(Int(gain), 0)
  }

  most
}

// What a node or a hub saves by itself.
fn Expansion.gain_alone(self, node: Int) -> Int {
  proved require 0 <= node < @node_count()
  claim never panics
  claim result == choice_of(self).own[node]
  claim -max_amount <= result <= max_amount

  proof problems.limits_fit(@problem, 0, 0)
  if node >= @labels.size { return @hub_gains()[hub_index(@problem, node)] }

  proof own_gain_is_limited(self, node)
  @problem.node_cost(node, @labels[node]) - @problem.node_cost(node, @offers[node])
}

fn Expansion.outcomes_of(self, edge: Edge) -> Outcomes {
  spec pair = edge_pair(self, edge)

  proved require @problem.edges.has(edge)
  claim never panics
  claim result.neither == pair.neither and result.both == pair.both
  claim result.only_from == pair.only_from and result.only_to == pair.only_to
  claim pair.is_within(max_total)

  Outcomes {
    neither: @problem.edge_cost(edge, @labels[edge.from], @labels[edge.to]),
    only_from: @problem.edge_cost(edge, @offers[edge.from], @labels[edge.to]),
    only_to: @problem.edge_cost(edge, @labels[edge.from], @offers[edge.to]),
    both: @problem.edge_cost(edge, @offers[edge.from], @offers[edge.to]),
  }
}

// The room on an edge's two arcs together. The triangle inequality keeps it from being negative.
fn Outcomes.room(self) -> Int { @only_from + @only_to - @neither - @both }

// Each end's share of the edge's saving, if the arc from `from` to `to` has this much room.
fn Outcomes.from_share(self, forward: Int) -> Int { @neither - @only_from + forward }

fn Outcomes.to_share(self, forward: Int) -> Int { @only_from - @both - forward }

// The claims are written in terms of these definitions, which are never compiled.

// Whether `after` comes from switching to the label some of the nodes that may have it.
pub spec fn is_move(problem: Problem, before: [Int], label: Int, after: [Int]) -> Bool {
  problem.allows(after)
    and every node, given in after { given == label or given == label_at(before, node) }
}

// Whether no move to the label is cheaper, and each that's as cheap switches these nodes too.
pub spec fn is_best_move(problem: Problem, before: [Int], label: Int, after: [Int]) -> Bool {
  is_move(problem, before, label, after) and every other: List<Int> {
    if is_move(problem, before, label, other) {
      problem.exact_total(after) <= problem.exact_total(other)
        and (problem.exact_total(after) < problem.exact_total(other)
          or switches_no_more(before, after, other))
    }
  }
}

spec fn switches_no_more(before: [Int], after: [Int], other: [Int]) -> Bool {
  every node, given in after {
    given == label_at(before, node) or given == label_at(other, node)
  }
}

// Whether `moved` saves `most` before the fees that it adds, and no other mix is better.
spec fn saves_most(move: Expansion, moved: [Int], most: Int) -> Bool {
  is_mix(move.labels, move.offers, moved)
    and gross_saving(move.problem, move.labels, moved) == most
    and every other: List<Int> {
      if is_mix(move.labels, move.offers, other) {
        is_no_better(move.problem, move.labels, moved, most, other)
      }
    }
}

spec fn is_no_better(
  problem: Problem,
  labels: [Int],
  moved: [Int],
  most: Int,
  other: [Int],
) -> Bool {
  gross_saving(problem, labels, other) <= most
    and (gross_saving(problem, labels, other) < most or switches_no_more(labels, moved, other))
}

// Whether each node is offered the label if it can take it, and otherwise its own.
spec fn Expansion.is_to(self, label: Int) -> Bool {
  require @problem.has_label(label)

  every node, offer in @offers {
    offer == if @problem.can_take(node, label) { label } else { @labels[node] }
  }
}

spec fn is_network_for(problem: Problem, network: Network) -> Bool {
  network.is_for(problem.node_count, problem.edges.map(edge => (edge.from, edge.to)))
}

spec fn Expansion.has_network<Id: Stored>(self, network: Network<Id>) -> Bool {
  network.is_for(@problem.node_count + @hub_gains().size, ends_of(self))
}

spec fn ends_of(move: Expansion) -> [(Size, Size)] {
  move.problem.edges.map(edge => (edge.from, edge.to)) + move.links()
}

// Whether each node in `mix` has its own label or its offer.
spec fn is_mix(labels: [Int], offers: [Int], mix: [Int]) -> Bool {
  mix.size == labels.size
    and every node, given in mix { given == labels[node] or given == label_at(offers, node) }
}
